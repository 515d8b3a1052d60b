fn recorder() -> Recorder { Recorder(:dog, 1, Vector {}, 1000.0) }

test "a steady hand gives the same route however often its pointer reports" {
  gap = each(4, 16, 25, 50)
  var pen = recorder()
  for ms in gap..=400 by gap { pen.move_to(Vector { x: F64(ms) / 2.0 }, 1000.0 + F64(ms)) }

  // The hand covers 10 units a tick, and the route trails it by the slack.
  expect pen.route.points.map(point => Int(point.0)) == List.filled_by(21, i => max(10 * i - 5, 0))
}

test "a tremble isn't movement" {
  var pen = recorder()
  for i in 1..=50 {
    pen.move_to(Vector.along(F64(i) * 2.0) * 4.0, 1000.0 + F64(i) * 20.0)
  }

  expect pen.route.points == List.filled(51, (0, 0))
}

test "a move after a silence is a pause and then a move, and not a slow crawl" {
  var pen = recorder()
  pen.move_to(Vector { x: 85.0 }, 2000.0)
  expect pen.route.points[..47].all(point => point == (0, 0))
  expect pen.route.points[47..] == [(16, 0), (38, 0), (59, 0), (80, 0)]
}

test "only three seconds of a long pause are kept" {
  var pen = recorder()
  pen.wait_until(each(60_000.0, 1e10))
  expect pen.route.points.size == 151
}

test "an event that's stamped before the last one does no harm" {
  var pen = recorder()
  pen.wait_until(1200.0)
  pen.move_to(Vector { x: 30.0 }, 1010.0)
  pen.lift()
  expect pen.route.points.map(point => Int(point.0)) == [0, 0, 0, 0, 0, 0, 0, 25]
}

test "a stroke is full after two minutes" {
  var pen = recorder()
  for i in 1..7000 {
    expect pen.is_full() == (i >= 6000)
    pen.move_to(Vector.along(F64(i) / 10.0) * 100.0, 1000.0 + F64(i) * 20.0)
  }

  expect pen.route.points.size == 6000
}
