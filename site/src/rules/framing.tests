import ./helpers { straight_route }

test "the picture is framed as the screen is, and backs off only as far as a print needs" {
  screen = Camera { size: Vector { x: 1240.0, y: 620.0 }, zoom: 1.0 }
  inside = Vector { x: -596.0, y: 286.0 }
  expect framing(screen, []) == screen and framing(screen, [inside]) == screen
  expect framing(screen, [Vector { x: -1216.0 }, inside]).zoom == 0.5
  expect framing(screen, [inside, Vector { y: 1216.0 }]).zoom == 0.25
}

test "a print at the edge of one trail backs every trail off alike" {
  screen = Camera { size: Vector { x: 1240.0, y: 620.0 }, zoom: 1.0 }
  trails = [100, 400].map(ticks => Frozen.of(Trail.along(straight_route(:dog, [(100, ticks)]))))
  framed = framings([Camera { ..screen, zoom: 0.25 }, screen], trails)
  expect 0.7 < framed[1].zoom < 0.8 and framed[0].zoom == framed[1].zoom / 4.0
}
