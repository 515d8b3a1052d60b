import ./helpers { upright }

const phone = Camera { size: upright, zoom: 0.62 }

// A pointer's event can be stamped before the last frame, so `ms` may be negative.
type Event = move(across: i8, down: i8, ms: i8) | frame(ms: u8)
type Events = List<Event> where it.size <= 80

test "however events and frames are mixed, what was seen is what a replay shows" (
  animal: Animal,
  seed: u32,
  events: Events,
) {
  var stroke = Stroke(:pointer(1), animal, seed, phone, Vector {}, 0.0)
  var hand = Vector {}
  var time = 0.0
  for event in events {
    match event {
      :move(across, down, ms) => {
        hand += Vector { x: F64(across), y: F64(down) }
        stroke.move_to(hand, time + F64(ms))
      }
      :frame(ms) => {
        time += F64(ms)
        stroke.play_until(time)
      }
    }
  }

  (seen, kept) = (stroke.trail(), Trail.along(stroke.finish()))
  expect kept.animal == animal and kept.seed == seed
  expect kept.prints[..seen.prints.size] == seen.prints

  // A foot that lands just where two ticks meet may belong to either.
  moment = stroke.runner.settled_until() - 0.001
  expect kept.prints_by(moment) == seen.prints_by(moment)

  // That's 5 units for a tremble, 0.71 for rounding, and 1 that the animal may stop short.
  expect (kept.path.end() - hand).length() < 6.71
}

test "a pointer makes the same route whether or not there's time for frames" (
  events: Events,
  lift_ms: u8,
) {
  var idle = Stroke(:pointer(1), :dog, 1, phone, Vector {}, 0.0), hand = Vector {}, time = 0.0
  var busy = copy idle
  for event in events[..min(events.size, 10)] {
    match event {
      :move(across, down, ms) => {
        hand += Vector { x: F64(across), y: F64(down) }
        time += F64(ms).abs()
        idle.move_to(hand, time)
        busy.move_to(hand, time)
      }
      :frame(ms) => {
        time += F64(ms)
        idle.play_until(time)
      }
    }
  }

  time += F64(lift_ms)
  expect busy.finish(time: time) == idle.finish(time: time)
}

test "a route keeps each camera that some of it was drawn in front of" {
  var stroke = Stroke(:pointer(1), :dog, 1, phone, Vector {}, 0.0)
  stroke.move_to(Vector { x: 20.0 }, 50.0)
  for zoom in [0.5, 0.4] { stroke.look_through(Camera { ..phone, zoom }) }
  expect stroke.finish().cameras == [(0, 371.0, 562.0, 0.62), (3, 371.0, 562.0, 0.4)]
}

fn stroke_by_keys() -> Stroke {
  rein = Rein(Vector { y: 1.0 }, phone.extent(), 0.0)
  Stroke(:keys(rein), :dog, 1, phone, rein.at, 0.0)
}

test "the keys' stroke ends at the nearest tick, with or without a frame, and is never a flick" {
  (time, ticks) = each((209.0, 10), (211.0, 11))
  var idle = stroke_by_keys(), busy = stroke_by_keys()
  idle.play_until(time)
  (route, late) = (idle.finish(time: time), busy.finish(time: time))
  expect route.points.size == ticks + 1 and not route.is_flick and late == route
}

test "the keys' stroke is abandoned 2.5 seconds after they're let go" {
  var stroke = stroke_by_keys()
  stroke.steer(Vector {}, 1000.0)
  stroke.steer(Vector {}, 3480.0)
  expect not stroke.is_abandoned()
  stroke.steer(Vector { x: 1.0 }, 9000.0)
  expect stroke.is_abandoned() and stroke.recorder.route.points.size == 176
}
