import ./arrangement { arrange }
import ./camera { Camera }
import ./field { Field }
import ./gaits { Animal }
import ./route { Coordinate, Point, Recorder, Route }
import ./sight { areas_of }
import ./stroke { Stroke }
import ./trail { Trail }
import ./vector { Vector }

// The snow in a laptop's window of 1280 by 800, and in a phone's of 390 by 800 and of 800 by 390.
pub const laptop = Vector { x: 1240.0, y: 629.0 }
pub const upright = Vector { x: 371.0, y: 562.0 }
pub const sideways = Vector { x: 776.0, y: 270.0 }

// The camera that each of a field's trails is seen through, on snow of this size.
pub fn cameras_for(field: Field, size: Vector) -> List<Camera> {
  arrange(size, field.routes.map(route => areas_of(route, Trail.along(route))))
}

// A straight stroke from one pixel to another on fresh snow, at 100 pixels a second.
pub fn slow_route(animal: Animal, size: Vector, from: (F64, F64), to: (F64, F64)) -> Frozen<Route> {
  camera = Camera.fresh(size)
  (start, end) = (Vector { x: from.0, y: from.1 }, Vector { x: to.0, y: to.1 })
  ms = 10.0 * (end - start).length()
  var stroke = Stroke(:pointer(1), animal, u32(Int(animal)), camera, camera.on_snow(start), 0.0)
  for i in 1..=200 {
    part = F64(i) / 200.0
    stroke.move_to(camera.on_snow(start.toward(end, part)), ms * part)
  }

  Frozen.of(stroke.finish())
}

// A route due right from the middle. Each leg is a speed in units a second, and a number of ticks.
pub fn straight_route(animal: Animal, legs: [(Int, Int)], seed: u32 = 7) -> Route {
  var points: List<Point> = [(0, 0)], fiftieths = 0
  for (speed, ticks) in legs {
    for _ in 0..ticks {
      fiftieths += speed
      points.push((Coordinate(fiftieths / 50), 0))
    }
  }

  Route { animal, seed, points }
}

// Something that a hand does, going due right. A sweep speeds up from nothing and slows down again.
pub type Move = rest(ms: Int) | steady(speed: Int, ms: Int) | sweep(length: Int, ms: Int)

fn Move.ms(self) -> Int {
  match self {
    :rest(ms) | :steady(_, ms) | :sweep(_, ms) => ms
  }
}

// How far the hand has gone once the part `u` of the move's time has.
pub fn Move.distance(self, u: F64) -> F64 {
  match self {
    :rest(_) => 0.0
    :steady(speed, ms) => F64(speed * ms) / 1000.0 * u
    :sweep(length, _) => F64(length) * (10.0 * u.powi(3) - 15.0 * u.powi(4) + 6.0 * u.powi(5))
  }
}

// The route that's recorded from the middle, by a pointer that reports every 17 ms while it moves.
pub fn drawn_route(animal: Animal, moves: [Move]) -> Route {
  var recorder = Recorder(animal, 7, Vector {}, 0.0), x = 0.0, time = 0
  for move in moves {
    events = if move is :rest(_) { 0 } else { move.ms().ceil_div(17) }
    for event in 1..=events {
      ms = min(17 * event, move.ms())
      recorder.move_to(Vector { x: x + move.distance(F64(ms) / F64(move.ms())) }, F64(time + ms))
    }

    x += move.distance(1.0)
    time += move.ms()
  }

  recorder.lift(time: F64(time))
  recorder.route
}
