import ./gaits { Animal }
import ./route { Coordinate, Point, Route }

// A route due right from the middle. Each leg is a speed in units a second, and a number of ticks.
pub fn straight_route(animal: Animal, legs: [(Int, Int)], seed: u32 = 7) -> Route {
  var points: List<Point> = [(0, 0)], fiftieths = 0
  for (speed, ticks) in legs {
    for _ in 0..ticks {
      fiftieths += speed
      points.push((Coordinate(fiftieths / 50), 0))
    }
  }

  Route { animal, seed, points }
}
