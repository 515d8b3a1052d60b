import math { tau }
import ../outlines { Outlines }
import ./camera { Camera }
import ./helpers { straight_route }
import ./path { Pose }
import ./route { Point }

test "an area takes in the whole route, on both sides of the middle" {
  // On so small a screen no print is whole.
  points: List<Point> = [(-300, 5), (10, 20), (200, -90)]
  route = Route { animal: :dog, seed: 1, points, cameras: [(0, 1.0, 1.0, 1.0)] }
  expect areas_of(route, Trail.along(route)).map(it => it.reach) == [Vector { x: 300.0, y: 90.0 }]
}

test "the discs are just inside each painted sole, and its rim fades within 8.5 units of them" {
  (outlines, animal) = (Outlines(), each(Animal.all))
  camera = Camera { size: Vector { x: 200.0, y: 1000.0 }, zoom: 1.0 }
  for landed in Trail.along(straight_route(animal, [(100, 10)])).prints {
    for turn in 0..72 {
      pose = Pose { at: Vector { x: 50.0 }, heading: tau * F64(turn) / 72.0 }
      print = Print { ..landed, pose }
      (heel, toe) = heel_and_toe(animal, print)
      room = 100.0 - max(heel.at.x + heel.radius, toe.at.x + toe.radius)
      expect room - 3.0 < outlines.clearance(camera, animal, print, :sole) < room
      expect outlines.clearance(camera, animal, print, :all_of_it) > room - 8.5
    }
  }
}

test "a shortened trail's area leaves out the route that the animal no longer runs" {
  route = Route { ..straight_route(:dog, [(400, 100)]), strides: 2 }
  trail = Trail.along(route)
  furthest = trail.prints.map(it => it.pose.at.x).max() else panic("a trail has prints")
  expect furthest < areas_of(route, trail)[0].reach.x < furthest + 25.0 < 300.0
}
