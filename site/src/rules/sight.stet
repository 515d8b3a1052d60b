// What has to stay in sight of a trail: its route, as far as the animal runs it, and the prints
// that were whole as they landed.
import ./camera { Area, Disc }
import ./gaits { Animal, Foot }
import ./print { Print }
import ./route { Route, camera_of, first_tick_of, position }
import ./trail { Trail }
import ./vector { Vector }

// A sole's heel and toe, as discs that are just inside its outline, so that a print which looks
// whole counts as whole. Each is how many units it's ahead of the print's middle, and its radius.
table sole_ends(animal: Animal, foot: Foot) -> ((F64, F64), (F64, F64)) {
  :person | _                         => ((-12.5, 4.6), (10.5, 6.2))
  :dog    | _                         => ((-3.0, 6.5), (3.0, 9.5))
  :horse  | _                         => ((-0.5, 11.0), (1.5, 11.0))
  :hare   | :left_fore or :right_fore => ((-3.0, 2.4), (1.8, 3.9))
  :hare   | _                         => ((-13.0, 1.8), (8.3, 5.7))
}

// An area for each of the route's cameras. If it has none, every print counts as whole.
pub fn areas_of(route: Route, trail: Trail) -> List<Area> {
  claim result.size == max(route.cameras.size, 1)
  claim every i, stored in route.cameras { result[i].camera == camera_of(stored) }
  claim every tick, point in route.points {
    trail.ends_before(tick)
      or result[camera_index_at(route, tick)].holds(Disc { at: position(point) })
  }

  claim every print in trail.prints { keeps(result, route, print) }

  var areas = route.cameras.map(stored => Area { camera: camera_of(stored) })
  if areas.is_empty() { areas.push(Area {}) }
  spec empty = areas
  for tick, point in route.points {
    invariant has_same_cameras(areas, empty) and holds_points(areas, route, trail, tick)

    if trail.ends_before(tick) { break }
    areas[camera_index_at(route, tick)].take_in(Disc { at: position(point) })
  }

  for i, print in trail.prints {
    invariant has_same_cameras(areas, empty)
      and holds_points(areas, route, trail, route.points.size)
    invariant every earlier in trail.prints[..i] { keeps(areas, route, earlier) }

    edit area = areas[camera_index_at(route, print.step.tick)]
    (heel, toe) = heel_and_toe(route.animal, print)
    if area.camera is some(camera) and not (camera.shows(heel) and camera.shows(toe)) { continue }

    area.take_in(heel)
    area.take_in(toe)
  }

  areas
}

// Whether a print's area holds its sole, or else the camera that it landed in front of cut that.
spec fn keeps(areas: [Area], route: Route, print: Print) -> Bool {
  index = camera_index_at(route, print.step.tick)
  area = areas.get(index) else return false
  (heel, toe) = heel_and_toe(route.animal, print)
  was_cut = route.cameras.get(index) is some(stored)
    and not (camera_of(stored).shows(heel) and camera_of(stored).shows(toe))
  was_cut or (area.holds(heel) and area.holds(toe))
}

spec fn holds_points(areas: [Area], route: Route, trail: Trail, count: Int) -> Bool {
  every tick in 0..count {
    trail.ends_before(tick)
      or (route.points.get(tick) is some(point)
        and areas.get(camera_index_at(route, tick)) is some(area)
        and area.holds(Disc { at: position(point) }))
  }
}

spec fn has_same_cameras(areas: [Area], others: [Area]) -> Bool {
  areas.size == others.size and every i, area in areas { identical(area.camera, others[i].camera) }
}

fn camera_index_at(route: Route, tick: Int) -> Int {
  max(route.cameras.partition_point(stored => first_tick_of(stored) <= tick) - 1, 0)
}

fn heel_and_toe(animal: Animal, print: Print) -> (Disc, Disc) {
  (heel, toe) = sole_ends(animal, print.step.foot)
  forward = Vector.along(print.pose.heading)
  (
    Disc { at: print.pose.at + forward * heel.0, radius: heel.1 },
    Disc { at: print.pose.at + forward * toe.0, radius: toe.1 },
  )
}
