// What has to stay in sight of a trail: its route, and the prints that were whole as they landed.
import ./board { Shape }
import ./camera { Area }
import ./gaits { Animal, Foot }
import ./route { Route, camera_of, position }
import ./trail { Print, Trail }
import ./vector { Vector }

// A sole's heel and toe, as discs that are just inside its outline, so that a print which looks
// whole counts as whole. Each is how many units it's ahead of the print's middle, and its radius.
table sole_ends(animal: Animal, foot: Foot) -> [(F64, F64); 2] {
  :person | _                         => [(-12.5, 4.6), (10.5, 6.2)]
  :dog    | _                         => [(-3.0, 6.5), (3.0, 9.5)]
  :horse  | _                         => [(-0.5, 11.0), (1.5, 11.0)]
  :hare   | :left_fore or :right_fore => [(-3.0, 2.4), (1.8, 3.9)]
  :hare   | _                         => [(-13.0, 1.8), (8.3, 5.7)]
}

// An area for each view that the route was drawn in. If it has none, every print counts as whole.
pub fn areas_of(route: Route, trail: Trail) -> List<Area> {
  var areas = route.views.map(view => Area { seen_through: camera_of(view) })
  if areas.is_empty() { areas.push(Area {}) }
  for tick, point in route.points { areas[view_at(route, tick)].take_in(position(point), 0.0) }
  for print in trail.prints {
    edit area = areas[view_at(route, print.step.tick)]
    ends = heel_and_toe(route.animal, print)
    if area.seen_through is some(camera) and not ends.all(end => camera.shows(end.at, end.radius)) {
      continue
    }

    for end in ends { area.take_in(end.at, end.radius) }
  }

  areas
}

fn view_at(route: Route, tick: Int) -> Int {
  max(route.views.partition_point(view => view.0 <= tick) - 1, 0)
}

fn heel_and_toe(animal: Animal, print: Print) -> List<Shape> {
  forward = Vector.along(print.pose.heading)
  sole_ends(animal, print.step.foot)
    .map(((ahead, radius)) => Shape { at: print.pose.at + forward * ahead, radius })
}
