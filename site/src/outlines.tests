// Says whether a print is whole on the snow. It goes by the shapes that are painted, and shares
// nothing with the rules that keep them in view.
import math { tau }
import ./paint/relief { Relief, pixels_a_unit, relief_height, relief_width }
import ./paint/soles { Sole, sole_of }
import ./rules/camera { Camera }
import ./rules/gaits { Animal }
import ./rules/print { Print }
import ./rules/vector { Vector }

// A print is the mark of its sole, and then a rim and a graze, which fade into the snow.
pub type Part = sole | all_of_it

pub type Outlines { points: Map<(Sole, Part), List<Vector>> }

// This takes a moment, so a test does it once.
pub fn Outlines.new() -> Outlines {
  kinds = Sole.all.flat_map(sole => Part.all.map(part => (sole, part)))
  Outlines { points: Map.of(kinds, kind => (kind, outline(kind.0, kind.1))) }
}

// The points of a right foot's print that are the furthest out, in each of 48 directions.
fn outline(sole: Sole, part: Part) -> List<Vector> {
  reliefs = [0, 1, 2].map(variation => Relief(sole, variation))
  var points = List<Vector>()
  for y in 0..relief_height {
    for x in 0..relief_width {
      at = Vector { x: F64(x - relief_width / 2), y: F64(y - relief_height / 2) } / pixels_a_unit
      is_in = match part {
        :sole => sole.contact(at).gap <= 0.0
        :all_of_it => reliefs.any(it => it.color(x, y, Vector { x: 1.0 }).opacity >= 0.05)
      }

      if is_in { points.push(at) }
    }
  }

  List.filled_by(48, i => {
    direction = Vector.along(tau * F64(i) / 48.0)
    points.max_by(it => it.dot(direction)) else panic("a print isn't empty")
  })
}

// How many pixels there are between a print and the snow's edge. It's negative if that cuts it.
pub fn Outlines.clearance(self, camera: Camera, animal: Animal, print: Print, part: Part) -> F64 {
  forward = Vector.along(print.pose.heading)
  outward = forward.turned_right() * F64(print.step.foot.side)
  var least = F64.max_value()
  for point in @points[(sole_of(animal, print.step.foot), part)] {
    least = min(least, depth(camera, print.pose.at + forward * point.x + outward * point.y))
  }

  least
}

// How many pixels a place is inside the snow, whose corners have a radius of 20.
fn depth(camera: Camera, at: Vector) -> F64 {
  across = camera.size.x / 2.0 - at.x.abs() * camera.zoom
  down = camera.size.y / 2.0 - at.y.abs() * camera.zoom
  if across >= 20.0 or down >= 20.0 { return min(across, down) }
  20.0 - Vector { x: 20.0 - across, y: 20.0 - down }.length()
}
