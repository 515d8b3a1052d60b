// Presses prints into a canvas. Lighting one takes a while, so each picture is made once and kept.
import browser
import math { tau }
import ../rules/gaits { Animal }
import ../rules/print { Print }
import ../rules/vector { Vector }
import ./canvas { Pen, picture }
import ./color { toward_sun }
import ./relief { Relief, pixels_a_unit, relief_height, relief_width }
import ./soles { Sole, sole_of }

// A print can point any way, but it's lit from the nearest of this many directions.
const sun_directions = 16

// Neighboring prints take turns with these, so that they don't look like copies.
const variations = 3

pub type Stamps {
  reliefs: Map<(Sole, Int), Relief> = Map(),
  pictures: Map<(Sole, Int, Int), HTMLCanvasElement> = Map(),
}

pub fn Stamps.new() -> Stamps { Stamps {} }

pub fn Stamps.press(edit self, pen: Pen, animal: Animal, print: Print) {
  // A left foot is a right one in a mirror, and so is the direction that it's lit from.
  mirror = F64(print.step.foot.side)
  sun_turns = (toward_sun.angle() - print.pose.heading) * mirror / tau
  direction = (sun_turns * F64(sun_directions)).round().to_int_clamped().floor_mod(sun_directions)
  stamp = @picture(sole_of(animal, print.step.foot), print.seed % variations, direction)

  pen.save()
  pen.translate(print.pose.at.x, print.pose.at.y)
  pen.rotate(print.pose.heading)
  pen.scale(1.0 / pixels_a_unit, mirror / pixels_a_unit)
  pen.draw_image(stamp, -relief_width / 2, -relief_height / 2)
  pen.restore()
}

fn Stamps.picture(edit self, sole: Sole, variation: Int, direction: Int) -> HTMLCanvasElement {
  if @pictures.get((sole, variation, direction)) is some(made) { return made }
  if not @reliefs.has((sole, variation)) { @reliefs[(sole, variation)] = Relief(sole, variation) }
  relief = @reliefs[(sole, variation)]
  sun = Vector.along(tau * F64(direction) / F64(sun_directions))
  made = picture(relief_width, relief_height, (x, y) => relief.color(x, y, sun))
  @pictures[(sole, variation, direction)] = made
  made
}
