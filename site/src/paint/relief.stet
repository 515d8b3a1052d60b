// A print as a small landscape, which can be lit from any side.
import ../rules/noise { ease, hills }
import ../rules/vector { Vector }
import ./color { Color, snow_color, snow_glaze }
import ./soles { Sole }

pub const pixels_a_unit = 2.5
pub const relief_width = 140
pub const relief_height = 90

// How far the sun's rays fall in each unit that they travel.
const sun_slope = 0.62

// The snow's height at each pixel, row by row. Level snow is at 0, and the foot is in the middle.
pub type Relief { heights: List<F64> }

// Each seed crumbles the edges differently.
pub fn Relief.new(sole: Sole, seed: Int) -> Relief {
  heights = List.filled_by(relief_width * relief_height, i => {
    pixel = Vector { x: F64(i % relief_width), y: F64(i / relief_width) }
    middle = Vector { x: F64(relief_width), y: F64(relief_height) } / 2.0
    pressed_height(sole, (pixel - middle) / pixels_a_unit, seed)
  })

  Relief { heights }
}

fn pressed_height(sole: Sole, at: Vector, seed: Int) -> F64 {
  (u, v) = (at.x / 2.2, at.y / 2.2)
  contact = sole.contact(at + Vector { x: hills(seed, u, v), y: hills(seed + 50, u, v) } * 0.4)

  // Snow is pushed up around the foot, and the heel grazes it on the way down.
  rim = ease(1.0 - (contact.gap - 1.2).abs() / 3.4) * (0.6 + 0.3 * hills(seed + 100, u, v))
  grazed = sole.contact(Vector { x: at.x + 6.0, y: at.y * 1.5 })
  graze = 0.5 * ease(0.4 - grazed.gap / 5.0)
  rim - max(contact.depth, graze)
}

fn Relief.height(self, x: Int, y: Int) -> F64 {
  if 0 <= x < relief_width and 0 <= y < relief_height {
    @heights[y * relief_width + x]
  } else {
    0.0
  }
}

// The hollow is opaque, so a new print wipes out an old one. Around it, the snow shows through.
pub fn Relief.color(self, x: Int, y: Int, toward_sun: Vector) -> Color {
  height = @height(x, y)
  rise = Vector {
    x: @height(x + 1, y) - @height(x - 1, y),
    y: @height(x, y + 1) - @height(x, y - 1),
  }

  if height == 0.0 and rise.x == 0.0 and rise.y == 0.0 { return snow_glaze(0.0) }

  facing = (-rise.dot(toward_sun) * pixels_a_unit / 2.0).clamp(-1.0, 1.4)
  shadow = @shadow(x, y, toward_sun)
  sun = if facing > 0.0 { facing * 0.9 * (1.0 - shadow) } else { facing * 0.26 }
  light = sun - 0.36 * shadow + 0.125 * min(height, 0.0)
  hollowness = ease(-height / 1.6)
  snow_glaze(light) * (1.0 - hollowness) + snow_color(light) * hollowness
}

// From 0 in the sun to 1 where the print's wall hides it.
fn Relief.shadow(self, x: Int, y: Int, toward_sun: Vector) -> F64 {
  height = @height(x, y)
  var cover = 0.0
  for pixels in 2..=16 by 2 {
    offset = toward_sun * F64(pixels)
    wall = @height(x + offset.x.round().to_int_clamped(), y + offset.y.round().to_int_clamped())
    cover = max(cover, wall - height - sun_slope * F64(pixels) / pixels_a_unit)
  }

  ease(cover / 1.1)
}
