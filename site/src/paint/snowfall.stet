// A flurry that fills in old prints.
import browser
import ../rules/camera { Camera }
import ../rules/noise { chance, ease, wobble }
import ../rules/vector { Vector }
import ./canvas { Pen, add_disc, cover, wipe }
import ./color { toward_sun }

const flake_count = 420

// `progress` goes from 0 to 1, and at 1 nothing is left.
pub fn paint_snowfall(pen: Pen, camera: Camera, old_prints: HTMLCanvasElement, progress: F64) {
  wipe(pen, camera)
  pen.global_alpha = 1.0 - ease(progress * 1.25)
  cover(pen, camera, old_prints)
  pen.global_alpha = 1.0
  for (color, shadow_length) in [("rgb(100 130 195 / 0.3)", 1.2), ("white", 0.0)] {
    pen.begin_path()
    for flake in 0..flake_count {
      add_flake(pen, camera.extent(), flake, progress, shadow_length)
    }

    pen.fill_style = color
    pen.fill()
  }
}

// Seen from above, a flake drifts with the wind and shrinks as it falls.
fn add_flake(pen: Pen, extent: Vector, flake: Int, progress: F64, shadow_length: F64) {
  fall = (progress - 0.5 * chance(11, flake)) * 2.0
  if fall <= 0.0 or fall >= 1.0 { return }
  landing = Vector { x: wobble(12, flake) * extent.x, y: wobble(13, flake) * extent.y }
  drift = Vector { x: -90.0 + 16.0 * (fall * 7.0 + F64(flake)).sin(), y: -130.0 } * (1.0 - fall)
  radius = (3.0 + 5.0 * chance(14, flake)) * ease(fall * 5.0) * (1.0 - fall)
  add_disc(pen, landing + drift - toward_sun * (radius * shadow_length), radius)
}
