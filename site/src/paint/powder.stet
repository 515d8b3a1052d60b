// The snow that a fast foot kicks up: a puff in the air, and the crumbs that it leaves.
import browser
import ../rules/noise { chance, wobble }
import ../rules/playback { settling_ms }
import ../rules/print { Print }
import ../rules/stride { powder_grains }
import ../rules/trail { Trail }
import ../rules/vector { Vector }
import ./canvas { Pen, add_disc }
import ./color { toward_sun }

data Grain { at: Vector, radius: F64 }

// Where a print's grains come down, which is in a fan behind it. The big ones don't fly as far.
fn grains(print: Print) -> List<Grain> {
  count = powder_grains(print.speed)
  List.filled_by(count, i => {
    direction = Vector.along(print.pose.heading + 0.85 * wobble(print.seed, 100 + i))
    flight = chance(print.seed, 200 + i)
    Grain {
      at: print.pose.at - direction * (13.0 + flight * (16.0 + 1.8 * F64(count))),
      radius: 0.6 + (1.5 - flight) * chance(print.seed, 300 + i),
    }
  })
}

pub fn paint_crumbs(pen: Pen, print: Print) { paint_grains(pen, grains(print), shadow_length: 1.1) }

// Paints the powder that's in the air at `time`.
pub fn paint_flying_powder(pen: Pen, trail: Trail, time: F64) {
  for print in trail.prints_between(time - settling_ms, time) {
    if powder_grains(print.speed) > 0 { paint_puff(pen, print, (time - print.time) / settling_ms) }
  }
}

// `age` goes from 0, as the foot lands, to 1.
fn paint_puff(pen: Pen, print: Print, age: F64) {
  spread = 1.0 - (1.0 - age).powi(3)
  height = 4.0 * age * (1.0 - age)
  strength = F64(powder_grains(print.speed))
  middle = print.pose.at - Vector.along(print.pose.heading) * (spread * (14.0 + strength))
  radius = 9.0 + spread * (8.0 + 1.2 * strength)

  pen.save()
  pen.global_alpha = 1.0 - age * age
  paint_haze(pen, middle - toward_sun * (6.0 + 10.0 * height), radius, "120 148 205", 0.3)
  paint_haze(pen, middle, radius, "255 255 255", 0.9 * (1.0 - age))
  flying = grains(print).map(grain => Grain {
    at: print.pose.at.toward(grain.at, spread) - Vector { y: 9.0 * height * grain.radius },
    radius: grain.radius * (1.0 + 0.7 * height),
  })

  paint_grains(pen, flying, shadow_length: 1.1 + height)
  pen.restore()
}

fn paint_haze(pen: Pen, at: Vector, radius: F64, rgb: Str, opacity: F64) {
  haze = pen.create_radial_gradient(at.x, at.y, 0, at.x, at.y, radius)
  haze.add_color_stop(0, "rgb({rgb} / {opacity})")
  haze.add_color_stop(1, "rgb({rgb} / 0)")
  pen.fill_style = haze
  pen.fill_rect(at.x - radius, at.y - radius, 2.0 * radius, 2.0 * radius)
}

// White on white would be lost, so it's each grain's shadow that makes it show.
fn paint_grains(pen: Pen, grains: [Grain], shadow_length: F64 = 0.0) {
  if grains.is_empty() { return }
  for (color, shift) in [("rgb(112 140 198 / 0.6)", shadow_length), ("white", 0.0)] {
    pen.begin_path()
    for grain in grains { add_disc(pen, grain.at - toward_sun * shift, grain.radius) }
    pen.fill_style = color
    pen.fill()
  }
}
