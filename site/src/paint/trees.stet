// Firs at the edges of the field, seen from above, and the long shadow of a bare tree.
import browser
import math { tau }
import ../rules/camera { Camera }
import ../rules/noise { chance, wobble }
import ../rules/print { print_radius }
import ../rules/vector { Vector }
import ./canvas { Pen, add_disc, add_line, cover, fit, spare_pen_for, wipe }
import ./color { toward_sun }

// A fir stands `inset` from a corner, which is given by its signs.
pub type Fir { corner: (F64, F64), inset: (F64, F64), radius: F64 }

const firs = [
  Fir { corner: (-1.0, -1.0), inset: (120.0, -12.0), radius: 62.0 },
  Fir { corner: (-1.0, -1.0), inset: (8.0, 20.0), radius: 104.0 },
  Fir { corner: (1.0, 1.0), inset: (128.0, 4.0), radius: 54.0 },
  Fir { corner: (1.0, 1.0), inset: (18.0, 30.0), radius: 98.0 },
  Fir { corner: (1.0, -1.0), inset: (6.0, 6.0), radius: 58.0 },
]

// A print is easy to make out through a fir that's this faint, and so is the fir.
const faded_opacity = 0.16

// A fir's shadow has died away this far beyond its boughs.
const shadow_reach = 75.0

fn Fir.trunk(self, camera: Camera) -> Vector {
  extent = camera.extent()
  Vector { x: @corner.0 * (extent.x - @inset.0), y: @corner.1 * (extent.y - @inset.1) }
}

// The firs that would hide a print at any of these pixels.
pub fn firs_over(pixels: [Vector], camera: Camera) -> List<Fir> {
  firs.filter(fir => {
    (trunk, reach) = (camera.pixel_of(fir.trunk(camera)), (fir.radius + print_radius) * camera.zoom)
    pixels.any(at => (at - trunk).length() < reach)
  })
}

pub fn paint_trees(pen: Pen, camera: Camera, left_out: [Fir]) {
  extent = camera.extent()
  bare_tree = spare_pen_for(camera)
  bare_tree.line_cap = :round
  paint_branch(bare_tree, Vector { x: -extent.x - 110.0, y: extent.y * 0.05 }, 0.42, 135.0, 1)
  cast_shadow(pen, camera, bare_tree.canvas, Vector {}, blur: 7.0, opacity: 0.15)

  crowns = crowns_of(camera, fir => not left_out.has(fir))
  cast_shadow(pen, camera, crowns, toward_sun * -38.0, blur: 18.0, opacity: 0.22)
  cast_shadow(pen, camera, crowns, toward_sun * -9.0, blur: 6.0, opacity: 0.35)
  cover(pen, camera, crowns)
}

// Keeps the screen's canvas of trees up to date. Blurring all of the shadows again would hold up a
// stroke, so it paints only around the firs that have faded or come back.
pub type Trees { camera: Camera? = none, faded: List<Fir> = [] }

pub fn Trees.new() -> Trees { Trees {} }

pub fn Trees.show(edit self, pen: Pen, camera: Camera, faded: [Fir]) {
  is_refitted = @camera != camera
  if is_refitted { fit(pen, camera) }
  pen.save()
  if not is_refitted {
    clip_around(pen, camera, firs.filter(fir => faded.has(fir) != @faded.has(fir)))
    wipe(pen, camera)
  }

  paint_trees(pen, camera, faded)

  // They fade as one picture, so two that overlap are no darker than one.
  pen.global_alpha = faded_opacity
  cover(pen, camera, crowns_of(camera, fir => faded.has(fir)))
  pen.restore()
  @camera = camera
  @faded = faded.list()
}

// The edges are on whole pixels, or they'd leave seams.
fn clip_around(pen: Pen, camera: Camera, changed: [Fir]) {
  scale = camera.zoom * camera.pixel_ratio
  pen.begin_path()
  pen.save()
  pen.reset_transform()
  for fir in changed {
    middle = (fir.trunk(camera) + camera.extent()) * scale
    reach = ((fir.radius + shadow_reach) * scale).ceil()
    pen.rect(middle.x.round() - reach, middle.y.round() - reach, 2.0 * reach, 2.0 * reach)
  }

  pen.restore()
  pen.clip()
}

fn crowns_of(camera: Camera, is_wanted: fn(Fir) -> Bool) -> HTMLCanvasElement {
  pen = spare_pen_for(camera)
  for i, fir in firs {
    if is_wanted(fir) { paint_fir(pen, fir.trunk(camera), fir.radius, i * 1000) }
  }

  pen.canvas
}

// The picture itself is drawn out of sight, so that only its shadow shows. A canvas measures
// shadows in the device's pixels.
fn cast_shadow(
  pen: Pen,
  camera: Camera,
  picture: HTMLCanvasElement,
  offset: Vector,
  blur: F64 = 0.0,
  opacity: F64 = 1.0,
) {
  scale = camera.zoom * camera.pixel_ratio
  aside = 2.0 * camera.extent().x + 10.0
  pen.save()
  pen.translate(-aside, 0)
  pen.shadow_color = "rgb(70 100 175 / {opacity})"
  pen.shadow_blur = blur * scale
  pen.shadow_offset_x = (aside + offset.x) * scale
  pen.shadow_offset_y = offset.y * scale
  cover(pen, camera, picture)
  pen.restore()
}

fn paint_branch(pen: Pen, from: Vector, angle: F64, length: F64, seed: Int) {
  if length < 15.0 { return }
  to = from + Vector.along(angle) * length
  bend = from.toward(to, 0.5) + (to - from).turned_right() * (0.12 * wobble(seed, 0))
  pen.line_width = length * length / 1000.0 + 1.0
  pen.begin_path()
  pen.move_to(from.x, from.y)
  pen.quadratic_curve_to(bend.x, bend.y, to.x, to.y)
  pen.stroke()
  for i, turn in [-0.34, 0.3] {
    fork = 2 * seed + i
    shrink = 0.64 + 0.16 * chance(fork, 2)
    paint_branch(pen, to, angle + turn + 0.2 * wobble(fork, 1), length * shrink, fork)
  }
}

// Rings of boughs, from the wide dark ones at the bottom to the tip.
fn paint_fir(pen: Pen, trunk: Vector, radius: F64, seed: Int) {
  pen.line_cap = :round
  for tier in 0..4 {
    boughs = 12 - 2 * tier
    for i in 0..boughs {
      bough_seed = seed + tier * 100 + i
      angle = tau * (F64(i) + 0.5 * F64(tier) + 0.2 * wobble(bough_seed, 0)) / F64(boughs)
      length = radius * (1.0 - 0.23 * F64(tier)) * (0.88 + 0.12 * wobble(bough_seed, 1))
      twigs = bough_twigs(trunk, angle, length)
      paint_needles(pen, twigs, "hsl({170 - 6 * tier} 38% {17 + 5 * tier}%)")
      paint_snow_on(pen, twigs, bough_seed)
    }
  }
}

data Twig { from: Vector, to: Vector }

fn bough_twigs(trunk: Vector, angle: F64, length: F64) -> List<Twig> {
  tip = trunk + Vector.along(angle) * length
  var twigs: List<Twig> = [Twig { from: trunk, to: tip }]
  for part in [0.3, 0.46, 0.62, 0.78] {
    from = trunk.toward(tip, part)
    for turn in [-0.65, 0.65] {
      twigs.push(Twig {
        from,
        to: from + Vector.along(angle + turn) * (length * 0.42 * (1.1 - part)),
      })
    }
  }

  twigs
}

fn paint_needles(pen: Pen, twigs: [Twig], color: Str) {
  pen.begin_path()
  for twig in twigs {
    span = twig.to - twig.from
    pairs = (span.length() / 2.2).to_int_clamped(2, 100)
    for i in 1..=pairs {
      at = twig.from.toward(twig.to, F64(i) / F64(pairs))
      for turn in [-0.7, 0.7] {
        add_line(pen, at, at + Vector.along(span.angle() + turn) * 6.0)
      }
    }
  }

  pen.stroke_style = color
  pen.line_width = 1.4
  pen.stroke()
}

// Each lump is painted in shade, and then again in white a little nearer the sun.
fn paint_snow_on(pen: Pen, twigs: [Twig], seed: Int) {
  for (color, lift) in [("#a9bde2", 0.0), ("#fbfcff", 1.1)] {
    pen.begin_path()
    for i, twig in twigs {
      if i > 0 and chance(seed, i) < 0.4 { continue }
      lumps = ((twig.to - twig.from).length() / 2.5).to_int_clamped(1, 100)
      for lump in 0..lumps {
        part = F64(lump) / F64(lumps)
        radius = 3.4 - 1.7 * part + wobble(seed, i * 100 + lump) * 0.9 - lift * 0.5
        add_disc(pen, twig.from.toward(twig.to, part * 0.85) + toward_sun * lift, radius)
      }
    }

    pen.fill_style = color
    pen.fill()
  }
}
