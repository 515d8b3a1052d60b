// Fresh snow: soft drifts, a fine grain, and crystals that catch the sun.
import browser
import ../rules/camera { Camera }
import ../rules/noise { chance, hills, wobble }
import ../rules/vector { Vector }
import ./canvas { Pen, add_disc, add_line, cover, picture }
import ./color { snow_color, snow_glaze, toward_sun }

// Drifts are smooth, so they're worked out only this often, in units, and then stretched.
const drift_spacing = 5.0
const grain_tile_pixels = 256

pub fn paint_snow(pen: Pen, camera: Camera) {
  paint_drifts(pen, camera)
  paint_grain(pen, camera)
  paint_sparkles(pen, camera.extent())
}

fn paint_drifts(pen: Pen, camera: Camera) {
  extent = camera.extent()
  columns = (2.0 * extent.x / drift_spacing).to_int_clamped(1, 600)
  rows = (2.0 * extent.y / drift_spacing).to_int_clamped(1, 600)
  drifts = picture(columns, rows, (column, row) => {
    part = Vector { x: F64(column) / F64(columns) - 0.5, y: F64(row) / F64(rows) - 0.5 }
    at = Vector { x: 2.0 * part.x * extent.x, y: 2.0 * part.y * extent.y }
    slope = drift_height(at) - drift_height(at + toward_sun * 4.0)
    light = slope * 0.5 + 0.12 - (part.x + part.y) * 0.3

    // Level snow is nearly as bright as snow gets, so shade shows far more than sun does.
    snow_color(if light > 0.0 { light * 1.3 } else { light * 0.24 })
  })

  cover(pen, camera, drifts)
}

// Broad drifts, with ripples that the wind has left across them.
fn drift_height(at: Vector) -> F64 {
  broad = hills(1, (at.x - at.y * 0.5) / 420.0, (at.y + at.x * 0.35) / 210.0)
  ripples = hills(2, (at.x - at.y * 0.4) / 170.0, (at.y + at.x * 0.45) / 30.0 + broad * 2.5)
  broad * 26.0 + ripples * 1.1 + hills(3, at.x / 19.0, at.y / 15.0) * 0.2
}

fn paint_grain(pen: Pen, camera: Camera) {
  tile = picture(grain_tile_pixels, grain_tile_pixels, (x, y) => {
    (across, down) = (F64(x) / 2.0, F64(y) / 2.0)
    period = grain_tile_pixels / 2
    slope =
      hills(4, across, down, period: period) - hills(4, across - 0.5, down - 0.5, period: period)
    snow_glaze(slope * if slope > 0.0 { 0.24 } else { 0.04 })
  })

  pen.save()
  pen.reset_transform()
  pen.fill_style = pen.create_pattern(tile, "repeat") else panic("the tile isn't empty")
  pen.fill_rect(0, 0, camera.size.x * camera.pixel_ratio, camera.size.y * camera.pixel_ratio)
  pen.restore()
}

fn paint_sparkles(pen: Pen, extent: Vector) {
  pen.fill_style = "white"
  pen.stroke_style = "white"
  pen.line_width = 0.7
  for i in 0..700 {
    at = Vector { x: wobble(5, i) * extent.x, y: wobble(6, i) * extent.y }
    pen.begin_path()
    add_disc(pen, at, 0.5 + 0.7 * chance(7, i))
    pen.fill()
    if i % 14 == 0 {
      pen.begin_path()
      add_line(pen, at - Vector { x: 4.0 }, at + Vector { x: 4.0 })
      add_line(pen, at - Vector { y: 4.0 }, at + Vector { y: 4.0 })
      pen.stroke()
    }
  }
}
