// How the snow fits the screen. The middle of one is always the middle of the other.
import ./vector { Vector }

// A screen of this many pixels shows a unit as one pixel. Others show about as much snow.
const usual_area = 1240.0 * 620.0

// `size` is in the page's pixels. `zoom` is how many of those make a unit of snow, and
// `pixel_ratio` is how many of the device's own make one of them.
pub data Camera { size: Vector, zoom: F64, pixel_ratio: F64 = 1.0 }

// `extent` is how far the trails reach from the middle in each direction. If the screen has been
// turned or narrowed since they were drawn, the camera backs off until they fit.
pub fn Camera.fitting(size: Vector, extent: Vector, pixel_ratio: F64 = 1.0) -> Camera {
  fit = min(size.x / max(2.0 * extent.x, 1.0), size.y / max(2.0 * extent.y, 1.0))
  Camera { size, zoom: min(natural_zoom(size), fit), pixel_ratio }
}

pub fn natural_zoom(size: Vector) -> F64 { (size.x * size.y / usual_area).sqrt().clamp(0.62, 1.6) }

// A pointer that has left the screen is held at its edge.
pub fn Camera.on_snow(self, pixel: Vector) -> Vector {
  inside = Vector { x: pixel.x.clamp(0.0, @size.x), y: pixel.y.clamp(0.0, @size.y) }
  (inside - @size / 2.0) / @zoom
}

pub fn Camera.pixel_of(self, at: Vector) -> Vector { at * @zoom + @size / 2.0 }

// A place that's too near the edge is moved in, to leave `margin` pixels.
pub fn Camera.on_screen(self, at: Vector, margin: F64 = 0.0) -> Vector {
  pixel = @pixel_of(at)
  Vector {
    x: max(margin, min(pixel.x, @size.x - margin)),
    y: max(margin, min(pixel.y, @size.y - margin)),
  }
}

// How far the snow that shows reaches from the middle.
pub fn Camera.extent(self) -> Vector { @size / (2.0 * @zoom) }
