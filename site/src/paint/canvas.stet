// Small helpers for the browser's canvases.
import browser
import math { tau }
import ../rules/camera { Camera }
import ../rules/vector { Vector }
import ./color { Color }

pub type Pen = CanvasRenderingContext2D

pub fn pen_of(canvas: HTMLCanvasElement) -> Pen {
  canvas.get_context("2d") else panic("a canvas has a 2D context")
}

// A pen on a canvas that isn't on the page.
pub fn spare_pen(width: Int, height: Int) -> Pen {
  canvas = document.create_element("canvas")
  canvas.width = width
  canvas.height = height
  pen_of(canvas)
}

pub fn spare_pen_for(camera: Camera) -> Pen {
  pen = spare_pen(1, 1)
  fit(pen, camera)
  pen
}

// Wipes a canvas and sizes it for the camera. The pen then works in units of snow.
pub fn fit(pen: Pen, camera: Camera) {
  size = camera.size * camera.pixel_ratio
  pen.canvas.width = max(size.x.round(), 1.0)
  pen.canvas.height = max(size.y.round(), 1.0)
  aim(pen, camera)
}

// Has the pen paint through this camera, and leaves what's on the canvas.
pub fn aim(pen: Pen, camera: Camera) {
  (size, scale) = (camera.size * camera.pixel_ratio, camera.zoom * camera.pixel_ratio)
  pen.set_transform(scale, 0, 0, scale, size.x / 2.0, size.y / 2.0)
}

pub fn wipe(pen: Pen, camera: Camera) {
  extent = camera.extent()
  pen.clear_rect(-extent.x - 1.0, -extent.y - 1.0, 2.0 * extent.x + 2.0, 2.0 * extent.y + 2.0)
}

// Stretches a picture over all that the camera sees.
pub fn cover(pen: Pen, camera: Camera, picture: HTMLCanvasElement) {
  extent = camera.extent()
  pen.draw_image(picture, -extent.x, -extent.y, 2.0 * extent.x, 2.0 * extent.y)
}

// A picture that's worked out a pixel at a time.
pub fn picture(width: Int, height: Int, color_at: fn(Int, Int) -> Color) -> HTMLCanvasElement {
  var bytes = List<u8>()
  for y in 0..height {
    for x in 0..width {
      color = color_at(x, y)
      bytes.push(byte(color.red))
      bytes.push(byte(color.green))
      bytes.push(byte(color.blue))
      bytes.push(byte(color.opacity * 255.0))
    }
  }

  pen = spare_pen(width, height)
  pen.put_image_data(ImageData(Uint8ClampedArray(bytes), width, height), 0, 0)
  pen.canvas
}

fn byte(level: F64) -> u8 { u8((level + 0.5).to_int_clamped(0, 255)) }

// These two add to the pen's path.
pub fn add_disc(pen: Pen, at: Vector, radius: F64) {
  pen.move_to(at.x + radius, at.y)
  pen.arc(at.x, at.y, radius, 0, tau)
}

pub fn add_line(pen: Pen, from: Vector, to: Vector) {
  pen.move_to(from.x, from.y)
  pen.line_to(to.x, to.y)
}
