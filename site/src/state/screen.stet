// How large the snow is on this screen, and whether its owner wants things to hold still.
import browser
import ../rules/camera { Camera, usual_size }
import ../rules/vector { Vector }

// More pixels than this cost memory and time, and don't show in snow.
const max_pixel_ratio = 2.0

pub var size = usual_size
pub var pixel_ratio = 1.0
pub var is_measured = false

// This one never backs off. The snow and the trees are seen through it, and every stroke begins in
// it.
pub live fresh_camera = Camera.fresh(@size, pixel_ratio: @pixel_ratio)

// Moving to another screen can change the pixel ratio and leave the size as it was.
pub fn keep_measuring(stage: HTMLElement) {
  ResizeObserver(_ => measure(stage)).observe(stage)
  window.on_resize(_ => measure(stage))
  window.match_media("(min-resolution: 1.5dppx)").on_change(_ => measure(stage))
}

fn measure(stage: HTMLElement) {
  if stage.client_width == 0 or stage.client_height == 0 { return }
  @size = Vector { x: F64(stage.client_width), y: F64(stage.client_height) }
  @pixel_ratio = min(window.device_pixel_ratio, max_pixel_ratio)
  @is_measured = true
}

pub fn prefers_stillness() -> Bool { Window.matches_media("(prefers-reduced-motion: reduce)") }
