// The field of snow, as a stack of canvases.
import browser
import ./paint/canvas { Pen, fit, pen_of }
import ./paint/snow { paint_snow }
import ./paint/trees { paint_trees }
import ./rules/camera { Camera }
import ./rules/vector { Vector }

// More pixels than this cost memory and time, and don't show in snow.
const max_pixel_ratio = 2.0

var size = Vector { x: 1240.0, y: 620.0 }
var pixel_ratio = 1.0
var is_measured = false

live backdrop_camera = Camera.fitting(@size, Vector {}, pixel_ratio: @pixel_ratio)

fn measure(stage: HTMLElement) {
  if stage.client_width == 0 or stage.client_height == 0 { return }
  @size = Vector { x: F64(stage.client_width), y: F64(stage.client_height) }
  @pixel_ratio = min(window.device_pixel_ratio, max_pixel_ratio)
  @is_measured = true
}

fn layer(name: Str) -> Pen {
  pen_of(document.element("#{name}").as<HTMLCanvasElement>() else panic("a layer is a canvas"))
}

task paint_backdrop {
  run while @is_measured
  restart on @backdrop_camera

  (snow, trees) = (layer("snow"), layer("trees"))
  fit(snow, @backdrop_camera)
  paint_snow(snow, @backdrop_camera)
  fit(trees, @backdrop_camera)
  paint_trees(trees, @backdrop_camera)
}

pub view Stage() {
  <div
    class="stage"
    role="img"
    aria-label="Fresh snow"
    on.mount={ResizeObserver(_ => measure(element)).observe(element)}
  >
    <canvas id="snow"></canvas>
    <canvas id="trees"></canvas>
  </div>
}
