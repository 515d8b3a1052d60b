// The stage's canvases. A reset of the browser's graphics takes them away for a while, and wipes
// them.
import browser
import ./paint/canvas { Pen, pen_of }

// These are the canvases' ids, from the bottom up.
pub const layer_names: List<HtmlName> = ["snow", "prints", "snowfall", "air", "trees"]

pub var is_lost = false

pub fn layer(name: Str) -> Pen {
  pen_of(document.element("#{name}").as<HTMLCanvasElement>() else panic("a layer is a canvas"))
}

// They're back once the last of them is.
pub fn watch_for_resets(stage: HTMLElement) {
  stage.on_contextlost(_ => @is_lost = true, capture: true)
  stage.on_contextrestored(
    _ => @is_lost = layer_names.any(name => layer(name).is_context_lost()),
    capture: true,
  )
}
