// The field of snow, as a stack of canvases.
import browser
import ./paint/canvas { Pen, aim, fit, cover, pen_of, spare_pen_for, wipe }
import ./paint/powder { paint_flying_powder }
import ./paint/scarf { paint_scarf }
import ./paint/snow { paint_snow }
import ./paint/snowfall { paint_snowfall }
import ./paint/tracks { Tracks }
import ./paint/trees { Trees, firs_over }
import ./rules/arrangement { arrange }
import ./rules/camera { Camera, usual_size }
import ./rules/playback { pixels_shown }
import ./rules/print { print_radius }
import ./rules/vector { Vector }
import ./scene
import ./signs { Signs }

// More pixels than this cost memory and time, and don't show in snow.
const max_pixel_ratio = 2.0

const snowfall_ms = 1600.0

// These are the canvases' ids, from the bottom up.
const layer_names: List<HtmlName> = ["snow", "prints", "snowfall", "air", "trees"]

pub var size = usual_size
var pixel_ratio = 1.0
var is_measured = false
var has_graphics = true
var tracks = Tracks()
var trees = Trees()
var air_camera: Camera? = none

// This one never backs off. The snow and the trees are seen through it, and every stroke begins in
// it.
pub live fresh_camera = Camera.fresh(@size, pixel_ratio: @pixel_ratio)

// If the window changes during a stroke, this backs off for that stroke alone.
pub live stroke_camera = Camera.fitting(@size, scene.stroke_areas, pixel_ratio: @pixel_ratio)

pub live finished_cameras =
  arrange(@size, scene.finished_areas, dropped: scene.dropped, pixel_ratio: @pixel_ratio)

// The camera that each trail is seen through. The last is for a stroke or the demo, if there is
// one.
pub live cameras = @finished_cameras + [@stroke_camera]

live can_paint = @is_measured and @has_graphics

live playhead_camera = @cameras.get(scene.playhead?.trail else 0) else @fresh_camera

live firs_in_the_way =
  firs_over(pixels_shown(@cameras, scene.trails, scene.portions), @fresh_camera)

fn measure(stage: HTMLElement) {
  if stage.client_width == 0 or stage.client_height == 0 { return }
  @size = Vector { x: F64(stage.client_width), y: F64(stage.client_height) }
  @pixel_ratio = min(window.device_pixel_ratio, max_pixel_ratio)
  @is_measured = true
}

// Moving to another screen can change the pixel ratio and leave the size as it was.
fn keep_measuring(stage: HTMLElement) {
  ResizeObserver(_ => measure(stage)).observe(stage)
  window.on_resize(_ => measure(stage))
  window.match_media("(min-resolution: 1.5dppx)").on_change(_ => measure(stage))
}

fn layer(name: Str) -> Pen {
  pen_of(document.element("#{name}").as<HTMLCanvasElement>() else panic("a layer is a canvas"))
}

// A reset of the browser's graphics wipes every canvas, on the page or off it. So all that was kept
// of the painting is forgotten, and it starts over once the last layer is back.
fn watch_graphics(stage: HTMLElement) {
  stage.on_contextlost(_ => lose_graphics(), capture: true)
  stage.on_contextrestored(
    _ => @has_graphics = not layer_names.any(name => layer(name).is_context_lost()),
    capture: true,
  )
}

fn lose_graphics() {
  @has_graphics = false
  @tracks = Tracks()
  @trees = Trees()
  @air_camera = none
}

task keep_stroke_in_view {
  restart on @stroke_camera

  scene.look_through(@stroke_camera)
}

task free_room_on_resizing {
  restart on @size

  scene.forget_dropped()
}

task paint_backdrop {
  run while @can_paint
  restart on @fresh_camera

  snow = layer("snow")
  fit(snow, @fresh_camera)
  paint_snow(snow, @fresh_camera)
}

task paint_foreground {
  run while @can_paint
  restart on @fresh_camera, @firs_in_the_way

  @trees.show(layer("trees"), @fresh_camera, @firs_in_the_way)
}

task play_demo {
  run while @is_measured and scene.wants_demo
  restart on @fresh_camera, scene.animal

  scene.show_demo(@fresh_camera.extent(), is_animated: not prefers_stillness())
}

fn prefers_stillness() -> Bool { Window.matches_media("(prefers-reduced-motion: reduce)") }

task paint_prints {
  run while @can_paint
  restart on @fresh_camera, @cameras, scene.portions, scene.replay

  may_go_back = scene.replay is not none
  @tracks.show(
    layer("prints"),
    @fresh_camera,
    @cameras,
    scene.trails,
    scene.portions,
    may_go_back: may_go_back,
  )
}

task paint_air {
  run while @can_paint
  restart on @playhead_camera, scene.playhead, scene.is_paused

  (air, camera) = (layer("air"), @playhead_camera)
  if @air_camera == camera { wipe(air, camera) } else { fit(air, camera) }

  @air_camera = camera
  now = scene.playhead else return
  trail = scene.trails.get(now.trail) else return
  paint_flying_powder(air, trail, now.time)
  paint_scarf(air, trail, now.time, scene.hand_lead_ms)

  // A foot lands under the scarf, which would hide the very print that's ringed.
  if trail.prints_by(now.time) > 0 { @tracks.show_through(air, trail.animal, scene.ringed_prints) }
}

// This copies the prints and fades the copy, so the real ones can be cleared at once.
pub action play_snowfall() {
  restart if running

  if prefers_stillness() { return }
  (camera, pen, old_prints) = (@fresh_camera, layer("snowfall"), spare_pen_for(@fresh_camera))
  cover(old_prints, camera, layer("prints").canvas)
  fit(pen, camera)
  paint_snowfall(pen, camera, old_prints.canvas, 0.0)
  start = await Window.next_frame()
  loop {
    progress = min((await Window.next_frame() - start) / snowfall_ms, 1.0)

    // A reset of the graphics loses the pen's aim.
    aim(pen, camera)
    paint_snowfall(pen, camera, old_prints.canvas, progress)
    if progress == 1.0 { return }
  }
}

fn on_snow(camera: Camera, event: PointerEvent) -> Vector {
  camera.on_snow(Vector { x: event.x, y: event.y })
}

// A browser merges the pointer's reports while the page is busy. The last one alone would look like
// a pause and then a dash.
fn follow_pointer(event: PointerEvent) {
  if browser.event_of(event.handle)?.as<browser.PointerEvent>() is some(last)
      and last.supports("getCoalescedEvents") {
    for report in last.get_coalesced_events() {
      pixel = Vector {
        x: event.x + (report.client_x - last.client_x),
        y: event.y + (report.client_y - last.client_y),
      }

      time = event.time_stamp + (report.time_stamp - last.time_stamp)
      scene.move_stroke(event.id, @stroke_camera.on_snow(pixel), time)
    }
  }

  scene.move_stroke(event.id, on_snow(@stroke_camera, event), event.time_stamp)
}

pub view Stage() {
  <div
    class="stage"
    role="group"
    aria-label="The snow"
    on.mount={
      keep_measuring(element)
      watch_graphics(element)
    }
    on.pointerdown={
      if event.button == 0 {
        scene.begin_stroke(
          :pointer(event.id),
          @fresh_camera,
          on_snow(@fresh_camera, event),
          event.time_stamp,
        )
      }
    }
    on.pointermove={follow_pointer(event)}
    // A pause is a long press, which mustn't bring up the browser's menu.
    on.contextmenu={event.prevent_default()}
    on.pointerup={scene.lift(event.id, event.time_stamp)}
    on.pointercancel={scene.lift(event.id, event.time_stamp)}
  >
    for name in layer_names { <canvas id={name}></canvas> }
    <Rings/>
    <Signs/>
    if scene.is_blank and not play_snowfall.running { <Invitation/> }
  </div>
}

view Rings() {
  footfall = scene.ringed_footfall else return
  camera = @cameras[footfall.trail]
  width = 2.0 * print_radius * camera.zoom

  for i, print in scene.ringed_prints key i {
    at = camera.pixel_of(print.pose.at)
    <span class="ring" style.left="{at.x}px" style.top="{at.y}px" style.width="{width}px"></span>
  }
}

view Invitation() {
  <p class="invitation">
    <strong>"Draw a path in the snow "</strong>
    <span>"Go slowly, then faster, then stop for a moment."</span>
    <small>"The arrow keys work too."</small>
  </p>
}
