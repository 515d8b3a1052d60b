// Drawing with a mouse, a finger or a pen.
import browser
import ./rules/camera { Camera }
import ./rules/vector { Vector }
import ./state/cameras
import ./state/drawing
import ./state/scene
import ./state/screen

pub fn press(event: PointerEvent) {
  if event.button != 0 { return }
  scene.begin_stroke(:pointer(event.id), on_snow(screen.fresh_camera, event), event.time_stamp)
}

// A browser merges the pointer's reports while the page is busy. The last one alone would look like
// a pause and then a dash.
pub fn follow(event: PointerEvent) {
  if browser.event_of(event.handle)?.as<browser.PointerEvent>() is some(last)
      and last.supports("getCoalescedEvents") {
    for report in last.get_coalesced_events() {
      pixel = Vector {
        x: event.x + (report.client_x - last.client_x),
        y: event.y + (report.client_y - last.client_y),
      }

      time = event.time_stamp + (report.time_stamp - last.time_stamp)
      drawing.move_pointer(event.id, cameras.of_stroke.on_snow(pixel), time)
    }
  }

  drawing.move_pointer(event.id, on_snow(cameras.of_stroke, event), event.time_stamp)
}

pub fn lift(event: PointerEvent) {
  if drawing.is_by_pointer(event.id) { scene.end_stroke(time: event.time_stamp) }
}

fn on_snow(camera: Camera, event: PointerEvent) -> Vector {
  camera.on_snow(Vector { x: event.x, y: event.y })
}
