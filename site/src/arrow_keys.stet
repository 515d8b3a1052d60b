// Drawing with the arrow keys, for someone who has no pointer. In a replay they step instead.
import ./rules/rein { Rein }
import ./rules/vector { Vector }
import ./scene { keyboard }
import ./stage

// The trail is finished once no key has been held for this long.
const patience_seconds = 2.5

var held = Set<Text>()

live pull = Vector { x: axis("ArrowLeft", "ArrowRight"), y: axis("ArrowUp", "ArrowDown") }

fn axis(backward: Str, forward: Str) -> F64 {
  F64(Int(@held.has(forward)) - Int(@held.has(backward)))
}

pub fn press(event: KeyEvent) {
  if not event.key.starts_with("Arrow") or event.alt or event.ctrl or event.meta { return }
  event.prevent_default()
  if scene.replay is not none {
    if event.key == "ArrowRight" { scene.next() }
    if event.key == "ArrowLeft" { scene.back() }
    return
  }

  @held.add(event.key)
  if event.repeat or scene.is_drawing_with(keyboard) { return }
  lead(event.time_stamp)
}

pub fn release(event: KeyEvent) { _ = @held.swap_remove(event.key) }

// A key that's let go in another window is never reported.
task release_on_leaving {
  loop {
    await Window.wait_for(["blur"])
    @held = Set<Text>()
  }
}

// The keys stop short of the snow's edge. If the window changes and leaves the animal nearer than
// that, they don't pull it back.
fn bounds(at: Vector) -> Vector {
  edge = stage.stroke_camera.extent()
  Vector { x: at.x.abs().clamp(edge.x * 0.92, edge.x), y: at.y.abs().clamp(edge.y * 0.92, edge.y) }
}

// The animal sets out from the side that leaves it the most room.
action lead(start_time: F64) {
  restart if running

  extent = bounds(Vector {})
  var rein = Rein { at: Vector { x: @pull.x * extent.x, y: @pull.y * extent.y } * -0.85 }
  var last_frame = start_time
  scene.begin_stroke(keyboard, stage.fresh_camera, rein.at, start_time)
  while scene.is_drawing_with(keyboard) and rein.idle_seconds < patience_seconds {
    now = await Window.next_frame()
    rein.advance(@pull, (now - last_frame).clamp(0.0, 100.0) / 1000.0, bounds(rein.at))
    scene.move_stroke(keyboard, rein.at, now)
    last_frame = now
  }

  scene.lift(keyboard)
}
