// Drawing with the arrow keys, for someone who has no pointer. In a replay they step instead.
import browser
import ./rules/rein { Rein }
import ./rules/stepper { tick_ms }
import ./rules/vector { Vector }
import ./scene { keyboard }
import ./stage

// The trail is finished once no key has been held for this long.
const patience_seconds = 2.5

// A key's event can take this long to reach the page, so a frame leaves that much time undecided.
const delivery_ms = 40.0

var held = Set<Text>()
var rein = Rein { at: Vector {} }

// The time that the rein has been moved up to.
var rein_time = 0.0
var key_time: F64? = none

live pull = Vector { x: axis("ArrowLeft", "ArrowRight"), y: axis("ArrowUp", "ArrowDown") }

fn axis(backward: Str, forward: Str) -> F64 {
  F64(Int(@held.has(forward)) - Int(@held.has(backward)))
}

// While nothing has the focus, a handler gets a copy of a key's event, which is stamped only when
// the page gets round to it. The browser's own event comes first, and says when it really was.
pub fn keep_key_times() {
  window.on_keydown(event => keep_time_of(event), capture: true)
  window.on_keyup(event => keep_time_of(event), capture: true)
}

fn keep_time_of(event: KeyboardEvent) {
  if event.is_trusted { @key_time = event.time_stamp }
}

// This can be asked just once for each event.
pub fn take_time(event: KeyEvent) -> F64 {
  happened = @key_time.take() else return event.time_stamp
  stamped = browser.event_of(event.handle)?.time_stamp else happened
  event.time_stamp - (stamped - happened)
}

pub fn press(event: KeyEvent, time: F64) {
  if not event.key.starts_with("Arrow") or event.alt or event.ctrl or event.meta { return }
  event.prevent_default()
  if scene.replay is not none {
    if event.key == "ArrowRight" { scene.next() }
    if event.key == "ArrowLeft" { scene.back() }
    return
  }

  @held.add(event.key)
  if event.repeat or scene.is_drawing_with(keyboard) { return }
  lead(time)
}

pub fn release(event: KeyEvent) {
  catch_up(take_time(event))
  _ = @held.swap_remove(event.key)
}

// A key that's let go in another window is never reported.
task release_on_leaving {
  loop {
    await Window.wait_for(["blur"])
    @held = Set<Text>()
  }
}

// The keys stop short of the snow's edge. If the window changes and leaves the animal nearer than
// that, they don't pull it back.
fn bounds(at: Vector, edge: Vector) -> Vector {
  Vector { x: at.x.abs().clamp(edge.x * 0.92, edge.x), y: at.y.abs().clamp(edge.y * 0.92, edge.y) }
}

// The animal sets out from the side that leaves it the most room.
action lead(start_time: F64) {
  restart if running

  extent = bounds(Vector {}, stage.stroke_camera.extent())
  @rein = Rein { at: Vector { x: @pull.x * extent.x, y: @pull.y * extent.y } * -0.85 }
  @rein_time = start_time
  scene.begin_stroke(keyboard, stage.fresh_camera, @rein.at, start_time)
  while scene.is_drawing_with(keyboard) { catch_up(await Window.next_frame() - delivery_ms) }
}

// Moves the rein up to the tick that's nearest to `time`. It goes a tick at a time, so the route
// doesn't depend on when the frames come. The last one may have been long ago, so this also comes
// before any event that could steer the stroke or end it.
pub fn catch_up(time: F64) {
  (edge, tick) = (stage.stroke_camera.extent(), F64(tick_ms))
  while scene.is_drawing_with(keyboard) and @rein_time + tick / 2.0 < time {
    @rein.advance(@pull, tick / 1000.0, bounds(@rein.at, edge))
    @rein_time += tick
    scene.move_stroke(keyboard, @rein.at, @rein_time)
    if @rein.idle_seconds >= patience_seconds { scene.lift(keyboard) }
  }
}
