// Drawing with the arrow keys, for someone who has no pointer. In a replay they step instead.
import browser
import ./rules/vector { Vector }
import ./state/replay
import ./state/scene
import ./state/stepping

var held = Set<Text>()

// The browser's own event for the latest key.
var real_event: KeyboardEvent? = none

live pull = Vector { x: axis("ArrowLeft", "ArrowRight"), y: axis("ArrowUp", "ArrowDown") }

fn axis(backward: Str, forward: Str) -> F64 {
  F64(Int(@held.has(forward)) - Int(@held.has(backward)))
}

// The page's outermost element. On a busy page the last frame may have been long ago, so its
// handlers bring the keys' stroke up to date. They run before those that it's given, and before any
// click inside it.
pub view MainWithArrowKeys(children: view(), ...main) {
  <main
    on.mount={keep_real_events()}
    on.keydown={press(event)}
    on.keyup={release(event)}
    on.pointerup={scene.steer(@pull, event.time_stamp)}
    ...
  >
    children()
  </main>
}

fn press(event: KeyEvent) {
  time = time_of(event)
  is_arrow = event.key.starts_with("Arrow") and not (event.alt or event.ctrl or event.meta)
  if is_arrow and not replay.is_on { @held.add(event.key) }
  scene.steer(@pull, time)
  if not is_arrow { return }

  event.prevent_default()
  if replay.is_on {
    if event.key == "ArrowRight" { stepping.next() }
    if event.key == "ArrowLeft" { stepping.back() }
  } else if not event.repeat {
    scene.begin_with_keys(@pull, time)
  }
}

fn release(event: KeyEvent) {
  _ = @held.swap_remove(event.key)
  scene.steer(@pull, time_of(event))
}

// A key that's let go in another window is never reported.
task release_on_leaving {
  loop {
    await Window.wait_for(["blur"])
    @held = Set<Text>()
  }
}

fn keep_real_events() {
  window.on_keydown(event => if event.is_trusted { @real_event = event }, capture: true)
  window.on_keyup(event => if event.is_trusted { @real_event = event }, capture: true)
}

// While nothing has the focus, a handler gets a copy of a key's event, which is stamped only when
// the page gets round to it. The browser's own is still under way, and says when it really was.
fn time_of(event: KeyEvent) -> F64 {
  real = @real_event else return event.time_stamp
  given = browser.event_of(event.handle) else return event.time_stamp
  is_under_way = real.event_phase != 0
  if not is_under_way { return event.time_stamp }
  event.time_stamp - (given.time_stamp - real.time_stamp)
}
