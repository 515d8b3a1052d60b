// What's on the snow now. One thing moves there at a time, which is a stroke, the demo or a replay,
// and the functions here say what gives way to what.
import ../rules/gaits { Animal }
import ../rules/playback { Playhead, portions_at }
import ../rules/rein { Rein }
import ../rules/route { Strides }
import ../rules/runner { lag_ms }
import ../rules/stroke { Means, Stroke }
import ../rules/vector { Vector }
import ../sound
import ./demo
import ./drawing
import ./frames { Frame, each_frame }
import ./kept_field { kept_field }
import ./notices
import ./replay
import ./screen

pub var animal = Animal.dog

pub live kept = kept_field(on.outside_change: follow_outside_change())

pub live is_blank = @kept.is_empty and drawing.stroke is none
pub live can_redo = @kept.can_redo and drawing.stroke is none

pub live trails = if drawing.stroke is some(stroke) {
  @kept.trails + [Frozen.of(stroke.trail())]
} else if demo.trail is some(trail) {
  [trail]
} else {
  @kept.trails
}

// It's none when nothing is moving. A stroke's trail, or the demo's, is always the last.
pub live playhead: Playhead? = if (drawing.time else demo.time) is some(time) {
  Playhead { trail: @trails.size - 1, time }
} else {
  replay.moment
}

pub live portions = portions_at(@playhead, @trails)

// How far the hand is ahead of the playhead. A replay or a demo has no hand.
pub live hand_lead_ms = if replay.is_on or demo.trail is not none { 0.0 } else { lag_ms }

pub fn choose(choice: Animal) {
  end_keys_stroke(none)
  @animal = choice
}

// One pointer draws at a time, so a second finger or a palm does nothing.
pub fn begin_stroke(means: Means, at: Vector, time: F64) {
  end_keys_stroke(time)
  if drawing.stroke is not none { return }
  demo.end()
  replay.stop()
  drawing.begin(Stroke(means, @animal, new_seed(), screen.fresh_camera, at, time))
}

pub fn begin_with_keys(pull: Vector, time: F64) {
  if drawing.stroke is not none { return }
  rein = Rein(pull, screen.fresh_camera.extent(), time)
  begin_stroke(:keys(rein), rein.at, time)
}

pub fn steer(pull: Vector, time: F64) {
  drawing.steer(pull, time)
  if drawing.is_abandoned() { end_stroke() }
}

// The keys' stroke stays open for a while after they're let go, so it gives way to what comes next.
fn end_keys_stroke(time: F64?) {
  if drawing.is_by_keys() { end_stroke(time: time) }
}

// With no `time`, the stroke ends when it was last heard from.
pub fn end_stroke(time: F64? = none) {
  var stroke = drawing.take_stroke() else return
  @kept.add(Frozen.of(stroke.finish(time: time)))
  drawing.run_on()
  if stroke.recorder.is_full() { notices.say_stroke_is_full() }
}

// A button that's let go in another window is never reported.
task end_stroke_on_leaving {
  loop {
    await Window.wait_for(["blur", "visibilitychange"])
    end_stroke()
  }
}

pub fn play(speed: replay.Speed) {
  if not replay.is_on { stop() }
  replay.play(speed)
}

// Shows every trail finished.
pub fn stop() {
  end_stroke()
  drawing.skip_ahead()
  demo.skip_ahead()
  replay.stop()
}

pub fn undo() {
  stop()
  @kept.undo()
}

pub fn redo() {
  if not @can_redo { return }
  stop()
  @kept.redo()
}

pub fn clear() {
  demo.end()
  stop()
  @kept.clear()
}

pub fn shorten(index: Size, strides: Strides) {
  stop()
  @kept.shorten(index, strides)
}

// A stroke goes on. The demo ends, or its prints could be taken for stored ones.
fn follow_outside_change() {
  demo.end()
  if drawing.stroke is none { stop() }
}

task play_demo {
  run while screen.is_measured and @is_blank and not demo.is_over
  restart on screen.fresh_camera, @animal

  demo.show(@animal, new_seed())
}

fn new_seed() -> u32 { u32(Random.below(1 << 32)) }

task keep_time {
  run while @playhead is not none and not replay.is_paused

  await each_frame(frame => advance(frame))
}

fn advance(frame: Frame) {
  before = @playhead else return
  drawing.advance(frame, @kept.trails)
  demo.advance(frame.ms)
  replay.advance(frame.ms, @kept.trails)
  if drawing.is_abandoned() or drawing.is_full() { end_stroke() }
  if demo.trail is none { sound_footfalls_since(before) }
}

fn sound_footfalls_since(before: Playhead) {
  now = @playhead else return
  if now.trail != before.trail { return }
  trail = @trails[now.trail]
  for print in trail.prints_between(before.time, now.time) {
    sound.play_footfall(trail.animal, print)
  }
}
