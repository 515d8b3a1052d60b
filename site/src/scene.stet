// What's on the snow, and what's happening there now.
import ./rules/gaits { Animal }
import ./rules/playback { Playhead, portions_at }
import ./rules/route { Recorder, Route }
import ./rules/trail { Trail }
import ./rules/vector { Vector }

// A hidden tab gets no frames, so a longer gap between two of them counts as this much.
const longest_frame_ms = 100.0

// The playhead keeps at least this close to the hand.
const longest_lag_ms = 40.0

// The trail that's being drawn, and the pointer that's drawing it.
data Stroke { pointer: Int, recorder: Recorder, trail: Trail }

pub var animal = Animal.dog

// This is none when nothing is moving.
pub var playhead: Playhead? = none

var routes: List<Route> = []
var stroke: Stroke? = none

live finished_trails = @routes.map(route => Frozen.of(Trail.along(route)))

pub live trails = if @stroke is some(stroke) {
  @finished_trails + [Frozen.of(stroke.trail)]
} else {
  @finished_trails
}

pub live portions = portions_at(@playhead, @trails)

pub fn choose(choice: Animal) { @animal = choice }

// One pointer draws at a time, so a second finger or a palm does nothing.
pub fn begin_stroke(pointer: Int, at: Vector, time: F64) {
  if @stroke is not none { return }
  recorder = Recorder(@animal, u32(Random.below(1 << 32)), at, time)
  @stroke = Stroke { pointer, recorder, trail: Trail.begin(recorder.route) }
  @playhead = Playhead { trail: @finished_trails.size }
}

pub fn move_stroke(pointer: Int, at: Vector, time: F64) {
  if edit @stroke is some(stroke) and stroke.pointer == pointer {
    stroke.recorder.move_to(at, time)
  }
}

pub fn lift(pointer: Int) {
  if @stroke?.pointer == pointer { end_stroke() }
}

// The playhead carries on, so the animal is seen to finish its stride.
pub fn end_stroke() {
  var ended = @stroke.take() else return
  ended.recorder.lift()
  @routes.push(ended.recorder.route)
}

task keep_time {
  run while @playhead is not none

  var last_frame = await Window.next_frame()
  loop {
    now = await Window.next_frame()
    advance(now, min(now - last_frame, longest_frame_ms))
    last_frame = now
  }
}

fn advance(now: F64, ms: F64) {
  before = @playhead else return
  if edit @stroke is some(stroke) {
    stroke.recorder.wait_until(now)
    stroke.trail.catch_up(stroke.recorder.route)
    latest = stroke.trail.duration()
    @playhead = Playhead {
      ..before,
      time: (before.time + ms).clamp(latest - longest_lag_ms, latest),
    }
  } else {
    @playhead = before.after(ms, @trails)
  }

  if @stroke is some(stroke) and stroke.recorder.is_full() { end_stroke() }
}

// A button that's let go in another window is never reported.
task end_stroke_on_leaving {
  loop {
    await Window.wait_for(["blur", "visibilitychange"])
    end_stroke()
  }
}
