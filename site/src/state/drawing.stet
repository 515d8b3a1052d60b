// The stroke that's being drawn, and the animal that runs behind it.
import ../rules/camera { Area, Camera }
import ../rules/playback { Playhead }
import ../rules/route { patience_ms }
import ../rules/runner { lag_ms }
import ../rules/stroke { Stroke }
import ../rules/trail { Trail }
import ../rules/vector { Vector }
import ./frames { Frame }

// When the hand stops, the recorder falls silent for a moment, and the animal is still running. So
// it keeps that much of the trail in reserve, and never more than this.
const longest_reserve_ms = patience_ms + 20.0

pub var stroke: Stroke? = none

// How far the animal has got. It runs on after the stroke has ended, so it's seen to finish its
// stride, and then this is none.
pub var time: F64? = none

pub live areas = @stroke?.areas() else List<Area>()

pub fn is_by_keys() -> Bool { @stroke?.means is some(:keys(_)) }
pub fn is_by_pointer(id: Int) -> Bool { @stroke?.means == :pointer(id) }
pub fn is_abandoned() -> Bool { @stroke?.is_abandoned() else false }
pub fn is_full() -> Bool { @stroke?.recorder.is_full() else false }

pub fn begin(take stroke: Stroke) {
  @stroke = stroke
  @time = -(lag_ms + patience_ms)
}

pub fn move_pointer(id: Int, at: Vector, time: F64) {
  if is_by_pointer(id) and edit @stroke is some(stroke) { stroke.move_to(at, time) }
}

pub fn steer(pull: Vector, time: F64) {
  if edit @stroke is some(stroke) { stroke.steer(pull, time) }
}

pub fn look_through(camera: Camera) {
  if edit @stroke is some(stroke) { stroke.look_through(camera) }
}

pub fn take_stroke() -> Stroke? { @stroke.take() }

// Once the stroke has been kept, its trail is the last of `kept`.
pub fn advance(frame: Frame, kept: [Frozen<Trail>]) {
  before = @time else return
  if edit @stroke is some(stroke) {
    stroke.play_until(frame.time, has_backlog: frame.has_backlog)
    latest = stroke.runner.settled_until()
    @time = (before + frame.ms).clamp(latest - longest_reserve_ms, latest)
  } else {
    @time = Playhead { trail: kept.size - 1, time: before }.after(frame.ms, kept)?.time
  }
}

// If the animal was stopped while its stroke was being kept, it sets out again.
pub fn run_on() { @time = @time else 0.0 }

pub fn skip_ahead() { @time = none }
