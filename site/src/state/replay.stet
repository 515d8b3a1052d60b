// The replay, if one is on.
import ../rules/playback { Playhead }
import ../rules/trail { Trail }

pub table Speed | rate: F64 {
  full_speed    | 1.0
  slow_motion   | 0.25
}

// These two are none unless it's on.
pub var speed: Speed? = none
pub var moment: Playhead? = none

pub var is_paused = false

pub live is_on = @speed is not none

// A replay that has begun carries on from where it is, at the new speed.
pub fn play(speed: Speed) {
  if not @is_on { @moment = Playhead {} }
  @speed = speed
  resume()
}

pub fn pause() { @is_paused = @is_on }
pub fn resume() { @is_paused = false }

pub fn pause_at(moment: Playhead) {
  pause()
  if @is_on { @moment = moment }
}

pub fn advance(ms: F64, trails: [Frozen<Trail>]) {
  rate = @speed?.rate else return
  @moment = @moment?.after(ms * rate, trails)
  if @moment is none { stop() }
}

pub fn stop() {
  @speed = none
  @moment = none
  @is_paused = false
}
