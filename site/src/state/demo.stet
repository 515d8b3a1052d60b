// The trail that a first visit opens on.
import ../rules/demo { demo_route }
import ../rules/gaits { Animal }
import ../rules/playback { Playhead }
import ../rules/trail { Trail }
import ./screen

pub var trail: Frozen<Trail>? = none

// How far its animal has got. It's none once the whole trail shows.
pub var time: F64? = none

pub var is_over = false

pub fn show(animal: Animal, seed: u32) {
  @trail = Frozen.of(Trail.along(demo_route(animal, seed, screen.fresh_camera.extent())))
  @time = if screen.prefers_stillness() { none } else { 0.0 }
}

pub fn advance(ms: F64) {
  if @trail is some(trail) and @time is some(time) {
    @time = Playhead { time }.after(ms, [trail])?.time
  }
}

pub fn skip_ahead() { @time = none }

// It doesn't come back in this visit.
pub fn end() {
  @trail = none
  @time = none
  @is_over = true
}
