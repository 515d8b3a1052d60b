// Finds the moments that a replay can be steered to. A footfall is the prints of one trail that
// land at the same time, so it's known by the moment that it lands.
import ./playback { Playhead, settling_ms }
import ./trail { Print, Trail }

// The first footfall that doesn't show yet. It's none once they all do.
pub fn next_footfall(now: Playhead, trails: [Frozen<Trail>]) -> Playhead? {
  for index in now.trail..trails.size {
    shown = if index == now.trail { trails[index].prints_by(now.time) } else { 0 }
    if trails[index].prints.get(shown) is some(print) {
      return Playhead { trail: index, time: print.time }
    }
  }

  none
}

// The last footfall that shows. It's none on empty snow.
pub fn newest_footfall(now: Playhead, trails: [Frozen<Trail>]) -> Playhead? {
  trail = try trails.get(now.trail)
  footfall_before(now.trail, trail.prints_by(now.time), trails)
}

// The moment that shows one footfall fewer: the footfall before the newest, or else the start. It's
// none on empty snow.
pub fn step_back(now: Playhead, trails: [Frozen<Trail>]) -> Playhead? {
  newest = try newest_footfall(now, trails)
  footfall_before(newest.trail, trails[newest.trail].prints_before(newest.time), trails)
    else Playhead {}
}

// The last footfall to land before print number `print` of trail number `trail`.
fn footfall_before(trail: Size, print: Size, trails: [Frozen<Trail>]) -> Playhead? {
  for index in reverse 0..=trail {
    earlier = if index == trail { print } else { trails[index].prints.size }
    if earlier > 0 {
      return Playhead { trail: index, time: trails[index].prints[earlier - 1].time }
    }
  }

  none
}

pub fn prints_of(footfall: Playhead, trails: [Frozen<Trail>]) -> [Print] {
  trail = trails[footfall.trail]
  trail.prints[trail.prints_before(footfall.time)..trail.prints_by(footfall.time)]
}

// How long the trails take to replay at full speed.
pub fn replay_ms(trails: [Frozen<Trail>]) -> F64 { trails.sum(trail => trail_ms(trail)) }

fn trail_ms(trail: Trail) -> F64 { trail.duration() + settling_ms }

// How far into a replay a moment is. The playhead can run a frame past the end of its trail.
pub fn elapsed_ms(now: Playhead, trails: [Frozen<Trail>]) -> F64 {
  replay_ms(trails[..now.trail]) + min(now.time, trail_ms(trails[now.trail]))
}

// The moment that's this far into a replay.
pub fn moment_at(ms: F64, trails: [Frozen<Trail>]) -> Playhead {
  var trail = 0, time = ms
  while trail + 1 < trails.size and time >= trail_ms(trails[trail]) {
    time -= trail_ms(trails[trail])
    trail += 1
  }

  Playhead { trail, time }
}
