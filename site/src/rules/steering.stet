// Finds the moments that a replay can be steered to. A footfall is the prints of one trail that
// land at the same time, so it's known by the moment that it lands.
import ./playback { Playhead, portions_at, settling_ms }
import ./print { Print }
import ./route { Route, Strides }
import ./runner { begins_with }
import ./trail { Trail, shortened }

// Whether a print of trail number `trail` shows at this moment. Nothing else has a say.
spec fn shows(now: Playhead, trail: Int, print: Print) -> Bool {
  trail < now.trail or (trail == now.trail and print.time <= now.time)
}

spec fn lands_at(moment: Playhead, trail: Int, print: Print) -> Bool {
  trail == moment.trail and print.time == moment.time
}

spec fn is_footfall(moment: Playhead, trails: [Frozen<Trail>]) -> Bool {
  moment.trail < trails.size
    and any print in trails[moment.trail].prints { print.time == moment.time }
}

spec fn is_empty_snow(now: Playhead, trails: [Frozen<Trail>]) -> Bool {
  every t, trail in trails {
    every print in trail.prints { not shows(now, t, print) }
  }
}

spec fn show_the_same(one: Playhead, other: Playhead, trails: [Frozen<Trail>]) -> Bool {
  every t, trail in trails {
    every print in trail.prints { shows(one, t, print) == shows(other, t, print) }
  }
}

// Whether `footfall` shows just what `before` does and its own prints, none of which showed.
spec fn adds_just_itself(footfall: Playhead, before: Playhead, trails: [Frozen<Trail>]) -> Bool {
  is_footfall(footfall, trails) and every t, trail in trails {
    every print in trail.prints {
      if lands_at(footfall, t, print) {
        not shows(before, t, print)
      } else {
        shows(footfall, t, print) == shows(before, t, print)
      }
    }
  }
}

// Those are the very prints that a replay calls for, and they show in the order that they landed.
pub proof fn a_moment_settles_what_shows(now: Playhead, trails: [Frozen<Trail>]) {
  spec portions = portions_at(now, trails)
  claim every t, trail in trails {
    every i, print in trail.prints {
      shows(now, t, print) == (t < portions.size and i < portions[t].count)
    }
  }
}

// Back takes away just what Next added, and from a footfall it returns to that very moment.
pub proof fn back_undoes_next(now: Playhead, trails: [Frozen<Trail>]) {
  require is_empty_snow(Playhead {}, trails)
  claim if next_footfall(now, trails) is some(next) {
    step_back(next, trails) is some(back)
      and show_the_same(back, now, trails)
      and if is_footfall(now, trails) { back == now }
  }
}

// The first footfall that doesn't show yet. It's none once they all do.
pub fn next_footfall(now: Playhead, trails: [Frozen<Trail>]) -> Playhead? {
  claim (result is none) == every t, trail in trails {
    every print in trail.prints { shows(now, t, print) }
  }

  claim if result is some(next) { adds_just_itself(next, now, trails) }

  for index in now.trail..trails.size {
    shown = if index == now.trail { trails[index].prints_by(now.time) } else { 0 }
    if trails[index].prints.get(shown) is some(print) {
      prove trails[index].prints_before(print.time) <= shown
      return Playhead { trail: index, time: print.time }
    }
  }

  none
}

// The last footfall that shows. It's none on empty snow.
pub fn newest_footfall(now: Playhead, trails: [Frozen<Trail>]) -> Playhead? {
  claim if now.trail < trails.size { (result is none) == is_empty_snow(now, trails) }
  claim if result is some(newest) {
    is_footfall(newest, trails) and show_the_same(newest, now, trails)
  }

  trail = try trails.get(now.trail)
  footfall_before(now.trail, trail.prints_by(now.time), trails)
}

// The moment that shows one footfall fewer: the footfall before the newest, or else the start. It's
// none on empty snow.
pub fn step_back(now: Playhead, trails: [Frozen<Trail>]) -> Playhead? {
  claim (result is none) == (newest_footfall(now, trails) is none)
  claim if result is some(back) { back == Playhead {} or is_footfall(back, trails) }
  claim if result is some(back) and is_empty_snow(Playhead {}, trails) {
    newest_footfall(now, trails) is some(newest) and adds_just_itself(newest, back, trails)
  }

  newest = try newest_footfall(now, trails)
  footfall_before(newest.trail, trails[newest.trail].prints_before(newest.time), trails)
    else Playhead {}
}

// The last footfall to land before print number `print` of trail number `trail`.
fn footfall_before(trail: Size, print: Size, trails: [Frozen<Trail>]) -> Playhead? {
  for index in reverse 0..=trail {
    earlier = if index == trail { print } else { trails[index].prints.size }
    if earlier > 0 {
      return Playhead { trail: index, time: trails[index].prints[earlier - 1].time }
    }
  }

  none
}

pub fn prints_of(footfall: Playhead, trails: [Frozen<Trail>]) -> [Print] {
  claim every print in result { print.time == footfall.time }
  claim every print in trails[footfall.trail].prints {
    if print.time == footfall.time {
      any found in result { identical(found, print) }
    }
  }

  trail = trails[footfall.trail]
  trail.prints[trail.prints_before(footfall.time)..trail.prints_by(footfall.time)]
}

// How many strides a trail keeps if it's ended at this time. The one that's under way is completed,
// as in any trail. It's none if that would take no print away, or leave none.
pub fn strides_kept(trail: Trail, time: F64) -> Strides? {
  spec stride = trail.animal.foot_count
  spec shown = trail.prints_by(time)
  claim if result is some(strides) { shown <= strides * stride < shown + stride }
  claim if trail.prints.size % stride == 0 {
    (result is none) == (shown == 0 or shown > trail.prints.size - stride)
  }

  feet = trail.animal.foot_count
  strides = try Strides.of(trail.prints_by(time).ceil_div(feet))
  if strides * feet < trail.prints.size { strides } else { none }
}

// End here takes some prints away, but none that shows, and alters none that stays.
pub proof fn ending_keeps_every_print_that_shows(route: Route, time: F64) {
  claim if Trail.along(route) returns before
      and strides_kept(before, time) is some(strides)
      and shortened(route, strides) returns shorter
      and Trail.along(shorter) returns after {
    after.prints.size < before.prints.size
      and begins_with(before.prints, after.prints)
      and every i, print in before.prints {
        if print.time <= time { i < after.prints.size }
      }
  }
}

// How long the trails take to replay at full speed.
pub fn replay_ms(trails: [Frozen<Trail>]) -> F64 { trails.sum(trail => trail_ms(trail)) }

fn trail_ms(trail: Trail) -> F64 { trail.duration() + settling_ms }

// How far into a replay a moment is. The playhead can run a frame past the end of its trail.
pub fn elapsed_ms(now: Playhead, trails: [Frozen<Trail>]) -> F64 {
  replay_ms(trails[..now.trail]) + min(now.time, trail_ms(trails[now.trail]))
}

// The moment that's this far into a replay.
pub fn moment_at(ms: F64, trails: [Frozen<Trail>]) -> Playhead {
  var trail = 0, time = ms
  while trail + 1 < trails.size and time >= trail_ms(trails[trail]) {
    time -= trail_ms(trails[trail])
    trail += 1
  }

  Playhead { trail, time }
}
