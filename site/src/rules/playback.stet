// A moment in the story of the field, whose trails are made one after another.
import ./camera { Camera }
import ./trail { Trail }
import ./vector { Vector }

// After a trail's last tick, its powder needs this long to settle.
pub const settling_ms = 700.0

// `time` is in milliseconds from the start of the trail whose index is `trail`.
pub data Playhead { trail: Size = 0, time: F64 = 0.0 }

// Gives none once the last trail has settled.
pub fn Playhead.after(self, ms: F64, trails: [Frozen<Trail>]) -> Playhead? {
  // It leaves a trail only when all of that one's prints have appeared, and then for the very next.
  claim if @trail < trails.size and not @time.is_nan() and result?.trail != @trail {
    is_last = @trail + 1 == trails.size
    every print in trails[@trail].prints { print.time <= @time }
      and if is_last { result is none } else { result == Playhead { trail: @trail + 1 } }
  }

  current = try trails.get(@trail)
  if @time < current.duration() + settling_ms { return Playhead { ..self, time: @time + ms } }
  if @trail + 1 < trails.size { Playhead { trail: @trail + 1 } } else { none }
}

// How many of a trail's prints show. The seed tells one trail from another.
pub data Portion { seed: u32, count: Size }

// A portion for each trail that has begun. With no playhead, everything shows.
pub fn portions_at(playhead: Playhead?, trails: [Frozen<Trail>]) -> List<Portion> {
  spec current = playhead?.trail else trails.size
  claim result.size == min(current + 1, trails.size)
  claim every i, portion in result {
    portion.count
      == if playhead is some(now) and now.trail == i {
        trails[i].prints_by(now.time)
      } else {
        trails[i].prints.size
      }
  }

  var portions = List<Portion>()
  for i, trail in trails {
    if playhead is some(now) and now.trail == i {
      portions.push(Portion { seed: trail.seed, count: trail.prints_by(now.time) })
      break
    }

    portions.push(Portion { seed: trail.seed, count: trail.prints.size })
  }

  portions
}

// Where the prints that show are on the screen. There's a camera for each trail.
pub fn pixels_shown(
  cameras: [Camera],
  trails: [Frozen<Trail>],
  portions: [Portion],
) -> List<Vector> {
  var pixels = List<Vector>()
  for i, portion in portions {
    camera = cameras[i]
    for print in trails[i].prints[..portion.count] { pixels.push(camera.pixel_of(print.pose.at)) }
  }

  pixels
}

// Whether `later` only adds prints on top of `earlier`, so that nothing has to be wiped.
pub fn only_adds(earlier: [Portion], later: [Portion]) -> Bool {
  last = earlier.last() else return true
  index = earlier.size - 1
  same = later.get(index) else return false
  earlier[..index] == later[..index] and same.seed == last.seed and same.count >= last.count
}
