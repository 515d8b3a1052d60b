// A stand-in for the hand, which the arrow keys steer.
import ./stepper { tick_ms }
import ./vector { Vector }

// The longer a key is held, the faster it goes, from a walk to a gallop in about two seconds.
const first_speed = 110.0
const gain_a_second = 230.0
const top_speed = 850.0

// The higher this is, the tighter its turns are.
const turn_rate = 7.0

// The rein is abandoned once no key has been held for this long.
const patience_seconds = 2.5

const tick_seconds = F64(tick_ms) / 1000.0

// `pull` is the direction of the keys that are held, and `extent` is the edge of the snow. The rein
// has been moved up to `time`, and by then no key had been held for `idle_seconds`.
pub type Rein {
  pub pull: Vector,
  pub extent: Vector,
  pub readonly at: Vector,
  pub readonly time: F64,
  heading: F64 = 0.0,
  speed: F64 = 0.0,
  idle_seconds: F64 = 0.0,
}

// It sets out from the side that leaves it the most room.
pub fn Rein.new(pull: Vector, extent: Vector, time: F64) -> Rein {
  room = bounds(Vector {}, extent)
  Rein { pull, extent, time, at: Vector { x: pull.x * room.x, y: pull.y * room.y } * -0.85 }
}

pub fn Rein.is_abandoned(self) -> Bool { @idle_seconds >= patience_seconds }

// Whether it has yet to reach the tick that's nearest to `time`.
pub fn Rein.is_behind(self, time: F64) -> Bool {
  not @is_abandoned() and @time + F64(tick_ms) / 2.0 < time
}

// It goes a tick at a time, so the route doesn't depend on when the frames come.
pub fn Rein.tick(edit self) {
  if @pull.length() == 0.0 {
    @idle_seconds += tick_seconds

    // A moment's gap between two keys doesn't lose the speed.
    if @idle_seconds > 0.2 { @speed = 0.0 }
  } else {
    @idle_seconds = 0.0
    @turn_toward(
      @pull.angle(),
      if @speed == 0.0 { 1.0 } else { min(turn_rate * tick_seconds, 1.0) },
    )
    @speed = (@speed + gain_a_second * tick_seconds).clamp(first_speed, top_speed)
  }

  (to, room) = (@at + Vector.along(@heading) * (@speed * tick_seconds), bounds(@at, @extent))
  @at = Vector { x: to.x.clamp(-room.x, room.x), y: to.y.clamp(-room.y, room.y) }
  @time += F64(tick_ms)
}

// The keys stop short of the snow's edge. If the window changes and leaves the animal nearer than
// that, they don't pull it back.
fn bounds(at: Vector, edge: Vector) -> Vector {
  Vector { x: at.x.abs().clamp(edge.x * 0.92, edge.x), y: at.y.abs().clamp(edge.y * 0.92, edge.y) }
}

fn Rein.turn_toward(edit self, heading: F64, part: F64) {
  @heading += Vector.along(heading - @heading).angle() * part
}
