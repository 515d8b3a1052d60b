// A stand-in for the hand, which the arrow keys steer.
import ./vector { Vector }

// The longer a key is held, the faster it goes, from a walk to a gallop in about two seconds.
const first_speed = 110.0
const gain_a_second = 230.0
const top_speed = 850.0

// The higher this is, the tighter its turns are.
const turn_rate = 7.0

// `idle_seconds` is how long no key has been held.
pub data Rein { at: Vector, heading: F64 = 0.0, speed: F64 = 0.0, idle_seconds: F64 = 0.0 }

// `pull` is the direction of the keys that are held, and `extent` is the edge of the snow.
pub fn Rein.advance(edit self, pull: Vector, seconds: F64, extent: Vector) {
  if pull.length() == 0.0 {
    @idle_seconds += seconds

    // A moment's gap between two keys doesn't lose the speed.
    if @idle_seconds > 0.2 { @speed = 0.0 }
  } else {
    @idle_seconds = 0.0
    @turn_toward(pull.angle(), if @speed == 0.0 { 1.0 } else { min(turn_rate * seconds, 1.0) })
    @speed = (@speed + gain_a_second * seconds).clamp(first_speed, top_speed)
  }

  to = @at + Vector.along(@heading) * (@speed * seconds)
  @at = Vector { x: to.x.clamp(-extent.x, extent.x), y: to.y.clamp(-extent.y, extent.y) }
}

fn Rein.turn_toward(edit self, heading: F64, part: F64) {
  @heading += Vector.along(heading - @heading).angle() * part
}
