// The undersides of the feet. Each is a right foot with its toes toward +x, measured in units.
import ../rules/gaits { Animal, Foot }
import ../rules/noise { ease, mix }
import ../rules/vector { Vector }

pub type Sole = boot | paw | hare_fore | hare_hind | hoof

pub fn sole_of(animal: Animal, foot: Foot) -> Sole {
  match animal {
    :person => :boot
    :dog => :paw
    :hare => if foot.is_hind { :hare_hind } else { :hare_fore }
    :horse => :hoof
  }
}

// `gap` is how far a point is outside the foot's outline, and is negative inside it. `depth` is how
// far the foot presses the snow down there.
pub data Contact { gap: F64, depth: F64 }

pub fn Sole.contact(self, at: Vector) -> Contact {
  match self {
    :boot => boot(at)
    :paw => paw(at)
    :hare_fore => hare_fore(at)
    :hare_hind => hare_hind(at)
    :hoof => hoof(at)
  }
}

fn boot(at: Vector) -> Contact {
  ball = blob(at, (1.5, 0.6, 6.0), (10.5, -0.5, 7.2))
  heel = max(blob(at, (-12.5, 0.0, 5.6), (-6.0, 0.0, 5.8)), at.x + 6.5)
  arch = blob(at, (-10.0, 0.0, 5.0), (2.0, 0.8, 5.2))
  chevrons = ((at.x + at.y.abs() * 0.6) * 1.4).sin()
  tread = inside(min(ball, heel) + 0.8) * (0.9 + 1.1 * ease(chevrons * 0.6 + 0.5))
  gap = min(min(ball, heel), arch)
  Contact { gap, depth: 2.0 * inside(gap) + tread }
}

fn paw(at: Vector) -> Contact {
  // A paw is the same on both sides.
  half = Vector { x: at.x, y: at.y.abs() }
  heel = min(
    blob(half, (-6.6, 3.4, 2.9), (-3.0, 0.0, 3.0)),
    blob(half, (-6.0, 0.0, 2.6), (-6.0, 3.0, 2.6)),
  )
  toes =
    min(blob(half, (4.6, 3.1, 2.3), (7.2, 3.2, 2.2)), blob(half, (-0.4, 7.6, 2.2), (1.8, 8.4, 1.9)))
  claws = min(
    blob(half, (11.2, 3.0, 0.7), (12.6, 2.8, 0.3)),
    blob(half, (5.4, 9.4, 0.7), (6.6, 9.6, 0.3)),
  )
  pads = min(min(heel, toes), claws)
  Contact { gap: pads - 0.9, depth: 0.7 * inside(pads - 1.2) + 3.2 * inside(pads) }
}

fn hare_fore(at: Vector) -> Contact {
  gap = blob(at, (-3.0, 0.0, 3.4), (1.5, 0.0, 4.6))
  half = Vector { x: at.x, y: at.y.abs() }
  toes =
    min(blob(half, (4.0, 1.5, 1.2), (6.0, 1.5, 1.0)), blob(half, (1.5, 3.6, 1.1), (3.2, 4.0, 0.9)))
  Contact { gap: min(gap, toes), depth: 2.6 * inside(min(gap, toes)) + 1.2 * inside(toes) }
}

fn hare_hind(at: Vector) -> Contact {
  gap = blob(at, (-13.0, 0.0, 2.8), (6.5, 0.0, 6.2))
  half = Vector { x: at.x, y: at.y.abs() }
  toes = min(
    blob(half, (10.0, 2.0, 1.5), (13.6, 2.1, 1.4)),
    blob(half, (6.5, 4.9, 1.4), (9.6, 5.6, 1.3)),
  )
  Contact {
    gap: min(gap, toes),
    depth: (2.5 + at.x * 0.04) * inside(min(gap, toes)) + 1.3 * inside(toes),
  }
}

// A horseshoe, open at the heel, around the wedge that's called the frog.
fn hoof(at: Vector) -> Contact {
  round = blob(at, (-1.5, 0.0, 12.0), (1.5, 0.0, 12.0))
  heel_notch = blob(at, (-17.0, 0.0, 7.0), (-9.0, 0.0, 1.0))
  gap = max(round, -heel_notch)
  shoe = max((round + 2.6).abs() - 2.3, -blob(at, (-14.0, 0.0, 6.5), (-4.0, 0.0, 6.0)))
  frog = blob(at, (-7.0, 0.0, 2.8), (2.5, 0.0, 0.6))
  Contact { gap, depth: 1.5 * inside(gap) + 2.8 * inside(shoe) + 1.2 * inside(frog) }
}

// The distance from a shape that joins two circles, each of which is an x, a y and a radius.
fn blob(at: Vector, from: (F64, F64, F64), to: (F64, F64, F64)) -> F64 {
  span = Vector { x: to.0 - from.0, y: to.1 - from.1 }
  offset = at - Vector { x: from.0, y: from.1 }
  part = (offset.dot(span) / span.dot(span)).clamp(0.0, 1.0)
  (offset - span * part).length() - mix(from.2, to.2, part)
}

// Goes from 0 to 1 across the edge of a shape, so that a print's walls slope.
fn inside(gap: F64) -> F64 { ease(0.5 - gap / 2.0) }
