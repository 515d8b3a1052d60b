// The shape of a stride: how long it is, when each foot lands, and where.
import ./gaits { Animal, Foot, Gait }

// `size` scales the animal's strides, in percent. The other two are the distances between its
// front and back feet, and between its left and right ones, when it stands.
data Build { size: Int, length: Int, width: Int }

table build(animal: Animal) -> Build {
  :person => Build { size: 100, length: 0, width: 26 }
  :dog    => Build { size: 100, length: 44, width: 22 }
  :hare   => Build { size: 105, length: 30, width: 24 }
  :horse  => Build { size: 140, length: 66, width: 30 }
}

// A gait's stride grows from `shortest` to `longest` as the speed rises to `top_speed`.
data Reach { shortest: Int, longest: Int, top_speed: Int }

table reach(gait: Gait) -> Reach {
  :shuffle => Reach { shortest: 70, longest: 120, top_speed: 580 }
  :walk    => Reach { shortest: 90, longest: 120, top_speed: 240 }
  :trot    => Reach { shortest: 130, longest: 175, top_speed: 580 }
  :gallop  => Reach { shortest: 195, longest: 300, top_speed: 1400 }
}

// The ground that's covered while each foot lands once.
pub fn stride_length(animal: Animal, gait: Gait, speed: Size) -> Int {
  claim 70 <= result <= 420

  Reach { shortest, longest, top_speed } = reach(gait)
  excess = speed.clamp(gait.starts_at, top_speed) - gait.starts_at
  length = shortest + (longest - shortest) * excess / (top_speed - gait.starts_at)
  length * build(animal).size / 100
}

// Going faster never shortens the stride, and a trot or a gallop outreaches every slower gait.
pub proof fn speed_lengthens_the_stride(
  animal: Animal,
  gait: Gait,
  slower_gait: Gait,
  speed: Size,
  other_speed: Size,
) {
  claim if other_speed <= speed {
    stride_length(animal, gait, other_speed) <= stride_length(animal, gait, speed)
  }

  claim if (gait == :trot or gait == :gallop) and gait.is_faster_than(slower_gait) {
    stride_length(animal, slower_gait, other_speed) < stride_length(animal, gait, speed)
  }
}

// At galloping speed, a stride in any gait is longer than a walk's at any walking speed.
pub proof fn a_burst_outreaches_a_walk(
  animal: Animal,
  gait: Gait,
  speed: Size,
  walking_speed: Size,
) {
  claim if speed >= Gait.gallop.starts_at and walking_speed < Gait.trot.starts_at {
    stride_length(animal, gait, speed) > stride_length(animal, :walk, walking_speed)
  }
}

// How many grains of powder a foot kicks up at this speed.
pub fn powder_grains(speed: Size) -> Size {
  claim if speed < Gait.trot.starts_at { result == 0 }
  claim if speed >= Gait.gallop.starts_at { result >= 10 }

  ((speed - Gait.trot.starts_at) / 30).clamp(0, 26)
}

// One footfall. `wait` is the part of the stride that passes before the next foot lands, and
// `behind` is how far back from the shoulders this one does, both in percent. `spread` is how far
// out it lands, in percent of where it would stand.
pub data Beat { wait: Int, behind: Int, spread: Int } where 0 <= wait <= 100 and 0 <= behind <= 100

fn beat(wait: Int, behind: Int, spread: Int) -> Beat { Beat { wait, behind, spread } }

pub fn Beat.strides_to_wait(self) -> F64 {
  claim 0.0 <= result <= 1.0
  claim if @wait > 10 { result >= 0.1 }

  F64(@wait) / 100.0
}

// The beats are in the same order as the gait's feet. Those that are joined by a wait of 0 land
// together, as a trot's diagonal pairs do. A hare's back feet swing past its front ones.
pub table beats(animal: Animal, gait: Gait) -> List<Beat> {
  :person | :shuffle or :walk => [beat(50, 0, 90), beat(50, 0, 90)]
  :person | :trot             => [beat(50, 0, 65), beat(50, 0, 65)]
  :person | :gallop           => [beat(50, 0, 45), beat(50, 0, 45)]
  :hare   | :shuffle or :walk => [beat(18, 0, 25), beat(32, 0, 25), beat(0, 4, 110), beat(50, 4, 110)]
  :hare   | :trot             => [beat(16, 0, 20), beat(26, 0, 20), beat(3, 4, 105), beat(55, 4, 105)]
  :hare   | :gallop           => [beat(12, 0, 12), beat(19, 0, 12), beat(5, 2, 95), beat(64, 2, 95)]
  _       | :shuffle or :walk => [beat(25, 52, 90), beat(25, 0, 90), beat(25, 52, 90), beat(25, 0, 90)]
  _       | :trot             => [beat(0, 32, 80), beat(50, 0, 35), beat(0, 32, 80), beat(50, 0, 35)]
  :dog    | :gallop           => [beat(12, 8, 70), beat(22, 8, 70), beat(12, 17, 45), beat(54, 17, 45)]
  :horse  | :gallop           => [beat(13, 4, 50), beat(15, 4, 50), beat(15, 4, 40), beat(57, 4, 40)]
}

// Each foot has a beat, and the beats fill the stride exactly.
pub proof fn beats_fill_the_stride(animal: Animal, gait: Gait) {
  claim beats(animal, gait).size == animal.foot_count
  claim beats(animal, gait).sum(it => it.wait) == 100
}

// Where a foot lands, back along the route from the shoulders and out to the right of it.
pub data Placing { behind: F64, right: F64 }

pub fn standing_place(animal: Animal, foot: Foot) -> Placing {
  claim 0.0 <= result.behind <= 100.0

  Build { length, width, .. } = build(animal)
  Placing {
    behind: if foot.is_hind { F64(length) } else { 0.0 },
    right: F64(foot.side * width) / 2.0,
  }
}

pub fn Beat.moving_place(self, animal: Animal, foot: Foot, stride: Int) -> Placing {
  proved require 0 <= stride <= 420
  claim 0.0 <= result.behind <= 420.0
  claim never panics

  Placing {
    behind: F64(@behind * stride) / 100.0,
    right: standing_place(animal, foot).right * F64(@spread) / 100.0,
  }
}
