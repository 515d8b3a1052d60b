// The animals, their gaits, and the order in which each gait puts the feet down.

pub table Animal | label: Str | foot_count: Int {
  person         | "Person"   | 2
  dog            | "Dog"      | 4
  hare           | "Hare"     | 4
  horse          | "Horse"    | 4
}

// The gaits, slowest first. Speeds are in snow units a second, and a unit is about a pixel on a
// laptop. It takes more speed to break into a gait than to keep it, so a hand that hovers around
// one limit doesn't go back and forth.
pub table Gait | starts_at: Int | keeps_to: Int {
  shuffle      | 0              | 0
  walk         | 20             | 10
  trot         | 240            | 190
  gallop       | 580            | 460
}

// `side` is -1 on the animal's left and 1 on its right.
pub table Foot | label: Str    | side: Int | is_hind: Bool {
  left         | "left foot"   | -1        | false
  right        | "right foot"  | 1         | false
  left_fore    | "left front"  | -1        | false
  right_fore   | "right front" | 1         | false
  left_hind    | "left back"   | -1        | true
  right_hind   | "right back"  | 1         | true
}

pub fn Gait.is_faster_than(self, other: Gait) -> Bool { @starts_at > other.starts_at }

// A person doesn't trot and a hare doesn't walk, so each has its own words for the same paces.
pub table gait_name(animal: Animal, gait: Gait) -> Str {
  _       | :shuffle => "Shuffle"
  :hare   | :walk    => "Hop"
  :hare   | :trot    => "Lope"
  :hare   | :gallop  => "Bound"
  :person | :trot    => "Jog"
  :person | :gallop  => "Sprint"
  _       | :walk    => "Walk"
  _       | :trot    => "Trot"
  _       | :gallop  => "Gallop"
}

// The feet of one stride, in the order that they land. A galloping dog's go round in a circle,
// where a horse's cross over.
pub table footfall_order(animal: Animal, gait: Gait) -> List<Foot> {
  :person | _                 => [:left, :right]
  :hare   | _                 => [:left_fore, :right_fore, :left_hind, :right_hind]
  _       | :shuffle or :walk => [:left_hind, :left_fore, :right_hind, :right_fore]
  _       | :trot             => [:left_hind, :right_fore, :right_hind, :left_fore]
  :dog    | :gallop           => [:left_hind, :right_hind, :right_fore, :left_fore]
  :horse  | :gallop           => [:left_hind, :right_hind, :left_fore, :right_fore]
}

// No gait skips a foot, uses one twice, or borrows one from another kind of animal.
pub proof fn a_stride_uses_each_foot_once(animal: Animal, gait: Gait, foot: Foot) {
  spec has_foot = (animal == :person) == (foot == :left or foot == :right)
  claim footfall_order(animal, gait).size == animal.foot_count
  claim footfall_order(animal, gait).count(it => it == foot) == if has_foot { 1 } else { 0 }
}
