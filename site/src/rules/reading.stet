// What the page says about the trails.
import ./gaits { Animal, Foot, Gait, footfall_order }
import ./playback { Playhead, Portion }
import ./stride { beats }
import ./trail { Trail }
import ./vector { Vector }

// The pace meter ends at this speed.
const top_speed = 1400

const sign_distance = 60.0

// What a moving animal is doing. `foot` is the one that landed last, and `speed` is the hand's.
pub data Reading { animal: Animal, gait: Gait, foot: Foot?, speed: Size }

pub fn reading_at(
  playhead: Playhead,
  trails: [Frozen<Trail>],
  hand_lead_ms: F64 = 0.0,
) -> Reading? {
  claim (result is none) == (playhead.trail >= trails.size)

  // Each print's gait is named until the next one lands, and the first print's from the start. So
  // the name changes only when the prints' gait does, and can't flicker either.
  claim if result is some(reading) {
    prints = trails[playhead.trail].prints
    every i, print in prints {
      has_begun = i == 0 or print.time <= playhead.time
      is_over = i + 1 < prints.size and prints[i + 1].time <= playhead.time
      if has_begun and not is_over { reading.gait == print.step.gait }
    }
  }

  trail = try trails.get(playhead.trail)
  step = trail.prints[..trail.prints_by(playhead.time)].last()?.step
  first_gait = trail.prints.first()?.step.gait else :walk
  Reading {
    animal: trail.animal,
    gait: step?.gait else first_gait,
    foot: step?.foot,
    speed: trail.speed_at(playhead.time + hand_lead_ms),
  }
}

// A gait's feet in order, with those that land together in one group.
pub fn foot_groups(animal: Animal, gait: Gait) -> List<List<Foot>> {
  var groups = List<List<Foot>>(), group = List<Foot>()
  feet = footfall_order(animal, gait)
  for i, beat in beats(animal, gait) {
    group.push(feet[i])
    if beat.wait > 0 { groups.push(replace(edit group, [])) }
  }

  groups
}

// The number that the strip gives this foot's group.
pub fn place_in_stride(animal: Animal, gait: Gait, foot: Foot) -> Int {
  claim foot_groups(animal, gait).get(result - 1) is some(group) and group.has(foot)

  index = footfall_order(animal, gait).find(foot) else panic("a print is of the animal's own foot")
  1 + beats(animal, gait)[..index].count(beat => beat.wait > 0)
}

// How many of the prints that show were made by this animal in this gait.
pub fn print_count(
  trails: [Frozen<Trail>],
  portions: [Portion],
  animal: Animal,
  gait: Gait,
) -> Int {
  var count = 0
  for i, portion in portions {
    if trails[i].animal != animal { continue }
    count += trails[i].prints[..portion.count].count(print => print.step.gait == gait)
  }

  count
}

pub data Sign { trail: Size, animal: Animal, gait: Gait, at: Vector }

// A sign for each gait that begins among the first `count` prints of the trail at `index`. They
// take turns on its left and its right, so that two close changes don't hide each other.
pub fn signs_beside(trails: [Frozen<Trail>], index: Size, count: Size) -> List<Sign> {
  trail = trails[index]
  var signs = List<Sign>()
  for print in trail.prints[..count] {
    if signs.last()?.gait == print.step.gait { continue }
    body = trail.path.pose_at(trail.distance_at(print.time))
    side = if signs.size % 2 == 0 { -1.0 } else { 1.0 }
    at = body.at + Vector.along(body.heading).turned_right() * (side * sign_distance)
    signs.push(Sign { trail: index, animal: trail.animal, gait: print.step.gait, at })
  }

  signs
}

// Every trail's signs, as far as it has been made.
pub fn signs_shown(trails: [Frozen<Trail>], portions: [Portion]) -> List<Sign> {
  var signs = List<Sign>()
  for i, portion in portions { signs.append(signs_beside(trails, i, portion.count)) }
  signs
}

// A sentence such as "A hare and a dog were here", with each animal once, in the order they came.
pub fn who_was_here(trails: [Frozen<Trail>]) -> Text {
  var names = List<Text>()
  for trail in trails {
    name = trail.animal.label.lower_ascii()
    if not names.has(name) { names.push(name) }
  }

  last = names.pop() else return "Nobody was here"
  if names.is_empty() {
    "A {last} was here"
  } else {
    "A {names.join(", a ")} and a {last} were here"
  }
}

// Where a speed falls on a meter that gives each gait a quarter, in percent.
pub fn meter_percent(speed: Size) -> Int {
  claim 0 <= result <= 100
  claim every gait: Gait { (speed >= gait.starts_at) == (result >= 25 * Int(gait)) }

  gait = Gait.all.last_where(it => it.starts_at <= speed) else :shuffle
  end = Gait.all.first_where(it => it.starts_at > speed)?.starts_at else top_speed
  25 * Int(gait) + 25 * (min(speed, end) - gait.starts_at) / (end - gait.starts_at)
}
