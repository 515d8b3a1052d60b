import ./gaits { Animal }
import ./helpers { straight_route }
import ./playback { portions_at }
import ./reading { foot_groups }

fn trail(animal: Animal, legs: [(Int, Int)]) -> Frozen<Trail> {
  Frozen.of(Trail.along(straight_route(animal, legs)))
}

fn shown(now: Playhead?, trails: [Frozen<Trail>]) -> Int {
  portions_at(now, trails).sum(portion => Int(portion.count))
}

// The start, and each moment that Next goes to from there.
fn every_step(trails: [Frozen<Trail>]) -> List<Playhead> {
  var steps: List<Playhead> = [Playhead {}]
  while next_footfall(steps[steps.size - 1], trails) is some(next) { steps.push(next) }
  steps
}

test "Next adds a person's prints one at a time, and then a hare's back feet together" {
  trails = [trail(:person, [(130, 100)]), trail(:hare, [(130, 100)])]
  expect every_step(trails)[..10].map(now => shown(now, trails)) == [0, 1, 2, 3, 4, 5, 6, 7, 8, 10]
}

test "between two trails, the newest footfall is the last of the earlier one" {
  trails = [trail(:dog, [(400, 50)]), trail(:person, [(130, 100)])]
  (between, prints) = (Playhead { trail: 1 }, trails[0].prints)
  newest = newest_footfall(between, trails) else panic("the dog's prints show")
  expect prints_of(newest, trails) == prints[prints.size - 2..]
  expect shown(step_back(between, trails), trails) == prints.size - 2
  expect shown(next_footfall(between, trails), trails) == prints.size + 1
}

test "with no trails there's nowhere to step" {
  expect next_footfall(Playhead {}, []) is none and step_back(Playhead {}, []) is none
}

// A leg's speed is 8 times its first number, so these go from a standstill to a dash.
data Sketch { animal: Animal, legs: List<(u8, u8)> }

fn sketched(first: Sketch, others: [Sketch]) -> List<Frozen<Trail>> {
  ([first] + others[..min(others.size, 2)]).map(it => {
    legs = it.legs[..min(it.legs.size, 4)]
    trail(it.animal, legs.map(((speed, ticks)) => (8 * Int(speed), Int(ticks) / 4)))
  })
}

test "each step is one of the strip's footfalls, and Back undoes it" (
  first: Sketch,
  others: List<Sketch>,
) {
  trails = sketched(first, others)
  steps = every_step(trails)
  expect shown(steps[0], trails) == 0 and step_back(steps[0], trails) is none
  var added = List<Print>()
  for i in 1..steps.size {
    prints = prints_of(steps[i], trails)
    added.extend(prints)
    groups = foot_groups(trails[steps[i].trail].animal, prints[0].step.gait)
    expect groups.has(prints.map(print => print.step.foot))
    expect shown(steps[i], trails) == added.size and step_back(steps[i], trails) == steps[i - 1]
  }

  expect added == trails.flat_map(it => it.prints)
}

test "from anywhere on the slider, a step shows one footfall more or fewer" (
  first: Sketch,
  others: List<Sketch>,
  part: u8,
) {
  trails = sketched(first, others)
  counts = every_step(trails).map(step => shown(step, trails))
  ms = (replay_ms(trails) * F64(part) / 255.0).round()
  now = moment_at(ms, trails)
  place = counts.find(shown(now, trails)) else panic("no footfall shows in part")
  expect elapsed_ms(now, trails) == ms
  expect next_footfall(now, trails).map(it => shown(it, trails)) == counts.get(place + 1)
  expect step_back(now, trails).map(it => shown(it, trails)) == counts.get(place - 1)
}

test "the slider runs from empty snow, through each trail in turn, to every print" {
  trails = [trail(:person, [(130, 100)]), trail(:dog, [(400, 50)])]
  second_at = trails[0].duration() + 700.0
  expect moment_at(0.0, trails) == Playhead {}
  expect moment_at(second_at - 1.0, trails) == Playhead { time: second_at - 1.0 }
  expect moment_at(second_at + 300.0, trails) == Playhead { trail: 1, time: 300.0 }
  expect replay_ms(trails) == second_at + trails[1].duration() + 700.0
  expect shown(moment_at(replay_ms(trails), trails), trails) == shown(none, trails)
  expect elapsed_ms(Playhead { time: second_at + 90.0 }, trails) == second_at
}

test "a trail is ended with the stride that's under way, unless that's its last" {
  (animal, speed, kept) = each(
    (Animal.person, 130, [0, 1, 1, 2, 2, 0, 0].list()),
    (Animal.hare, 130, [0, 1, 1, 1, 2, 2, 2, 0, 0, 0].list()),
    (Animal.dog, 250, [0, 1, 1, 2, 2, 3, 3, 0, 0].list()),
  )

  walked = trail(animal, [(speed, 100)])
  expect every_step([walked]).map(now => Int(strides_kept(walked, now.time) else 0)) == kept
}
