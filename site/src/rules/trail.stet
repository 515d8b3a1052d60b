// What an animal has left on the snow, for the page to show. It's all that a runner has made, or
// the first strides of that if End here has shortened it.
import ./gaits { Animal }
import ./path { Path }
import ./print { Print }
import ./route { Route, Strides, position }
import ./runner { Runner, begins_with }
import ./stepper { tick_ms }

// The animal has played `ticks`, and `speeds` has the hand's at each. Only claims read `runner`, so
// it isn't stored.
pub type Trail {
  pub readonly animal: Animal,
  pub readonly seed: u32,
  pub readonly prints: List<Print>,
  pub readonly path: Path,
  pub readonly runner: ProofOnly<Runner>,
  speeds: List<Size>,
  ticks: Size,
  is_shortened: Bool = false,
}
  // The prints are the first of the runner's, so they keep all of its rules, and its stepper's.
  claim @animal == @runner.animal() and begins_with(@runner.prints, @prints)
  claim identical(@path, @runner.path) and begins_with(@runner.stepper.speeds, @speeds)
  // Only a shortened trail leaves anything out.
  claim if not @is_shortened {
    @prints.size == @runner.prints.size
      and @speeds.size == @runner.stepper.speeds.size
      and @ticks == @runner.ticks()
  }
  // The prints are in the order that they appear, and none comes after the animal has stopped.
  claim every i in 1..@prints.size { @prints[i - 1].time <= @prints[i].time }
  claim every print in @prints { 0.0 <= print.time <= F64(@ticks * tick_ms) }
  claim @ticks <= @speeds.size

// All that a runner has made so far.
pub fn Trail.left_by(take runner: Runner) -> Trail {
  claim identical(result.runner, runner) and identical(result.prints, runner.prints)
  claim not result.is_shortened and result.duration() == runner.duration()
  claim terminates
  claim never panics

  Trail {
    runner: proof_only(runner),
    animal: runner.animal(),
    seed: runner.seed,
    ticks: runner.ticks(),
    prints: runner.prints,
    path: runner.path,
    speeds: runner.stepper.speeds,
  }
}

// The finished trail, as far as it's kept.
pub fn Trail.along(route: Route) -> Trail {
  claim terminates
  claim never panics
  claim result.animal == route.animal
  claim result.prints.size > 0 and result.prints.size % result.animal.foot_count == 0

  // A flick is galloped from its first print to its last, and no other trail is taken for one.
  claim result.runner.stepper.is_flick == route.is_flick
  claim if route.is_flick {
    every print in result.prints { print.step.gait == :gallop }
  }

  // It's the whole trail, or else the first strides of that, and stops within a tick of the last.
  spec whole = Runner.at_end_of(Route { ..route, strides: none })
  claim identical(result.runner, whole)
  claim if route.strides is some(strides) {
    result.prints.size == min(strides * route.animal.foot_count, whole.prints.size)
      and begins_with(whole.prints, result.prints)
      and result.duration() - 20.0 < result.prints[result.prints.size - 1].time
  } else {
    identical(result, Trail.left_by(whole))
  }

  // In a whole trail, the animal runs all of the route, and ends within a unit of the hand.
  claim if route.strides is none {
    result.duration() >= F64((route.points.size - 1) * tick_ms)
      and (position(route.points[route.points.size - 1]) - result.path.end()).length() < 1.0
  }

  // Only a shortened trail leaves out any of its route, and only what comes after it has stopped.
  claim every tick in 0..route.points.size {
    result.ends_before(tick) == (route.strides is not none and result.duration() < F64(tick * 20))
  }

  var trail = Trail.left_by(Runner.at_end_of(Route { ..route, strides: none }))
  if route.strides is some(strides) { trail.end_after(strides) }
  trail
}

// The path stays whole, since a heading is taken from both sides of its place.
fn Trail.end_after(edit self, strides: Strides) {
  proved require @prints.size > 0 and @prints.size % @animal.foot_count == 0
  claim @prints.size == min(strides * @animal.foot_count, old @prints.size)
  claim begins_with(old @prints, @prints) and identical(@runner, old @runner)
  claim @is_shortened and @duration() - 20.0 < @prints[@prints.size - 1].time
  claim terminates
  claim never panics

  proof prints_are_in_time_order(self, @prints.size)
  feet = @animal.foot_count
  @prints.truncate(min(strides, @prints.size / feet) * feet)
  @ticks = tick_at(@prints[@prints.size - 1].time)
  @speeds.truncate(@ticks)
  @is_shortened = true
}

// The tick that this time is in, or at the very end of.
fn tick_at(time: F64) -> Size {
  proved require 0.0 <= time <= 6e15
  claim F64(result * tick_ms) - 20.0 < time <= F64(result * tick_ms)
  claim never panics

  passed = time.to_int_clamped() / tick_ms
  if F64(passed * tick_ms) < time { passed + 1 } else { passed }
}

// The route of a trail that ends after its first strides. It keeps just the points that the hand
// had reached by then, since their readings chose the gait.
pub fn shortened(route: Route, strides: Strides) -> Route {
  claim identical(result, Route { ..route, points: result.points, strides })
  claim begins_with(route.points, result.points)
  claim if Trail.along(route) returns before and Trail.along(result) returns after {
    count = strides * route.animal.foot_count
    if count <= before.prints.size { identical(after.prints[..], before.prints[..count]) }
  }

  var runner = Runner.begin(route), size = 1
  while size < route.points.size and runner.prints.size / route.animal.foot_count < strides {
    invariant runner.is_following(route) and runner.hand.points.size == size

    runner.follow(route.points[size])
    size += 1
  }

  Route { ..route, points: route.points[..size], strides }
}

pub fn Trail.duration(self) -> F64 { F64(@ticks * tick_ms) }

// Whether the trail has been shortened, and the animal never gets to this tick of its route.
pub fn Trail.ends_before(self, tick: Int) -> Bool { @is_shortened and @ticks < tick }

// How many prints have appeared by `time`.
pub fn Trail.prints_by(self, time: F64) -> Size {
  claim result <= @prints.size
    and every i, print in @prints { (i < result) == (print.time <= time) }

  proof prints_are_in_time_order(self, @prints.size)
  @prints.partition_point(it => it.time <= time)
}

// How many prints have appeared before `time`, and not at it.
pub fn Trail.prints_before(self, time: F64) -> Size {
  claim result <= @prints.size and every i, print in @prints { (i < result) == (print.time < time) }

  proof prints_are_in_time_order(self, @prints.size)
  @prints.partition_point(it => it.time < time)
}

pub fn Trail.distance_at(self, time: F64) -> F64 {
  @path.distance_after(min(time, @duration()) / F64(tick_ms))
}

// The prints that land after `from`, up to and including `to`.
pub fn Trail.prints_between(self, from: F64, to: F64) -> [Print] {
  @prints[@prints_by(min(from, to))..@prints_by(to)]
}

pub fn Trail.speed_at(self, time: F64) -> Size {
  tick = (time / F64(tick_ms)).ceil().to_int_clamped(1, 1_000_000)
  @speeds.get(tick - 1) else 0
}

proof fn prints_are_in_time_order(trail: Trail, count: Int) {
  require 0 <= count <= trail.prints.size
  claim every later in 0..count {
    every earlier in 0..later { trail.prints[earlier].time <= trail.prints[later].time }
  }

  if count > 0 { prints_are_in_time_order(trail, count - 1) }
}
