// An animal that runs along a route a tick at a time, and puts a print wherever a foot lands.
import ./gaits { Animal, Gait }
import ./hand { Hand, speed_after, speed_ticks }
import ./noise { wobble }
import ./path { Path, Pose }
import ./print { Print }
import ./route { Point, Route, position }
import ./stepper { Stepper, changes_gait, hold_ticks, tick_ms }
import ./stride { Placing, beats, standing_place, stride_length }
import ./vector { Vector }

part proofs/runner

// The animal heads for where the hand was this many ticks ago. So by the time that it reaches a
// stretch of ground, the stepper knows whether the hand's speed there was sustained.
const lag_ticks = hold_ticks
pub const lag_ms = F64(lag_ticks * tick_ms)

// Each tick, the animal closes this much of the gap to its goal, which rounds off sharp corners.
const eagerness = 0.4

// This is enough to keep within half a second of a flick across the whole screen.
const longest_move = 200.0

// When the hand stops, the animal finishes its stride on the spot, shuffles for a while, and then
// rests. It begins no new stride until the stop has been sustained, so that one is a shuffle.
const ticks_before_finishing = 8
const ticks_before_shuffling = speed_ticks + hold_ticks
const ticks_before_resting = 100
const shuffling_strides_a_tick = 1.0 / 36.0

// The animal gets to a pause late, so it has to finish briskly to shuffle before the hand moves on.
const finishing_strides_a_tick = 1.0 / 20.0

// The animal is heading for `goal`, and `next_goals` are the places where the hand has been since.
pub type Runner {
  pub readonly seed: u32,
  pub readonly stepper: Stepper,
  pub readonly prints: List<Print> = [],
  pub readonly path: Path,
  pub readonly hand: Hand,
  goal: Point,
  goal_still_ticks: Size = 0,
  next_goals: List<Point> = [],
  strides_until_step: F64 = 0.2,
}
  // The prints are the stepper's steps, one for one, so they keep all of its rules.
  claim @prints.size == @stepper.steps.size
  claim every i, print in @prints { print.step == @stepper.steps[i] }
  // The stepper's speeds are the hand's, one for each tick.
  claim @hand.points.size == @stepper.speeds.size + 1
  claim every t, speed in @stepper.speeds { speed == speed_after(@hand.points[..t + 2]) }
  // The animal heads for each of the hand's points in turn.
  claim @goal_still_ticks + @next_goals.size <= @stepper.speeds.size
  claim [@goal] + @next_goals == @hand.points[@stepper.speeds.size - @next_goals.size..]
  // A print appears during the 0.3 seconds of readings that chose its gait, or in the tick before.
  claim every print in @prints {
    F64(print.step.tick * tick_ms - 320) <= print.time <= F64(print.step.tick * tick_ms)
  }
  // The prints are in the order that they appear, and none is ahead of the animal.
  claim every i in 1..@prints.size { @prints[i - 1].time <= @prints[i].time }
  claim every print in @prints {
    0.0 <= print.time <= F64((@stepper.speeds.size - @next_goals.size) * tick_ms)
  }
  // The gait doesn't flicker on the snow either. A foot may land anywhere within its tick, so this
  // is a tick short of 0.3 seconds.
  claim every later in 0..@prints.size {
    every earlier in 0..later {
      if changes_gait(@stepper.steps, earlier) and changes_gait(@stepper.steps, later) {
        @prints[earlier].time + 280.0 <= @prints[later].time
      }
    }
  }
  // A print's speed, which sets its powder, is the one that the hand had over the same ground.
  claim every print in @prints {
    any tick, reading in @stepper.speeds {
      F64(tick * tick_ms) <= print.time <= F64((tick + 1) * tick_ms)
        and comes_from(print.speed, reading)
    }
  }
  // These keep every time and distance a real number.
  claim is_on_snow(@path.end())
  claim 0.0 <= @strides_until_step <= 1.0

// An animal that's racing to catch up counts as going at a gallop's speed.
spec fn comes_from(speed: Int, reading: Int) -> Bool {
  speed == reading or speed == max(reading, 580)
}

spec fn is_on_snow(at: Vector) -> Bool { at.x.abs() <= 20_001.0 and at.y.abs() <= 20_001.0 }

// Whether the animal was at least this many ticks behind the hand as it made each print.
spec fn lags_by(prints: [Print], ticks: Int) -> Bool {
  every print in prints { print.time <= F64((print.step.tick - ticks) * tick_ms) }
}

// An animal at the first point of `route`.
pub fn Runner.begin(route: Route) -> Runner {
  start = route.points[0]
  Runner {
    seed: route.seed,
    stepper: Stepper(route.animal, is_flick: route.is_flick),
    path: Path(position(start)),
    hand: Hand(start),
    goal: start,
  }
}

// An animal that has run the whole route, caught up with the hand and completed its last stride.
pub fn Runner.at_end_of(route: Route) -> Runner {
  claim terminates
  claim never panics
  claim result.animal() == route.animal
  claim result.prints.size > 0 and result.prints.size % result.animal().foot_count == 0

  // The hand that it follows is the route's, which stays where it was lifted.
  claim is_held_at_end(route.points, result.hand.points)

  // The animal runs the whole route, and ends within a unit of where the hand did.
  claim result.duration() >= F64((route.points.size - 1) * tick_ms)
  claim (position(route.points[route.points.size - 1]) - result.path.end()).length() < 1.0

  // It keeps every print that could have appeared while the route was being drawn.
  claim every seen: Runner {
    if seen.is_following(route) { begins_with(result.prints, seen.prints) }
  }

  var runner = Runner.begin(route)
  runner.catch_up(route)
  spec drawn = runner.prints
  prove every seen: Runner {
    if seen.is_following(route) { begins_with(drawn, seen.prints) }
  } by {
    drawing_only_adds_prints(Runner.begin(route), route.points, seen.hand.points.size)
  }

  while not runner.has_arrived() {
    // Running on leaves the hand where it was lifted,
    invariant is_held_at_end(route.points, runner.hand.points)

    // and only adds prints.
    invariant begins_with(runner.prints, drawn)
    invariant runner.can_run_on()
    decreases runner.work_left()

    runner.run_on()
  }

  runner
}

// Plays a tick after the hand has been lifted.
fn Runner.run_on(edit self) {
  proved require @can_run_on() and not @has_arrived()
  claim @can_run_on() and @work_left() < old @work_left()
  claim @animal() == old @animal() and begins_with(@prints, old @prints)
  claim is_held_at_end(old @hand.points, @hand.points)

  // A lifted hand isn't a pause, so it isn't read as still until the animal has caught up.
  if @next_goals.is_empty() { @read_hand(@hand.at) }
  @advance()

  // A settled animal that hasn't arrived can only be in the middle of a stride.
  prove if old @next_goals.is_empty() and old @settling_left() == 0 { old @feet_left() > 0 }
}

// Whether `held` is all of `points`, and then only the last of them again.
spec fn is_held_at_end(points: [Point], held: [Point]) -> Bool {
  0 < points.size <= held.size
    and every t, point in held { point == points[min(t, points.size - 1)] }
}

// Follows the points that have been added to `route` since the last call.
pub fn Runner.catch_up(edit self, route: Route) {
  proved require @is_following(route)
  claim @is_following(route) and @hand.points == route.points
  claim begins_with(@prints, old @prints)

  for tick in (@stepper.speeds.size + 1)..route.points.size {
    invariant @is_following(route) and @hand.points.size == tick
    invariant begins_with(@prints, old @prints)

    @follow(route.points[tick])
  }
}

pub fn Runner.follow(edit self, point: Point) {
  proved require @has_full_lag()
  claim @has_full_lag()
  claim if old @will_take_first_step() { @will_take_first_step() }
  claim @hand.points == old @hand.points + [point] and @animal() == old @animal()
  claim begins_with(@prints, old @prints)

  @read_hand(point)
  if @next_goals.size > lag_ticks { @advance() }
}

// Whether this is just what the first points of `route` make, however they were shared among
// frames.
pub spec fn Runner.is_following(self, route: Route) -> Bool {
  begins_with(route.points, @hand.points)
    and @animal() == route.animal
    and @has_full_lag()
    and @will_take_first_step()
    and identical(led_along(Runner.begin(route), @hand.points), some(self))
}

// Until the hand is lifted, the animal stays the same time behind it.
spec fn Runner.has_full_lag(self) -> Bool {
  @next_goals.size == min(@stepper.speeds.size, lag_ticks) and lags_by(@prints, lag_ticks)
}

// What `start` becomes by following each of `points` after the first.
spec fn led_along(start: Runner, points: [Point]) -> Runner? {
  if points.size <= 1 { return start }
  runner = try led_along(start, points[..points.size - 1])
  if runner.has_full_lag() { followed(runner, points[points.size - 1]) } else { none }
}

// This is for claims, which can't call a method that edits. To them, a call that doesn't return
// gives none.
fn followed(runner: Runner, point: Point) -> Runner? {
  proved require runner.has_full_lag()
  claim if result is some(next) { begins_with(next.prints, runner.prints) }

  var next = copy runner
  next.follow(point)
  next
}

pub spec fn begins_with<T>(items: [T], first: [T]) -> Bool {
  first.size <= items.size and identical(items[..first.size], first)
}

pub fn Runner.animal(self) -> Animal { @stepper.animal }
pub fn Runner.duration(self) -> F64 { F64(@ticks() * tick_ms) }

// While a trail is being drawn, its prints are settled up to this time, which is negative at first.
pub fn Runner.settled_until(self) -> F64 { F64(@stepper.speeds.size * tick_ms) - lag_ms }

// How many ticks the animal has played.
pub fn Runner.ticks(self) -> Int { @stepper.speeds.size - @next_goals.size }

fn Runner.has_arrived(self) -> Bool {
  is_at_end = @next_goals.is_empty() and (position(@goal) - @path.end()).length() < 1.0
  is_at_end and not @prints.is_empty() and @stepper.beat() == 0
}

// Plays one tick, at the speed that the hand had over the same ground.
fn Runner.advance(edit self) {
  proved require 1 <= @next_goals.size <= lag_ticks + 1 and lags_by(@prints, @next_goals.size - 1)
  claim @next_goals.size == old @next_goals.size - 1 and lags_by(@prints, @next_goals.size)
  claim begins_with(@prints, old @prints)
  claim identical(@hand, old @hand) and @animal() == old @animal()
  claim terminates
  claim never panics

  // Each tick brings the end nearer.
  claim @goal_still_ticks == if @goal == old @goal { old @goal_still_ticks + 1 } else { 0 }
  claim gap_left(position(@goal) - @path.end())
    <= max(gap_left(position(@goal) - old @path.end()) - 1, 0)
  claim if @prints.size == old @prints.size {
    hundredths(@strides_until_step)
      <= hundredths(old @strides_until_step) - if @is_treading() { 1 } else { 0 }
  }

  claim if gap_left(position(@goal) - old @path.end()) == 0 and old @feet_left() > 0 {
    @prints.size + @feet_left() == old @prints.size + old @feet_left()
  }

  hand_speed = @stepper.speeds[@ticks()]
  goal = @next_goals.remove(0)
  @goal_still_ticks = if goal == @goal { @goal_still_ticks + 1 } else { 0 }
  @goal = goal
  move = move_toward(@path.end(), goal)
  @path.extend(move)

  // After a jump of the pointer, the animal is still racing when the hand's reading has dropped.
  is_racing = move.length() >= F64(Gait.gallop.starts_at * tick_ms) / 1000.0
  speed: Size = if is_racing { max(hand_speed, Gait.gallop.starts_at) } else { hand_speed }

  // Several feet may land within the tick, and `passed` is how much of it has gone.
  var passed = 0.0
  spec moved = self
  proof time_runs_through_its_tick(@ticks(), passed, passed)
  loop {
    invariant begins_with(@prints, old @prints) and lags_by(@prints, @next_goals.size)
    invariant identical(@hand, old @hand) and @animal() == old @animal()
    invariant @next_goals.size == old @next_goals.size - 1
    invariant 0.0 <= passed <= 1.0
    invariant every print in @prints { print.time <= time_within(@ticks(), passed) }
    invariant @goal == goal
      and identical(@path, moved.path)
      and @goal_still_ticks == moved.goal_still_ticks
    invariant if @prints.size == old @prints.size {
      identical(passed, 0.0) and identical(@strides_until_step, old @strides_until_step)
    } else {
      @prints.size % 2 == 1 or @strides_until_step >= 0.1
    }

    invariant if move.length() <= 1.0 and old @feet_left() > 0 {
      @prints.size + @feet_left() == old @prints.size + old @feet_left()
    }

    // Of any two feet, one takes up some of the tick.
    decreases (
      100 - hundredths(passed),
      if @strides_until_step >= 0.1 { 0 } else { 2 - @prints.size % 2 },
    )

    pace = @strides_a_tick(move.length(), speed)
    reachable = pace * (1.0 - passed)
    if @strides_until_step > reachable {
      proof treading_uses_up_the_wait(@strides_until_step, pace, passed)
      @strides_until_step -= reachable
      return
    }

    spec passed_before = passed
    if @strides_until_step > 0.0 {
      proof reachable_foot_lands_in_time(@strides_until_step, pace, passed)
      passed = min(passed + @strides_until_step / pace, 1.0)
    }

    proof time_runs_through_its_tick(@ticks(), passed_before, passed)
    @land(time_within(@ticks(), passed), speed)
  }
}

// The time at which this part of a tick has passed. The first tick is number 1.
fn time_within(tick: Int, passed: F64) -> F64 {
  F64(tick * tick_ms) - (1.0 - passed) * F64(tick_ms)
}

fn move_toward(at: Vector, goal: Point) -> Vector {
  proved require is_on_snow(at)
  claim is_on_snow(at + result) and 0.0 <= result.length() <= 201.0
  claim gap_left(position(goal) - (at + result)) <= max(gap_left(position(goal) - at) - 1, 0)
  claim if gap_left(position(goal) - at) == 0 { result.length() <= 1.0 }

  proof moving_closes_the_gap(at, position(goal))
  ((position(goal) - at) * eagerness).limited_to(longest_move)
}

fn Runner.read_hand(edit self, point: Point) {
  @stepper.read_speed(@hand.move_to(point))
  @next_goals.push(point)
}

fn Runner.strides_a_tick(self, distance: F64, speed: Size) -> F64 {
  proved require 0.0 <= distance <= 201.0
  claim 0.0 <= result <= if distance <= 1.0 { 0.06 } else { 3.0 }
  claim if @is_treading() { result >= 0.02 }

  by_moving = distance / F64(stride_length(@animal(), @stepper.gait, speed))
  is_shuffling = @stepper.gait == :shuffle
  by_treading = if is_shuffling { shuffling_strides_a_tick } else { finishing_strides_a_tick }
  if @is_treading() { max(by_moving, by_treading) } else { by_moving }
}

// The animal never rests with a stride half done.
fn Runner.is_treading(self) -> Bool {
  if @stepper.beat() != 0 { return @goal_still_ticks >= ticks_before_finishing }
  ticks_before_shuffling <= @hand.still_ticks < ticks_before_resting
}

fn Runner.land(edit self, time: F64, speed: Size) {
  proved require @next_goals.size <= lag_ticks and lags_by(@prints, @next_goals.size)
  proved require @ticks() >= 1 and F64((@ticks() - 1) * tick_ms) <= time <= @duration()
  proved require every print in @prints { print.time <= time }
  proved require comes_from(speed, @stepper.speeds[@ticks() - 1])
  claim begins_with(@prints, old @prints) and @prints.size == old @prints.size + 1
  claim @prints[@prints.size - 1].time == time and lags_by(@prints, @next_goals.size)
  claim @animal() == old @animal() and identical(@hand, old @hand) and identical(@path, old @path)
  claim @next_goals == old @next_goals and @goal_still_ticks == old @goal_still_ticks
  claim @prints.size % 2 == 1 or @strides_until_step >= 0.1
  claim terminates
  claim never panics

  // The animal's lag never grows, so it has played as many ticks as the hand has since any print.
  prove every print in @prints {
    if print.step.tick + hold_ticks <= @stepper.speeds.size { print.time + 280.0 <= time }
  } by {
    ticks_keep_times_apart(print.time, print.step.tick - @next_goals.size, @ticks(), time)
  }

  (animal, beat_index, is_scuff) = (@animal(), @stepper.beat(), @is_treading())
  seed = Int(@seed) + @prints.size
  step = @stepper.step()
  beat = beats(animal, step.gait)[beat_index]
  place = if is_scuff {
    standing_place(animal, step.foot)
  } else {
    beat.moving_place(animal, step.foot, stride_length(animal, step.gait, speed))
  }

  prove time.abs() <= 1e20
  prove place.behind.abs() <= 1e20
  body = body_pose(@path, time, place.behind)
  pose = foot_pose(body, place, seed, untidiness: if is_scuff { 7.0 } else { 1.0 })
  @prints.push(Print { step, pose, time, speed, is_scuff, seed })
  @strides_until_step = beat.strides_to_wait()
}

// The pose of the part of the animal that's this far behind its shoulders.
fn body_pose(path: Path, time: F64, behind: F64) -> Pose {
  require time.abs() <= 1e20 and behind.abs() <= 1e20
  claim never panics

  path.pose_at(path.distance_after(time / F64(tick_ms)) - behind)
}

// The foot is beside the body with its toes turned out, and never lands quite where it should.
fn foot_pose(body: Pose, place: Placing, seed: Int, untidiness: F64 = 1.0) -> Pose {
  slip = Vector { x: wobble(seed, 0), y: wobble(seed, 1) } * untidiness
  Pose {
    at: body.at + Vector.along(body.heading).turned_right() * place.right + slip,
    heading: body.heading + place.right * 0.01 + wobble(seed, 2) * 0.07 * untidiness,
  }
}
