// The lemmas behind the claims in runner.stet.
part of runner

proof fn drawing_only_adds_prints(start: Runner, points: [Point], count: Int) {
  require 0 <= count <= points.size
  claim if led_along(start, points) is some(later)
      and led_along(start, points[..count]) is some(earlier) {
    begins_with(later.prints, earlier.prints)
  }

  if count < points.size {
    drawing_only_adds_prints(start, points[..points.size - 1], count)
  }
}

// Rounding never takes a time out of its tick, or swaps two of them.
proof fn time_runs_through_its_tick(tick: Int, earlier: F64, later: F64) {
  require 1 <= tick <= 1 << 48, 0.0 <= earlier <= later, later <= 1.0
  claim F64((tick - 1) * tick_ms) <= time_within(tick, earlier)
  claim time_within(tick, earlier) <= time_within(tick, later) <= F64(tick * tick_ms)

  spec end = F64(tick * tick_ms)
  prove end - 20.0 == F64(tick * tick_ms - 20)
}

// Fourteen whole ticks lie between any two that are 15 apart.
proof fn ticks_keep_times_apart(earlier: F64, earlier_tick: Int, later_tick: Int, later: F64) {
  require -lag_ticks <= earlier_tick, earlier_tick + 15 <= later_tick <= 1 << 48
  require earlier <= F64(earlier_tick * tick_ms), F64((later_tick - 1) * tick_ms) <= later
  claim earlier + 280.0 <= later

  prove F64(earlier_tick * tick_ms) + 280.0 == F64(earlier_tick * tick_ms + 280)
}

// A foot that's within reach lands in what's left of the tick, so its pace can't be 0.
proof fn reachable_foot_lands_in_time(strides: F64, pace: F64, passed: F64) {
  require 0.0 < strides <= 1.0, 0.0 <= pace <= 3.0, 0.0 <= passed <= 1.0
  require not (strides > pace * (1.0 - passed))
  claim passed <= min(passed + strides / pace, 1.0) <= 1.0
  claim hundredths(min(passed + strides / pace, 1.0))
    >= hundredths(passed) + if strides >= 0.1 { 1 } else { 0 }
  claim if strides >= 0.1 { pace > 0.06 }

  prove strides <= pace * (1.0 - passed)
  prove pace > 0.0
  prove strides / pace >= 0.0
  prove if strides >= 0.1 { passed <= 0.97 and strides / pace >= 0.03 }

  hundredths_keep_order(passed, min(passed + strides / pace, 1.0))
}

// The rest shows that a runner finishes. That takes whole numbers that can only fall so far.

// Once the hand is lifted, the animal uses up its goals, settles, and then treads out its stride.
// Each of those outweighs all that come after it.
spec fn Runner.work_left(self) -> Int {
  claim result >= 0

  stride_left = @feet_left() * 200 + hundredths(@strides_until_step)
  (@next_goals.size * 10_000_000_000 + @settling_left()) * 1000 + stride_left
}

// To settle is to close the gap to the goal, and to stop beginning new strides there.
spec fn Runner.settling_left(self) -> Int {
  claim 0 <= result <= 3_000_000_000

  gap_left(position(@goal) - @path.end())
    + max(ticks_before_resting - @hand.still_ticks, 0)
    + max(ticks_before_finishing - @goal_still_ticks, 0)
}

spec fn Runner.can_run_on(self) -> Bool {
  @next_goals.size <= lag_ticks and lags_by(@prints, @next_goals.size) and @will_take_first_step()
}

spec fn hundredths(part: F64) -> Int {
  claim 0 <= result <= 100

  (part * 100.0).to_int_clamped(0, 100)
}

proof fn hundredths_keep_order(less: F64, more: F64) {
  require 0.0 <= less <= more, more <= 1.0
  claim hundredths(less) <= hundredths(more)
  claim if less + 0.015 <= more { hundredths(less) < hundredths(more) }

  prove less * 100.0 <= more * 100.0
}

// A gap in ten thousandths of a unit. Half a unit or less, across or down, counts for nothing.
spec fn gap_left(gap: Vector) -> Int {
  claim 0 <= result <= 2_000_000_000
  claim if result == 0 { gap.length() < 1.0 }

  side_left(gap.x) + side_left(gap.y)
}

spec fn side_left(side: F64) -> Int {
  if side.abs() <= 0.5 { 0 } else { (side.abs() * 10_000.0).to_int_clamped(1, 1_000_000_000) }
}

spec fn Runner.feet_left(self) -> Int {
  claim 0 <= result <= 3

  if @stepper.beat() == 0 { 0 } else { @animal().foot_count - @stepper.beat() }
}

// Even for a hand that never moves, the first foot lands long before the animal comes to rest.
spec fn Runner.will_take_first_step(self) -> Bool {
  ticks_treading = max(@hand.still_ticks - ticks_before_shuffling + 1, 0)
  @prints.size > 0 or ticks_treading + hundredths(@strides_until_step) <= 50
}

proof fn treading_uses_up_the_wait(strides: F64, pace: F64, passed: F64) {
  require 0.0 <= strides <= 1.0, 0.0 <= pace <= 3.0, 0.0 <= passed <= 1.0
  require strides > pace * (1.0 - passed)
  claim hundredths(strides - pace * (1.0 - passed))
    <= hundredths(strides) - if pace >= 0.02 and passed == 0.0 { 1 } else { 0 }

  hundredths_keep_order(strides - pace * (1.0 - passed), strides)
}

proof fn moving_closes_the_gap(at: Vector, goal: Vector) {
  spec move = ((goal - at) * eagerness).limited_to(longest_move)

  require is_on_snow(at), is_on_snow(goal)

  claim gap_left(goal - (at + move)) <= max(gap_left(goal - at) - 1, 0)
  claim if gap_left(goal - at) == 0 { move.length() <= 1.0 }

  moving_shortens_each_side(goal - at)
  shorter_side_counts_less(goal.x - at.x, goal.x - (at.x + move.x))
  shorter_side_counts_less(goal.y - at.y, goal.y - (at.y + move.y))
}

proof fn moving_shortens_each_side(gap: Vector) {
  spec move = (gap * eagerness).limited_to(longest_move)

  require gap.x.abs() <= 50_000.0, gap.y.abs() <= 50_000.0

  claim (gap.x - move.x).abs() <= gap.x.abs() * 0.998 + 1e-9
  claim (gap.y - move.y).abs() <= gap.y.abs() * 0.998 + 1e-9
}

proof fn shorter_side_counts_less(side: F64, shorter: F64) {
  require side.abs() <= 50_000.0, shorter.abs() <= side.abs() * 0.998 + 1e-6
  claim side_left(shorter) <= max(side_left(side) - 1, 0)
}
