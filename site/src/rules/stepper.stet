// Decides which foot lands next, and in which gait. Other code says how fast the hand is going and
// when a foot is due, but nothing that it says can break the claims on Stepper.
import ./gaits { Animal, Foot, Gait, footfall_order }

// The hand's speed is read once a tick.
pub const tick_ms = 20

// A change of speed is sustained once it has lasted this many ticks, which is 0.3 seconds.
pub const hold_ticks = 15

// A walk or a trot is put off if the hand is already this fast, or has been still for this many
// ticks. A hand that wavers can seem so at every stride, which is why the wait has a limit.
const dashing_speed = 900
const stopping_ticks = 10
const longest_wait_ticks = 30

// `tick` is how many speeds had been read when the foot landed.
pub data Step { foot: Foot, gait: Gait, tick: Size }

// A flick is too brief for any speed to be sustained, so its gait doesn't come from the speeds.
pub type Stepper {
  pub readonly animal: Animal,
  pub readonly is_flick: Bool,
  pub readonly gait: Gait = :walk,
  pub readonly speeds: List<Size> = [],
  pub readonly steps: List<Step> = [],
  changed_at: Size = 0,
  put_off_since: Size? = none,
}
  // Within a gait, the feet land in that gait's order.
  claim every i, step in @steps {
    step.foot == footfall_order(@animal, step.gait)[i % @animal.foot_count]
  }
  // A flick is galloped from its first step to its last.
  claim if @is_flick {
    every step in @steps { step.gait == :gallop }
  }
  // The gait changes only after a completed stride,
  claim every i in 1..@steps.size {
    if changes_gait(@steps, i) { i % @animal.foot_count == 0 }
  }
  // and, apart from a flick's setting out, only after a sustained change of speed,
  claim every i, step in @steps {
    if changes_gait(@steps, i) and not (@is_flick and i == 0) {
      was_sustained(@speeds, step.tick, gait_before(@steps, i), step.gait)
    }
  }
  // and only to the gait that it calls for.
  claim every i, step in @steps {
    if changes_gait(@steps, i) and not (@is_flick and i == 0) {
      calls_for(@speeds, step.tick, gait_before(@steps, i), step.gait)
    }
  }
  // However the hand shakes, the gait never flickers: any two changes are 0.3 seconds apart.
  claim every later in 0..@steps.size {
    every earlier in 0..later {
      if changes_gait(@steps, earlier) and changes_gait(@steps, later) {
        (@steps[later].tick - @steps[earlier].tick) * tick_ms >= 300
      }
    }
  }
  // The other fields agree with the steps.
  claim @gait == gait_before(@steps, @steps.size)
  claim @changed_at == last_change(@steps)
  claim @is_flick or @put_off_since == waiting_since(@animal, @speeds, @steps)
  claim every i, step in @steps {
    if changes_gait(@steps, i) { step.tick <= @changed_at }
  }
  claim every step in @steps { step.tick <= @speeds.size }

// An animal sets out at a walk, so a first step in any other gait counts as a change.
pub spec fn gait_before(steps: [Step], i: Int) -> Gait {
  if 0 < i <= steps.size { steps[i - 1].gait } else { :walk }
}

pub spec fn changes_gait(steps: [Step], i: Int) -> Bool {
  0 <= i < steps.size and steps[i].gait != gait_before(steps, i)
}

// The tick at which the gait last changed, or 0 if it never has.
spec fn last_change(steps: [Step]) -> Int {
  last = steps.last() else return 0
  if changes_gait(steps, steps.size - 1) { last.tick } else { last_change(steps[..steps.size - 1]) }
}

// Whether the speeds before `tick` call for leaving `from`, and agree on going just as far as `to`.
spec fn calls_for(speeds: [Size], tick: Int, from: Gait, to: Gait) -> Bool {
  to != from and was_sustained(speeds, tick, from, to) and every other: Gait {
    if to.starts_at > from.starts_at {
      if other.starts_at > to.starts_at { not was_sustained(speeds, tick, to, other) }
    } else if other.starts_at > to.starts_at {
      was_sustained(speeds, tick, other, to)
    } else {
      other == to or not was_sustained(speeds, tick, to, other)
    }
  }
}

// Whether every speed in the 15 ticks before `tick` called for leaving `from` for `to`.
pub spec fn was_sustained(speeds: [Size], tick: Int, from: Gait, to: Gait) -> Bool {
  15 <= tick <= speeds.size and every t in (tick - 15)..tick {
    if to.starts_at > from.starts_at {
      speeds[t] >= to.starts_at
    } else {
      speeds[t] < from.keeps_to
    }
  }
}

pub fn Stepper.new(animal: Animal, is_flick: Bool = false) -> Stepper {
  claim result.animal == animal and result.steps.is_empty() and result.speeds.is_empty()
  claim result.is_flick == is_flick

  Stepper { animal, is_flick }
}

// The place in its stride of the next foot to land. It's 0 when a stride has just been completed.
pub fn Stepper.beat(self) -> Int { @steps.size % @animal.foot_count }

pub fn Stepper.read_speed(edit self, speed: Size) {
  claim @speeds == old @speeds + [speed] and @steps == old @steps and @animal == old @animal
  claim @is_flick == old @is_flick

  @speeds.push(speed)
}

// Lands the next foot.
pub fn Stepper.step(edit self) -> Step {
  claim @steps == old @steps + [result] and @speeds == old @speeds and @animal == old @animal
  claim result.tick == @speeds.size and @is_flick == old @is_flick
  claim never panics

  // The animal does follow the hand. Once a stride is complete and the hand has kept to another
  // gait's speeds for long enough, that's the gait.
  claim every gait: Gait {
    if not @is_flick and is_free(@animal, old @steps, result.tick) and kept_to(@speeds, gait) {
      result.gait == gait
    }
  }

  // Any other change that's due is made too, unless it may be put off. That's only ever done for
  // 0.6 seconds, counted from the first of the strides in a row that put one off.
  claim every gait: Gait {
    if not @is_flick and is_due(@animal, @speeds, old @steps, result.tick, gait) {
      since = waiting_since(@animal, @speeds, old @steps) else result.tick
      is_put_off = may_put_off(@speeds, gait) and (result.tick - since) * tick_ms < 600
      result.gait == if is_put_off { old @gait } else { gait }
    }
  }

  Choice { gait, put_off_since } = @choose_gait()
  step = Step { foot: footfall_order(@animal, gait)[@beat()], gait, tick: @speeds.size }
  if gait != @gait { @changed_at = step.tick }
  @gait = gait
  @put_off_since = put_off_since
  @steps.push(step)
  step
}

// The next foot's gait, and if a change is being put off, the tick at which it first was.
data Choice { gait: Gait, put_off_since: Size? = none }

fn Stepper.choose_gait(self) -> Choice {
  if @is_flick { return Choice { gait: :gallop } }

  tick = @speeds.size
  may_change = @beat() == 0 and tick - @changed_at >= hold_ticks
  if not may_change { return Choice { gait: @gait, put_off_since: @put_off_since } }

  recent = @speeds[tick - hold_ticks..]
  gait = gait_after(@gait, recent)
  if @puts_off(gait, recent) {
    Choice { gait: @gait, put_off_since: @put_off_since else tick }
  } else {
    Choice { gait }
  }
}

fn Stepper.puts_off(self, gait: Gait, recent: [Size]) -> Bool {
  ticks_waited = if @put_off_since is some(since) { @speeds.size - since } else { 0 }
  gait != @gait and ticks_waited < longest_wait_ticks and is_passing_through(gait, recent)
}

// Whether the gait is free to change at `tick`: `steps` end with a completed stride, and their last
// change was at least 0.3 seconds ago.
spec fn is_free(animal: Animal, steps: [Step], tick: Int) -> Bool {
  steps.size % animal.foot_count == 0 and (tick - last_change(steps)) * tick_ms >= 300
}

// Whether a change to `gait` is due for a foot that lands at `tick`, after `steps`.
spec fn is_due(animal: Animal, speeds: [Size], steps: [Step], tick: Int, gait: Gait) -> Bool {
  is_free(animal, steps, tick) and calls_for(speeds, tick, gait_before(steps, steps.size), gait)
}

// Only a walk or a trot may be put off, and only for a hand that's going at 900 or more, or has
// been still for 0.2 seconds.
spec fn may_put_off(speeds: [Size], gait: Gait) -> Bool {
  is_dashing = speeds.last() is some(speed) and speed >= 900
  has_stopped = speeds.size >= 10 and every t in (speeds.size - 10)..speeds.size { speeds[t] < 10 }
  (gait == :walk or gait == :trot) and (is_dashing or has_stopped)
}

// If the latest strides each kept their gait though a change was due, the tick of the first of
// them.
spec fn waiting_since(animal: Animal, speeds: [Size], steps: [Step]) -> Size? {
  last = try steps.last()
  earlier = steps[..steps.size - 1]
  since = waiting_since(animal, speeds, earlier)
  if earlier.size % animal.foot_count != 0 { return since }
  was_due = any gait: Gait { is_due(animal, speeds, earlier, last.tick, gait) }
  if was_due and not changes_gait(steps, earlier.size) { since else last.tick } else { none }
}

// Whether the last 15 speeds were all enough to start `gait`, and too slow to keep a faster one.
spec fn kept_to(speeds: [Size], gait: Gait) -> Bool {
  speeds.size >= 15 and every t in (speeds.size - 15)..speeds.size {
    speeds[t] >= gait.starts_at and every faster: Gait {
      if faster.starts_at > gait.starts_at { speeds[t] < faster.keeps_to }
    }
  }
}

// The gait that all of the recent speeds call for, or the current one if they don't agree.
fn gait_after(current: Gait, recent: [Size]) -> Gait {
  slowest = recent.min() else return current
  fastest = recent.max() else return current
  started = fastest_gait(gait => gait.starts_at <= slowest)
  kept = fastest_gait(gait => gait.keeps_to <= fastest)
  if started.is_faster_than(current) { return started }
  if current.is_faster_than(kept) { kept } else { current }
}

// A hand that has broken into a dash, or has stopped, only passed through the speeds between. A
// change to one of their gaits would hold off the gallop or the shuffle that's about to be due.
fn is_passing_through(gait: Gait, recent: [Size]) -> Bool {
  if gait is :shuffle | :gallop { return false }
  is_dashing = recent[hold_ticks - 1] >= dashing_speed
  is_dashing or recent[hold_ticks - stopping_ticks..].all(speed => speed < Gait.walk.keeps_to)
}

fn fastest_gait(is_possible: fn(Gait) -> Bool) -> Gait {
  Gait.all.last_where(is_possible) else :shuffle
}
