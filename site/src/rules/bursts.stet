// The briefest change in the hand's own speed that can change the gait. The stepper asks for 15
// speeds, but each is an average over 5 ticks, so a burst of 11 ticks can reach them all. These
// claims say that no shorter one can, however violent it is. Nothing here is run.
import ./gaits { Gait }
import ./hand { distance, last_moves, speed_after }
import ./route { Point }
import ./stepper { gait_before }
import ./trail { Trail }

part proofs/bursts

// If the hand is too slow for a gait at all but 10 ticks in a row, which is 0.2 seconds, the animal
// doesn't speed up into that gait. Only the ticks that led up to the print matter. A flick sets out
// at a gallop whatever they were.
pub proof fn a_brief_burst_starts_no_gait(trail: Trail, i: Size, burst: Int) {
  require i < trail.prints.size and not (trail.runner.stepper.is_flick and i == 0)

  spec step = trail.prints[i].step

  require every tick in max(step.tick - 19, 0)..step.tick {
    burst <= tick < burst + 10
      or own_speed(trail.runner.hand.points, tick) <= F64(step.gait.starts_at - 1)
  }

  claim step.gait.starts_at <= gait_before(trail.runner.stepper.steps, i).starts_at

  if step.tick >= 15 {
    averages_stay_within(trail.runner.hand.points, step.tick - 15, step.gait.starts_at - 1)
    averages_stay_within(trail.runner.hand.points, step.tick - 1, step.gait.starts_at - 1)
  }
}

// Likewise, a hand that slows or stops for only 10 ticks doesn't slow the gait.
pub proof fn a_brief_lull_ends_no_gait(trail: Trail, i: Size, lull: Int) {
  require i < trail.prints.size

  spec step = trail.prints[i].step
  spec gait = gait_before(trail.runner.stepper.steps, i)

  require every tick in max(step.tick - 19, 0)..step.tick {
    lull <= tick < lull + 10 or own_speed(trail.runner.hand.points, tick) >= F64(gait.keeps_to)
  }

  claim step.gait.starts_at >= gait.starts_at

  if step.tick >= 15 {
    averages_stay_within(trail.runner.hand.points, step.tick - 15, gait.keeps_to)
    averages_stay_within(trail.runner.hand.points, step.tick - 1, gait.keeps_to)
  }
}

// The hand's speed over one tick alone, in units a second.
spec fn own_speed(points: [Point], tick: Int) -> F64 {
  require 0 <= tick < points.size - 1

  distance(points[tick], points[tick + 1]) * 50.0
}
