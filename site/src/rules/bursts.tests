import ./gaits { Animal }
import ./helpers { straight_route }
import ./route { Recorder }
import ./vector { Vector }

fn keeps_to(trail: Trail, gait: Gait) -> Bool { trail.prints.all(it => it.step.gait == gait) }

// Whether the gait changes for a spell at another speed, if that begins at the right moment.
fn can_change(animal: Animal, gait: Gait, usual_speed: Int, spell: (Int, Int)) -> Bool {
  for lead_in in 50..150 {
    route = straight_route(animal, [(usual_speed, lead_in), spell, (usual_speed, 50)])
    if not keeps_to(Trail.along(route), gait) { return true }
  }

  false
}

// A stroke with a burst in it, from a pointer whose reports keep their own time.
fn stroll_with_burst(start_ms: Int, burst_ms: Int, speed: Int, report_ms: Int) -> Trail {
  var recorder = Recorder(:dog, 7, Vector {}, 0.0)
  for ms in report_ms..(start_ms + 1000) by report_ms {
    ground = 120 * ms + (speed - 120) * (ms - start_ms).clamp(0, burst_ms)
    recorder.move_to(Vector { x: F64(ground) / 1000.0 }, F64(ms))
  }

  Trail.along(recorder.route)
}

test "the briefest burst that can change the gait is 11 ticks of the route" {
  animal = each(Animal.all)
  expect can_change(animal, :walk, 120, (2500, 11))
  expect not can_change(animal, :walk, 120, (2500, 10))
}

test "the briefest stop that can change it is the same, for a hand that was barely keeping it" {
  animal = each(Animal.all)
  (ticks, does_change) = each((11, true), (10, false))
  var has_changed = false
  for lead_in in 20..100 {
    route = straight_route(animal, [(400, 40), (200, lead_in), (0, ticks), (200, 50)])
    if not keeps_to(Trail.along(route), :trot) { has_changed = true }
  }

  expect has_changed == does_change
}

// The route is in whole units, so such a hand has ticks and readings that are over the limit.
test "a briefer burst can tip a walk that's within a few units a second of a trot" {
  expect not can_change(:dog, :walk, 239, (239, 5))
  expect can_change(:dog, :walk, 239, (2500, 5))
  expect not can_change(:dog, :walk, 230, (2500, 10))
}

// A burst needn't fill its first and last ticks, and a pointer's reports spread it a little more.
test "through a pointer, a burst of 0.2 seconds can change the gait, and one of 0.16 can't" {
  (speed, report_ms) = (each(2500, 10_000), each(4, 8, 17))
  (burst_ms, does_change) = each((200, true), (160, false))
  var has_changed = false
  for start_ms in 1000..1900 by 3 {
    trail = stroll_with_burst(start_ms, burst_ms, speed, report_ms)
    if not keeps_to(trail, :walk) { has_changed = true }
  }

  expect has_changed == does_change
}
