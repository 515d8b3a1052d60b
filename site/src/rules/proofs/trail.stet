// The lemmas behind the claims in trail.stet.
part of trail

proof fn drawing_only_adds_prints(start: Trail, points: [Point], count: Int) {
  require 0 <= count <= points.size
  claim if led_along(start, points) is some(later)
      and led_along(start, points[..count]) is some(earlier) {
    begins_with(later.prints, earlier.prints)
  }

  if count < points.size {
    drawing_only_adds_prints(start, points[..points.size - 1], count)
  }
}

// Rounding never takes a time out of its tick, or swaps two of them.
proof fn time_runs_through_its_tick(tick: Int, earlier: F64, later: F64) {
  require 1 <= tick <= 1 << 48, 0.0 <= earlier <= later, later <= 1.0
  claim F64((tick - 1) * tick_ms) <= time_within(tick, earlier)
  claim time_within(tick, earlier) <= time_within(tick, later) <= F64(tick * tick_ms)

  spec end = F64(tick * tick_ms)
  prove end - 20.0 == F64(tick * tick_ms - 20)
  prove end - 20.0 <= end - (1.0 - earlier) * 20.0
}

proof fn fourteen_ticks_add_exactly(ms: Int) {
  require -1000 <= ms <= 6_000_000_000_000_000
  claim F64(ms) + 280.0 == F64(ms + 280)
}

// A foot that's within reach lands in what's left of the tick, so its pace can't be 0.
proof fn reachable_foot_lands_in_time(strides: F64, pace: F64, passed: F64) {
  require 0.0 < strides <= 1.0, 0.0 <= pace <= 3.0, 0.0 <= passed <= 1.0
  require not (strides > pace * (1.0 - passed))
  claim passed <= min(passed + strides / pace, 1.0) <= 1.0

  prove strides <= pace * (1.0 - passed)
  prove pace > 0.0
  prove strides / pace >= 0.0
}
