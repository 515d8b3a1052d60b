// Reads the hand's speed from the points of its route.
import ./route { Point, position }
import ./stepper { tick_ms }

// The hand's speed is its average over this many ticks.
pub const speed_ticks = 5

// `points` has where the hand was at each tick so far. Only claims read it, so it isn't stored.
pub type Hand {
  pub readonly at: Point,
  pub readonly still_ticks: Size = 0,
  pub readonly points: ProofOnly<List<Point>>,
  recent_moves: List<F64> = [],
}
  claim @points.last() == @at and @still_ticks < @points.size
  claim identical(@recent_moves, last_moves(@points))

// The lengths of the moves in the last 0.1 seconds of `points`.
pub spec fn last_moves(points: [Point]) -> [F64] {
  range_list(max(points.size - 5, 1), points.size).map(t => distance(points[t - 1], points[t]))
}

pub spec fn distance(from: Point, to: Point) -> F64 {
  claim 0.0 <= result <= 100_000.0

  (across, down) = (F64(to.0) - F64(from.0), F64(to.1) - F64(from.1))
  (across * across + down * down).sqrt()
}

// The ground that those moves covered, in whole units a second.
pub spec fn speed_after(points: [Point]) -> Int {
  moves = last_moves(points)
  (moves.sum() / (F64(moves.size * 20) / 1000.0)).round().to_int_clamped(0, 1_000_000)
}

pub fn Hand.new(start: Point) -> Hand {
  claim result.points == [start] and result.still_ticks == 0

  Hand { at: start, points: proof_only([start]) }
}

// Takes the hand to its next point, and gives its speed there.
pub fn Hand.move_to(edit self, point: Point) -> Size {
  claim @points == old @points + [point] and result == speed_after(@points)
  claim @still_ticks == if point == old @at { old @still_ticks + 1 } else { 0 }

  @still_ticks = if point == @at { @still_ticks + 1 } else { 0 }
  @recent_moves.push((position(point) - position(@at)).length())
  if @recent_moves.size > speed_ticks { _ = @recent_moves.remove(0) }
  @at = point
  @points = proof_only(@points + [point])
  prove identical(@recent_moves, last_moves(@points))

  seconds = F64(@recent_moves.size * tick_ms) / 1000.0
  (@recent_moves.sum() / seconds).round().to_int_clamped(0, 1_000_000)
}
