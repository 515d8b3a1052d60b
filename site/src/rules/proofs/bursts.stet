// The lemmas behind bursts.stet: rounding never takes an average beyond all of its moves.
part of bursts

proof fn averages_stay_within(points: [Point], tick: Int, limit: Int) {
  require 0 <= tick < points.size - 1, -1 <= limit <= 1000
  claim if every t in max(tick - 4, 0)..=tick { own_speed(points, t) <= F64(limit) } {
    speed_after(points[..tick + 2]) <= limit
  }

  claim if every t in max(tick - 4, 0)..=tick { own_speed(points, t) >= F64(limit) } {
    speed_after(points[..tick + 2]) >= limit
  }

  spec moves = last_moves(points[..tick + 2])
  prove every k, move in moves {
    identical(move * 50.0, own_speed(points, max(tick - 4, 0) + k))
  }

  average_of_moves(moves, limit)
}

proof fn average_of_moves(moves: [F64], limit: Int) {
  require 1 <= moves.size <= 5, -1 <= limit <= 1000
  require every move in moves { 0.0 <= move <= 100_000.0 }

  spec average = moves.sum() / (F64(moves.size * 20) / 1000.0)
  spec speed = average.round().to_int_clamped(0, 1_000_000)
  claim if every move in moves { move * 50.0 <= F64(limit) } { speed <= limit }
  claim if every move in moves { move * 50.0 >= F64(limit) } { speed >= limit }

  sum_of_moves(moves, F64(limit))
  prove 0.0 <= average <= 1e9 by { cases moves.size }
  prove if every move in moves { move * 50.0 <= F64(limit) } { average <= F64(limit) + 0.1 } by {
    cases moves.size
  }

  prove if every move in moves { move * 50.0 >= F64(limit) } { average >= F64(limit) - 0.1 } by {
    cases moves.size
  }
}

proof fn sum_of_moves(moves: [F64], limit: F64) {
  require moves.size <= 5, -1.0 <= limit <= 1000.0
  require every move in moves { 0.0 <= move <= 100_000.0 }
  claim 0.0 <= moves.sum() <= F64(moves.size) * 100_001.0 by { cases moves.size }
  claim if every move in moves { move * 50.0 <= limit } {
    moves.sum() * 50.0 <= F64(moves.size) * (limit + 0.01)
  } by {
    cases moves.size
  }

  claim if every move in moves { move * 50.0 >= limit } {
    moves.sum() * 50.0 >= F64(moves.size) * (limit - 0.01)
  } by {
    cases moves.size
  }

  if moves.size > 0 {
    sum_of_moves(moves[..moves.size - 1], limit)
    prove identical(moves.sum(), moves[..moves.size - 1].sum() + moves[moves.size - 1])
  }
}
