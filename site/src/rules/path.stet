// The line that an animal's shoulders have followed, which can be measured along.
import ./vector { Vector }

// A heading is taken across this much of the path on each side, which evens out small kinks.
const heading_span = 12.0

pub data Pose { at: Vector, heading: F64 }

// There's a point for each tick, and `distances` has how far along the path each one is.
pub type Path { points: List<Vector>, distances: List<F64> }
  claim 0 < @points.size and @points.size == @distances.size and @distances[0] == 0.0
  claim every distance in @distances { 0.0 <= distance <= F64(@distances.size) * 1000.0 }

pub fn Path.new(start: Vector) -> Path { Path { points: [start], distances: [0.0] } }

pub fn Path.end(self) -> Vector { @points[@points.size - 1] }
pub fn Path.length(self) -> F64 { @distances[@distances.size - 1] }

pub fn Path.extend(edit self, move: Vector) {
  proved require 0.0 <= move.length() <= 500.0
  claim identical(@end(), old @end() + move)

  (end, length) = (@end() + move, @length() + move.length())
  @points.push(end)
  @distances.push(length)
}

// How far the animal had gone after a number of ticks, which needn't be whole.
pub fn Path.distance_after(self, ticks: F64) -> F64 {
  claim if ticks.abs() <= 1e20 { result.abs() <= 1e20 }

  last = @distances.size - 1
  before = ticks.floor().to_int_clamped(0, last)
  part = (ticks - F64(before)).clamp(0.0, 1.0)
  @distances[before] + (@distances[min(before + 1, last)] - @distances[before]) * part
}

pub fn Path.pose_at(self, distance: F64) -> Pose {
  require not distance.is_nan()
  claim never panics

  across = @point_at(distance + heading_span) - @point_at(distance - heading_span)
  Pose { at: @point_at(distance), heading: across.angle() }
}

// Back feet land behind the place where the path begins, so it carries on straight from there.
fn Path.point_at(self, distance: F64) -> Vector {
  require not distance.is_nan()
  claim never panics

  if distance <= 0.0 {
    return @points[0] + Vector.along(@first_heading()) * distance
  }

  after = @distances.partition_point(it => it < distance)
  if after == @distances.size { return @end() }
  (from, to) = (@distances[after - 1], @distances[after])
  @points[after - 1].toward(@points[after], (distance - from) / (to - from))
}

fn Path.first_heading(self) -> F64 {
  ahead = min(@distances.partition_point(it => it < heading_span), @points.size - 1)
  (@points[ahead] - @points[0]).angle()
}
