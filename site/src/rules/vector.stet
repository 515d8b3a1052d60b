// A position or a direction on the snow, with y pointing down.
pub data Vector { x: F64 = 0.0, y: F64 = 0.0 }
pub Vector is vector

// The vector of length 1 that points along `angle`, which turns clockwise from the right.
pub fn Vector.along(angle: F64) -> Vector { Vector { x: angle.cos(), y: angle.sin() } }

pub fn Vector.length(self) -> F64 { (@x * @x + @y * @y).sqrt() }
pub fn Vector.dot(self, other: Vector) -> F64 { @x * other.x + @y * other.y }
pub fn Vector.angle(self) -> F64 { @y.atan2(@x) }
pub fn Vector.turned_right(self) -> Vector { Vector { x: -@y, y: @x } }
pub fn Vector.toward(self, other: Vector, part: F64) -> Vector { self + (other - self) * part }

pub fn Vector.limited_to(self, length: F64) -> Vector {
  if @length() <= length { self } else { self * (length / @length()) }
}
