// Irregularity that repeats: the same arguments always give the same number.

// A number from 0 up to 1.
pub fn chance(seed: Int, index: Int) -> F64 {
  var bits = (u32.wrap(seed) *% 0x9e3779b1) ^ (u32.wrap(index) *% 0x85ebca6b)
  bits = (bits ^ (bits >> 16)) *% 0x7feb352d
  bits = (bits ^ (bits >> 15)) *% 0x846ca68b
  F64(bits ^ (bits >> 16)) / 4_294_967_296.0
}

// A number from -1 up to 1.
pub fn wobble(seed: Int, index: Int) -> F64 { 2.0 * chance(seed, index) - 1.0 }

// Smooth hills from -1 to 1, each about a unit across. They repeat every `period` units.
pub fn hills(seed: Int, x: F64, y: F64, period: Int = 4096) -> F64 {
  (column, row) = (x.floor().to_int_clamped(), y.floor().to_int_clamped())
  (across, down) = (ease(x - x.floor()), ease(y - y.floor()))
  (left, right) = (column.floor_mod(period), (column + 1).floor_mod(period))
  (top, bottom) = (row.floor_mod(period) * period, (row + 1).floor_mod(period) * period)
  upper = mix(wobble(seed, top + left), wobble(seed, top + right), across)
  lower = mix(wobble(seed, bottom + left), wobble(seed, bottom + right), across)
  mix(upper, lower, down)
}

pub fn mix(from: F64, to: F64, part: F64) -> F64 { from + (to - from) * part }

// Goes from 0 to 1 as `part` does, starting and stopping gently.
pub fn ease(part: F64) -> F64 {
  t = part.clamp(0.0, 1.0)
  t * t * t * (t * (t * 6.0 - 15.0) + 10.0)
}
