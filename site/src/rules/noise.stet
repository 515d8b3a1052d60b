// Irregularity that repeats: the same arguments always give the same number.

// A number from 0 up to 1.
pub fn chance(seed: Int, index: Int) -> F64 {
  var bits = (u32.wrap(seed) *% 0x9e3779b1) ^ (u32.wrap(index) *% 0x85ebca6b)
  bits = (bits ^ (bits >> 16)) *% 0x7feb352d
  bits = (bits ^ (bits >> 15)) *% 0x846ca68b
  F64(bits ^ (bits >> 16)) / 4_294_967_296.0
}

// A number from -1 up to 1.
pub fn wobble(seed: Int, index: Int) -> F64 { 2.0 * chance(seed, index) - 1.0 }
