// The colors of snow under a low sun.
import ../rules/vector { Vector }

// Red, green and blue go from 0 to 255, and opacity from 0 to 1.
pub data Color { red: F64, green: F64, blue: F64, opacity: F64 = 1.0 }
pub Color is vector

// The sun is beyond the top left corner.
pub const toward_sun = Vector { x: -0.8, y: -0.6 }

const sunlit = Color { red: 255.0, green: 252.0, blue: 245.0 }
const level = Color { red: 236.0, green: 241.0, blue: 250.0 }
const shaded = Color { red: 92.0, green: 122.0, blue: 184.0 }

// `light` is 0 on level snow, 1 on a slope that faces the sun, and -1 in the deepest shade.
pub fn snow_color(light: F64, opacity: F64 = 1.0) -> Color {
  extreme = if light > 0.0 { sunlit } else { shaded }
  Color { ..level + (extreme - level) * min(light.abs(), 1.0), opacity }
}

// A color to lay over snow that's already painted, to light or shade it in the same way.
pub fn snow_glaze(light: F64) -> Color {
  Color { ..if light > 0.0 { sunlit } else { shaded }, opacity: min(light.abs(), 1.0) }
}
