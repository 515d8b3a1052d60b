// The route that a first visit opens on. It goes once around the field, and through every gait.
import math { pi, tau }
import ./gaits { Animal }
import ./route { Recorder, Route }
import ./stepper { tick_ms }
import ./vector { Vector }

// Each leg lasts until this part of the way round, at this many units a second.
const legs = [(0.16, 150.0), (0.43, 400.0), (0.85, 820.0)]
const closing_pause_ms = 1800.0

// `extent` is how far the snow reaches from its middle.
pub fn demo_route(animal: Animal, seed: u32, extent: Vector) -> Route {
  var recorder = Recorder(animal, seed, on_loop(0.0, extent), 0.0), part = 0.0, time = 0.0
  for (end, speed) in legs {
    while part < end {
      units_a_lap = (on_loop(part + 0.001, extent) - on_loop(part, extent)).length() * 1000.0
      part += speed * F64(tick_ms) / 1000.0 / units_a_lap
      time += F64(tick_ms)
      recorder.move_to(on_loop(part, extent), time)
    }
  }

  recorder.wait_until(time + closing_pause_ms)
  recorder.route
}

// A slightly wavy oval, clockwise from the upper left, where even a phone has room for a sign.
fn on_loop(part: F64, extent: Vector) -> Vector {
  angle = pi + 0.5 + tau * part
  around = Vector.along(angle) * (1.0 + 0.06 * (3.0 * angle + 1.0).sin())
  Vector { x: around.x * extent.x * 0.76, y: around.y * extent.y * 0.66 }
}
