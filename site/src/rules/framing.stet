// How much of the snow the saved picture takes in.
import ./camera { Camera }
import ./trail { Trail }
import ./vector { Vector }

// No foot reaches this far from the middle of its print.
pub const print_radius = 24.0

// The camera that each trail is seen through on the screen, with all of them backed off alike until
// every print is in.
pub fn framings(screens: [Camera], trails: [Frozen<Trail>]) -> List<Camera> {
  var scale = 1.0
  for i, trail in trails {
    scale = min(scale, framing(screens[i], print_places(trail)).zoom / screens[i].zoom)
  }

  screens.map(screen => Camera { ..screen, zoom: screen.zoom * scale })
}

// A foot lands beside its route, or behind where that begins, so a print can be off the screen.
// This is the screen's camera, backed off until none is.
pub fn framing(screen: Camera, places: [Vector]) -> Camera {
  claim identical(result, Camera { ..screen, zoom: result.zoom })
  claim if is_ordinary(screen, places) {
    every at in places { takes_in(result, at) }
  }

  var zoom = screen.zoom
  for i, at in places {
    invariant if is_ordinary(screen, places) {
      zoom > 0.0 and every earlier in places[..i] { zoom <= fitting_zoom(screen.size, earlier) }
    }

    zoom = min(zoom, fitting_zoom(screen.size, at))
  }

  camera = Camera { ..screen, zoom }
  prove every at in places {
    if is_ordinary(screen, places) { takes_in(camera, at) }
  } by {
    backing_off_loses_nothing(camera, at)
  }

  camera
}

fn print_places(trail: Trail) -> List<Vector> {
  claim every print in trail.prints {
    any at in result { identical(at, print.pose.at) }
  }

  trail.prints.map(print => print.pose.at)
}

// The closest that a camera of this size can be, and still see the whole of a print.
fn fitting_zoom(size: Vector, at: Vector) -> F64 {
  min(size.x / 2.0 / (at.x.abs() + print_radius), size.y / 2.0 / (at.y.abs() + print_radius))
}

proof fn backing_off_loses_nothing(camera: Camera, at: Vector) {
  require 1.0 <= camera.size.x <= 1e6, 1.0 <= camera.size.y <= 1e6
  require at.x.abs() <= 1e6, at.y.abs() <= 1e6, 0.0 < camera.zoom <= fitting_zoom(camera.size, at)
  claim takes_in(camera, at)

  prove camera.zoom <= camera.size.x / 2.0 / (at.x.abs() + print_radius)
  prove camera.zoom <= camera.size.y / 2.0 / (at.y.abs() + print_radius)
}

// Whether the camera sees this place, and 20 units all round it.
spec fn takes_in(camera: Camera, at: Vector) -> Bool {
  camera.zoom > 0.0
    and (at.x.abs() + 20.0) * camera.zoom <= camera.size.x / 2.0
    and (at.y.abs() + 20.0) * camera.zoom <= camera.size.y / 2.0
}

// Whether every size and place is a real number, of up to a million.
spec fn is_ordinary(screen: Camera, places: [Vector]) -> Bool {
  1.0 <= screen.size.x <= 1e6
    and 1.0 <= screen.size.y <= 1e6
    and 0.0 < screen.zoom <= 1e6
    and every at in places { at.x.abs() <= 1e6 and at.y.abs() <= 1e6 }
}
