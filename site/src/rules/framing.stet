// How much of the snow the saved picture takes in.
import ./camera { Camera }
import ./print { Print, print_radius }
import ./trail { Trail }
import ./vector { Vector }

// A foot lands beside its route, or behind where that begins, so a print can be off the screen.
// These are the trails' cameras on the screen, all backed off alike until none is.
pub fn framing(screens: [Camera], trails: [Frozen<Trail>]) -> List<Camera> {
  require screens.size == trails.size
  claim result.size == screens.size
  claim every i, screen in screens {
    identical(result[i], Camera { ..screen, zoom: result[i].zoom })
  }

  claim if prints_are_in_range(screens, trails) {
    every i, trail in trails {
      every print in trail.prints { takes_in(result[i], print.pose.at) }
    }
  }

  var scale = 1.0
  for i, trail in trails {
    invariant if prints_are_in_range(screens, trails) {
      1e-20 <= scale <= 1.0 and every t in 0..i { fits(screens[t], trails[t].prints, scale) }
    }

    for p, print in trail.prints {
      invariant if prints_are_in_range(screens, trails) {
        1e-20 <= scale <= 1.0
          and fits(screens[i], trail.prints[..p], scale)
          and every t in 0..i { fits(screens[t], trails[t].prints, scale) }
      }

      scale = min(scale, fitting_scale(screens[i], print.pose.at))
    }
  }

  prove every i, trail in trails {
    every print in trail.prints {
      if prints_are_in_range(screens, trails) {
        takes_in(backed_off(screens[i], scale), print.pose.at)
      }
    }
  } by {
    if prints_are_in_range(screens, trails) {
      backing_off_loses_nothing(screens[i], print.pose.at, scale)
    }
  }

  screens.map(screen => backed_off(screen, scale))
}

fn backed_off(screen: Camera, scale: F64) -> Camera {
  Camera { ..screen, zoom: screen.zoom * scale }
}

// How much of its zoom a camera can keep, and still see the whole of a print.
fn fitting_scale(screen: Camera, at: Vector) -> F64 {
  claim if print_is_in_range(screen, at) { result >= 1e-20 }

  min(side_scale(screen.size.x, at.x, screen.zoom), side_scale(screen.size.y, at.y, screen.zoom))
}

fn side_scale(length: F64, place: F64, zoom: F64) -> F64 {
  length / 2.0 / (place.abs() + print_radius) / zoom
}

spec fn fits(screen: Camera, prints: [Print], scale: F64) -> Bool {
  every print in prints { scale <= fitting_scale(screen, print.pose.at) }
}

proof fn backing_off_loses_nothing(screen: Camera, at: Vector, scale: F64) {
  require print_is_in_range(screen, at), 1e-20 <= scale <= 1.0, scale <= fitting_scale(screen, at)
  claim takes_in(backed_off(screen, scale), at)

  side_takes_in_print(screen.size.x, at.x, screen.zoom, scale)
  side_takes_in_print(screen.size.y, at.y, screen.zoom, scale)
}

proof fn side_takes_in_print(length: F64, place: F64, zoom: F64, scale: F64) {
  require 1.0 <= length <= 1e6, place.abs() <= 1e6, 1e-6 <= zoom <= 1e6
  require 1e-20 <= scale <= 1.0, scale <= side_scale(length, place, zoom)
  claim (place.abs() + 20.0) * (zoom * scale) <= length / 2.0
}

// Whether the camera sees this place, and 20 units all round it.
spec fn takes_in(camera: Camera, at: Vector) -> Bool {
  camera.zoom > 0.0
    and (at.x.abs() + 20.0) * camera.zoom <= camera.size.x / 2.0
    and (at.y.abs() + 20.0) * camera.zoom <= camera.size.y / 2.0
}

spec fn prints_are_in_range(screens: [Camera], trails: [Frozen<Trail>]) -> Bool {
  screens.size == trails.size and every i, trail in trails {
    every print in trail.prints { print_is_in_range(screens[i], print.pose.at) }
  }
}

// Whether every size and place is a real number of up to a million, and the zoom a millionth or
// more.
spec fn print_is_in_range(screen: Camera, at: Vector) -> Bool {
  1.0 <= screen.size.x <= 1e6
    and 1.0 <= screen.size.y <= 1e6
    and 1e-6 <= screen.zoom <= 1e6
    and at.x.abs() <= 1e6
    and at.y.abs() <= 1e6
}
