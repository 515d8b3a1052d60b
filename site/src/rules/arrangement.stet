// Which trails back off together. Those that were drawn in front of one camera do, so a drawing
// keeps its shape, and so do those that were stored without one. One whose camera changed goes
// alone.
import ./camera { Area, Camera, areas_are_in_range, is_backed_off_for, keeps_in, natural_zoom }
import ./vector { Vector }

part proofs/arrangement

// Given the areas of each trail, the camera that it's seen through on snow of this size. Trails
// that a full field has `dropped` keep their room, so that the rest hold still.
pub fn arrange(
  size: Vector,
  trails: [List<Area>],
  dropped: [List<Area>] = [],
  pixel_ratio: F64 = 1.0,
) -> List<Camera> {
  claim result.size == trails.size
  claim every camera in result {
    identical(camera, Camera { size, zoom: camera.zoom, pixel_ratio })
  }

  claim if trails_are_in_range(size, dropped + trails) {
    every i, trail in trails { suits(result[i], trail, dropped + trails) }
  }

  everything = dropped + trails
  var cameras = List<Camera>()
  for i, trail in trails {
    invariant cameras.size == i

    // A drawing can have hundreds of trails, so its camera is only worked out for the first.
    if trails[..i].find_where(other => share_one_camera(trail, other)) is some(first) {
      proof one_camera_suits_a_drawing(
        cameras[first],
        everything,
        dropped.size + i,
        dropped.size + first,
      )
      cameras.push(cameras[first])
    } else {
      cameras.push(camera_for(trail, everything, size, pixel_ratio))
    }
  }

  cameras
}

// Whether a camera keeps in a trail and the rest of its drawing, and backs off for no other.
spec fn suits(camera: Camera, trail: [Area], trails: [List<Area>]) -> Bool {
  keeps_all_in(camera, trail)
    and every other in trails {
      if share_one_camera(trail, other) { keeps_all_in(camera, other) }
    }
    and (camera.zoom == natural_zoom(camera.size)
      or is_backed_off_for_any(camera, trail)
      or any other in trails {
        share_one_camera(trail, other) and is_backed_off_for_any(camera, other)
      })
    and is_closest_for_drawing(camera.zoom, camera.size, trail, trails)
}

spec fn keeps_all_in(camera: Camera, trail: [Area]) -> Bool {
  every area in trail { keeps_in(camera, area) }
}

spec fn is_backed_off_for_any(camera: Camera, trail: [Area]) -> Bool {
  any area in trail { is_backed_off_for(camera, area) }
}

// In the window that a trail was drawn in, it shows as it was drawn, whatever else is on the snow.
pub proof fn its_own_window_shows_a_trail_as_drawn(
  trails: [List<Area>],
  index: Size,
  seen: Camera,
) {
  require trails_are_in_range(seen.size, trails) and seen.zoom <= natural_zoom(seen.size)
  require index < trails.size
  require every area in trails[index] { area.camera == seen }
  claim arrange(seen.size, trails)[index].zoom == seen.zoom
}

pub proof fn a_drawing_keeps_its_shape(
  size: Vector,
  trails: [List<Area>],
  one: Size,
  other: Size,
  seen: Camera?,
) {
  require trails_are_in_range(size, trails) and one < trails.size and other < trails.size
  require every area in trails[one] { area.camera == seen }
  require every area in trails[other] { area.camera == seen }
  claim arrange(size, trails)[one].zoom == arrange(size, trails)[other].zoom

  zoom_is_closest(size, trails, one)
  zoom_is_closest(size, trails, other)
  a_camera_has_one_company(trails[one], trails[other], trails)
}

// A trail that's drawn or finished in this window moves no other in it, wherever it reaches, and
// however many of the oldest are `lost` to make room. It's the last of `after`.
pub proof fn drawing_moves_no_other_trail(
  size: Vector,
  after: [List<Area>],
  lost: Size,
  index: Size,
) {
  require trails_are_in_range(size, after) and lost <= index < after.size - 1
  require any area in after[after.size - 1] { area.camera?.size == size }
  claim arrange(size, after[lost..], dropped: after[..lost])[index - lost].zoom
    == arrange(size, after[..after.size - 1])[index].zoom

  prove identical(after[..lost] + after[lost..], after)

  // If the new trail shares this one's camera, that's one of this window, and both need its zoom.
  zoom_is_closest(size, after, index)
  zoom_is_closest(size, after[..after.size - 1], index)
  prove if share_one_camera(after[index], after[after.size - 1]) {
    every area in after[after.size - 1] {
      area.closest_zoom(size) == after[index][0].closest_zoom(size)
    }
  }
}

spec fn trails_are_in_range(size: Vector, trails: [List<Area>]) -> Bool {
  trails.size <= Size.max_items()
    and every trail in trails { not trail.is_empty() and areas_are_in_range(size, trail) }
}

fn camera_for(trail: [Area], trails: [List<Area>], size: Vector, pixel_ratio: F64) -> Camera {
  claim identical(result, Camera { size, zoom: result.zoom, pixel_ratio })
  claim if areas_are_in_range(size, trail) and trails_are_in_range(size, trails) {
    suits(result, trail, trails)
  }

  company = trails.filter(other => share_one_camera(trail, other)).flat_map(other => other)
  Camera.fitting(size, trail + company, pixel_ratio: pixel_ratio)
}

fn share_one_camera(trail: [Area], other: [Area]) -> Bool {
  trail.all(area => other.all(it => it.camera == area.camera))
}
