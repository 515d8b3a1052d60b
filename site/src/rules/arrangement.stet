// Which trails back off together. Those that were drawn in one view do, so a drawing keeps its
// shape, and so do those that were stored without views. One whose view changed goes alone.
import ./camera { Area, Camera, is_backed_off_for, is_ordinary, keeps_in, natural_zoom }
import ./vector { Vector }

part proofs/arrangement

// Given the areas of each trail, the camera that it's seen through on snow of this size. Trails
// that have been `snowed_over` keep their room, so that the rest hold still.
pub fn arrange(
  size: Vector,
  trails: [List<Area>],
  snowed_over: [List<Area>] = [],
  pixel_ratio: F64 = 1.0,
) -> List<Camera> {
  claim result.size == trails.size
  claim every i, trail in trails {
    identical(result[i], camera_for(trail, snowed_over + trails, size, pixel_ratio))
  }

  everything = snowed_over + trails
  trails.map(trail => camera_for(trail, everything, size, pixel_ratio))
}

fn camera_for(trail: [Area], trails: [List<Area>], size: Vector, pixel_ratio: F64) -> Camera {
  spec is_usual = is_ordinary(size, trail) and are_ordinary(size, trails)
  claim identical(result, Camera { size, zoom: result.zoom, pixel_ratio })
  claim if is_usual {
    every area in trail { keeps_in(result, area) }
  }

  // It backs off only for the trail itself, or for one that was drawn in the same view.
  claim if is_usual and result.zoom != natural_zoom(size) {
    (any area in trail { is_backed_off_for(result, area) }) or any other in trails {
      share_one_view(trail, other) and any area in other { is_backed_off_for(result, area) }
    }
  }

  claim if is_usual { is_closest(result.zoom, size, trail, trails) }

  Camera.fitting(size, with_company(trail, trails), pixel_ratio: pixel_ratio)
}

// In the window that a trail was drawn in, it shows as it was drawn, whatever else is on the snow.
pub proof fn its_own_window_shows_a_trail_as_drawn(
  trails: [List<Area>],
  index: Size,
  seen: Camera,
) {
  require are_ordinary(seen.size, trails) and seen.zoom <= natural_zoom(seen.size)
  require index < trails.size
  require every area in trails[index] { area.seen_through == seen }
  claim arrange(seen.size, trails)[index].zoom == seen.zoom

  zoom_is_closest(seen.size, trails, index)
}

pub proof fn a_drawing_keeps_its_shape(
  size: Vector,
  trails: [List<Area>],
  one: Size,
  other: Size,
  seen: Camera?,
) {
  require are_ordinary(size, trails) and one < trails.size and other < trails.size
  require every area in trails[one] { area.seen_through == seen }
  require every area in trails[other] { area.seen_through == seen }
  claim arrange(size, trails)[one].zoom == arrange(size, trails)[other].zoom

  zoom_is_closest(size, trails, one)
  zoom_is_closest(size, trails, other)
  prove every trail in trails {
    share_one_view(trails[one], trail) == share_one_view(trails[other], trail)
  }

  prove share_one_view(trails[one], trails[other]) and share_one_view(trails[other], trails[one])
}

// A trail that's drawn or finished in this window moves no other in it, wherever it reaches, and
// however many of the oldest are `lost` to make room. It's the last of `after`.
pub proof fn drawing_moves_no_other_trail(
  size: Vector,
  after: [List<Area>],
  lost: Size,
  index: Size,
) {
  require are_ordinary(size, after) and lost <= index < after.size - 1
  require any area in after[after.size - 1] { area.seen_through?.size == size }
  claim arrange(size, after[lost..], snowed_over: after[..lost])[index - lost].zoom
    == arrange(size, after[..after.size - 1])[index].zoom

  prove identical(after[..lost] + after[lost..], after)

  zoom_is_closest(size, after, index)
  zoom_is_closest(size, after[..after.size - 1], index)
  prove if share_one_view(after[index], after[after.size - 1]) {
    every area in after[after.size - 1] {
      area.closest_zoom(size) == after[index][0].closest_zoom(size)
    }
  }
}

spec fn are_ordinary(size: Vector, trails: [List<Area>]) -> Bool {
  trails.size <= Size.max_items()
    and every trail in trails { not trail.is_empty() and is_ordinary(size, trail) }
}

fn with_company(trail: [Area], trails: [List<Area>]) -> List<Area> {
  trail.list() + trails.filter(other => share_one_view(trail, other)).flat_map(other => other)
}

fn share_one_view(trail: [Area], other: [Area]) -> Bool {
  trail.all(area => other.all(it => it.seen_through == area.seen_through))
}
