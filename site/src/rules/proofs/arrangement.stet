// What the proofs in arrangement.stet go by: each camera is as close as its trails allow.
part of arrangement

proof fn zoom_is_closest(size: Vector, trails: [List<Area>], index: Size) {
  require trails_are_in_range(size, trails) and index < trails.size
  claim is_closest_for_drawing(arrange(size, trails)[index].zoom, size, trails[index], trails)
}

proof fn one_camera_suits_a_drawing(camera: Camera, trails: [List<Area>], one: Int, other: Int) {
  require 0 <= one < trails.size and 0 <= other < trails.size
  require share_one_camera(trails[one], trails[other])
  claim if trails_are_in_range(camera.size, trails) and suits(camera, trails[other], trails) {
    suits(camera, trails[one], trails)
  }

  if trails_are_in_range(camera.size, trails) {
    a_camera_has_one_company(trails[one], trails[other], trails)
  }
}

proof fn a_camera_has_one_company(one: List<Area>, other: List<Area>, trails: [List<Area>]) {
  require not one.is_empty() and not other.is_empty() and share_one_camera(one, other)
  claim share_one_camera(other, one)
  claim every trail in trails {
    share_one_camera(one, trail) == share_one_camera(other, trail)
  }
}

spec fn is_closest_for_drawing(
  zoom: F64,
  size: Vector,
  trail: [Area],
  trails: [List<Area>],
) -> Bool {
  zoom <= natural_zoom(size)
    and allows(trail, size, zoom)
    and every other in trails {
      if share_one_camera(trail, other) { allows(other, size, zoom) }
    }
    and (zoom == natural_zoom(size)
      or needs(trail, size, zoom)
      or any other in trails { share_one_camera(trail, other) and needs(other, size, zoom) })
}

spec fn allows(trail: [Area], size: Vector, zoom: F64) -> Bool {
  every area in trail { zoom <= area.closest_zoom(size) }
}

spec fn needs(trail: [Area], size: Vector, zoom: F64) -> Bool {
  any area in trail { zoom == area.closest_zoom(size) }
}
