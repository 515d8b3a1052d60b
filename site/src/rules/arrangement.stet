// Which trails back off together. Those that were drawn in one view do, so a drawing keeps its
// shape, and so do those that were stored without views. One whose view changed goes alone.
import ./camera { Area, Camera }
import ./vector { Vector }

// Given the areas of each trail, the camera that it's seen through on snow of this size.
pub fn arrange(size: Vector, trails: [List<Area>], pixel_ratio: F64 = 1.0) -> List<Camera> {
  trails.map(trail => Camera.fitting(size, with_company(trail, trails), pixel_ratio: pixel_ratio))
}

fn with_company(trail: [Area], trails: [List<Area>]) -> List<Area> {
  var areas = trail.list()
  for other in trails {
    if share_one_view(trail, other) { areas.extend(other) }
  }

  areas
}

fn share_one_view(trail: [Area], other: [Area]) -> Bool {
  trail.all(area => other.all(it => it.seen_through == area.seen_through))
}
