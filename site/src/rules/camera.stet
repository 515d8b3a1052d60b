// How the snow fits the screen. The middle of one is always the middle of the other.
import ./vector { Vector }

part proofs/camera

// A screen of this size shows a unit as one pixel. Others show about as much snow.
pub const usual_size = Vector { x: 1240.0, y: 620.0 }
const usual_area = usual_size.x * usual_size.y

// The snow's corners are rounded by this many pixels, as stage.css has them.
const corner_radius = 20.0

// A camera that backs off leaves this many pixels all round. That's room for a print's rim, even in
// a corner, and for its number to stand off the other prints.
const margin_to_spare = 17.5

// `size` is in the page's pixels. `zoom` is how many of those make a unit of snow, and
// `pixel_ratio` is how many of the device's own make one of them.
pub data Camera { size: Vector, zoom: F64, pixel_ratio: F64 = 1.0 }

// A round patch of snow, or with no radius, a place.
pub data Disc { at: Vector, radius: F64 = 0.0 }

// A box around the middle of the snow, with things in it that have to stay in sight. `reach` is
// half of its size, and `camera` is the one that they were drawn in front of.
pub data Area { reach: Vector = Vector {}, camera: Camera? = none }

// Whether none of a disc is beyond the box.
pub spec fn Area.holds(self, disc: Disc) -> Bool {
  Disc { at, radius } = disc
  not (at.x.abs() + radius > @reach.x or at.y.abs() + radius > @reach.y)
}

pub fn Area.take_in(edit self, disc: Disc) {
  Disc { at, radius } = disc
  @reach = Vector { x: max(@reach.x, at.x.abs() + radius), y: max(@reach.y, at.y.abs() + radius) }
}

// The camera of fresh snow, which has nothing to back off for.
pub fn Camera.fresh(size: Vector, pixel_ratio: F64 = 1.0) -> Camera {
  Camera { size, zoom: natural_zoom(size), pixel_ratio }
}

// If the screen has been turned or narrowed since the trails were drawn, the camera backs off until
// their areas fit.
pub fn Camera.fitting(size: Vector, areas: [Area], pixel_ratio: F64 = 1.0) -> Camera {
  claim identical(result, Camera { size, zoom: result.zoom, pixel_ratio })

  claim if areas_are_in_range(size, areas) {
    every area in areas { keeps_in(result, area) }
  }

  claim if areas_are_in_range(size, areas) and result.zoom != natural_zoom(size) {
    result.zoom < natural_zoom(size) and any area in areas { is_backed_off_for(result, area) }
  }

  claim if areas_are_in_range(size, areas) { is_closest_for_areas(result.zoom, size, areas) }

  var zoom = natural_zoom(size)
  for i, area in areas {
    invariant if areas_are_in_range(size, areas) { is_closest_for_areas(zoom, size, areas[..i]) }

    zoom = min(zoom, area.closest_zoom(size))
  }

  camera = Camera { size, zoom, pixel_ratio }
  prove every area in areas {
    if areas_are_in_range(size, areas) {
      keeps_in(camera, area)
        and if zoom == area.closest_zoom(size) { is_backed_off_for(camera, area) }
    }
  } by {
    if areas_are_in_range(size, areas) { closest_zoom_just_fits(camera, area) }
  }

  camera
}

// Whatever is drawn in front of a camera, and wherever it reaches, that camera needn't back off.
pub proof fn drawing_never_backs_off(size: Vector, before: [Area], after: [Area]) {
  require areas_are_in_range(size, before) and areas_are_in_range(size, after)
  require every area in after {
    before.has(area) or area.camera == Camera.fitting(size, before)
  }

  claim Camera.fitting(size, after).zoom >= Camera.fitting(size, before).zoom
}

// Whether an area is clear of the edges, or is cut no more than it was as it was drawn.
pub spec fn keeps_in(camera: Camera, area: Area) -> Bool {
  leaves_room(camera, area, 17.0) or shows_all_that_showed(camera, area)
}

// Whether an area has less than 18 pixels to spare, or was drawn through this very camera.
pub spec fn is_backed_off_for(camera: Camera, area: Area) -> Bool {
  not leaves_room(camera, area, 18.0)
    or (area.camera is some(seen) and seen.size == camera.size and seen.zoom == camera.zoom)
}

// Whether there are this many pixels between an area and each edge of the screen.
spec fn leaves_room(camera: Camera, area: Area, pixels: F64) -> Bool {
  camera.zoom > 0.0
    and area.reach.x * camera.zoom + pixels <= camera.size.x / 2.0
    and area.reach.y * camera.zoom + pixels <= camera.size.y / 2.0
}

// Whether the screen is at least as large as the one that an area was drawn on, and no closer.
spec fn shows_all_that_showed(camera: Camera, area: Area) -> Bool {
  seen = area.camera else return false
  0.0 < camera.zoom <= seen.zoom and camera.size.x >= seen.size.x and camera.size.y >= seen.size.y
}

// Whether the screen is at least 40 pixels each way, and no measure is over a million.
pub spec fn areas_are_in_range(size: Vector, areas: [Area]) -> Bool {
  40.0 <= size.x <= 1e6 and 40.0 <= size.y <= 1e6 and every area in areas {
    0.0 <= area.reach.x <= 1e6
      and 0.0 <= area.reach.y <= 1e6
      and if area.camera is some(seen) { 0.0 < seen.zoom <= 1e6 }
  }
}

// The screen that an area was drawn on shows it as it was drawn. A larger one shows all that showed
// then, at the same zoom. So it needn't back off, however near the edge the drawing went.
pub fn Area.closest_zoom(self, size: Vector) -> F64 {
  fit = min(zoom_to_fit(size.x, @reach.x), zoom_to_fit(size.y, @reach.y))
  seen = @camera else return fit
  if size == seen.size { return seen.zoom }
  if size.x >= seen.size.x and size.y >= seen.size.y { max(fit, seen.zoom) } else { fit }
}

fn zoom_to_fit(length: F64, reach: F64) -> F64 {
  max(length / 2.0 - margin_to_spare, 1.0) / max(reach, 1.0)
}

pub fn natural_zoom(size: Vector) -> F64 { (size.x * size.y / usual_area).sqrt().clamp(0.62, 1.6) }

// A pointer that has left the screen is held at its edge.
pub fn Camera.on_snow(self, pixel: Vector) -> Vector {
  inside = Vector { x: pixel.x.clamp(0.0, @size.x), y: pixel.y.clamp(0.0, @size.y) }
  (inside - @size / 2.0) / @zoom
}

pub fn Camera.pixel_of(self, at: Vector) -> Vector { at * @zoom + @size / 2.0 }

// Whether all of a disc is on the screen, and clear of its rounded corners.
pub fn Camera.shows(self, disc: Disc) -> Bool {
  Disc { at, radius } = disc
  across = at.x.abs() * @zoom - (@size.x / 2.0 - corner_radius)
  down = at.y.abs() * @zoom - (@size.y / 2.0 - corner_radius)
  is_in_corner = across > 0.0 and down > 0.0
  out = if is_in_corner { Vector { x: across, y: down }.length() } else { max(across, down) }
  out + radius * @zoom <= corner_radius
}

// A place that's too near the edge is moved in, to leave `margin` pixels.
pub fn Camera.on_screen(self, at: Vector, margin: F64 = 0.0) -> Vector {
  pixel = @pixel_of(at)
  Vector {
    x: max(margin, min(pixel.x, @size.x - margin)),
    y: max(margin, min(pixel.y, @size.y - margin)),
  }
}

// How far the snow that shows reaches from the middle.
pub fn Camera.extent(self) -> Vector { @size / (2.0 * @zoom) }
