// The lemmas behind camera.stet: rounding never costs an area its room.
part of camera

proof fn closest_zoom_just_fits(camera: Camera, area: Area) {
  require areas_are_in_range(camera.size, [area]) and 0.0 < camera.zoom <= 1.6
  require camera.zoom <= area.closest_zoom(camera.size)
  claim keeps_in(camera, area)
  claim if camera.zoom == area.closest_zoom(camera.size) { is_backed_off_for(camera, area) }

  side_leaves_margin(camera.size.x, area.reach.x, camera.zoom)
  side_leaves_margin(camera.size.y, area.reach.y, camera.zoom)
}

proof fn side_leaves_margin(length: F64, reach: F64, zoom: F64) {
  require 40.0 <= length <= 1e6, 0.0 <= reach <= 1e6, 0.0 < zoom <= 1.6
  claim if zoom <= zoom_to_fit(length, reach) { reach * zoom + 17.0 <= length / 2.0 }
}

spec fn is_closest_for_areas(zoom: F64, size: Vector, areas: [Area]) -> Bool {
  0.0 < zoom <= natural_zoom(size)
    and every area in areas { zoom <= area.closest_zoom(size) }
    and (zoom == natural_zoom(size) or any area in areas { zoom == area.closest_zoom(size) })
}
