// The camera that each trail on the snow is seen through.
import ../rules/arrangement { arrange }
import ../rules/camera { Camera }
import ./drawing
import ./scene
import ./screen

// If the window changes during a stroke, this backs off for that stroke alone.
pub live of_stroke = Camera.fitting(screen.size, drawing.areas, pixel_ratio: screen.pixel_ratio)

pub live of_kept_trails = arrange(
  screen.size,
  scene.kept.areas,
  dropped: scene.kept.dropped,
  pixel_ratio: screen.pixel_ratio,
)

// The last is for a stroke or the demo, if there is one.
pub live of_trails = @of_kept_trails + [@of_stroke]

pub live at_playhead = @of_trails.get(scene.playhead?.trail else 0) else screen.fresh_camera

task keep_stroke_in_view {
  restart on @of_stroke

  drawing.look_through(@of_stroke)
}

task free_room_on_resizing {
  restart on screen.size

  scene.kept.forget_dropped()
}
