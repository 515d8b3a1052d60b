// Keeps each of the stage's canvases painted.
import browser
import ./graphics { layer }
import ./paint/canvas { aim, cover, fit, spare_pen_for, wipe }
import ./paint/powder { paint_flying_powder }
import ./paint/scarf { paint_scarf }
import ./paint/snow { paint_snow }
import ./paint/snowfall { paint_snowfall }
import ./paint/tracks { Tracks }
import ./paint/trees { Trees, firs_over }
import ./rules/camera { Camera }
import ./rules/playback { pixels_shown }
import ./state/cameras
import ./state/replay
import ./state/scene
import ./state/screen
import ./state/stepping

const snowfall_ms = 1600.0

var tracks = Tracks()
var trees = Trees()
var air_camera: Camera? = none

live can_paint = screen.is_measured and not graphics.is_lost

live firs_in_the_way =
  firs_over(pixels_shown(cameras.of_trails, scene.trails, scene.portions), screen.fresh_camera)

// A reset of the graphics wipes every canvas, on the page or off it. So all that was kept of the
// painting is forgotten, and it starts over once they're back.
task forget_painting {
  run while graphics.is_lost

  @tracks = Tracks()
  @trees = Trees()
  @air_camera = none
}

task paint_backdrop {
  run while @can_paint
  restart on screen.fresh_camera

  snow = layer("snow")
  fit(snow, screen.fresh_camera)
  paint_snow(snow, screen.fresh_camera)
}

task paint_foreground {
  run while @can_paint
  restart on screen.fresh_camera, @firs_in_the_way

  @trees.show(layer("trees"), screen.fresh_camera, @firs_in_the_way)
}

task paint_prints {
  run while @can_paint
  restart on screen.fresh_camera, cameras.of_trails, scene.portions, replay.speed

  may_go_back = replay.is_on
  @tracks.show(
    layer("prints"),
    screen.fresh_camera,
    cameras.of_trails,
    scene.trails,
    scene.portions,
    may_go_back: may_go_back,
  )
}

task paint_air {
  run while @can_paint
  restart on cameras.at_playhead, scene.playhead, replay.is_paused

  (air, camera) = (layer("air"), cameras.at_playhead)
  if @air_camera == camera { wipe(air, camera) } else { fit(air, camera) }

  @air_camera = camera
  now = scene.playhead else return
  trail = scene.trails.get(now.trail) else return
  paint_flying_powder(air, trail, now.time)
  paint_scarf(air, trail, now.time, scene.hand_lead_ms)

  // A foot lands under the scarf, which would hide the very print that's ringed.
  if trail.prints_by(now.time) > 0 {
    @tracks.show_through(air, trail.animal, stepping.ringed_prints)
  }
}

// This copies the prints and fades the copy, so the real ones can be cleared at once.
pub action play_snowfall() {
  restart if running

  if screen.prefers_stillness() { return }
  (camera, pen, old_prints) =
    (screen.fresh_camera, layer("snowfall"), spare_pen_for(screen.fresh_camera))
  cover(old_prints, camera, layer("prints").canvas)
  fit(pen, camera)
  paint_snowfall(pen, camera, old_prints.canvas, 0.0)
  start = await Window.next_frame()
  loop {
    progress = min((await Window.next_frame() - start) / snowfall_ms, 1.0)

    // A reset of the graphics loses the pen's aim.
    aim(pen, camera)
    paint_snowfall(pen, camera, old_prints.canvas, progress)
    if progress == 1.0 { return }
  }
}
