// The field of snow, as a stack of canvases with the rings and the labels on top.
import browser
import ./graphics
import ./layers
import ./pointer
import ./rules/print { print_radius }
import ./signs { Signs }
import ./state/cameras
import ./state/scene
import ./state/screen
import ./state/stepping

pub view Stage() {
  <div
    class="stage"
    role="group"
    aria-label="The snow"
    on.mount={
      screen.keep_measuring(element)
      graphics.watch_for_resets(element)
    }
    on.pointerdown={pointer.press(event)}
    on.pointermove={pointer.follow(event)}
    // A pause is a long press, which mustn't bring up the browser's menu.
    on.contextmenu={event.prevent_default()}
    on.pointerup={pointer.lift(event)}
    on.pointercancel={pointer.lift(event)}
  >
    for name in graphics.layer_names { <canvas id={name}></canvas> }
    <Rings/>
    <Signs/>
    if scene.is_blank and not layers.play_snowfall.running { <Invitation/> }
  </div>
}

view Rings() {
  footfall = stepping.ringed_footfall else return
  camera = cameras.of_trails[footfall.trail]
  width = 2.0 * print_radius * camera.zoom

  for i, print in stepping.ringed_prints key i {
    at = camera.pixel_of(print.pose.at)
    <span class="ring" style.left="{at.x}px" style.top="{at.y}px" style.width="{width}px"></span>
  }
}

view Invitation() {
  <p class="invitation">
    <strong>"Draw a path in the snow "</strong>
    <span>"Go slowly, then faster, then stop for a moment."</span>
    <small>"The arrow keys work too."</small>
  </p>
}
