// The buttons that act on the whole field.
import browser
import icons
import widgets/toasts
import ./icon_button { IconButton }
import ./layers
import ./paint/postcard { postcard }
import ./scene
import ./sound
import ./state/cameras
import ./state/screen

pub view Toolbar() {
  <div class="tools">
    <ReplayTool how={:full_speed} icon={icons.play} label="Replay"/>
    <ReplayTool how={:slow_motion} icon={icons.turtle} label="Slow-mo"/>
    <IconButton
      icon={icons.undo_2}
      label="Undo"
      disabled={not scene.can_undo}
      on.click={scene.undo()}
    />
    <IconButton
      icon={icons.redo_2}
      label="Redo"
      disabled={not scene.can_redo}
      on.click={scene.redo()}
    />
    <IconButton
      icon={icons.snowflake}
      label="Fresh snow"
      class="two-words"
      disabled={scene.is_empty}
      on.click={let_it_snow()}
    />
    <IconButton
      icon={icons.download}
      label="Save"
      disabled={scene.is_empty}
      on.click={await save_picture()}
    />
    <IconButton
      icon={icons.search}
      label="Clues"
      class.lit={scene.has_clues}
      aria-pressed={scene.has_clues}
      on.click={scene.toggle_clues()}
    />
    <IconButton
      icon={if sound.is_on { icons.volume_2 } else { icons.volume_x }}
      label="Sound"
      aria-pressed={sound.is_on}
      on.click={sound.toggle()}
    />
  </div>
}

fn let_it_snow() {
  layers.play_snowfall()
  scene.clear()
}

// The picture has the trails finished, even if a stroke or a replay is only part of the way
// through.
fn save_picture() {
  scene.end_stroke()
  picture =
    postcard(screen.size, cameras.of_kept_trails, scene.finished_trails, has_clues: scene.has_clues)
  if await picture.blob("image/png") is some(png) {
    Files.download(File([png], "footprints.png", type: "image/png"))
    toasts.show("Your picture is in your downloads.", kind: :success)
  } else {
    toasts.show("This browser couldn't make the picture.", kind: :error)
  }
}

// The button for the replay that's playing stops it.
view ReplayTool(how: scene.Replay, icon: icons.Drawing, label: Str) {
  live is_playing = scene.replay == how

  <IconButton
    icon={if @is_playing { icons.square } else { icon }}
    label={if @is_playing { "Stop" } else { label }}
    class.playing={@is_playing}
    disabled={scene.is_empty}
    on.click={if @is_playing { scene.stop() } else { scene.play(how) }}
  />
}
