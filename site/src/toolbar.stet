// The buttons that act on the whole field.
import browser
import icons
import widgets/toasts
import ./icon_button { IconButton }
import ./layers
import ./paint/postcard { postcard }
import ./sound
import ./state/cameras
import ./state/clues
import ./state/replay
import ./state/scene
import ./state/screen

pub view Toolbar() {
  <div class="tools">
    <ReplayTool speed={:full_speed} icon={icons.play} label="Replay"/>
    <ReplayTool speed={:slow_motion} icon={icons.turtle} label="Slow-mo"/>
    <IconButton
      icon={icons.undo_2}
      label="Undo"
      disabled={not scene.kept.can_undo}
      on.click={scene.undo()}
    />
    <IconButton
      icon={icons.redo_2}
      label="Redo"
      disabled={not scene.can_redo}
      on.click={scene.redo()}
    />
    <IconButton
      icon={icons.snowflake}
      label="Fresh snow"
      class="two-words"
      disabled={scene.kept.is_empty}
      on.click={let_it_snow()}
    />
    <IconButton
      icon={icons.download}
      label="Save"
      disabled={scene.kept.is_empty}
      on.click={await save_picture()}
    />
    <IconButton
      icon={icons.search}
      label="Clues"
      class.lit={clues.are_on}
      aria-pressed={clues.are_on}
      on.click={clues.toggle()}
    />
    <IconButton
      icon={if sound.is_on { icons.volume_2 } else { icons.volume_x }}
      label="Sound"
      aria-pressed={sound.is_on}
      on.click={sound.toggle()}
    />
  </div>
}

fn let_it_snow() {
  layers.play_snowfall()
  scene.clear()
}

// The picture has the trails finished, even if a stroke or a replay is only part of the way
// through.
fn save_picture() {
  scene.end_stroke()
  picture =
    postcard(screen.size, cameras.of_kept_trails, scene.kept.trails, has_clues: clues.are_on)
  if await picture.blob("image/png") is some(png) {
    Files.download(File([png], "footprints.png", type: "image/png"))
    toasts.show("Your picture is in your downloads.", kind: :success)
  } else {
    toasts.show("This browser couldn't make the picture.", kind: :error)
  }
}

// The button for the replay that's playing stops it.
view ReplayTool(speed: replay.Speed, icon: icons.Drawing, label: Str) {
  live is_playing = replay.speed == speed

  <IconButton
    icon={if @is_playing { icons.square } else { icon }}
    label={if @is_playing { "Stop" } else { label }}
    class.playing={@is_playing}
    disabled={scene.kept.is_empty}
    on.click={if @is_playing { scene.stop() } else { scene.play(speed) }}
  />
}
