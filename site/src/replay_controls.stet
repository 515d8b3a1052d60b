// The buttons and the slider that steer a replay, and end a trail where it's paused.
import icons
import ./icon_button { IconButton }
import ./rules/steering { elapsed_ms, replay_ms }
import ./scene

pub view ReplayControls() {
  now = scene.replay_moment else return

  // A footfall lands between two of the slider's whole milliseconds, and shows at the later one.
  elapsed = elapsed_ms(now, scene.trails).ceil().to_int_clamped()
  length = replay_ms(scene.trails).to_int_clamped()

  <div class="steps" role="group" aria-label="Steer the replay">
    <IconButton
      icon={icons.step_back}
      label="Back"
      disabled={scene.moment_behind is none}
      on.click={scene.back()}
    />
    <IconButton
      icon={if scene.is_paused { icons.play } else { icons.pause }}
      label={if scene.is_paused { "Play" } else { "Pause" }}
      on.click={if scene.is_paused { scene.resume() } else { scene.pause() }}
    />
    <IconButton
      icon={icons.step_forward}
      label="Next"
      disabled={scene.moment_ahead is none}
      on.click={scene.next()}
    />
    <IconButton
      icon={icons.scissors}
      label="End here"
      disabled={scene.strides_to_keep is none}
      on.click={scene.end_here()}
    />
  </div>
  <input
    type="range"
    aria-label="Moment of the replay"
    aria-valuetext="{elapsed / 1000} of {length / 1000} seconds"
    min="0"
    max={length}
    value={elapsed}
    on.pointerdown={scene.pause()}
    on.input={scene.seek(F64(value))}
  />
}
