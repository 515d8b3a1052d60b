// The buttons and the slider that steer a replay, and end a trail where it's paused.
import icons
import ./icon_button { IconButton }
import ./rules/steering { elapsed_ms, replay_ms }
import ./state/replay
import ./state/scene
import ./state/stepping

pub view ReplayControls() {
  now = replay.moment else return

  // A footfall lands between two of the slider's whole milliseconds, and shows at the later one.
  elapsed = elapsed_ms(now, scene.trails).ceil().to_int_clamped()
  length = replay_ms(scene.trails).to_int_clamped()

  <div class="steps" role="group" aria-label="Steer the replay">
    <IconButton
      icon={icons.step_back}
      label="Back"
      disabled={stepping.moment_behind is none}
      on.click={stepping.back()}
    />
    <IconButton
      icon={if replay.is_paused { icons.play } else { icons.pause }}
      label={if replay.is_paused { "Play" } else { "Pause" }}
      on.click={if replay.is_paused { replay.resume() } else { replay.pause() }}
    />
    <IconButton
      icon={icons.step_forward}
      label="Next"
      disabled={stepping.moment_ahead is none}
      on.click={stepping.next()}
    />
    <IconButton
      icon={icons.scissors}
      label="End here"
      disabled={stepping.strides_to_keep is none}
      on.click={stepping.end_here()}
    />
  </div>
  <input
    type="range"
    aria-label="Moment of the replay"
    aria-valuetext="{elapsed / 1000} of {length / 1000} seconds"
    min="0"
    max={length}
    value={elapsed}
    on.pointerdown={replay.pause()}
    on.input={stepping.seek(F64(value))}
  />
}
