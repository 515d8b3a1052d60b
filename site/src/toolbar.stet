// The buttons that act on the whole field.
import icons { Icon }
import ./scene
import ./stage

pub view Toolbar() {
  <div class="tools">
    <ReplayTool how={:full_speed} icon={icons.play} label="Replay"/>
    <ReplayTool how={:slow_motion} icon={icons.turtle} label="Slow-mo"/>
    <Tool icon={icons.undo_2} label="Undo" disabled={not scene.can_undo} on.click={scene.undo()}/>
    <Tool
      icon={icons.snowflake}
      label="Fresh snow"
      disabled={scene.is_empty}
      on.click={let_it_snow()}
    />
  </div>
}

fn let_it_snow() {
  stage.snow_over_prints()
  scene.clear()
}

// The button for the replay that's playing stops it.
view ReplayTool(how: scene.Replay, icon: icons.Drawing, label: Str) {
  live is_playing = scene.replay == how

  <Tool
    icon={if @is_playing { icons.square } else { icon }}
    label={if @is_playing { "Stop" } else { label }}
    class.playing={@is_playing}
    disabled={scene.is_empty}
    on.click={if @is_playing { scene.stop() } else { scene.play(how) }}
  />
}

view Tool(icon: icons.Drawing, label: Str, ...button) {
  <button class="plain" ...><Icon name={icon}/>{label}</button>
}
