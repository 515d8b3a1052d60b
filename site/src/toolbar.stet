// The buttons that act on the whole field.
import icons { Icon }
import ./scene
import ./stage

pub view Toolbar() {
  <div class="tools">
    <Tool icon={icons.undo_2} label="Undo" disabled={not scene.can_undo} on.click={scene.undo()}/>
    <Tool
      icon={icons.snowflake}
      label="Fresh snow"
      disabled={scene.is_empty}
      on.click={let_it_snow()}
    />
  </div>
}

fn let_it_snow() {
  stage.snow_over_prints()
  scene.clear()
}

view Tool(icon: icons.Drawing, label: Str, ...button) {
  <button class="plain" ...><Icon name={icon}/>{label}</button>
}
