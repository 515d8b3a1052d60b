// A button with an icon above its label.
import icons { Icon }

pub view IconButton(icon: icons.Drawing, label: Str, ...button) {
  <button class="plain" ...><Icon name={icon}/>{label}</button>
}
