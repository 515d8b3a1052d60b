// Small signs beside a trail, which name each gait where it begins.
import ./rules/camera { Camera }
import ./rules/gaits { gait_name }
import ./scene

pub view Signs(camera: Camera) {
  for i, sign in scene.signs key i {
    at = camera.on_screen(sign.at, margin: 36.0)
    <span class="sign {sign.gait.name}" style.left="{at.x}px" style.top="{at.y}px">
      {gait_name(sign.animal, sign.gait)}
    </span>
  }
}
