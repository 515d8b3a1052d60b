// Small signs beside a trail, which name each gait where it begins, and the numbers of its prints.
import page
import ./rules/board { Shape }
import ./rules/labels { Label, Labels, lay_out }
import ./rules/vector { Vector }
import ./state/cameras
import ./state/clues
import ./state/replay
import ./state/scene
import ./state/screen

pub view Signs() {
  var labels = Labels {}

  // A live value would be worked out at every frame of a stroke, and not just as a print lands.
  task find_room {
    restart on screen.size, cameras.of_trails, scene.portions, clues.signs, clues.are_on

    @labels = lay_out(
      screen.size,
      cameras.of_trails,
      scene.trails,
      scene.portions,
      clues.signs,
      has_numbers: clues.are_on,
      words: invitation(),
    )
  }

  // Read out one after another, the numbers would mean nothing.
  <div aria-hidden="true">
    for number in @labels.numbers key (number.trail, number.print) {
      <Tag class="place" label={number.label} text_size={@labels.digit_size()}/>
    }
  </div>
  for i, sign in @labels.signs key i {
    <Tag class="sign" class.still={replay.is_paused} label={sign} text_size={@labels.text_size}/>
  }
}

// The words in the middle of the demo.
fn invitation() -> Shape? {
  if not scene.is_blank { return none }
  box = try page.rect(".invitation")
  Shape { at: screen.size / 2.0, half: Vector { x: box.width, y: box.height } / 2.0 }
}

view Tag(label: Label, text_size: F64, ...span) {
  <span
    class={label.gait.name}
    style.left="{label.box.at.x}px"
    style.top="{label.box.at.y}px"
    style.width="{2.0 * label.box.half.x}px"
    style.height="{2.0 * label.box.half.y}px"
    style.font-size="{text_size}px"
    ...
  >
    {label.text}
  </span>
}
