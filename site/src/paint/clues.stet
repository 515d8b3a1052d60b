// The numbers and the signs in the saved picture, as signs.css has them on the screen.
import browser
import math { pi }
import ../rules/camera { Camera }
import ../rules/gaits { Gait }
import ../rules/labels { Label, Labels }
import ./canvas { Pen }

// These are style.css's.
table hue(gait: Gait) -> Str {
  :shuffle => "#b9b2f0"
  :walk    => "#8fd3f4"
  :trot    => "#ffd479"
  :gallop  => "#ff9a86"
}

pub fn paint_clues(pen: Pen, camera: Camera, labels: Labels) {
  family = window.get_computed_style(document.element("main")).get_property_value("font-family")
  pen.save()
  pen.set_transform(camera.pixel_ratio, 0, 0, camera.pixel_ratio, 0, 0)
  pen.text_align = :center
  pen.font = "bold {labels.digit_size()}px {family}"
  for number in labels.numbers { paint_label(pen, number.label, labels.digit_size()) }
  pen.font = "bold {labels.text_size}px {family}"
  for sign in labels.signs { paint_label(pen, sign, labels.text_size) }
  pen.restore()
}

// A capital or a digit is about 0.72 of its font's size high.
fn paint_label(pen: Pen, label: Label, text_size: F64) {
  (at, half) = (label.box.at, label.box.half)
  pen.begin_path()
  pen.arc(at.x - half.x + half.y, at.y, half.y, pi / 2.0, -pi / 2.0)
  pen.arc(at.x + half.x - half.y, at.y, half.y, -pi / 2.0, pi / 2.0)
  pen.fill_style = hue(label.gait)
  pen.fill()
  pen.fill_style = "#16233f"
  pen.fill_text(label.text, at.x, at.y + 0.36 * text_size)
}
