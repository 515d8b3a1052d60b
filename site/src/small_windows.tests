// Windows that are both narrow and low, such as half of a phone's screen.
import test_tabs { css, wait }
import ./helpers {
  draw, expect_controls_fit, middle, open_in, open_page, seek, snow, snow_size, turn,
}
import ./rules/gaits { Animal }
import ./rules/vector { Vector }

with test_tabs

test "in a small window, each animal can be picked, and a replay fits and leaves the snow alone" {
  set_time_limit(180s)
  (width, height) = each((412, 420), (320, 454), (390, 400), (480, 320), (568, 320), (320, 320))
  tab = open_page()
  turn(tab, width, height)
  for animal in [Animal.person, :hare, :horse, :dog] {
    at = middle(tab.bounding_box(animal.label))
    tab.point_at(css("main"), at.x, at.y)
    tab.pointer_down()
    tab.pointer_up()
    expect tab.attribute(animal.label, "aria-pressed") == "true"
  }

  draw(tab, (60.0, 60.0), (160.0, 60.0), 80.0)
  field = tab.bounding_box(snow())
  expect field.height >= F64(height) / 3.0
  expect_controls_fit(tab, width, height)
  tab.click("Replay")
  seek(tab, "max")
  wait(100ms)
  expect tab.texts(css("h2")) == ["Dog Walk"] and tab.bounding_box(snow()) == field
  expect_controls_fit(tab, width, height)
  expect tab.bounding_boxes(css("button")).all(box => box.width >= 24.0 and box.height >= 24.0)
}

test "the snow on a phone or a laptop is the size that stored trails were drawn at" {
  (width, height, x, y) =
    each((390, 800, 371.0, 562.0), (800, 390, 776.0, 270.0), (1280, 800, 1240.0, 629.0))

  expect snow_size(open_in(width, height, "Dog")) == Vector { x, y }
}
