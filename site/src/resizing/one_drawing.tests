// Turning or resizing the window, under a drawing that was made in it or is being made.
import test_tabs { BrowserTab, css, wait }
import ../helpers {
  boxes_on_snow, colors_around, draw, has_prints, kept_pixels, lift, middle, open_in, open_on,
  open_page, press, reload, seek, shown_prints, slide, snow, stored_field, turn, wait_for_animal,
  walked, whole_prints,
}

with test_tabs

// A person's six prints, made on a phone that's held sideways.
fn walk_down_a_phone() -> BrowserTab {
  tab = open_in(800, 390, "Person")
  draw(tab, (700.0, 50.0), (700.0, 218.0), 60.0)
  expect whole_prints(tab) == 6
  tab
}

test "a person's prints stay whole when the phone is stood up, in a replay, and after Redo" {
  set_time_limit(180s)
  tab = walk_down_a_phone()
  turn(tab, 390, 800)
  expect whole_prints(tab) == 6

  (pixels, colors) = (kept_pixels(tab), shown_prints(tab))
  tab.click("Replay")
  seek(tab, "min")
  for i, pixel in pixels {
    tab.click("Next")
    rings = boxes_on_snow(tab, ".ring")
    expect rings.size == 1 and (middle(rings[0]) - pixel).length() < 0.1
    expect shown_prints(tab)[..=i] == colors[..=i]
  }

  tab.click("Undo")
  tab.click("Redo")
  expect whole_prints(tab) == 6 and (kept_pixels(tab), shown_prints(tab)) == (pixels, colors)
}

test "a horse's prints stay whole and numbered when the phone is turned, and go back as it does" {
  set_time_limit(180s)
  tab = open_in(390, 800, "Horse")
  tab.click("Clues")
  draw(tab, (60.0, 450.0), (320.0, 450.0), 200.0)
  expect kept_pixels(tab).size == 8
  as_drawn = (kept_pixels(tab), shown_prints(tab), boxes_on_snow(tab, ".place"))

  turn(tab, 800, 390)
  expect whole_prints(tab) == 8
  turned = (kept_pixels(tab), shown_prints(tab), boxes_on_snow(tab, ".place"))
  expect tab.texts(css(".place")) == ["1", "1", "2", "2", "1", "1", "2", "2"]
  reload(tab)
  expect (kept_pixels(tab), shown_prints(tab), boxes_on_snow(tab, ".place")) == turned
  turn(tab, 390, 800)
  expect (kept_pixels(tab), shown_prints(tab), boxes_on_snow(tab, ".place")) == as_drawn
}

test "a horse's prints stay whole when a laptop's window is narrowed" {
  set_time_limit(120s)
  tab = open_in(1280, 800, "Horse")
  draw(tab, (100.0, 300.0), (1140.0, 300.0), 400.0)
  expect whole_prints(tab) == 20
  turn(tab, 640, 800)
  expect whole_prints(tab) == 20
}

test "a trail that was stored without its window shows every print whole" {
  set_time_limit(120s)
  points = List.filled_by(140, i => "[500,{2 * i - 140}]").join(",")
  stored = `{"routes":[{"animal":"person","seed":1,"points":[` + points + "]}]}"
  tab = open_on(stored, width: 390, height: 800)
  expect kept_pixels(tab).size == 6 and whole_prints(tab) == 6
  expect tab.count(css(".toasts [data-kind]")) == 0
}

test "a stroke along a laptop's edge moves no other print, while it's drawn or afterward" {
  set_time_limit(180s)

  // The second begins so near the side that its route is rounded to a unit beyond it.
  (from, to, y) = each((300.0, 600.0, 2.0), (0.01, 140.0, 450.0))
  tab = open_in(1280, 800, "Dog")
  draw(tab, (300.0, 300.0), (600.0, 300.0), 120.0)
  pixels = kept_pixels(tab)[..4].list()
  colors = colors_around(tab, pixels)

  press(tab, from, y)
  slide(tab, (from, y), (to, y), 120.0)
  expect colors_around(tab, pixels) == colors
  lift(tab)
  expect kept_pixels(tab)[..4] == pixels and colors_around(tab, pixels) == colors
  reload(tab)
  expect colors_around(tab, pixels) == colors
}

test "a stroke along the edge of a camera that has backed off moves it no further" {
  set_time_limit(180s)
  tab = walk_down_a_phone()
  turn(tab, 390, 800)
  expect whole_prints(tab) == 6
  pixels = kept_pixels(tab)
  colors = colors_around(tab, pixels)

  tab.click("Dog")
  press(tab, 2.0, 200.0)
  slide(tab, (2.0, 200.0), (2.0, 360.0), 40.0)
  expect colors_around(tab, pixels) == colors
  lift(tab)
  expect kept_pixels(tab)[..6] == pixels and colors_around(tab, pixels) == colors
  reload(tab)
  expect colors_around(tab, pixels) == colors
}

test "a trail stays in view if the phone is turned while it's being drawn, and the stroke goes on" {
  set_time_limit(180s)
  tab = open_in(800, 390, "Person")
  tab.click("Clues")
  press(tab, 700.0, 50.0)
  slide(tab, (700.0, 50.0), (700.0, 170.0), 60.0)
  wait_for_animal()
  turn(tab, 390, 800)
  numbers = boxes_on_snow(tab, ".place")
  expect walked(tab) == "4 prints" and numbers.size == 4

  slide(tab, (300.0, 350.0), (300.0, 450.0), 60.0)
  lift(tab)
  expect stored_field(tab).routes.size == 1 and kept_pixels(tab).size > 6
  expect boxes_on_snow(tab, ".place")[..3] == numbers[..3]
  expect whole_prints(tab) == kept_pixels(tab).size
}

test "the arrow keys keep to the snow that's left when the window is narrowed during their stroke" {
  set_time_limit(180s)
  tab = open_in(1280, 800, "Dog")
  tab.click("Clues")
  tab.key_down("right")
  wait(1500ms)
  turn(tab, 640, 800)
  first = boxes_on_snow(tab, ".place").first()
  wait(2s)
  tab.key_up("right")
  wait(4s)
  expect boxes_on_snow(tab, ".place").first() == first
  expect whole_prints(tab) == kept_pixels(tab).size
}

test "a trail at the edge stays in view when the window is narrowed" {
  set_time_limit(120s)
  tab = open_page()
  tab.click("Person")
  row = tab.bounding_box(snow()).height / 2.0
  draw(tab, (1000.0, row), (1220.0, row), 200.0)
  turn(tab, 660, 800)

  // The trail reached 595 from the row, and now there are 310 pixels for that.
  expect has_prints(tab, 510, 615, tab.bounding_box(snow()).height / 2.0 - 6.0)
}
