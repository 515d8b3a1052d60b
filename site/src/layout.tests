// The controls fit, and the snow keeps its size. test/layout.py tries thousands more windows, on a
// still copy of the page.
import test_tabs { BrowserTab, css, wait }
import ./helpers {
  draw, middle, open_in, open_page, seek, shown_prints, snow, snow_size, step, turn, walk,
}
import ./rules/gaits { Animal }
import ./rules/vector { Vector }

with test_tabs

// Every control is whole in a window of this size, off the snow, and off the others.
fn expect_controls_fit(tab: BrowserTab, width: Int, height: Int) {
  expect (width, tab.overflows_horizontally(css("html, footer, button, li"))) == (width, false)
  (field, boxes) = (tab.bounding_box(snow()), tab.bounding_boxes(css("button, input, h2, li")))
  for i, box in boxes {
    is_in_view =
      box.x >= 0.0 and box.x + box.width <= F64(width) and box.y + box.height <= F64(height)
    is_clear = not box.overlaps(field) and not boxes[..i].any(other => other.overlaps(box))
    if not (is_in_view and is_clear) { panic("at {width}, box {i} is out of view or on another") }
  }
}

test "the snow is the size that stored trails were drawn at, both at rest and in a replay" {
  set_time_limit(240s)
  tab = open_page()
  walk(tab, 200.0)
  for (width, height, x, y) in [
    (390, 800, 371, 562), (800, 390, 776, 270), (1280, 800, 1240, 629), (320, 320, 301, 113),
    (412, 420, 393, 213), (543, 496, 524, 289), (544, 496, 520, 299), (639, 496, 615, 299),
    (640, 496, 616, 319), (543, 497, 524, 229), (896, 700, 877, 432), (897, 700, 857, 481),
    (992, 700, 952, 481), (993, 700, 953, 529),
  ] {
    turn(tab, width, height)
    for tool in ["Replay", "Stop"] {
      tab.click(tool)
      expect (width, height, snow_size(tab)) == (width, height, Vector { x: F64(x), y: F64(y) })
    }
  }
}

test "everything fits a phone or a tablet, and the snow keeps its size as the gait changes" {
  set_time_limit(120s)
  (width, height) = each((340, 640), (700, 360), (820, 1100), (1000, 700))
  tab = open_page()
  turn(tab, width, height)
  box = tab.bounding_box(snow())
  expect box.height > F64(height) * 0.55
  for _ in 0..4 {
    wait(1s)
    expect tab.bounding_box(snow()) == box
    expect not tab.overflows_horizontally(css("html, header, footer, button"))
  }

  footer = tab.bounding_box(css("footer"))
  expect footer.y + footer.height <= F64(height)
}

test "every tool is in view with its whole label, and nothing scrolls sideways" {
  set_time_limit(120s)
  tab = open_page()
  expect tab.texts(css(".tools button"))
    == ["Replay", "Slow-mo", "Undo", "Redo", "Fresh snow", "Save", "Clues", "Sound"]

  // The others are at the narrow end of each layout.
  for (width, height) in [
    (390, 800), (320, 568), (353, 700), (385, 800), (481, 800), (640, 360), (705, 360), (897, 700),
    (1121, 700),
  ] {
    tab.resize(width, height)
    expect (width, tab.overflows_horizontally(css("html, header, button"))) == (width, false)
    boxes = tab.bounding_boxes(css("header button"))
    for i, box in boxes {
      expect box.x >= 0.0 and box.x + box.width <= F64(width) and box.width >= 36.0
      expect not boxes[..i].any(other => other.overlaps(box))
    }
  }
}

test "in a small window, each animal can be picked, and a replay fits and leaves the snow alone" {
  set_time_limit(180s)
  (width, height) = each((412, 420), (320, 454), (390, 400), (480, 320), (568, 320), (320, 320))
  tab = open_page()
  turn(tab, width, height)
  for animal in [Animal.person, :hare, :horse, :dog] {
    at = middle(tab.bounding_box(animal.label))
    tab.point_at(css("main"), at.x, at.y)
    tab.pointer_down()
    tab.pointer_up()
    expect tab.attribute(animal.label, "aria-pressed") == "true"
  }

  draw(tab, (60.0, 60.0), (160.0, 60.0), 80.0)
  field = tab.bounding_box(snow())
  expect field.height >= F64(height) / 3.0
  expect_controls_fit(tab, width, height)
  tab.click("Replay")
  seek(tab, "max")
  wait(100ms)
  expect tab.texts(css("h2")) == ["Dog Walk"] and tab.bounding_box(snow()) == field
  expect_controls_fit(tab, width, height)
  expect tab.bounding_boxes(css("button")).all(box => box.width >= 24.0 and box.height >= 24.0)
}

test "a replay's controls are all in view, and neither cover the snow nor move it" {
  set_time_limit(240s)
  tab = open_page()
  walk(tab, 200.0)
  tab.click("Horse")
  draw(tab, (300.0, 300.0), (600.0, 300.0), 400.0)

  // The snow's height sets the saved picture's shape too.
  for (width, height, snow_height) in [
    (1280, 800, 629), (390, 800, 562), (320, 568, 330), (481, 800, 532), (640, 360, 240),
    (897, 700, 481), (1000, 700, 529), (1200, 400, 272),
  ] {
    turn(tab, width, height)
    (field, prints) = (tab.bounding_box(snow()), shown_prints(tab))
    expect (width, Int(field.height.round())) == (width, snow_height)
    tab.click("Replay")
    for end in ["min", "max"] {
      seek(tab, end)
      expect (width, tab.bounding_box(snow())) == (width, field)
      expect_controls_fit(tab, width, height)
    }

    expect shown_prints(tab) == prints
    tab.click("Stop")
  }
}

test "a walk's four feet fit beside a replay's controls, where the strip is tightest" {
  set_time_limit(120s)
  tab = open_page()
  draw(tab, (300.0, 300.0), (400.0, 300.0), 120.0)
  tab.click("Replay")
  seek(tab, "max")
  expect tab.count(css("li")) == 4
  for (width, height) in [(320, 568), (640, 360), (993, 700), (1121, 700)] {
    turn(tab, width, height)
    expect_controls_fit(tab, width, height)
  }
}

test "on a phone held either way, End here fits, and leaves the snow alone" {
  set_time_limit(180s)
  tab = open_in(390, 800, "Dog")
  draw(tab, (185.0, 80.0), (185.0, 480.0), 100.0)
  field = tab.bounding_box(snow())
  step(tab, 12)
  expect_controls_fit(tab, 390, 800)
  expect tab.bounding_box(snow()) == field
  tab.click("End here")
  expect tab.bounding_box(snow()) == field

  turn(tab, 800, 390)
  step(tab, 4)
  expect_controls_fit(tab, 800, 390)
}
