import test_tabs { BrowserTab, css, wait }
import ../helpers {
  boxes_on_snow, draw, draw_every_gait, is_painted, kept_places, kept_prints, middle, open_page,
  save, screen_camera, shows_print, stored_field,
}
import ../png { Picture }
import ../rules/gaits { Gait }
import ../rules/vector { Vector }

with test_tabs

fn picture_camera(tab: BrowserTab) -> Camera {
  trails = stored_field(tab).routes.map(route => Frozen.of(Trail.along(route.value)))
  framing(List.filled(trails.size, screen_camera(tab)), trails)[0]
}

test "every print is on the screen as drawn, there again after a replay, and in the saved picture" {
  set_time_limit(240s)
  tab = open_page()
  for i, name in ["Person", "Dog", "Hare", "Horse"] {
    tab.click(name)
    y = 150.0 + 100.0 * F64(i)
    draw(tab, (400.0, y), (900.0, y), 800.0)
  }

  (camera, prints) = (screen_camera(tab), kept_prints(tab))
  expect prints.size >= 28
  for kept in prints { expect is_painted(tab, kept) }
  tab.click("Replay")
  expect not is_painted(tab, prints[0])
  wait(10s)
  for kept in prints { expect is_painted(tab, kept) }

  picture = Picture.read(save(tab))
  for at in kept_places(tab) {
    expect shows_print(picture, camera, at)
    expect not shows_print(picture, camera, Vector { ..at, y: -230.0 })
  }
}

test "the saved picture has the prints that fell off the screen's edge, or under a fir" {
  set_time_limit(240s)
  (from, to, y) = each((5.0, 300.0, 450.0), (1000.0, 1215.0, 590.0))
  tab = open_page()
  tab.click("Horse")
  draw(tab, (from, y), (to, y), 400.0)
  camera = picture_camera(tab)
  picture = Picture.read(save(tab))
  for at in kept_places(tab) { expect shows_print(picture, camera, at) }

  // The fir in the top left corner hides nothing, so its needles are still there.
  expect List.filled_by(150, x => picture.red_at(48 + x, 100)).any(red => red < 80)
}

test "the saved picture has a walk along the top edge, and the one that was drawn before it" {
  set_time_limit(240s)
  tab = open_page()
  for y in [300.0, 2.0] { draw(tab, (300.0, y), (600.0, y), 120.0) }
  camera = picture_camera(tab)
  picture = Picture.read(save(tab))
  expect kept_places(tab).size == 24
  for at in kept_places(tab) { expect shows_print(picture, camera, at) }
}

test "a picture that's saved on a phone has every print of trails drawn on a wider screen" {
  set_time_limit(240s)
  tab = open_page()
  draw(tab, (1230.0, 300.0), (700.0, 300.0), 800.0)
  tab.resize(390, 800, pixel_ratio: 3.0)
  wait(100ms)
  camera = picture_camera(tab)
  picture = Picture.read(save(tab))
  expect picture.height > picture.width
  for at in kept_places(tab) {
    expect shows_print(picture, camera, at)
    expect not shows_print(picture, camera, at + Vector { y: 100.0 })
  }
}

table hue_of(gait: Gait) -> (Int, Int, Int) {
  :shuffle => (185, 178, 240)
  :walk    => (143, 211, 244)
  :trot    => (255, 212, 121)
  :gallop  => (255, 154, 134)
}

// A label is in its gait's color out to both ends, with dark writing between them. This gives how
// many pixels the writing comes to. `at` and `half` are in the screen's pixels.
fn ink_of_label(picture: Picture, screen: Camera, gait: Gait, at: Vector, half: Vector) -> Int {
  scale = 2400.0 / max(screen.size.x, screen.size.y)
  (x, y) = (48 + Int(at.x * scale), 48 + Int(at.y * scale))
  end = Int((half.x - 1.5) * scale)
  expect picture.rgb_at(x - end, y) == hue_of(gait) and picture.rgb_at(x + end, y) == hue_of(gait)

  // This keeps inside the label's round ends, since a print beside it is dark too.
  (across, down) = (Int((half.x - 4.0) * scale), Int(half.y * 0.7 * scale))
  var darkening = 0
  for right in -across..=across {
    for below in -down..=down {
      darkening += hue_of(gait).1 - picture.rgb_at(x + right, y + below).1
    }
  }

  // The writing's own green is 35.
  ink = darkening / (hue_of(gait).1 - 35)
  expect ink > 20
  ink
}

test "with Clues on the picture has the screen's numbers and signs, and with it off it's as before" {
  set_time_limit(300s)
  tab = open_page()
  draw_every_gait(tab)
  plain = save(tab)
  tab.click("Clues")
  tab.reload()
  wait(500ms)
  expect tab.attribute("Clues", "aria-pressed") == "true"
  (picture, screen) = (Picture.read(save(tab)), screen_camera(tab))
  var inks = List<(Text, Int)>()
  for gait in Gait.all {
    texts = tab.texts(css(".stage .{gait.name}"))
    for i, box in boxes_on_snow(tab, ".stage .{gait.name}") {
      half = Vector { x: box.width, y: box.height } / 2.0
      inks.push((texts[i], ink_of_label(picture, screen, gait, middle(box), half)))
    }
  }

  // There are 36 numbers and four signs. A 1 takes less ink than any other digit.
  expect inks.size == 40
  for (text, ink) in inks {
    if text == "1" { expect inks.all(other => other.0 == "1" or other.1 > ink) }
  }

  tab.click("Clues")
  is_as_before = save(tab) == plain
  expect is_as_before
}

test "numbers and signs are whole in the picture, even at a phone's edge and under a fir" {
  set_time_limit(300s)
  tab = open_page()
  tab.resize(390, 800)
  tab.click("Clues")
  draw(tab, (10.0, 8.0), (368.0, 8.0), 100.0)
  picture = Picture.read(save(tab))
  camera = picture_camera(tab)
  trails = stored_field(tab).routes.map(route => Frozen.of(Trail.along(route.value)))
  portions = portions_at(none, trails)
  labels = lay_out(
    camera.size,
    [camera],
    trails,
    portions,
    signs_shown(trails, portions),
    has_numbers: true,
  )
  expect labels.numbers.size >= kept_places(tab).size - 4 and labels.signs.size == 1
  for label in labels.numbers.map(it => it.label) + labels.signs {
    expect ink_of_label(picture, camera, label.gait, label.box.at, label.box.half) > 0
  }
}
