import test_tabs { BrowserTab, css, wait }
import ../helpers { draw, kept_places, open_page, save, screen_camera }
import ../png { Picture }

with test_tabs

// A print's hollow is darker than the open snow, and lighter than a fir's needles or the border.
fn shows_print(picture: Picture, camera: Camera, at: Vector) -> Bool {
  pixel = (at * camera.zoom + camera.size / 2.0) * (2400.0 / max(camera.size.x, camera.size.y))
  (x, y) = (48 + Int(pixel.x), 48 + Int(pixel.y))
  if not (4 <= x < picture.width - 4 and 4 <= y < picture.height - 4) { return false }
  var darkest = 255
  for across in -4..=4 {
    for down in -4..=4 { darkest = min(darkest, picture.red_at(x + across, y + down)) }
  }

  80 <= darkest <= 200
}

fn is_on_screen(tab: BrowserTab, camera: Camera, at: Vector) -> Bool {
  pixel = camera.on_screen(at)
  tab.color_at(css("#prints"), pixel.x, pixel.y).a > 50
}

test "every print is on the screen as drawn, there again after a replay, and in the saved picture" {
  set_time_limit(240s)
  tab = open_page()
  for i, name in ["Person", "Dog", "Hare", "Horse"] {
    tab.click(name)
    draw(tab, 400.0, 900.0, 150.0 + 100.0 * F64(i), 800.0)
  }

  (camera, places) = (screen_camera(tab), kept_places(tab))
  expect places.size >= 28
  for at in places { expect is_on_screen(tab, camera, at) }
  tab.click("Replay")
  expect not is_on_screen(tab, camera, places[0])
  wait(10s)
  for at in places { expect is_on_screen(tab, camera, at) }

  picture = Picture.read(save(tab))
  for at in places {
    expect shows_print(picture, camera, at)
    expect not shows_print(picture, camera, Vector { ..at, y: -230.0 })
  }
}

test "the saved picture has the prints that fell off the screen's edge, or under a fir" {
  set_time_limit(240s)
  (from, to, y) = each((5.0, 300.0, 450.0), (1000.0, 1215.0, 590.0))
  tab = open_page()
  tab.click("Horse")
  draw(tab, from, to, y, 400.0)
  camera = framing(screen_camera(tab), kept_places(tab))
  picture = Picture.read(save(tab))
  for at in kept_places(tab) { expect shows_print(picture, camera, at) }

  // The fir in the top left corner hides nothing, so its needles are still there.
  expect List.filled_by(150, x => picture.red_at(48 + x, 100)).any(red => red < 80)
}

test "a picture that's saved on a phone has every print of trails drawn on a wider screen" {
  set_time_limit(240s)
  tab = open_page()
  draw(tab, 1230.0, 700.0, 300.0, 800.0)
  tab.resize(390, 800, pixel_ratio: 3.0)
  wait(100ms)
  camera = framing(screen_camera(tab), kept_places(tab))
  picture = Picture.read(save(tab))
  expect picture.height > picture.width
  for at in kept_places(tab) {
    expect shows_print(picture, camera, at)
    expect not shows_print(picture, camera, at + Vector { y: 100.0 })
  }
}
