import test_tabs { BrowserTab, TestColor, css, wait }
import ../helpers { draw, kept_places, open_page, screen_camera, snow, walked }

with test_tabs

// Whether the trees leave a print easy to make out. A shadow, or a fir that has faded, does.
fn is_clear(tab: BrowserTab, pixel: Vector) -> Bool {
  tab.color_at(css("#trees"), pixel.x, pixel.y).a < 90
}

fn hidden_prints(tab: BrowserTab) -> Int {
  camera = screen_camera(tab)
  kept_places(tab).count(at => not is_clear(tab, camera.on_screen(at, margin: 1.0)))
}

// A pixel of each fir: the two at the top left, the two at the bottom right, and the top right's.
fn fir_colors(tab: BrowserTab) -> List<TestColor> {
  box = tab.bounding_box(snow())
  screen = Camera.fitting(Vector { x: box.width.round(), y: box.height.round() }, Vector {})
  [(135.0, 5.0), (8.0, 20.0), (-135.0, -4.0), (-18.0, -30.0), (-6.0, 6.0)].map(((x, y)) => {
    (across, down) = (x * screen.zoom, y * screen.zoom)
    tab.color_at(
      css("#trees"),
      if x > 0.0 { across } else { screen.size.x + across },
      if y > 0.0 { down } else { screen.size.y + down },
    )
  })
}

fn standing_firs(tab: BrowserTab) -> List<Bool> { fir_colors(tab).map(color => color.a > 240) }

test "no fir hides a dog's walk in two corners, and they all come back with fresh snow" {
  set_time_limit(180s)
  tab = open_page()
  at_first = fir_colors(tab)
  expect standing_firs(tab) == [true, true, true, true, true]
  draw(tab, 1080.0, 1220.0, 600.0, 120.0)
  expect hidden_prints(tab) == 0 and standing_firs(tab) == [true, true, false, false, true]
  draw(tab, 20.0, 160.0, 30.0, 120.0)
  expect walked(tab) == "16 prints" and hidden_prints(tab) == 0
  expect fir_colors(tab)[4] == at_first[4]
  tab.click("Fresh snow")
  expect fir_colors(tab) == at_first
}

test "a dog's walk shows under the firs on a phone" {
  set_time_limit(120s)
  tab = open_page()
  tab.resize(390, 800)
  wait(100ms)
  draw(tab, 230.0, 360.0, 540.0, 80.0)
  expect hidden_prints(tab) == 0 and standing_firs(tab) == [true, true, false, false, true]
}
