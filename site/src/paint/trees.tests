import test_tabs { BrowserTab, TestColor, css, wait }
import ../helpers { draw, kept_pixels, open_page, press, slide, snow, turn, walked }

with test_tabs

// Whether the trees leave a print easy to make out. A shadow, or a fir that has faded, does.
fn is_clear(tab: BrowserTab, pixel: Vector) -> Bool {
  tab.color_at(css("#trees"), pixel.x, pixel.y).a < 90
}

fn hidden_prints(tab: BrowserTab) -> Int { kept_pixels(tab).count(it => not is_clear(tab, it)) }

// A pixel of each fir: the two at the top left, the two at the bottom right, and the top right's.
fn fir_colors(tab: BrowserTab) -> List<TestColor> {
  box = tab.bounding_box(snow())
  screen = Camera.fresh(Vector { x: box.width.round(), y: box.height.round() })
  [(135.0, 5.0), (8.0, 20.0), (-135.0, -4.0), (-18.0, -30.0), (-6.0, 6.0)].map(((x, y)) => {
    (across, down) = (x * screen.zoom, y * screen.zoom)
    tab.color_at(
      css("#trees"),
      if x > 0.0 { across } else { screen.size.x + across },
      if y > 0.0 { down } else { screen.size.y + down },
    )
  })
}

fn standing_firs(tab: BrowserTab) -> List<Bool> { fir_colors(tab).map(color => color.a > 240) }

test "no fir hides a dog's walk in two corners, and they all come back with fresh snow" {
  set_time_limit(180s)
  tab = open_page()
  at_first = fir_colors(tab)
  expect standing_firs(tab) == [true, true, true, true, true]
  draw(tab, (1080.0, 600.0), (1220.0, 600.0), 120.0)
  expect hidden_prints(tab) == 0 and standing_firs(tab) == [true, true, false, false, true]
  draw(tab, (20.0, 30.0), (160.0, 30.0), 120.0)
  expect walked(tab) == "16 prints" and hidden_prints(tab) == 0
  expect fir_colors(tab)[4] == at_first[4]
  tab.click("Fresh snow")
  expect fir_colors(tab) == at_first
}

test "a dog's walk shows under the firs on a phone" {
  set_time_limit(120s)
  tab = open_page()
  turn(tab, 390, 800)
  draw(tab, (230.0, 540.0), (360.0, 540.0), 80.0)
  expect hidden_prints(tab) == 0 and standing_firs(tab) == [true, true, false, false, true]
}

// The page has to have painted a print at one of these pixels at least, and a fir over none.
fn expect_prints_in_clear(tab: BrowserTab, pixels: [Vector]) {
  painted = pixels.filter(it => tab.color_at(css("#prints"), it.x, it.y).a > 50)
  expect painted.size > 0 and painted.filter(it => not is_clear(tab, it)).is_empty()
}

test "a print that shows is never under a fir, in any corner of any screen, at any moment" {
  set_time_limit(240s)
  (animal, width, height, is_right, is_bottom) = each(
    ("Horse", 1280, 800, true, false),
    ("Person", 390, 800, false, false),
    ("Dog", 700, 360, true, true),
    ("Hare", 1900, 1100, false, false),
  )

  tab = open_page()
  tab.resize(width, height)
  tab.click(animal)
  box = tab.bounding_box(snow())
  (end, back) = if is_right { (box.width - 15.0, -1.0) } else { (15.0, 1.0) }
  y = if is_bottom { box.height - 25.0 } else { 25.0 }
  press(tab, end + back * 280.0, y)
  expect standing_firs(tab).all(it => it)

  // The hand is still down, and the animal has shuffled where it stopped.
  slide(tab, (end + back * 280.0, y), (end, y), 400.0)
  wait(1500ms)
  expect_prints_in_clear(tab, List.filled_by(24, i => Vector {
    x: end + back * F64(i / 2 * 6),
    y: y + F64(i % 2 * 14 - 7),
  }))

  tab.pointer_up()
  wait(2s)
  pixels = kept_pixels(tab)
  expect_prints_in_clear(tab, pixels)
  finished = standing_firs(tab)

  tab.click("Replay")
  expect standing_firs(tab).all(it => it)
  for _ in 0..3 {
    wait(400ms)
    expect_prints_in_clear(tab, pixels)
  }

  tab.click("Undo")
  expect standing_firs(tab).all(it => it)
  tab.click("Redo")
  expect standing_firs(tab) == finished
}

test "the firs give way to where the prints are on the screen, when the camera has backed off" {
  set_time_limit(180s)
  tab = open_page()
  draw(tab, (1080.0, 600.0), (1220.0, 600.0), 120.0)

  // The trail stays in the corner of a small screen of the same shape, and leaves that of a tall
  // one.
  for (width, height, are_standing) in [(640, 400, false), (390, 800, true), (1280, 800, false)] {
    turn(tab, width, height)
    expect_prints_in_clear(tab, kept_pixels(tab))
    expect standing_firs(tab) == [true, true, are_standing, are_standing, true]
  }
}
