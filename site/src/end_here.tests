// Ending a trail in a paused replay.
import json
import test_tabs { BrowserTab, TestColor, css, wait }
import ./helpers {
  KeptPrint, colors_around, counts, draw, draw_every_gait, end_at_step, is_painted, kept_pixels,
  kept_places, kept_prints, open_in, open_page, reload, save, screen_camera, shown_prints,
  shows_print, slider, step, stored_field, turn, whole_prints,
}
import ./png { Picture }
import ./rules/field { Field }
import ./rules/helpers as rule_helpers { straight_route }

with test_tabs

// A dog's trot of 24 prints.
fn trot(tab: BrowserTab) -> List<KeptPrint> {
  draw(tab, (200.0, 300.0), (1000.0, 300.0), 400.0)
  expect tab.texts(css(".trot small")) == ["24 prints"]
  kept_prints(tab)
}

// Just the first `count` of a trot's prints are stored, painted and counted.
fn expect_first(tab: BrowserTab, whole: [KeptPrint], count: Int) {
  expect kept_prints(tab) == whole[..count]
  expect whole.map(it => is_painted(tab, it)) == List.filled_by(whole.size, i => i < count)
  expect tab.texts(css(".trot small")) == ["{count} prints"]
}

test "a trail that's ended keeps its first prints: here, in another tab, saved and reloaded" {
  set_time_limit(180s)
  (tab, other) = (open_page(), open_page())
  whole = trot(tab)
  (pixels, places) = (kept_pixels(tab)[..8].list(), kept_places(tab))
  colors = colors_around(tab, pixels)
  step(other, 10)
  end_at_step(tab, 4)
  wait(100ms)
  for each_tab in [tab, other] {
    expect each_tab.count(css(".steps, input, .ring, .playing")) == 0
    expect_first(each_tab, whole, 8)
    expect colors_around(each_tab, pixels) == colors
  }

  reload(tab)
  expect_first(tab, whole, 8)
  expect colors_around(tab, pixels) == colors
  (picture, camera) = (Picture.read(save(tab)), screen_camera(tab))
  expect places.map(at => shows_print(picture, camera, at)) == List.filled_by(24, i => i < 8)
}

test "End here is one step of Undo, can be done again, and leaves nothing to redo" {
  set_time_limit(180s)
  tab = open_page()
  whole = trot(tab)
  stored = tab.stored(:local, "field")
  end_at_step(tab, 4)

  // The keys still work now that the button with the focus has gone.
  tab.press("ctrl+z")
  expect_first(tab, whole, 24)
  tab.click("Redo")
  expect_first(tab, whole, 8)
  end_at_step(tab, 2)
  expect_first(tab, whole, 4)
  for count in [8, 24] {
    tab.click("Undo")
    expect_first(tab, whole, count)
  }

  expect tab.stored(:local, "field") == stored and tab.is_enabled("Redo")
  end_at_step(tab, 4)
  expect tab.is_disabled("Redo")
}

test "End here is disabled while a replay plays, with no ring, and where no print would go" {
  set_time_limit(180s)
  tab = open_page()
  whole = trot(tab)
  tab.click("Replay")
  wait(700ms)
  expect is_painted(tab, whole[0]) and tab.is_disabled("End here")
  step(tab, 0)
  for count in 0..=12 {
    // The eleventh footfall begins the last stride, which would be completed.
    expect (count, tab.is_enabled("End here")) == (count, 1 <= count <= 10)
    tab.press("right")
  }
}

test "in the middle of a stride, the trail ends when that stride does" {
  set_time_limit(180s)
  tab = open_page()
  whole = trot(tab)
  end_at_step(tab, 3)
  expect_first(tab, whole, 8)
}

test "the other trails stay as they were, and a replay takes them in order, with no wait" {
  set_time_limit(240s)
  tab = open_page()
  for (animal, to, y, speed) in [
    ("Person", 500.0, 150.0, 120.0), ("Hare", 500.0, 300.0, 120.0), ("Dog", 1000.0, 450.0, 400.0),
  ] {
    tab.click(animal)
    draw(tab, (200.0, y), (to, y), speed)
  }

  (whole, routes) = (kept_prints(tab), stored_field(tab).routes)
  expect [0, 1, 2].map(trail => whole.count(it => it.trail == trail)) == [6, 12, 24]
  step(tab, 6)
  expect tab.is_disabled("End here")
  step(tab, 9)
  hare_ends_at = slider_ms(tab)
  tab.click("End here")
  expect kept_prints(tab) == whole[..10] + whole[18..]
  expect whole.map(it => is_painted(tab, it)) == List.filled_by(42, i => i < 10 or i >= 18)
  expect [0, 2].all(i => stored_field(tab).routes[i] == routes[i])
  for (count, name) in [(6, "Person Walk"), (7, "Hare Hop"), (9, "Hare Hop"), (10, "Dog Trot")] {
    step(tab, count)
    expect tab.texts(css("h2")) == [name]
  }

  // Between the two, the powder has 0.7 seconds to settle.
  expect 700.0 <= slider_ms(tab) - hare_ends_at - whole[18].print.time + 1.0 <= 722.0

  // Until the dog's first print lands, the ring is on the hare's last.
  tab.type(slider, "{Int(hare_ends_at) + 730}")
  expect tab.texts(css("h2")) == ["Dog Trot"] and tab.count(css(".ring")) == 2
  expect tab.is_disabled("End here")
}

fn slider_ms(tab: BrowserTab) -> F64 {
  tab.value(slider).to_float() else panic("a slider has a number")
}

// Samples of the snow behind each print, where its powder comes down.
fn powder_behind(tab: BrowserTab, prints: [KeptPrint]) -> List<TestColor> {
  prints.flat_map(it => {
    pixel = it.camera.pixel_of(it.print.pose.at)
    List.filled_by(12, i => tab.color_at(css("#prints"), pixel.x - 15.0 - F64(2 * i), pixel.y))
  })
}

test "the prints that stay keep their numbers and powder, and a gait that goes loses its sign" {
  set_time_limit(240s)
  tab = open_page()
  tab.click("Clues")
  draw_every_gait(tab)
  whole = kept_prints(tab)
  (numbers, powder) = (tab.texts(css(".place"))[..28].list(), powder_behind(tab, whole[20..28]))
  expect whole.size == 36 and powder.count(it => it.a > 0) > 8

  end_at_step(tab, 24)
  expect kept_prints(tab) == whole[..28] and tab.texts(css(".place")) == numbers
  expect powder_behind(tab, whole[20..28]) == powder
  expect tab.texts(css(".sign")) == ["Walk", "Trot", "Gallop"]
  expect counts(tab) == ["0 prints", "12 prints", "8 prints", "8 prints"]

  end_at_step(tab, 16)
  expect kept_prints(tab) == whole[..20] and tab.texts(css(".place")) == numbers[..20]
  expect powder_behind(tab, whole[22..28]).all(it => it.a == 0)
  expect tab.texts(css(".sign")) == ["Walk", "Trot"]
  expect counts(tab) == ["0 prints", "12 prints", "8 prints", "0 prints"]
}

test "on a phone held either way, the shorter trail stays whole" {
  set_time_limit(240s)
  tab = open_in(390, 800, "Dog")
  draw(tab, (185.0, 80.0), (185.0, 480.0), 100.0)
  (whole, pixels) = (kept_prints(tab), kept_pixels(tab))
  colors = colors_around(tab, pixels[..12])
  expect tab.texts(css(".walk small")) == ["24 prints"]
  end_at_step(tab, 12)
  expect kept_prints(tab) == whole[..12]

  turn(tab, 800, 390)
  expect whole_prints(tab) == 12
  turn(tab, 390, 800)
  expect kept_prints(tab) == whole[..12] and colors_around(tab, pixels[..12]) == colors
}

test "in another window, a drawing grows into the freed room, and Undo takes that back" {
  set_time_limit(180s)
  tab = open_page()
  draw(tab, (560.0, 300.0), (1200.0, 300.0), 400.0)
  turn(tab, 390, 800)
  (whole, colors) = (kept_prints(tab), shown_prints(tab))
  end_at_step(tab, 4)
  expect screen_camera(tab).zoom == 0.62 and whole[0].camera.zoom < 0.3 and whole_prints(tab) == 8
  tab.click("Undo")
  expect (kept_prints(tab), shown_prints(tab)) == (whole, colors)
}

test "End here costs nothing of another tab's change that hasn't been heard of yet" {
  set_time_limit(180s)
  tab = open_page()
  whole = trot(tab)
  (own, other) = (stored_field(tab).routes[0], Frozen.of(straight_route(:hare, [(130, 200)])))
  keeps_its_place = each(true, false)
  routes = if keeps_its_place { [own, other] } else { [other, own] }
  step(tab, 4)
  tab.store(:local, "field", json.encode(Field { routes }), is_heard: false)
  tab.click("End here")
  wait(100ms)
  if keeps_its_place {
    expect kept_prints(tab).filter(it => it.trail == 0) == whole[..8]
    expect stored_field(tab).routes[1..] == [other]
  } else {
    expect stored_field(tab).routes == routes
  }

  expect tab.is_disabled("Undo") and tab.is_visible("Replay")
}
