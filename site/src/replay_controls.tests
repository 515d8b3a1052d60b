import test_tabs { BrowserTab, TestColor, css, wait }
import ./helpers {
  boxes_on_snow, draw, draw_every_gait, draw_person_and_hare, has_walk, is_painted, kept_pixels,
  kept_prints, middle, open_page, save, seek, shown_prints, slider, snow, stored_field, walk,
  walked,
}

with test_tabs

// Which of the kept prints are painted, and which are ringed, counting from 0 as they landed.
fn painted(tab: BrowserTab) -> List<Int> {
  prints = kept_prints(tab)
  first(prints.size).filter(i => is_painted(tab, prints[i]))
}

fn ringed(tab: BrowserTab) -> List<Int> {
  pixels = kept_pixels(tab)
  boxes_on_snow(tab, ".ring").map(ring => {
    pixels.find_where(at => (at - middle(ring)).length() < 1.0) else panic("a ring is on a print")
  })
}

fn first(count: Int) -> List<Int> { List.filled_by(count, i => i) }
fn lit(tab: BrowserTab) -> List<Text> { tab.texts(css("li[aria-current=true]")) }
fn is_paused(tab: BrowserTab) -> Bool { tab.is_visible("Play") and tab.is_visible("Stop") }
fn is_over(tab: BrowserTab) -> Bool { tab.count(css(".steps, input, .ring, .playing")) == 0 }

// What the page says and where its signs and rings are, with samples of the prints and the air.
fn look(tab: BrowserTab) -> (Text, List<TestColor>) {
  air = kept_pixels(tab).map(at => tab.color_at(css("#air"), at.x, at.y))
  places = boxes_on_snow(tab, ".ring, .sign").map(box => "{box.x} {box.y}")
  ("{tab.screen()} {lit(tab).join(" ")} {places.join(" ")}", shown_prints(tab) + air)
}

test "a trot is stepped through a pair at a time, and Back undoes Next" {
  set_time_limit(180s)
  tab = open_page()
  draw(tab, (200.0, 300.0), (1000.0, 300.0), 400.0)
  expect is_over(tab)
  tab.click("Replay")
  wait(500ms)
  expect tab.is_visible("Pause") and ringed(tab).is_empty() and not painted(tab).is_empty()
  seek(tab, "min")
  expect painted(tab).is_empty() and ringed(tab).is_empty() and tab.is_disabled("Back")
  tab.click("Next")
  expect painted(tab) == [0, 1] and ringed(tab) == [0, 1]
  expect tab.texts(css(".trot small")) == ["2 prints"] and lit(tab) == ["left back + right front"]
  with_two = look(tab)
  tab.press("right")
  expect painted(tab) == [0, 1, 2, 3] and ringed(tab) == [2, 3]
  expect tab.texts(css(".trot small")) == ["4 prints"] and lit(tab) == ["right back + left front"]
  tab.click("Back")
  expect look(tab) == with_two
  tab.press("left")
  expect painted(tab).is_empty() and tab.is_disabled("Back") and is_paused(tab)
}

test "a ringed print shows through the scarf, which stays where it was" {
  set_time_limit(180s)
  tab = open_page()
  draw(tab, (200.0, 300.0), (500.0, 300.0), 400.0)
  tab.click("Replay")
  for _ in 0..3 { tab.click("Next") }

  // A trotting dog's front foot lands under its collar.
  foot = kept_pixels(tab)[5]
  var covered = 0, scarf = 0
  for step in 0..49 {
    (x, y) = (foot.x + F64(step % 7 * 4 - 12), foot.y + F64(step / 7 * 4 - 12))
    (air, print) = (tab.color_at(css("#air"), x, y), tab.color_at(css("#prints"), x, y))
    if air.a > 200 and air.r > air.b + 100 { scarf += 1 }
    if air.a > 200 and print.a > 250 {
      covered += 1
      expect air.b >= air.r - 20
    }
  }

  expect ringed(tab) == [4, 5] and covered > 3 and scarf > 3
}

test "steps cross from trail to trail, and a held key goes to the end and draws nothing" {
  set_time_limit(240s)
  tab = open_page()
  draw_person_and_hare(tab)
  (field, all) = (stored_field(tab), kept_pixels(tab).size)
  tab.click("Replay")
  seek(tab, "min")

  // The person leaves six prints.
  for count in [1, 2, 3, 4, 5, 6, 7, 8, 10] {
    tab.click("Next")
    expect painted(tab) == first(count)
  }

  for _ in 0..3 { tab.click("Back") }
  expect painted(tab) == first(6) and ringed(tab) == [5] and tab.texts(css("h2")) == ["Person Walk"]
  tab.focus("Next")
  tab.key_down("right")
  for _ in 0..all { tab.key_repeat("right") }
  wait(5s)
  expect painted(tab) == first(all) and tab.is_disabled("Next") and is_paused(tab)
  tab.key_up("right")

  // The keys still work now that the button with the focus is disabled.
  for key in ["left", "up", "down"] { tab.press(key) }
  wait(5s)
  expect painted(tab) == first(all - 2) and is_paused(tab) and stored_field(tab) == field
}

test "a paused gallop stands still through a Save, and plays on slowly to the end" {
  set_time_limit(300s)
  tab = open_page()
  draw_every_gait(tab)
  finished = save(tab)
  tab.click("Slow-mo")
  expect becomes_gallop(tab)
  tab.click("Pause")
  wait(10s)
  (paused, at) = (look(tab), tab.value(slider).to_int() else panic("a slider has a number"))
  expect not ringed(tab).is_empty() and paused.1[kept_pixels(tab).size..].any(air => air.a > 0)
  wait(5s)
  expect look(tab) == paused
  is_finished_field = save(tab) == finished
  wait(10s)
  expect is_finished_field and look(tab) == paused

  tab.click("Play")
  wait(2s)
  expect ringed(tab).is_empty() and at + 475 <= (tab.value(slider).to_int() else 0) <= at + 500
  wait(15s)
  expect is_over(tab) and painted(tab) == first(kept_pixels(tab).size)
}

fn becomes_gallop(tab: BrowserTab) -> Bool {
  for _ in 0..40 {
    wait(400ms)
    if tab.texts(css("h2")) == ["Dog Gallop"] { return true }
  }

  false
}

test "a moment looks the same whether it's played to, or reached from before or after" {
  set_time_limit(300s)
  tab = open_page()
  draw(tab, (300.0, 200.0), (900.0, 200.0), 900.0)
  draw(tab, (900.0, 215.0), (300.0, 215.0), 900.0)
  tab.click("Replay")
  wait(2200ms)
  tab.click("Pause")
  wait(1s)
  (played, at) = (look(tab), tab.value(slider))
  for end in ["max", "min"] {
    seek(tab, end)
    expect look(tab) != played
    tab.type(slider, at)
    expect look(tab) == played
  }
}

test "the slider pauses, the arrow keys step from it, and the other rate plays on" {
  set_time_limit(120s)
  tab = open_page()
  walk(tab, 200.0)
  tab.click("Slow-mo")
  tab.type(slider, "300")
  wait(5s)
  expect is_paused(tab) and walked(tab) == "1 print" and tab.value(slider) == "300"
  tab.press_in(slider, "right")
  expect walked(tab) == "2 prints"
  tab.press_in(slider, "left")
  expect walked(tab) == "1 print"
  tab.click("Replay")
  wait(500ms)
  expect tab.is_visible("Pause") and walked(tab) == "2 prints"
  seek(tab, "max")
  wait(5s)
  expect is_paused(tab) and tab.is_disabled("Next")
  tab.click("Play")
  wait(200ms)
  expect is_over(tab)
}

test "whatever ends a replay ends a paused one, and the next replay plays" {
  set_time_limit(240s)
  (tab, other) = (open_page(), open_page())
  walk(tab, 200.0)
  walk(tab, 400.0)
  for way in ["Stop", "escape", "ctrl+z", "Redo", "Undo", "snow", "other tab", "Fresh snow"] {
    tab.click("Replay")
    expect tab.is_visible("Pause")
    tab.click("Next")
    match way {
      "escape" | "ctrl+z" => tab.press_in(slider, way)
      "snow" => tab.click(snow())
      "other tab" => walk(other, 500.0)
      else => tab.click(way)
    }

    wait(2s)
    expect (way, is_over(tab), has_walk(tab, 200.0)) == (way, true, way != "Fresh snow")
  }
}
