import random
import test_tabs { BrowserTab, css, wait }
import ./helpers { counts, draw, has_prints, has_walk, open_page, save, snow, stored_field, walk }
import ./rules/route { Point }

with test_tabs

test "a held arrow key walks, trots and gallops, and the trail ends after it's let go" {
  tab = open_page()
  tab.key_down("right")
  for (time, gait) in [(500ms, "Dog Walk"), (1300ms, "Dog Trot"), (900ms, "Dog Gallop")] {
    wait(time)
    expect tab.texts(css("h2")) == [gait]
  }

  tab.key_up("right")
  expect tab.is_disabled("Undo")
  wait(4s)
  expect tab.is_enabled("Undo")
  expect has_prints(tab, 150, 300, tab.bounding_box(snow()).height / 2.0 - 10.0)
}

test "a horse that's led for 2.5 seconds ends at a gallop, wherever in a tick that ends" {
  set_time_limit(120s)
  tab = open_page()
  tab.click("Horse")
  tab.key_down("right")
  wait(each(2485ms, 2500ms, 2502ms, 2555ms))
  tab.press("escape")
  expect counts(tab) == ["0 prints", "4 prints", "12 prints", "4 prints"]
}

test "a key that's let go leaves a shuffle, unless Escape ends its trail at once" {
  set_time_limit(120s)
  (escapes, trotted, shuffled) =
    each((true, "4 prints", "0 prints"), (false, "8 prints", "8 prints"))
  tab = open_page()
  tab.focus("Dog")
  tab.key_down("right")
  wait(1s)
  tab.key_up("right")
  if escapes { tab.press("escape") } else { wait(4s) }
  expect counts(tab) == [shuffled, "4 prints", trotted, "0 prints"]
}

test "an arrow key draws with Shift, but not with Alt, Ctrl or Meta" {
  set_time_limit(120s)
  tab = open_page()
  for modifier in ["alt", "ctrl", "meta", "shift"] {
    for key in [modifier, "down"] { tab.key_down(key) }
    wait(1s)
    for key in ["down", modifier] { tab.key_up(key) }
    tab.press("escape")
    expect (modifier, tab.is_enabled("Undo")) == (modifier, modifier == "shift")
  }

  expect stored_field(tab).routes.size == 1
}

test "Ctrl+Z in the middle of a trail takes back just that one" {
  set_time_limit(120s)
  tab = open_page()
  walk(tab, 200.0)
  tab.key_down("right")
  wait(1s)
  tab.press("ctrl+z")
  tab.key_repeat("right")
  wait(1s)
  expect has_walk(tab, 200.0) and tab.texts(css(".walk small")) == ["2 prints"]
}

test "Redo and its keys do nothing while the arrow keys' trail is open" {
  set_time_limit(120s)
  tab = open_page()
  walk(tab, 200.0)
  tab.click("Undo")
  lead_and_let_go(tab)
  tab.press(each("ctrl+y", "ctrl+shift+z"))
  expect tab.is_disabled("Redo") and stored_field(tab).routes.is_empty()
  wait(4s)
  expect tab.is_disabled("Redo") and stored_field(tab).routes.size == 1
  expect not has_walk(tab, 200.0)
}

test "Escape finishes a trail at once" {
  tab = open_page()
  tab.key_down("down")
  wait(500ms)
  tab.press("escape")
  expect tab.is_enabled("Undo")
}

// This leaves a trail that looks done, though another arrow key would still carry it on.
fn lead_and_let_go(tab: BrowserTab) {
  tab.key_down("right")
  wait(500ms)
  tab.key_up("right")
  wait(500ms)
}

test "a stroke that's drawn just after the keys are let go isn't lost" {
  set_time_limit(120s)
  tab = open_page()
  tab.click("Person")
  lead_and_let_go(tab)
  draw(tab, (300.0, 200.0), (400.0, 200.0), 200.0)
  expect has_walk(tab, 200.0)
}

test "an animal that's picked just after the keys are let go makes the next trail" {
  tab = open_page()
  lead_and_let_go(tab)
  tab.click("Horse")
  tab.key_down("down")
  wait(500ms)
  expect tab.texts(css("h2")) == ["Horse Walk"]
}

test "a picture that's saved just after the keys are let go has their trail" {
  set_time_limit(180s)
  tab = open_page()
  walk(tab, 200.0)
  before = save(tab)
  lead_and_let_go(tab)
  at_once = save(tab)
  wait(4s)
  (has_changed, is_complete) = (at_once != before, at_once == save(tab))
  expect has_changed and is_complete
}

test "whatever is pressed next finishes the keys' trail first, unless it's a switch or Redo" {
  set_time_limit(180s)
  tab = open_page()
  walk(tab, 200.0)
  for target in [snow()] + tab.texts(css("header button")) {
    before = stored_field(tab).routes.size
    lead_and_let_go(tab)

    // Redo is disabled until the trail is finished, so only its keys can be tried.
    if target == "Redo" { tab.press("ctrl+y") } else { tab.click(target) }
    after = match target[..] {
      "Undo" | "Redo" | "Clues" | "Sound" => before
      "Fresh snow" => 0
      else => before + if target == snow() { 2 } else { 1 }
    }

    expect (target, stored_field(tab).routes.size) == (target, after)
    tab.press("escape")
    wait(100ms)
    if tab.is_disabled("Save") { walk(tab, 200.0) }
  }
}

// Presses and lets go of the keys at random, and gives the route that they've made. One is still
// held as it's ended, unless it's left to end by itself.
fn keyed_route(tab: BrowserTab, seed: Int, ending: Str) -> List<Point> {
  tab.click("Dog")
  var dice = random.new(u64(seed)), down = List<Text>()
  for turn in 0..5 {
    key = ["right", "down", "left", "up"][dice.below(4)]
    if down.has(key) { tab.key_up(key) } else { tab.key_down(key) }
    if down.has(key) { down.retain(it => it != key) } else { down.push(key) }
    wait(Duration.from_ms(1 + dice.below(if turn % 2 == 0 { 900 } else { 200 })))
  }

  match ending {
    "escape" => tab.press("escape")
    "snow" => tab.click(snow())
    "Hare" => tab.click("Hare")
    else => {}
  }

  for key in down { tab.key_up(key) }
  if ending == "nothing" { wait(4s) }
  route = copy stored_field(tab).routes[0]
  tab.click("Fresh snow")
  route.points
}

test "the same keys make the same route, however few frames there are and whatever ends it" {
  set_time_limit(240s)
  (seed, ending) = each((1, "escape"), (2, "snow"), (3, "Hare"), (4, "nothing"))
  tab = open_page()
  usual = keyed_route(tab, seed, ending)
  for frames_a_second in [1, 3, 7] {
    tab.set_frame_rate(frames_a_second)
    expect keyed_route(tab, seed, ending) == usual
  }
}

test "a trail that goes on for two minutes is finished there" {
  set_time_limit(180s)
  tab = open_page()
  tab.set_frame_rate(10)
  for _ in 0..20 {
    expect tab.is_disabled("Undo")
    for key in ["right", "left"] {
      tab.key_down(key)
      wait(3010ms)
      tab.key_up(key)
    }
  }

  expect tab.is_enabled("Undo")
}
