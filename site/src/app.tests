import test_tabs { css, open_blank_tab, open_tab, wait }
import ./helpers {
  draw, has_prints, has_scarf, open_page, press, slide, snow, stored_field, wait_for_animal, walk,
  walked,
}

with test_tabs

test "the page opens on snow, with a fir in the corner" {
  tab = open_tab("/")
  wait(100ms)
  snow = tab.color_at(css("#snow"), 600.0, 300.0)
  expect snow.r > 215 and snow.b > 235 and snow.a == 255
  expect tab.color_at(css("#trees"), 8.0, 20.0).a == 255
  expect tab.color_at(css("#trees"), 700.0, 300.0).a == 0
}

test "a stroke leaves prints on both sides of its line, and nowhere else" {
  set_time_limit(120s)
  tab = open_page()
  tab.click("Person")
  expect tab.attribute("Person", "aria-pressed") == "true"
  draw(tab, (400.0, 300.0), (700.0, 300.0), 200.0)
  expect has_prints(tab, 400, 550, 288.0) and has_prints(tab, 550, 700, 312.0)
  expect not has_prints(tab, 400, 550, 300.0) and not has_prints(tab, 400, 550, 340.0)
  expect not has_prints(tab, 730, 850, 288.0) and not has_prints(tab, 250, 380, 288.0)
}

test "prints appear while the pointer is still down, but not while it only hovers" {
  set_time_limit(120s)
  tab = open_page()
  slide(tab, (300.0, 200.0), (500.0, 200.0), 400.0)
  press(tab, 300.0, 300.0)
  slide(tab, (300.0, 300.0), (500.0, 300.0), 200.0)
  expect has_prints(tab, 300, 450, 290.0) and not has_prints(tab, 300, 450, 190.0)
}

test "a second finger doesn't take over the stroke, or end it" {
  set_time_limit(120s)
  tab = open_page()
  tab.finger_down(snow(), 300.0, 300.0)
  tab.finger_down(snow(), 300.0, 500.0, finger: 2)
  tab.finger_move(snow(), 500.0, 500.0, finger: 2)
  wait(500ms)
  tab.finger_up(finger: 2)
  tab.finger_move(snow(), 600.0, 300.0)
  wait(2s)
  expect has_prints(tab, 530, 630, 289.0) and not has_prints(tab, 280, 520, 489.0)
}

test "an interrupted touch keeps its prints, and the next stroke starts afresh" {
  set_time_limit(120s)
  tab = open_page()
  tab.finger_down(snow(), 300.0, 200.0)
  tab.finger_move(snow(), 500.0, 200.0)
  wait(500ms)
  tab.cancel_touch()
  draw(tab, (300.0, 500.0), (500.0, 500.0), 200.0)
  expect has_prints(tab, 300, 500, 190.0) and has_prints(tab, 300, 500, 490.0)
  expect not has_prints(tab, 280, 520, 350.0)
}

test "a held key does no more than its first press, whichever tool has the focus" {
  set_time_limit(180s)
  keys: List<Text> =
    each(["enter"], ["space"], ["ctrl", "z"], ["ctrl", "shift", "z"], ["ctrl", "y"])

  key = keys[keys.size - 1]
  tab = open_page()
  for button in tab.texts(css(".tools button")) {
    for x in [300.0, 400.0, 500.0, 600.0] {
      press(tab, x, 300.0)
      tab.pointer_up()
    }

    // That leaves two to undo, and two to redo.
    for _ in 0..2 { tab.press("ctrl+z") }
    tab.focus(button)
    for held in keys { tab.key_down(held) }
    (field, tools) = (stored_field(tab), tab.texts(css(".tools, .tools [aria-pressed=true]")))
    tab.key_repeat(key)
    expect stored_field(tab) == field
    expect tab.texts(css(".tools, .tools [aria-pressed=true]")) == tools
    for held in keys { tab.key_up(held) }
  }
}

test "the scarf follows the hand, and goes once the trail is finished" {
  set_time_limit(120s)
  tab = open_page()
  press(tab, 300.0, 300.0)
  slide(tab, (300.0, 300.0), (500.0, 300.0), 400.0)
  wait(500ms)
  expect has_scarf(tab, 480, 515, 300.0)
  tab.pointer_up()
  wait(2s)
  expect not has_scarf(tab, 480, 515, 300.0)
}

test "the scarf appears at a touch, and is within half a second of a flick across the snow" {
  set_time_limit(120s)
  tab = open_page()
  press(tab, 30.0, 300.0)
  wait(250ms)
  expect has_scarf(tab, 15, 50, 300.0)
  slide(tab, (30.0, 300.0), (1230.0, 300.0), 8000.0)
  wait(500ms)
  expect has_scarf(tab, 1200, 1240, 300.0)
}

test "the animal runs on without a hitch when the hand stops ahead of it" {
  set_time_limit(120s)
  tab = open_page()
  press(tab, 100.0, 300.0)
  slide(tab, (100.0, 300.0), (900.0, 300.0), 1000.0)
  expect has_scarf(tab, 475, 500, 300.0) and not has_scarf(tab, 515, 560, 300.0)
  wait(300ms)
  expect has_scarf(tab, 775, 800, 300.0)
}

test "a sprint leaves powder in the air behind it, and a walk doesn't" {
  set_time_limit(120s)
  (speed, is_fast) = each((200.0, false), (1000.0, true))
  tab = open_page()
  press(tab, 300.0, 300.0)
  slide(tab, (300.0, 300.0), (900.0, 300.0), speed)
  wait_for_animal()
  expect [640.0, 680.0, 720.0].any(x => tab.color_at(css("#air"), x, 310.0).a > 10) == is_fast
}

test "a first visit opens on a demo of the chosen animal, which goes at the first touch" {
  set_time_limit(120s)
  tab = open_page()
  wait(10s)
  expect tab.texts(css(".sign")) == ["Walk", "Trot", "Gallop", "Shuffle"]
  tab.click("Hare")
  wait(10s)
  expect tab.texts(css(".sign")) == ["Hop", "Lope", "Bound", "Shuffle"]
  expect tab.is_visible("Draw a path in the snow") and tab.is_disabled("Undo")

  press(tab, 600.0, 300.0)
  expect tab.count(css(".sign, .invitation")) == 0 and walked(tab) == "0 prints"
  tab.pointer_up()
  tab.click("Undo")
  wait(1s)
  expect tab.is_visible("Draw a path in the snow") and walked(tab) == "0 prints"
}

test "with reduced motion, the demo is already finished" {
  tab = open_blank_tab()
  tab.set_reduced_motion(true)
  tab.visit("/")
  wait(100ms)
  expect tab.count(css(".sign")) == 4 and tab.count(css(".needle")) == 0
}

test "each animal leaves its own kind of print, turned the way that it was going" {
  set_time_limit(120s)

  // Going down the screen at 200 a second, this is where the first foot lands. A boot is long and
  // narrow, a hoof is round, and a hare's front paw is small.
  (animal, x, y, is_long, is_wide) = each(
    ("Person", 612.0, 321.0, true, false),
    ("Horse", 613.0, 248.0, true, true),
    ("Hare", 603.0, 322.0, false, false),
  )

  tab = open_page()
  tab.click(animal)
  press(tab, 600.0, 300.0)
  for step in 1..=4 {
    wait(50ms)
    tab.point_at(snow(), 600.0, 300.0 + 10.0 * F64(step))
  }

  wait_for_animal()
  wait(150ms)
  expect tab.color_at(css("#prints"), x, y).a > 200
  expect (tab.color_at(css("#prints"), x, y + 11.0).a > 200) == is_long
  expect (tab.color_at(css("#prints"), x + 10.0, y).a > 200) == is_wide
}

test "the page survives being poked at random" {
  set_time_limit(180s)
  tab = open_page()
  walk(tab, 200.0)
  tab.run_random_steps(40)
}
