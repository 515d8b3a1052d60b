// Undo, Redo and Fresh snow.
import random
import test_tabs { TestColor, css, wait }
import ./helpers {
  counts, draw, has_walk, open_page, press, reload, shown_prints, slide, snow, stored_field, tap,
  walk, walked,
}
import ./rules/field { Field }

with test_tabs

test "Undo takes back one trail at a time, newest first" {
  set_time_limit(120s)
  tab = open_page()
  expect tab.is_disabled("Undo") and tab.is_disabled("Fresh snow")
  walk(tab, 200.0)
  walk(tab, 400.0)
  expect has_walk(tab, 400.0) and walked(tab) == "4 prints"
  tab.click("Undo")
  expect has_walk(tab, 200.0) and not has_walk(tab, 400.0) and walked(tab) == "2 prints"
  tab.click("Undo")
  expect not has_walk(tab, 200.0) and tab.is_disabled("Undo")
}

test "holding Ctrl+Z takes back just one trail" {
  set_time_limit(120s)
  tab = open_page()
  walk(tab, 200.0)
  walk(tab, 400.0)
  tab.key_down("ctrl")
  tab.key_down("z")
  tab.key_repeat("z")
  expect has_walk(tab, 200.0) and not has_walk(tab, 400.0)
}

test "fresh snow covers everything, and can be undone" {
  set_time_limit(120s)
  tab = open_page()
  walk(tab, 200.0)
  tab.click("Fresh snow")
  expect tab.color_at(css("#snowfall"), 321.0, 188.0).a > 200
  wait(2s)
  expect tab.color_at(css("#snowfall"), 321.0, 188.0).a == 0
  expect not has_walk(tab, 200.0) and tab.is_disabled("Fresh snow")
  tab.click("Undo")
  expect has_walk(tab, 200.0)
}

test "Redo brings back one trail for each press, print for print" {
  set_time_limit(180s)
  tab = open_page()
  var stages = List<(Field, List<TestColor>)>()
  for (animal, y) in [("Person", 200.0), ("Dog", 300.0), ("Hare", 400.0)] {
    tab.click(animal)
    draw(tab, (300.0, y), (400.0, y), 200.0)
    stages.push((stored_field(tab), shown_prints(tab)))
  }

  expect tab.is_disabled("Redo")
  for _ in 0..3 { tab.click("Undo") }
  expect stored_field(tab).routes.is_empty() and not has_walk(tab, 200.0)
  tab.click("Redo")
  expect (stored_field(tab), shown_prints(tab)) == stages[0] and has_walk(tab, 200.0)

  for key in ["ctrl", "shift", "z"] { tab.key_down(key) }
  for _ in 0..3 { tab.key_repeat("z") }
  for key in ["z", "shift", "ctrl"] { tab.key_up(key) }
  expect (stored_field(tab), shown_prints(tab)) == stages[1]

  tab.press("ctrl+y")
  expect (stored_field(tab), shown_prints(tab)) == stages[2] and tab.is_disabled("Redo")
  reload(tab)
  expect (stored_field(tab), shown_prints(tab)) == stages[2]
}

test "Redo clears the snow again, and a new trail leaves nothing to redo" {
  set_time_limit(120s)
  tab = open_page()
  walk(tab, 200.0)
  walk(tab, 300.0)
  tab.click("Fresh snow")
  for (tool, shows) in [("Undo", true), ("Redo", false), ("Undo", true)] {
    tab.click(tool)
    expect has_walk(tab, 200.0) == shows and has_walk(tab, 300.0) == shows
  }

  press(tab, 300.0, 400.0)
  tab.press("ctrl+y")
  expect tab.is_disabled("Redo")
  slide(tab, (300.0, 400.0), (400.0, 400.0), 200.0)
  tab.pointer_up()
  wait(2s)
  tab.press("ctrl+y")
  expect tab.is_disabled("Redo") and [200.0, 300.0, 400.0].all(y => has_walk(tab, y))
}

test "another tab's trail leaves nothing to redo" {
  set_time_limit(120s)
  (first, second) = (open_page(), open_page())
  walk(first, 200.0)
  walk(first, 300.0)
  first.click("Undo")
  expect first.is_enabled("Redo")
  walk(second, 400.0)
  expect first.is_disabled("Redo")
  first.press("ctrl+y")
  expect has_walk(first, 200.0) and not has_walk(first, 300.0) and has_walk(first, 400.0)
}

type Deed = draw | undo | redo | fresh_snow | reload | draw_in_other_tab

// Undo and Redo come up most often, so that there are runs of them.
const deeds: List<Deed> =
  Deed.all.list() + [:draw, :draw, :undo, :undo, :undo, :undo, :redo, :redo, :redo]

test "Undo goes back 100 steps, and Redo brings them all back" {
  set_time_limit(300s)
  tab = open_page()
  for _ in 0..101 {
    press(tab, 600.0, 300.0)
    wait(80ms)
    tab.pointer_up()
  }

  wait(2s)
  expect counts(tab) == ["404 prints", "0 prints", "0 prints", "0 prints"]
  for (tool, shuffled) in [("Undo", "4 prints"), ("Redo", "404 prints")] {
    for _ in 0..100 { tab.click(tool) }
    expect counts(tab)[0] == shuffled and tab.is_disabled(tool)
  }
}

test "Undo and Redo move through a plain list of the fields that there have been" {
  set_time_limit(240s)
  var dice = random.new(each(1, 2))
  (tab, other) = (open_page(), open_page())
  tap(tab)
  var fields: List<Field> = [Field {}, stored_field(tab)], now = 1, redone = 0
  for _ in 0..60 {
    deed = deeds[dice.below(deeds.size)]
    match deed {
      :undo => {
        tab.press("ctrl+z")
        now = max(now - 1, 0)
      }
      :redo => {
        tab.press("ctrl+y")
        if now + 1 < fields.size { (now, redone) = (now + 1, redone + 1) }
      }
      :fresh_snow if fields[now].routes.is_empty() => {}
      :draw | :fresh_snow => {
        if deed == :draw { tap(tab) } else { tab.click("Fresh snow") }
        (fields, now) = (fields[..=now] + [stored_field(tab)], now + 1)
      }
      :reload | :draw_in_other_tab => {
        if deed == :reload { tab.reload() } else { tap(other) }
        wait(100ms)
        (fields, now) = ([stored_field(tab)], 0)
      }
    }

    expect stored_field(tab) == fields[now]
    expect tab.is_enabled("Undo") == (now > 0) and tab.is_enabled("Redo") == (now + 1 < fields.size)
  }

  expect redone > 0
}
