import random
import test_tabs { BrowserTab, TestColor, css, wait }
import ./helpers {
  draw, has_prints, has_walk, open_on, open_page, press, reload, shown_prints, slide, snow,
  stored_field, walk, walked,
}

with test_tabs

test "Undo takes back one trail at a time, newest first" {
  set_time_limit(120s)
  tab = open_page()
  expect tab.is_disabled("Undo") and tab.is_disabled("Fresh snow")
  walk(tab, 200.0)
  walk(tab, 400.0)
  expect has_walk(tab, 400.0) and walked(tab) == "4 prints"
  tab.click("Undo")
  expect has_walk(tab, 200.0) and not has_walk(tab, 400.0) and walked(tab) == "2 prints"
  tab.click("Undo")
  expect not has_walk(tab, 200.0) and tab.is_disabled("Undo")
}

test "holding Ctrl+Z takes back just one trail" {
  set_time_limit(120s)
  tab = open_page()
  walk(tab, 200.0)
  walk(tab, 400.0)
  tab.key_down("ctrl")
  tab.key_down("z")
  tab.key_repeat("z")
  expect has_walk(tab, 200.0) and not has_walk(tab, 400.0)
}

test "fresh snow covers everything, and can be undone" {
  set_time_limit(120s)
  tab = open_page()
  walk(tab, 200.0)
  tab.click("Fresh snow")
  expect tab.color_at(css("#snowfall"), 321.0, 188.0).a > 200
  wait(2s)
  expect tab.color_at(css("#snowfall"), 321.0, 188.0).a == 0
  expect not has_walk(tab, 200.0) and tab.is_disabled("Fresh snow")
  tab.click("Undo")
  expect has_walk(tab, 200.0)
}

test "Redo brings back one trail for each press, print for print" {
  set_time_limit(180s)
  tab = open_page()
  var stages = List<(Field, List<TestColor>)>()
  for (animal, y) in [("Person", 200.0), ("Dog", 300.0), ("Hare", 400.0)] {
    tab.click(animal)
    draw(tab, (300.0, y), (400.0, y), 200.0)
    stages.push((stored_field(tab), shown_prints(tab)))
  }

  expect tab.is_disabled("Redo")
  for _ in 0..3 { tab.click("Undo") }
  expect stored_field(tab).routes.is_empty() and not has_walk(tab, 200.0)
  tab.click("Redo")
  expect (stored_field(tab), shown_prints(tab)) == stages[0] and has_walk(tab, 200.0)

  for key in ["ctrl", "shift", "z"] { tab.key_down(key) }
  for _ in 0..3 { tab.key_repeat("z") }
  for key in ["z", "shift", "ctrl"] { tab.key_up(key) }
  expect (stored_field(tab), shown_prints(tab)) == stages[1]

  tab.press("ctrl+y")
  expect (stored_field(tab), shown_prints(tab)) == stages[2] and tab.is_disabled("Redo")
  reload(tab)
  expect (stored_field(tab), shown_prints(tab)) == stages[2]
}

test "Redo clears the snow again, and a new trail leaves nothing to redo" {
  set_time_limit(120s)
  tab = open_page()
  walk(tab, 200.0)
  walk(tab, 300.0)
  tab.click("Fresh snow")
  for (tool, shows) in [("Undo", true), ("Redo", false), ("Undo", true)] {
    tab.click(tool)
    expect has_walk(tab, 200.0) == shows and has_walk(tab, 300.0) == shows
  }

  press(tab, 300.0, 400.0)
  tab.press("ctrl+y")
  expect tab.is_disabled("Redo")
  slide(tab, (300.0, 400.0), (400.0, 400.0), 200.0)
  tab.pointer_up()
  wait(2s)
  tab.press("ctrl+y")
  expect tab.is_disabled("Redo") and [200.0, 300.0, 400.0].all(y => has_walk(tab, y))
}

test "another tab's trail leaves nothing to redo" {
  set_time_limit(120s)
  (first, second) = (open_page(), open_page())
  walk(first, 200.0)
  walk(first, 300.0)
  first.click("Undo")
  expect first.is_enabled("Redo")
  walk(second, 400.0)
  expect first.is_disabled("Redo")
  first.press("ctrl+y")
  expect has_walk(first, 200.0) and not has_walk(first, 300.0) and has_walk(first, 400.0)
}

type Deed = draw | undo | redo | fresh_snow | reload | draw_in_other_tab

// Undo and Redo come up most often, so that there are runs of them.
const deeds: List<Deed> =
  Deed.all.list() + [:draw, :draw, :undo, :undo, :undo, :undo, :redo, :redo, :redo]

fn tap(tab: BrowserTab) {
  press(tab, 600.0, 300.0)
  tab.pointer_up()
}

test "Undo and Redo move through a plain list of the fields that there have been" {
  set_time_limit(240s)
  var dice = random.new(each(1, 2))
  (tab, other) = (open_page(), open_page())
  tap(tab)
  var fields: List<Field> = [Field {}, stored_field(tab)], now = 1, redone = 0
  for _ in 0..60 {
    deed = deeds[dice.below(deeds.size)]
    match deed {
      :undo => {
        tab.press("ctrl+z")
        now = max(now - 1, 0)
      }
      :redo => {
        tab.press("ctrl+y")
        if now + 1 < fields.size { (now, redone) = (now + 1, redone + 1) }
      }
      :fresh_snow if fields[now].routes.is_empty() => {}
      :draw | :fresh_snow => {
        if deed == :draw { tap(tab) } else { tab.click("Fresh snow") }
        (fields, now) = (fields[..=now] + [stored_field(tab)], now + 1)
      }
      :reload | :draw_in_other_tab => {
        if deed == :reload { tab.reload() } else { tap(other) }
        wait(100ms)
        (fields, now) = ([stored_field(tab)], 0)
      }
    }

    expect stored_field(tab) == fields[now]
    expect tab.is_enabled("Undo") == (now > 0) and tab.is_enabled("Redo") == (now + 1 < fields.size)
  }

  expect redone > 0
}

test "trails are still there after a reload, and cleared ones aren't" {
  set_time_limit(120s)
  tab = open_page()
  walk(tab, 200.0)
  tab.click("Fresh snow")
  walk(tab, 400.0)
  reload(tab)
  expect has_walk(tab, 400.0) and not has_walk(tab, 200.0)

  // The demo doesn't play over them, or once they've been cleared.
  tab.click("Fresh snow")
  wait(1s)
  expect tab.count(css(".sign")) == 0
}

test "two tabs that draw at once keep both trails, and Undo takes back only one's own" {
  set_time_limit(120s)
  (first, second) = (open_page(), open_page())
  walk(first, 100.0)
  press(first, 300.0, 250.0)
  walk(second, 400.0)
  slide(first, (300.0, 250.0), (400.0, 250.0), 200.0)
  expect has_walk(first, 400.0) and has_walk(first, 250.0)
  first.pointer_up()
  wait(2s)
  expect has_walk(second, 250.0)
  first.click("Undo")
  expect has_walk(first, 100.0) and has_walk(first, 400.0) and first.is_disabled("Undo")
}

test "a trail is kept on the page when the browser's storage is full" {
  set_time_limit(120s)
  tab = open_page()
  tab.set_storage_full(true)
  walk(tab, 200.0)
  expect has_walk(tab, 200.0)
}

test "damaged storage gives fresh snow that can be drawn on" {
  set_time_limit(120s)
  tab = open_on(`{"routes":[{"animal":"dragon"}]}`)
  walk(tab, 200.0)
  expect walked(tab) == "2 prints"
}

const unread = "Some of your old tracks couldn't be read."

// A walk of 16 prints along a row, as it's stored. `y` is from the middle of the snow.
fn stored_walk(animal: Str, y: Int) -> Text {
  points = List.filled_by(125, i => "[{3 * i - 200},{y}]").join(",")
  `{"animal":"` + animal + `","seed":` + "{y + 500}," + `"points":[` + points + "]}"
}

fn three_walks(middle: Str) -> Text {
  `{"routes":[` + [stored_walk("dog", -50), middle, stored_walk("dog", 150)].join(",") + "]}"
}

fn has_dog_walk(tab: BrowserTab, y: F64) -> Bool { has_prints(tab, 450, 750, 314.0 + y - 10.0) }

test "a first visit, a sound field and a cleared one get no notice" {
  set_time_limit(120s)
  expect not open_page().is_visible(unread)
  tab = open_on(three_walks(stored_walk("dog", 50)))
  expect walked(tab) == "48 prints" and [-50.0, 50.0, 150.0].all(y => has_dog_walk(tab, y))
  expect not tab.is_visible(unread)
  tab.click("Fresh snow")
  reload(tab)
  expect not tab.is_visible(unread) and tab.stored(:local, "field.unread") is none
}

test "one unreadable trail costs no other, and its text is kept aside" {
  set_time_limit(120s)
  damaged = three_walks(stored_walk("dragon", 50))
  tab = open_on(damaged)
  expect walked(tab) == "32 prints" and tab.is_visible(unread)
  expect [-50.0, 50.0, 150.0].map(y => has_dog_walk(tab, y)) == [true, false, true]
  walk(tab, 100.0)
  reload(tab)
  expect stored_field(tab).routes.map(route => route.animal) == [:dog, :dog, :person]
  expect walked(tab) == "32 prints" and has_walk(tab, 100.0) and not tab.is_visible(unread)
  expect tab.stored(:local, "field.unread") == damaged
}

test "damage that comes while the page is open costs no other trail, heard of or not" {
  set_time_limit(120s)
  is_heard = each(true, false)
  tab = open_on(three_walks(stored_walk("dog", 50)))
  damaged = three_walks(`{"animal":"dog,"points":[[`)
  tab.store(:local, "field", damaged, is_heard: is_heard)
  wait(100ms)
  expect tab.is_visible(unread) == is_heard
  tap(tab)
  expect stored_field(tab).routes[..2].map(route => Int(route.seed)) == [450, 650]
  expect stored_field(tab).routes.size == 3 and tab.stored(:local, "field.unread") == damaged
  expect has_dog_walk(tab, -50.0) and has_dog_walk(tab, 150.0) and tab.is_visible(unread)
}

test "the trails that can be read show though the browser's storage is full" {
  set_time_limit(120s)
  tab = open_on(three_walks(stored_walk("dog", 50)))
  damaged = three_walks("null")
  tab.store(:local, "field", damaged, is_heard: false)
  tab.set_storage_full(true)
  reload(tab)
  expect walked(tab) == "32 prints" and tab.is_visible(unread)
  walk(tab, 100.0)
  expect has_walk(tab, 100.0) and has_dog_walk(tab, -50.0) and has_dog_walk(tab, 150.0)
  expect tab.stored(:local, "field") == damaged
}

test "if nothing can be read, the page says so, and opens on fresh snow" {
  set_time_limit(120s)
  tab = open_on("not a field")
  wait(2s)
  expect tab.is_visible(unread) and tab.is_visible("Draw a path in the snow")
  expect walked(tab) == "0 prints"
  walk(tab, 200.0)
  reload(tab)
  expect has_walk(tab, 200.0) and not tab.is_visible(unread)
  expect tab.stored(:local, "field.unread") == "not a field"
}

test "leaving the tab ends the stroke" {
  set_time_limit(120s)
  tab = open_page()
  press(tab, 300.0, 300.0)
  slide(tab, (300.0, 300.0), (400.0, 300.0), 400.0)
  tab.hide()
  tab.show()
  slide(tab, (400.0, 300.0), (700.0, 300.0), 400.0)
  expect tab.is_enabled("Undo") and not has_prints(tab, 500, 650, 292.0)
}

const long_way = "That was a long way! Let go, and start a new trail."

// Where a hand that goes to and fro at 100 pixels a second is, after this long.
fn to_and_fro(ms: Int) -> F64 { F64(300 + ((ms + 4000) % 8000 - 4000).abs() / 10) }

test "a drag that reaches two minutes says so once, and the next stroke draws as usual" {
  set_time_limit(480s)
  (seconds, notices) = each((128, [120].list()), (110, List<Int>()))
  tab = open_page()
  tab.set_frame_rate(2)
  press(tab, to_and_fro(0), 300.0)
  var shown_at = List<Int>(), showing = 0
  for ms in 500..=seconds * 1000 by 500 {
    wait(500ms)
    tab.point_at(snow(), to_and_fro(ms), 300.0)
    count = tab.texts(css(".toasts [data-kind]")).count(text => text.contains(long_way))
    if count > showing { shown_at.push(ms / 1000) }
    showing = count
  }

  tab.pointer_up()
  expect shown_at == notices and tab.texts(css(".toasts [data-kind]")).size == notices.size
  expect stored_field(tab).routes.map(route => (route.points.size + 25) / 50) == [min(seconds, 120)]
  tab.set_frame_rate(20)
  walk(tab, 200.0)
  expect has_walk(tab, 200.0) and stored_field(tab).routes.size == 2
}

type Means = mouse | finger | keys

test "whatever draws a stroke, the limit never ends it without a word" {
  set_time_limit(240s)

  // A hand may go on, or lift before the page's next frame.
  (means, lifts_at_once) = each((Means.finger, false), (Means.keys, false), (Means.mouse, true))
  tab = open_page()
  tab.set_frame_rate(1)
  match means {
    :mouse => press(tab, 300.0, 300.0)
    :finger => tab.finger_down(snow(), 300.0, 300.0)
    :keys => tab.key_down("right")
  }

  for step in 1..=50 {
    wait(2400ms)
    x = 300.0 + 40.0 * F64(step % 2)
    match means {
      :mouse => tab.point_at(snow(), x, 300.0)
      :finger => tab.finger_move(snow(), x, 300.0)
      :keys => if step < 50 {
        tab.key_up(if step % 2 == 1 { "right" } else { "left" })
        tab.key_down(if step % 2 == 1 { "left" } else { "right" })
      }
    }

    expect tab.is_visible(long_way) == tab.is_enabled("Undo")
  }

  if lifts_at_once { tab.pointer_up() } else { wait(2s) }
  expect tab.count(css(".toasts [data-kind]"), showing: long_way) == 1

  // The key or the finger that's still down starts no second trail, and no second notice.
  if means == :keys { tab.key_repeat("left") }
  if means == :finger { tab.finger_move(snow(), 600.0, 300.0) }
  wait(15s)
  expect not tab.is_visible(long_way)
  tab.press("escape")
  expect stored_field(tab).routes.map(route => Int(route.points.size)) == [6000]
}

// Nearly two minutes of galloping in circles, as it's stored.
fn long_route(seed: Int) -> Text {
  points = List.filled_by(5940, i => {
    angle = F64(i) / 16.0
    across = 250.0 * angle.cos() + 300.0 * (F64(i * seed) / 900.0).sin()
    "[{across.to_int_clamped()},{(250.0 * angle.sin()).to_int_clamped()}]"
  })

  `{"animal":"dog","seed":` + "{seed}," + `"points":[` + points.join(",") + "]}"
}

test "a full field says that it has lost its oldest trail, and Undo brings that back" {
  set_time_limit(180s)
  tab = open_on(`{"routes":[` + [1, 2, 3, 4, 5].map(long_route).join(",") + "]}")
  gallop = tab.texts(css(".gallop small"))
  walk(tab, 200.0)
  expect tab.is_visible("The field is full, so snow has covered the oldest prints.")
  tab.click("Dog")
  expect tab.texts(css(".gallop small")) != gallop
  tab.click("Undo")
  expect tab.texts(css(".gallop small")) == gallop
}

test "the page survives being poked at random" {
  set_time_limit(180s)
  tab = open_page()
  walk(tab, 200.0)
  tab.run_random_steps(40)
}
