// The field that the browser keeps: after a reload, in two tabs, damaged and full.
import test_tabs { BrowserTab, css, wait }
import ./helpers {
  has_prints, has_walk, open_on, open_page, press, reload, slide, snow, stored_field, tap, walk,
  walked,
}

with test_tabs

test "trails are still there after a reload, and cleared ones aren't" {
  set_time_limit(120s)
  tab = open_page()
  walk(tab, 200.0)
  tab.click("Fresh snow")
  walk(tab, 400.0)
  reload(tab)
  expect has_walk(tab, 400.0) and not has_walk(tab, 200.0)

  // The demo doesn't play over them, or once they've been cleared.
  tab.click("Fresh snow")
  wait(1s)
  expect tab.count(css(".sign")) == 0
}

test "two tabs that draw at once keep both trails, and Undo takes back only one's own" {
  set_time_limit(120s)
  (first, second) = (open_page(), open_page())
  walk(first, 100.0)
  press(first, 300.0, 250.0)
  walk(second, 400.0)
  slide(first, (300.0, 250.0), (400.0, 250.0), 200.0)
  expect has_walk(first, 400.0) and has_walk(first, 250.0)
  first.pointer_up()
  wait(2s)
  expect has_walk(second, 250.0)
  first.click("Undo")
  expect has_walk(first, 100.0) and has_walk(first, 400.0) and first.is_disabled("Undo")
}

test "a trail is kept on the page when the browser's storage is full" {
  set_time_limit(120s)
  tab = open_page()
  tab.set_storage_full(true)
  walk(tab, 200.0)
  expect has_walk(tab, 200.0)
}

test "damaged storage gives fresh snow that can be drawn on" {
  set_time_limit(120s)
  tab = open_on(`{"routes":[{"animal":"dragon"}]}`)
  walk(tab, 200.0)
  expect walked(tab) == "2 prints"
}

const unread = "Some of your old tracks couldn't be read."

// A walk of 16 prints along a row, as it's stored. `y` is from the middle of the snow.
fn stored_walk(animal: Str, y: Int) -> Text {
  points = List.filled_by(125, i => "[{3 * i - 200},{y}]").join(",")
  `{"animal":"` + animal + `","seed":` + "{y + 500}," + `"points":[` + points + "]}"
}

fn three_walks(middle: Str) -> Text {
  `{"routes":[` + [stored_walk("dog", -50), middle, stored_walk("dog", 150)].join(",") + "]}"
}

fn has_dog_walk(tab: BrowserTab, y: F64) -> Bool { has_prints(tab, 450, 750, 314.0 + y - 10.0) }

test "a first visit, a sound field and a cleared one get no notice" {
  set_time_limit(120s)
  expect not open_page().is_visible(unread)
  tab = open_on(three_walks(stored_walk("dog", 50)))
  expect walked(tab) == "48 prints" and [-50.0, 50.0, 150.0].all(y => has_dog_walk(tab, y))
  expect not tab.is_visible(unread)
  tab.click("Fresh snow")
  reload(tab)
  expect not tab.is_visible(unread) and tab.stored(:local, "field.unread") is none
}

test "one unreadable trail costs no other, and its text is kept aside" {
  set_time_limit(120s)
  damaged = three_walks(stored_walk("dragon", 50))
  tab = open_on(damaged)
  expect walked(tab) == "32 prints" and tab.is_visible(unread)
  expect [-50.0, 50.0, 150.0].map(y => has_dog_walk(tab, y)) == [true, false, true]
  walk(tab, 100.0)
  reload(tab)
  expect stored_field(tab).routes.map(route => route.animal) == [:dog, :dog, :person]
  expect walked(tab) == "32 prints" and has_walk(tab, 100.0) and not tab.is_visible(unread)
  expect tab.stored(:local, "field.unread") == damaged
}

test "damage that comes while the page is open costs no other trail, heard of or not" {
  set_time_limit(120s)
  is_heard = each(true, false)
  tab = open_on(three_walks(stored_walk("dog", 50)))
  damaged = three_walks(`{"animal":"dog,"points":[[`)
  tab.store(:local, "field", damaged, is_heard: is_heard)
  wait(100ms)
  expect tab.is_visible(unread) == is_heard
  tap(tab)
  expect stored_field(tab).routes[..2].map(route => Int(route.seed)) == [450, 650]
  expect stored_field(tab).routes.size == 3 and tab.stored(:local, "field.unread") == damaged
  expect has_dog_walk(tab, -50.0) and has_dog_walk(tab, 150.0) and tab.is_visible(unread)
}

test "the trails that can be read show though the browser's storage is full" {
  set_time_limit(120s)
  tab = open_on(three_walks(stored_walk("dog", 50)))
  damaged = three_walks("null")
  tab.store(:local, "field", damaged, is_heard: false)
  tab.set_storage_full(true)
  reload(tab)
  expect walked(tab) == "32 prints" and tab.is_visible(unread)
  walk(tab, 100.0)
  expect has_walk(tab, 100.0) and has_dog_walk(tab, -50.0) and has_dog_walk(tab, 150.0)
  expect tab.stored(:local, "field") == damaged
}

test "if nothing can be read, the page says so, and opens on fresh snow" {
  set_time_limit(120s)
  tab = open_on("not a field")
  wait(2s)
  expect tab.is_visible(unread) and tab.is_visible("Draw a path in the snow")
  expect walked(tab) == "0 prints"
  walk(tab, 200.0)
  reload(tab)
  expect has_walk(tab, 200.0) and not tab.is_visible(unread)
  expect tab.stored(:local, "field.unread") == "not a field"
}

// Nearly two minutes of galloping in circles, as it's stored.
fn long_route(seed: Int) -> Text {
  points = List.filled_by(5940, i => {
    angle = F64(i) / 16.0
    across = 250.0 * angle.cos() + 300.0 * (F64(i * seed) / 900.0).sin()
    "[{across.to_int_clamped()},{(250.0 * angle.sin()).to_int_clamped()}]"
  })

  `{"animal":"dog","seed":` + "{seed}," + `"points":[` + points.join(",") + "]}"
}

test "a full field says that it has lost its oldest trail, and Undo brings that back" {
  set_time_limit(180s)
  tab = open_on(`{"routes":[` + [1, 2, 3, 4, 5].map(long_route).join(",") + "]}")
  gallop = tab.texts(css(".gallop small"))
  walk(tab, 200.0)
  expect tab.is_visible("The field is full, so snow has covered the oldest prints.")
  tab.click("Dog")
  expect tab.texts(css(".gallop small")) != gallop
  tab.click("Undo")
  expect tab.texts(css(".gallop small")) == gallop
}
