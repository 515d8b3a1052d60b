import test_tabs { BrowserTab, css, wait }
import ./helpers {
  boxes_on_snow, counts, draw, draw_every_gait, draw_person_and_hare, has_walk, kept_pixels, middle,
  open_page, press, seek, shown_prints, slide, snow, stored_field, walk,
}

with test_tabs

test "on a phone, no sign of the dog's demo covers a print or the invitation" {
  set_time_limit(240s)
  tab = open_page()
  tab.resize(390, 800)
  wait(10s)
  expect tab.texts(css(".sign")) == ["Walk", "Trot", "Gallop", "Shuffle"]
  expect not tab.overflows_horizontally(css(".sign"))
  for sign in boxes_on_snow(tab, ".sign") {
    expect not sign.overlaps(boxes_on_snow(tab, ".invitation")[0])

    // A paw is 15 pixels across here, and its pads are a deeper blue than any crumb of powder.
    for x in 0..=Int(sign.width) by 5 {
      for y in 0..=Int(sign.height) by 5 {
        color = tab.color_at(css("#prints"), sign.x + F64(x), sign.y + F64(y))
        expect color.a < 200 or color.r > 180
      }
    }
  }
}

// The numbers in this gait's color, in the order that their prints landed.
fn numbers(tab: BrowserTab, gait: Str) -> Text { tab.texts(css(".place.{gait}")).join("") }

// The first `count` numbers are beside the first prints, one each, and no two numbers overlap.
fn expect_numbers_beside_prints(tab: BrowserTab, count: Int, reach: F64) {
  (boxes, pixels) = (boxes_on_snow(tab, ".place"), kept_pixels(tab))
  for i in 0..count { expect (middle(boxes[i]) - pixels[i]).length() < reach }
  for i, box in boxes { expect not boxes[..i].any(other => other.overlaps(box)) }
}

test "Clues numbers a dog's prints in each gait's order, and shows its signs" {
  set_time_limit(180s)
  tab = open_page()
  draw_every_gait(tab)
  expect tab.attribute("Clues", "aria-pressed") == "false" and tab.count(css(".place, .sign")) == 0
  tab.click("Clues")
  wait(500ms)
  expect tab.texts(css(".sign")) == ["Walk", "Trot", "Gallop", "Shuffle"]
  expect counts(tab) == ["8 prints", "12 prints", "8 prints", "8 prints"]
  expect ["walk", "trot", "gallop"].map(gait => numbers(tab, gait))
    == ["1234".repeat(3), "1122".repeat(2), "1234".repeat(2)]
  expect_numbers_beside_prints(tab, 28, 25.0)
  last_number = middle(boxes_on_snow(tab, ".place.shuffle").last() else panic("it shuffled"))
  expect numbers(tab, "shuffle").ends_with("4")
  expect kept_pixels(tab).last() is some(last) and (last - last_number).length() < 25.0
}

test "every trail has its numbers and signs, as far as it has been drawn or replayed" {
  set_time_limit(180s)
  tab = open_page()
  tab.click("Clues")
  draw_person_and_hare(tab)
  whole = "121212" + "1233".repeat(3)
  expect numbers(tab, "walk") == whole and tab.texts(css(".sign")) == ["Walk", "Hop"]
  expect_numbers_beside_prints(tab, whole.size, 30.0)

  tab.click("Replay")
  seek(tab, "min")
  expect tab.count(css(".place, .sign")) == 0
  for _ in 0..6 { tab.click("Next") }
  expect numbers(tab, "walk") == "121212" and tab.texts(css(".sign")) == ["Walk"]
  tab.click("Next")
  expect numbers(tab, "walk") == "1212121" and tab.texts(css(".sign")) == ["Walk", "Hop"]
  tab.click("Clues")
  expect tab.count(css(".place")) == 0 and tab.texts(css(".sign")) == ["Hop"]
  tab.click("Clues")

  tab.click("Horse")
  press(tab, 200.0, 520.0)
  slide(tab, (200.0, 520.0), (600.0, 520.0), 400.0)
  expect numbers(tab, "walk") == whole and numbers(tab, "trot") == "1122"
  expect tab.texts(css(".sign")) == ["Walk", "Hop", "Trot"]
}

test "steering and Clues change neither the stored field, nor what Undo and Redo do" {
  set_time_limit(240s)
  tab = open_page()
  tab.click("Person")
  for y in [100.0, 200.0, 300.0] { draw(tab, (300.0, y), (500.0, y), 200.0) }
  three = stored_field(tab)
  tab.click("Undo")
  two = tab.stored(:local, "field")
  tab.click("Replay")
  for _ in 0..5 { tab.click("Next") }
  for control in ["Back", "Back", "Clues", "Clues"] { tab.click(control) }
  expect tab.stored(:local, "field") == two and tab.is_visible("Play")
  tab.click("Redo")
  expect not tab.is_visible("Stop") and stored_field(tab) == three
  expect [100.0, 200.0, 300.0].all(y => has_walk(tab, y))

  tab.click("Replay")
  tab.click("Pause")
  walk(tab, 400.0)
  expect not tab.is_visible("Stop") and [100.0, 200.0, 300.0, 400.0].all(y => has_walk(tab, y))
  expect stored_field(tab).routes.size == 4
  tab.key_down("right")
  wait(1s)
  tab.press("escape")
  for count in [5, 4, 3, 2, 1] {
    expect stored_field(tab).routes.size == count
    tab.click("Undo")
  }

  expect tab.is_disabled("Undo")
}

test "on a phone, a dog's walk has its numbers, which a paused replay leaves where they were" {
  set_time_limit(180s)
  tab = open_page()
  tab.resize(390, 800)
  tab.click("Clues")
  draw(tab, (30.0, 250.0), (330.0, 250.0), 100.0)
  count = kept_pixels(tab).size - 8
  expect count >= 12 and numbers(tab, "walk").starts_with("1234".repeat(count / 4))
  expect_numbers_beside_prints(tab, count, 19.0)
  (field, boxes) = (tab.bounding_box(snow()), boxes_on_snow(tab, ".place, .sign"))
  prints = shown_prints(tab)
  expect boxes.all(box => box.height >= 16.0 and box.x >= 0.0)
  tab.click("Replay")
  seek(tab, "max")
  expect tab.bounding_box(snow()) == field and shown_prints(tab) == prints
  expect boxes_on_snow(tab, ".place, .sign") == boxes
    and not tab.overflows_horizontally(css("html"))
}
