import test_tabs { css, wait }
import ./helpers { has_scarf, has_walk, open_page, save, snow, walk, walked }

with test_tabs

test "a replay wipes the snow, and brings the trails back in order under the scarf" {
  set_time_limit(120s)
  tab = open_page()
  expect tab.is_disabled("Replay") and tab.is_disabled("Slow-mo")
  walk(tab, 200.0)
  walk(tab, 400.0)
  tab.click("Horse")
  tab.click("Replay")
  expect tab.texts(css("h2")) == ["Person Walk"]
  expect not has_walk(tab, 200.0) and walked(tab) == "0 prints"
  wait(750ms)
  expect has_walk(tab, 200.0) and not has_walk(tab, 400.0) and has_scarf(tab, 370, 410, 200.0)
  expect tab.texts(css(".sign")) == ["Walk"]

  // The sign's middle is 60 pixels to the left of the first step.
  (sign, field) = (tab.bounding_box(css(".sign")), tab.bounding_box(snow()))
  expect (sign.x + sign.width / 2.0 - field.x).is_near(322.0, 3.0)
  expect (sign.y + sign.height / 2.0 - field.y).is_near(140.0, 3.0)
  wait(3s)
  expect has_walk(tab, 400.0) and tab.is_enabled("Replay") and tab.count(css(".sign")) == 0
}

test "slow motion takes four times as long, and can be changed to full speed on the way" {
  set_time_limit(120s)
  tab = open_page()
  walk(tab, 200.0)

  // The feet land after about 0.15 and 0.45 seconds.
  tab.click("Slow-mo")
  wait(1400ms)
  expect walked(tab) == "1 print"
  tab.click("Replay")
  expect walked(tab) == "1 print"
  wait(250ms)
  expect walked(tab) == "2 prints"
}

test "stopping a replay, or drawing during one, loses nothing" {
  set_time_limit(120s)
  tab = open_page()
  walk(tab, 200.0)
  tab.click("Slow-mo")
  tab.click("Stop")
  expect has_walk(tab, 200.0)
  tab.click("Slow-mo")
  walk(tab, 400.0)
  expect has_walk(tab, 200.0) and has_walk(tab, 400.0) and tab.is_enabled("Slow-mo")
}

test "Undo during a replay ends it" {
  set_time_limit(120s)
  tab = open_page()
  walk(tab, 200.0)
  tab.click("Replay")
  wait(300ms)
  tab.click("Undo")
  wait(1s)
  expect not has_walk(tab, 200.0) and tab.is_disabled("Replay")
}

test "Redo ends a replay, but its keys don't if there's nothing to redo" {
  set_time_limit(120s)
  tab = open_page()
  walk(tab, 200.0)
  walk(tab, 400.0)
  tab.click("Slow-mo")
  tab.press("ctrl+y")
  expect tab.is_visible("Stop")
  tab.click("Undo")
  tab.click("Slow-mo")
  tab.click("Redo")
  expect not tab.is_visible("Stop") and has_walk(tab, 200.0) and has_walk(tab, 400.0)
}

test "Save gives a picture of the finished trails, even in the middle of a replay" {
  set_time_limit(180s)
  tab = open_page()
  expect tab.is_disabled("Save")
  walk(tab, 200.0)
  one_trail = save(tab)

  // A PNG's width is at byte 16. This one has 2,400 pixels of snow and two borders.
  expect one_trail[1..4] == "PNG".bytes and one_trail.be32(16) == 2496
  walk(tab, 400.0)
  two_trails = save(tab)
  tab.click("Slow-mo")
  is_same_in_replay = save(tab) == two_trails
  expect is_same_in_replay and two_trails.size != one_trail.size
}

test "sound can be turned off, and stays off" {
  tab = open_page()
  expect tab.attribute("Sound", "aria-pressed") == "true"
  tab.click("Sound")
  tab.reload()
  expect tab.attribute("Sound", "aria-pressed") == "false"
}
