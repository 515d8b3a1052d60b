import test_tabs { css, wait }
import ./helpers { has_prints, has_walk, open_page, snow, walk }

with test_tabs

test "a held arrow key walks, trots and gallops, and the trail ends after it's let go" {
  tab = open_page()
  tab.key_down("right")
  for (time, gait) in [(500ms, "Dog Walk"), (1300ms, "Dog Trot"), (900ms, "Dog Gallop")] {
    wait(time)
    expect tab.texts(css("h2")) == [gait]
  }

  tab.key_up("right")
  expect tab.is_disabled("Undo")
  wait(4s)
  expect tab.is_enabled("Undo")
  expect has_prints(tab, 150, 300, tab.bounding_box(snow()).height / 2.0 - 10.0)
}

test "Ctrl+Z in the middle of a trail takes back just that one" {
  set_time_limit(120s)
  tab = open_page()
  walk(tab, 200.0)
  tab.key_down("right")
  wait(1s)
  tab.press("ctrl+z")
  tab.key_repeat("right")
  wait(1s)
  expect has_walk(tab, 200.0) and tab.texts(css(".walk small")) == ["2 prints"]
}

test "Escape finishes a trail at once" {
  tab = open_page()
  tab.key_down("down")
  wait(500ms)
  tab.press("escape")
  expect tab.is_enabled("Undo")
}

test "a trail that goes on for two minutes is finished there" {
  set_time_limit(180s)
  tab = open_page()
  tab.set_frame_rate(10)
  for _ in 0..20 {
    expect tab.is_disabled("Undo")
    for key in ["right", "left"] {
      tab.key_down(key)
      wait(3010ms)
      tab.key_up(key)
    }
  }

  expect tab.is_enabled("Undo")
}
