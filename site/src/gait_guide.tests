import test_tabs { BrowserTab, css, wait }
import ./helpers { draw, open_page, press, reload, slide, snow }
import ./rules/helpers as routes { Move }

with test_tabs

fn heading(tab: BrowserTab) -> Text { tab.texts(css("h2")).join("") }
fn feet(tab: BrowserTab) -> List<Text> { tab.texts(css("footer li")) }

test "the gait follows the hand from a walk to a trot, a gallop and a shuffle" {
  set_time_limit(120s)
  tab = open_page()
  tab.click("Horse")
  press(tab, 30.0, 300.0)
  slide(tab, (30.0, 300.0), (180.0, 300.0), 150.0)
  expect heading(tab) == "Horse Walk"
  expect tab.attribute(css(".needle"), "style") == "left: 39%;"
  slide(tab, (180.0, 300.0), (540.0, 300.0), 400.0)
  expect heading(tab) == "Horse Trot"
  expect feet(tab) == ["left back + right front", "right back + left front"]
  slide(tab, (540.0, 300.0), (1200.0, 300.0), 800.0)
  expect heading(tab) == "Horse Gallop"
  expect feet(tab) == ["left back", "right back", "left front", "right front"]
  wait(1500ms)
  expect heading(tab) == "Horse Shuffle"
}

test "a dash is galloped while it's drawn, and has the same prints after a reload" {
  set_time_limit(120s)
  tab = open_page()
  press(tab, 100.0, 300.0)
  wait(500ms)
  for i in 1..=14 {
    wait(50ms)
    tab.point_at(snow(), 100.0 + Move.sweep(1000, 700).distance(F64(i) / 14.0), 300.0)
  }

  expect heading(tab) == "Dog Gallop"
  tab.pointer_up()
  wait(2s)
  counts: List<Text> = ["Shuffle 4 prints", "Walk 0 prints", "Trot 0 prints", "Gallop 16 prints"]
  expect tab.texts(css(".meter button")) == counts
  reload(tab)
  expect tab.texts(css(".meter button")) == counts
}

test "the needle follows the hand without waiting for the animal, which it follows in a replay" {
  set_time_limit(120s)
  tab = open_page()
  press(tab, 100.0, 300.0)
  slide(tab, (100.0, 300.0), (190.0, 300.0), 150.0)
  slide(tab, (190.0, 300.0), (565.0, 300.0), 1500.0)
  expect tab.attribute(css(".needle"), "style") == "left: 100%;"
  tab.pointer_up()
  tab.click("Replay")
  wait(500ms)
  expect tab.attribute(css(".needle"), "style") == "left: 39%;"
}

test "a shaky hand doesn't change the gait" {
  set_time_limit(120s)
  tab = open_page()
  press(tab, 100.0, 300.0)
  for i in 0..6 {
    x = 100.0 + F64(i) * 150.0
    slide(tab, (x, 300.0), (x + 15.0, 300.0), 100.0)
    expect heading(tab) == "Dog Walk"
    slide(tab, (x + 15.0, 300.0), (x + 150.0, 300.0), 900.0)
    expect heading(tab) == "Dog Walk"
  }
}

test "a replay of two gallops doesn't flash another gait as each begins" {
  set_time_limit(120s)
  tab = open_page()
  for y in [200.0, 400.0] { draw(tab, (100.0, y), (550.0, y), 900.0) }
  tab.click("Replay")
  for _ in 0..45 {
    expect heading(tab) == "Dog Gallop"
    wait(50ms)
  }
}

test "the feet light up in the gait's order" {
  set_time_limit(120s)
  tab = open_page()
  press(tab, 100.0, 300.0)
  var lit = List<Text>()
  for x in 100..290 by 10 {
    slide(tab, (F64(x), 300.0), (F64(x + 10), 300.0), 100.0)
    for foot in tab.texts(css("li[aria-current=true]")) {
      if lit.last() != foot { lit.push(foot) }
    }
  }

  expect lit == ["left back", "left front", "right back", "right front", "left back"]
}

test "prints are counted for the chosen animal" {
  set_time_limit(120s)
  tab = open_page()
  tab.click("Person")

  // The first step is 19 units in, and the rest are 54 apart, so six fit in 300.
  draw(tab, (300.0, 300.0), (605.0, 300.0), 150.0)
  expect tab.texts(css(".meter button"))
    == ["Shuffle 0 prints", "Walk 6 prints", "Jog 0 prints", "Sprint 0 prints"]
  tab.click("Hare")
  expect tab.texts(css(".meter button"))
    == ["Shuffle 0 prints", "Hop 0 prints", "Lope 0 prints", "Bound 0 prints"]
}

test "any gait can be looked up while nothing is moving" {
  set_time_limit(120s)
  tab = open_page()
  expect tab.is_disabled(css("button.gallop"))
  wait(10s)
  tab.click(css("button.gallop"))
  expect heading(tab) == "Dog Gallop"
  expect feet(tab) == ["left back", "right back", "right front", "left front"]
}
