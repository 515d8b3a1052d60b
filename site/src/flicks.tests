// Strokes that are over too soon for any speed to be sustained.
import test_tabs { BrowserTab, css, wait }
import ./helpers {
  colors_around, counts, draw, end_at_step, kept_pixels, kept_prints, lift, open_in, open_on,
  open_page, press, reload, shown_prints, slide, snow,
}
import ./rules/gaits { Animal, Gait, footfall_order, gait_name }

with test_tabs

fn flick(tab: BrowserTab) { draw(tab, (100.0, 300.0), (1100.0, 300.0), 4000.0) }
fn gaits(tab: BrowserTab) -> List<Gait> { kept_prints(tab).map(it => it.print.step.gait) }

// The pointer goes right at 2,500 pixels a second for 0.16 seconds.
fn burst(tab: BrowserTab, from: F64, y: F64) {
  for i in 1..=8 {
    wait(20ms)
    tab.point_at(snow(), from + 50.0 * F64(i), y)
  }
}

test "a flick is galloped from its first print to its last, and is the same after a reload" {
  set_time_limit(120s)
  animal = each(Animal.all)
  tab = open_in(1280, 800, animal.label)
  tab.click("Clues")
  flick(tab)
  (prints, colors) = (kept_prints(tab), shown_prints(tab))
  for i, kept in prints {
    expect kept.print.step.foot == footfall_order(animal, :gallop)[i % animal.foot_count]
  }

  for _ in 0..2 {
    expect tab.texts(css(".sign")) == [gait_name(animal, :gallop)]
    expect counts(tab) == ["0 prints", "0 prints", "0 prints", "{prints.size} prints"]
    expect shown_prints(tab) == colors
    reload(tab)
    tab.click(animal.label)
  }
}

test "a flick that was stored without its mark is a walk, and isn't taken for damage" {
  set_time_limit(120s)
  tab = open_page()
  flick(tab)
  expect counts(tab) == ["0 prints", "0 prints", "0 prints", "16 prints"]
  stored = tab.stored(:local, "field") else panic("the flick is kept")
  reopened = open_on(stored.replace(`,"is_flick":true`, ""))
  expect counts(reopened) == ["0 prints", "36 prints", "0 prints", "0 prints"]
  expect reopened.count(css(".toasts [data-kind]")) == 0
}

test "a finger's flick is galloped, though the browser cancels the touch in place of the lift" {
  set_time_limit(120s)
  tab = open_page()
  tab.finger_down(snow(), 100.0, 300.0)
  for i in 1..=5 {
    wait(50ms)
    tab.finger_move(snow(), 100.0 + 200.0 * F64(i), 300.0)
  }

  tab.cancel_touch()
  wait(2s)
  expect counts(tab) == ["0 prints", "0 prints", "0 prints", "16 prints"]
}

test "a hare that's flicked down a phone bounds all the way" {
  set_time_limit(120s)
  tab = open_in(390, 800, "Hare")
  draw(tab, (185.0, 80.0), (185.0, 480.0), 2000.0)
  expect gaits(tab) == List.filled(8, Gait.gallop)
}

test "End here leaves a flick at a gallop, and a walk that began with a burst at a walk" {
  set_time_limit(180s)
  tab = open_page()
  flick(tab)
  (galloped, pixels) = (kept_prints(tab)[..4].list(), kept_pixels(tab)[..4].list())
  colors = colors_around(tab, pixels)
  end_at_step(tab, 4)
  for _ in 0..2 {
    expect kept_prints(tab) == galloped and colors_around(tab, pixels) == colors
    expect counts(tab) == ["0 prints", "0 prints", "0 prints", "4 prints"]
    reload(tab)
  }

  press(tab, 100.0, 450.0)
  burst(tab, 100.0, 450.0)
  slide(tab, (500.0, 450.0), (740.0, 450.0), 120.0)
  lift(tab)
  both = kept_prints(tab)
  expect gaits(tab)[4..].all(gait => gait == :walk)
  end_at_step(tab, 8)
  expect kept_prints(tab) == both[..8]
  expect counts(tab) == ["0 prints", "4 prints", "0 prints", "4 prints"]
}

test "a tap shuffles, and a brief stroke that's slow walks" {
  set_time_limit(120s)
  tab = open_page()
  press(tab, 300.0, 200.0)
  wait(80ms)
  lift(tab)
  draw(tab, (300.0, 400.0), (380.0, 400.0), 400.0)
  expect gaits(tab) == List.filled(4, Gait.shuffle) + List.filled(4, Gait.walk)
}

test "a flick that follows a rest, or is held for a moment before it's lifted, isn't galloped" {
  set_time_limit(120s)
  (before, after, gait, count) = each((1s, 0s, Gait.shuffle, 40), (0s, 60ms, Gait.walk, 36))
  tab = open_page()
  press(tab, 100.0, 300.0)
  wait(before)
  slide(tab, (100.0, 300.0), (1100.0, 300.0), 4000.0)
  wait(after)
  lift(tab)
  expect gaits(tab) == List.filled(count, gait)
}

test "a burst in the middle of a walk changes no gait" {
  set_time_limit(120s)
  tab = open_page()
  press(tab, 100.0, 300.0)
  slide(tab, (100.0, 300.0), (280.0, 300.0), 120.0)
  burst(tab, 280.0, 300.0)
  slide(tab, (680.0, 300.0), (800.0, 300.0), 120.0)
  lift(tab)
  expect gaits(tab).all(gait => gait == :walk)
}
