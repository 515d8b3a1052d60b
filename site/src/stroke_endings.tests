// What ends a stroke before the hand is lifted.
import test_tabs { css, wait }
import ./helpers {
  counts, has_prints, has_walk, lift, open_page, press, slide, snow, stored_field, walk,
}

with test_tabs

test "Escape ends a stroke, and the rest of the drag draws nothing" {
  set_time_limit(120s)
  tab = open_page()
  press(tab, 200.0, 300.0)
  slide(tab, (200.0, 300.0), (600.0, 300.0), 400.0)
  tab.press("escape")
  slide(tab, (600.0, 300.0), (1000.0, 300.0), 400.0)
  lift(tab)
  expect stored_field(tab).routes.size == 1
  expect counts(tab) == ["0 prints", "0 prints", "12 prints", "0 prints"]
}

test "leaving the tab ends the stroke" {
  set_time_limit(120s)
  tab = open_page()
  press(tab, 300.0, 300.0)
  slide(tab, (300.0, 300.0), (400.0, 300.0), 400.0)
  tab.hide()
  tab.show()
  slide(tab, (400.0, 300.0), (700.0, 300.0), 400.0)
  expect tab.is_enabled("Undo") and not has_prints(tab, 500, 650, 292.0)
}

const long_way = "That was a long way! Let go, and start a new trail."

// Where a hand that goes to and fro at 100 pixels a second is, after this long.
fn to_and_fro(ms: Int) -> F64 { F64(300 + ((ms + 4000) % 8000 - 4000).abs() / 10) }

test "a drag that reaches two minutes says so once, and the next stroke draws as usual" {
  set_time_limit(480s)
  (seconds, notices) = each((128, [120].list()), (110, List<Int>()))
  tab = open_page()
  tab.set_frame_rate(2)
  press(tab, to_and_fro(0), 300.0)
  var shown_at = List<Int>(), showing = 0
  for ms in 500..=seconds * 1000 by 500 {
    wait(500ms)
    tab.point_at(snow(), to_and_fro(ms), 300.0)
    count = tab.texts(css(".toasts [data-kind]")).count(text => text.contains(long_way))
    if count > showing { shown_at.push(ms / 1000) }
    showing = count
  }

  tab.pointer_up()
  expect shown_at == notices and tab.texts(css(".toasts [data-kind]")).size == notices.size
  expect stored_field(tab).routes.map(route => (route.points.size + 25) / 50) == [min(seconds, 120)]
  tab.set_frame_rate(20)
  walk(tab, 200.0)
  expect has_walk(tab, 200.0) and stored_field(tab).routes.size == 2
}

type Means = mouse | finger | keys

test "whatever draws a stroke, the limit never ends it without a word" {
  set_time_limit(240s)

  // A hand may go on, or lift before the page's next frame.
  (means, lifts_at_once) = each((Means.finger, false), (Means.keys, false), (Means.mouse, true))
  tab = open_page()
  tab.set_frame_rate(1)
  match means {
    :mouse => press(tab, 300.0, 300.0)
    :finger => tab.finger_down(snow(), 300.0, 300.0)
    :keys => tab.key_down("right")
  }

  for step in 1..=50 {
    wait(2400ms)
    x = 300.0 + 40.0 * F64(step % 2)
    match means {
      :mouse => tab.point_at(snow(), x, 300.0)
      :finger => tab.finger_move(snow(), x, 300.0)
      :keys => if step < 50 {
        tab.key_up(if step % 2 == 1 { "right" } else { "left" })
        tab.key_down(if step % 2 == 1 { "left" } else { "right" })
      }
    }

    expect tab.is_visible(long_way) == tab.is_enabled("Undo")
  }

  if lifts_at_once { tab.pointer_up() } else { wait(2s) }
  expect tab.count(css(".toasts [data-kind]"), showing: long_way) == 1

  // The key or the finger that's still down starts no second trail, and no second notice.
  if means == :keys { tab.key_repeat("left") }
  if means == :finger { tab.finger_move(snow(), 600.0, 300.0) }
  wait(15s)
  expect not tab.is_visible(long_way)
  tab.press("escape")
  expect stored_field(tab).routes.map(route => Int(route.points.size)) == [6000]
}
