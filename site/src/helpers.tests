// Draws on the page as a hand would. Positions are pixels from the snow's top left corner.
import test_tabs { BrowserTab, css, open_tab, wait }

pub fn stage() -> Text { css(".stage") }

pub fn open_page() -> BrowserTab {
  tab = open_tab("/")
  tab.set_frame_rate(20)
  wait(100ms)
  tab
}

pub fn press(tab: BrowserTab, x: F64, y: F64) {
  tab.point_at(stage(), x, y)
  tab.pointer_down()
}

// Moves the pointer along a row, at `speed` pixels a second.
pub fn slide(tab: BrowserTab, from: F64, to: F64, y: F64, speed: F64) {
  moves = ((to - from).abs() / speed / 0.05).round().to_int_clamped(1, 1000)
  for i in 1..=moves {
    wait(50ms)
    tab.point_at(stage(), from + (to - from) * F64(i) / F64(moves), y)
  }
}

// Draws a whole trail along a row, and waits for it to settle.
pub fn draw(tab: BrowserTab, from: F64, to: F64, y: F64, speed: F64) {
  press(tab, from, y)
  slide(tab, from, to, y, speed)
  tab.pointer_up()
  wait(2s)
}

// Whether there's a print along a row. This looks only every 11 pixels, since each look is slow.
pub fn has_prints(tab: BrowserTab, from: Int, to: Int, y: F64) -> Bool {
  for x in from..to by 11 {
    if tab.color_at(css("#prints"), F64(x), y).a > 200 { return true }
  }

  false
}

// Whether the scarf's collar is anywhere along a row.
pub fn has_scarf(tab: BrowserTab, from: Int, to: Int, y: F64) -> Bool {
  for x in from..to by 3 {
    color = tab.color_at(css("#air"), F64(x), y)
    if color.a > 200 and color.r > color.b + 100 { return true }
  }

  false
}
