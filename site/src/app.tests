import test_tabs { css, open_tab, wait }

with test_tabs

test "the page opens on snow, with a fir in the corner" {
  tab = open_tab("/")
  wait(100ms)
  snow = tab.color_at(css("#snow"), 600.0, 300.0)
  expect snow.r > 215 and snow.b > 235 and snow.a == 255
  expect tab.color_at(css("#trees"), 8.0, 20.0).a == 255
  expect tab.color_at(css("#trees"), 700.0, 300.0).a == 0
}
