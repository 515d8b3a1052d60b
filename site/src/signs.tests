import test_tabs { css, wait }
import ./helpers { boxes_on_snow, open_page }

with test_tabs

test "on a phone, no sign of the dog's demo covers a print or the invitation" {
  set_time_limit(240s)
  tab = open_page()
  tab.resize(390, 800)
  wait(10s)
  expect tab.texts(css(".sign")) == ["Walk", "Trot", "Gallop", "Shuffle"]
  expect not tab.overflows_horizontally(css(".sign"))
  for sign in boxes_on_snow(tab, ".sign") {
    expect not sign.overlaps(boxes_on_snow(tab, ".invitation")[0])

    // A paw is 15 pixels across here, and its pads are a deeper blue than any crumb of powder.
    for x in 0..=Int(sign.width) by 5 {
      for y in 0..=Int(sign.height) by 5 {
        color = tab.color_at(css("#prints"), sign.x + F64(x), sign.y + F64(y))
        expect color.a < 200 or color.r > 180
      }
    }
  }
}
