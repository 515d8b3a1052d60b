// Drawings that were made in windows of different sizes, on one field.
import json
import test_tabs { BrowserTab, css, wait }
import ../helpers {
  boxes_on_snow, colors_around, draw, has_scarf, is_painted, kept_pixels, kept_prints, middle,
  open_in, open_on, reload, save, screen_cameras, seek, shown_prints, shows_print, slider,
  snow_size, stored_field, turn, walked, whole_prints,
}
import ../png { Picture }
import ../rules/camera { Camera }
import ../rules/field { Field }
import ../rules/helpers as rule_helpers { sideways, slow_route, upright }
import ../rules/route { Coordinate, Point, Route, camera_of, position }
import ../rules/steering { replay_ms }
import ../rules/trail { Trail }

with test_tabs

fn lead_down(tab: BrowserTab, animal: Str, x: F64) {
  tab.click(animal)
  draw(tab, (x, 80.0), (x, 480.0), 100.0)
}

fn lead_across(tab: BrowserTab, animal: Str, y: F64) {
  tab.click(animal)
  draw(tab, (100.0, y), (680.0, y), 100.0)
}

// Whether the page has painted each print of a trail where fresh snow would have it.
fn is_full_size(tab: BrowserTab, trail: Int) -> Bool {
  screen_cameras(tab)[trail] == Camera.fresh(snow_size(tab))
    and kept_prints(tab).all(it => it.trail != trail or is_painted(tab, it))
}

test "a slow finger walks after each turn of the phone, and each trail goes back as it was drawn" {
  set_time_limit(600s)
  tab = open_in(390, 800, "Dog")
  lead_down(tab, "Dog", 185.0)
  expect walked(tab) == "24 prints"
  dog_as_drawn = shown_prints(tab)

  turn(tab, 800, 390)
  dog_turned = (kept_pixels(tab), shown_prints(tab))
  lead_across(tab, "Horse", 135.0)
  expect walked(tab) == "24 prints" and is_full_size(tab, 1) and whole_prints(tab) == 48
  (pixels, colors) = (kept_pixels(tab), shown_prints(tab))
  expect pixels[..24] == dog_turned.0
  for i, color in dog_turned.1 {
    is_under_a_hoof = pixels[24..].any(hoof => (hoof - pixels[i]).length() < 12.0)
    expect is_under_a_hoof or colors[i] == color
  }

  turn(tab, 390, 800)
  expect shown_prints(tab)[..24] == dog_as_drawn
  lead_down(tab, "Person", 100.0)
  expect walked(tab) == "12 prints" and is_full_size(tab, 2) and whole_prints(tab) == 60

  turn(tab, 800, 390)
  expect kept_pixels(tab)[24..48] == pixels[24..] and shown_prints(tab)[24..48] == colors[24..]
  before_hare = kept_pixels(tab)
  lead_across(tab, "Hare", 200.0)
  expect walked(tab) == "32 prints" and is_full_size(tab, 3)
  finished = shown_prints(tab)
  expect finished.size == 92 and kept_pixels(tab)[..60] == before_hare

  tab.click("Undo")
  tab.click("Redo")
  expect shown_prints(tab) == finished
  reload(tab)
  expect shown_prints(tab) == finished
}

test "each ring and number is at its own print, and the picture arranges them as the screen does" {
  set_time_limit(600s)
  field = Field {
    routes: [
      slow_route(:dog, upright, (185.0, 80.0), (185.0, 480.0)),
      slow_route(:horse, sideways, (100.0, 135.0), (680.0, 135.0)),
      slow_route(:person, upright, (100.0, 80.0), (100.0, 480.0)),
    ],
  }

  tab = open_on(json.encode(field), width: 390, height: 800)
  expect is_full_size(tab, 0) and is_full_size(tab, 2) and whole_prints(tab) == 60
  (prints, pixels, colors) = (kept_prints(tab), kept_pixels(tab), shown_prints(tab))
  picture = Picture.read(save(tab))
  for kept in prints { expect shows_print(picture, kept.camera, kept.print.pose.at) }

  tab.click("Clues")
  tab.click("Replay")
  seek(tab, "min")
  for i, pixel in pixels {
    tab.click("Next")
    (rings, zoom) = (boxes_on_snow(tab, ".ring"), prints[i].camera.zoom)
    expect rings.size == 1 and (middle(rings[0]) - pixel).length() < 0.1
    expect (rings[0].width - 48.0 * zoom).abs() < 0.1

    // A sole reaches up to 18 units, and a number's middle is 9 pixels beyond, on a whole pixel.
    number = boxes_on_snow(tab, ".place:last-child")[0]
    expect (middle(number) - pixel).length() < 18.0 * zoom + 9.8
  }

  expect tab.is_disabled("Next") and shown_prints(tab) == colors
}

test "a trail's scarf, sign and ring go with it, a fir gives way to it, and Back lifts its print" {
  set_time_limit(300s)
  field = Field {
    routes: [
      slow_route(:horse, upright * 3.0, (500.0, 100.0), (100.0, 100.0)),
      slow_route(:person, upright, (100.0, 300.0), (200.0, 300.0)),
    ],
  }

  tab = open_on(json.encode(field), width: 390, height: 800)
  prints = kept_prints(tab)
  hooves = prints.count(it => it.trail == 0)
  (first, last) = (kept_pixels(tab)[0], kept_pixels(tab)[hooves - 1])
  expect prints[0].camera.zoom < 0.55 and is_full_size(tab, 1)
  expect kept_pixels(tab).all(it => tab.color_at(css("#trees"), it.x, it.y).a < 90)

  // A sign's place is 60 units to the left of where its gait begins.
  tab.click("Clues")
  wait(500ms)
  row = prints[0].camera.pixel_of(position(field.routes[0].points[0])).y
  expect 0.0 < middle(boxes_on_snow(tab, ".sign")[0]).y - row < 50.0

  tab.click("Replay")
  tab.type(slider, "2000")
  expect has_scarf(tab, Int(last.x), Int(first.x), row)

  // The person has set out, and hasn't put a foot down yet.
  tab.type(slider, "{Int(replay_ms([Frozen.of(Trail.along(field.routes[0]))])) + 10}")
  expect (middle(boxes_on_snow(tab, ".ring")[0]) - last).length() < 0.1
  tab.click("Next")
  expect has_scarf(tab, 90, 140, 300.0)
  for index in [hooves, hooves - 1] {
    expect is_painted(tab, prints[index])
    tab.click("Back")
    expect not is_painted(tab, prints[index]) and is_painted(tab, prints[index - 1])
  }
}

test "trails that were drawn in one window shrink together, and cross where they did" {
  set_time_limit(300s)
  tab = open_in(390, 800, "Dog")
  lead_down(tab, "Dog", 185.0)
  tab.click("Person")
  draw(tab, (105.0, 340.0), (265.0, 340.0), 100.0)
  expect walked(tab) == "6 prints"
  as_drawn = kept_pixels(tab).map(it => it - upright / 2.0)

  turn(tab, 800, 390)
  turned = kept_pixels(tab).map(it => it - sideways / 2.0)
  scale = turned[0].length() / as_drawn[0].length()
  expect scale < 0.6 and whole_prints(tab) == 30
  for i, pixel in turned { expect (pixel - as_drawn[i] * scale).length() < 0.001 }
}

test "a dog walks on a phone, across a horse's trot from a laptop" {
  set_time_limit(300s)
  tab = open_in(1280, 800, "Horse")
  draw(tab, (100.0, 300.0), (1140.0, 300.0), 400.0)
  turn(tab, 390, 800)
  lead_down(tab, "Dog", 185.0)
  expect walked(tab) == "24 prints" and is_full_size(tab, 1) and whole_prints(tab) == 44
}

// A dog's walk, and then a horse's trot and a person's jog, each with a camera that had backed off.
const small_trails: Str = embed "small_trails.json"

test "trails that were stored small open with the same prints, and don't shrink a new one" {
  set_time_limit(400s)
  tab = open_on(small_trails, width: 390, height: 800)
  expect [0, 1, 2].map(trail => kept_prints(tab).count(it => it.trail == trail)) == [24, 40, 26]
  expect whole_prints(tab) == 90 and tab.count(css(".toasts [data-kind]")) == 0
  expect screen_cameras(tab)[2].zoom == camera_of(stored_field(tab).routes[2].cameras[0]).zoom
  lead_down(tab, "Dog", 280.0)
  expect walked(tab) == "48 prints" and is_full_size(tab, 3)

  // The person needs a zoom of 0.1 here.
  turn(tab, 800, 390)
  expect screen_cameras(tab)[3].zoom > 0.3
  expect kept_prints(tab).all(it => it.trail != 3 or is_painted(tab, it))
}

test "the arrow keys lead an animal as they do on fresh snow, beside a trail that has backed off" {
  set_time_limit(240s)
  horse = slow_route(:horse, sideways, (100.0, 135.0), (680.0, 135.0))
  routes = [Field {}, Field { routes: [horse] }].map(field => {
    tab = open_on(json.encode(field), width: 390, height: 800)

    // With no focus, a key's time is corrected by the real clock, which a test's doesn't follow.
    tab.focus("Dog")
    tab.key_down("down")
    wait(3s)
    tab.key_up("down")
    tab.press("escape")
    route = stored_field(tab).routes[field.routes.size]
    tab.close()
    (route.points, route.cameras)
  })

  expect routes[0] == routes[1]
}

test "a stroke during which the phone is turned shrinks no other trail, nor the one that ends it" {
  set_time_limit(240s)
  person = slow_route(:person, upright, (105.0, 340.0), (265.0, 340.0))
  tab = open_on(json.encode(Field { routes: [person] }), width: 390, height: 800)
  tab.key_down("down")
  wait(1500ms)
  turn(tab, 800, 390)
  tab.key_up("down")
  expect is_full_size(tab, 0)

  draw(tab, (100.0, 135.0), (300.0, 135.0), 100.0)
  expect screen_cameras(tab)[1].zoom < 0.35 and is_full_size(tab, 0) and is_full_size(tab, 2)
  expect stored_field(tab).routes[2].points[0] == (-465, 0)
}

// A person who stands for two minutes on a sideways phone. Five of these fill the field.
fn long_stand(x: Coordinate) -> Frozen<Route> {
  points: List<Point> = List.filled(5950, (x, 0))
  Frozen.of(Route { animal: :person, seed: u32(x), points, cameras: [(0, 776.0, 270.0, 0.62)] })
}

test "a stroke that drops the oldest trail moves none of the rest, until the window changes" {
  set_time_limit(300s)
  field = Field { routes: [600, 50, 100, 150, 200].map(x => long_stand(x)) }
  tab = open_on(json.encode(field), width: 390, height: 800)
  pixels = kept_pixels(tab).reversed()[..2].list()
  colors = colors_around(tab, pixels)
  expect colors[0].a > 100

  draw(tab, (100.0, 100.0), (200.0, 100.0), 100.0)
  expect tab.is_visible("The field is full, so snow has covered the oldest prints.")
  expect colors_around(tab, pixels) == colors
  for tool in ["Undo", "Redo"] {
    tab.click(tool)
    expect colors_around(tab, pixels) == colors
  }

  turn(tab, 400, 800)
  expect is_full_size(tab, 3)
}
