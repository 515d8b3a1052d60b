// Draws on the page as a hand would. Positions are pixels from the snow's top left corner.
import json
import test_tabs { BoundingBox, BrowserTab, TestColor, css, open_tab, wait }
import ./outlines { Outlines }
import ./png { Picture }
import ./rules/camera { Camera }
import ./rules/field { Field }
import ./rules/gaits { Animal }
import ./rules/helpers { cameras_for }
import ./rules/print { Print }
import ./rules/trail { Trail }
import ./rules/vector { Vector }

pub fn snow() -> Text { css(".stage") }

pub fn open_page() -> BrowserTab {
  tab = open_tab("/")
  tab.set_frame_rate(20)
  wait(100ms)
  tab
}

pub fn turn(tab: BrowserTab, width: Int, height: Int) {
  tab.resize(width, height)
  wait(100ms)
}

pub fn reload(tab: BrowserTab) {
  tab.reload()
  wait(100ms)
}

pub fn open_in(width: Int, height: Int, animal: Str) -> BrowserTab {
  tab = open_page()
  turn(tab, width, height)
  tab.click(animal)
  tab
}

// Opens the page with this text stored as its field.
pub fn open_on(stored: Str, width: Int = 1280, height: Int = 800) -> BrowserTab {
  tab = open_page()
  turn(tab, width, height)
  tab.store(:local, "field", stored, is_heard: false)
  reload(tab)
  tab
}

pub fn press(tab: BrowserTab, x: F64, y: F64) {
  tab.point_at(snow(), x, y)
  tab.pointer_down()
}

// Moves the pointer in a straight line, at `speed` pixels a second.
pub fn slide(tab: BrowserTab, from: (F64, F64), to: (F64, F64), speed: F64) {
  (start, way) = (Vector { x: from.0, y: from.1 }, Vector { x: to.0 - from.0, y: to.1 - from.1 })
  moves = (way.length() / speed / 0.05).round().to_int_clamped(1, 1000)
  for i in 1..=moves {
    wait(50ms)
    at = start + way * F64(i) / F64(moves)
    tab.point_at(snow(), at.x, at.y)
  }
}

pub fn lift(tab: BrowserTab) {
  tab.pointer_up()
  wait(2s)
}

pub fn tap(tab: BrowserTab) {
  press(tab, 600.0, 300.0)
  tab.pointer_up()
}

// Waits for the animal to get to where the hand is now.
pub fn wait_for_animal() { wait(400ms) }

// Draws a whole trail in a straight line, and waits for it to settle.
pub fn draw(tab: BrowserTab, from: (F64, F64), to: (F64, F64), speed: F64) {
  press(tab, from.0, from.1)
  slide(tab, from, to, speed)
  lift(tab)
}

// A dog that walks, trots, gallops and then rests.
pub fn draw_every_gait(tab: BrowserTab) {
  press(tab, 60.0, 300.0)
  slide(tab, (60.0, 300.0), (300.0, 300.0), 120.0)
  slide(tab, (300.0, 300.0), (660.0, 300.0), 400.0)
  slide(tab, (660.0, 300.0), (1170.0, 300.0), 850.0)
  wait(1500ms)
  tab.pointer_up()
  wait(2s)
}

pub fn draw_person_and_hare(tab: BrowserTab) {
  for (animal, y) in [("Person", 200.0), ("Hare", 400.0)] {
    tab.click(animal)
    draw(tab, (300.0, y), (600.0, y), 120.0)
  }
}

pub const slider = "Moment of the replay"

// Moves the slider to one of its ends, which are "min" and "max".
pub fn seek(tab: BrowserTab, end: Str) {
  tab.type(slider, tab.attribute(slider, end) else panic("the slider has two ends"))
}

pub fn step(tab: BrowserTab, count: Int) {
  if tab.is_visible("Replay") { tab.click("Replay") }
  seek(tab, "min")
  for _ in 0..count { tab.click("Next") }
}

pub fn end_at_step(tab: BrowserTab, count: Int) {
  step(tab, count)
  tab.click("End here")
}

// Where something is on the snow.
pub fn boxes_on_snow(tab: BrowserTab, selector: Str) -> List<BoundingBox> {
  if tab.count(css(selector)) == 0 { return [] }
  field = tab.bounding_box(snow())
  tab.bounding_boxes(css(selector))
    .map(it => BoundingBox { ..it, x: it.x - field.x, y: it.y - field.y })
}

pub fn middle(box: BoundingBox) -> Vector {
  Vector { x: box.x + box.width / 2.0, y: box.y + box.height / 2.0 }
}

// Whether there's a print along a row. This looks only every 11 pixels, since each look is slow.
pub fn has_prints(tab: BrowserTab, from: Int, to: Int, y: F64) -> Bool {
  for x in from..to by 11 {
    if tab.color_at(css("#prints"), F64(x), y).a > 200 { return true }
  }

  false
}

// Whether the scarf's collar is anywhere along a row.
pub fn has_scarf(tab: BrowserTab, from: Int, to: Int, y: F64) -> Bool {
  for x in from..to by 3 {
    color = tab.color_at(css("#air"), F64(x), y)
    if color.a > 200 and color.r > color.b + 100 { return true }
  }

  false
}

// The number of prints that the page says the chosen animal has left at a walk.
pub fn walked(tab: BrowserTab) -> Text { tab.texts(css(".walk small")).join("") }

// The strip's counts of the chosen animal's prints, from its shuffle to its gallop.
pub fn counts(tab: BrowserTab) -> List<Text> { tab.texts(css(".meter small")) }

// A person's walk of two prints, from 300 to 400 along a row. The left one is 12 pixels above it.
pub fn walk(tab: BrowserTab, y: F64) {
  tab.click("Person")
  draw(tab, (300.0, y), (400.0, y), 200.0)
}

pub fn has_walk(tab: BrowserTab, y: F64) -> Bool { has_prints(tab, 310, 330, y - 12.0) }

// What the browser has kept.
pub fn stored_field(tab: BrowserTab) -> Field {
  json.decode<Field>(tab.stored(:local, "field") else panic("something has been drawn"))
}

pub fn snow_size(tab: BrowserTab) -> Vector {
  box = tab.bounding_box(snow())
  Vector { x: box.width.round(), y: box.height.round() }
}

// The camera that the page sees each kept trail through.
pub fn screen_cameras(tab: BrowserTab) -> List<Camera> {
  cameras_for(stored_field(tab), snow_size(tab))
}

// The same, for trails that were all drawn in one window.
pub fn screen_camera(tab: BrowserTab) -> Camera {
  cameras = screen_cameras(tab)
  expect cameras.all(it => it == cameras[0])
  cameras[0]
}

pub data KeptPrint { trail: Int, camera: Camera, animal: Animal, print: Print }

pub fn kept_prints(tab: BrowserTab) -> List<KeptPrint> {
  cameras = screen_cameras(tab)
  var kept = List<KeptPrint>()
  for i, route in stored_field(tab).routes {
    for print in Trail.along(route.value).prints {
      kept.push(KeptPrint { trail: i, camera: cameras[i], animal: route.animal, print })
    }
  }

  kept
}

pub fn kept_places(tab: BrowserTab) -> List<Vector> { kept_prints(tab).map(it => it.print.pose.at) }

pub fn kept_pixels(tab: BrowserTab) -> List<Vector> {
  kept_prints(tab).map(it => it.camera.on_screen(it.print.pose.at, margin: 1.0))
}

// The color that the page has painted in the middle of each print that's kept.
pub fn shown_prints(tab: BrowserTab) -> List<TestColor> {
  kept_prints(tab).map(it => {
    pixel = it.camera.on_screen(it.print.pose.at)
    tab.color_at(css("#prints"), pixel.x, pixel.y)
  })
}

// A print that moves by even part of a pixel changes these, which run from its middle to its rim.
pub fn colors_around(tab: BrowserTab, pixels: [Vector]) -> List<TestColor> {
  pixels.flat_map(it => [0.0, 2.0, 4.0].map(x => tab.color_at(css("#prints"), it.x - x, it.y)))
}

// How many of the kept prints the page has painted where they belong, and clear of the snow's edge.
pub fn whole_prints(tab: BrowserTab) -> Int {
  outlines = Outlines()
  kept_prints(tab).count(it => {
    outlines.clearance(it.camera, it.animal, it.print, :all_of_it) >= 0.0 and is_painted(tab, it)
  })
}

// This looks toward the heel, since the middle of a paw is between its pads. A print is either
// plain to see or not there, so a faint one fails the test.
pub fn is_painted(tab: BrowserTab, kept: KeptPrint) -> Bool {
  pose = kept.print.pose
  pixel = kept.camera.on_screen(pose.at - Vector.along(pose.heading) * 3.0, margin: 1.0)
  opacity = tab.color_at(css("#prints"), pixel.x, pixel.y).a
  if 50 < opacity <= 100 { panic("a print is only faintly painted") }
  opacity > 100
}

// Presses Save, and gives the PNG.
pub fn save(tab: BrowserTab) -> List<u8> {
  count = tab.downloads().size
  tab.click("Save")

  // The browser takes real time to encode a picture. A wait alone takes none, but a move does.
  for i in 0..600 {
    if tab.downloads().size > count { break }
    wait(50ms)
    tab.point_at(snow(), F64(300 + i % 2), 300.0)
  }

  file = tab.downloads()[count]
  expect file.name == "footprints.png"
  file.body
}

// A print's hollow is darker than the open snow, and lighter than a fir's needles or the border.
pub fn shows_print(picture: Picture, camera: Camera, at: Vector) -> Bool {
  pixel = (at * camera.zoom + camera.size / 2.0) * (2400.0 / max(camera.size.x, camera.size.y))
  (x, y) = (48 + Int(pixel.x), 48 + Int(pixel.y))
  if not (4 <= x < picture.width - 4 and 4 <= y < picture.height - 4) { return false }
  var darkest = 255
  for across in -4..=4 {
    for down in -4..=4 { darkest = min(darkest, picture.red_at(x + across, y + down)) }
  }

  80 <= darkest <= 200
}
