// Random visits, in which trails are drawn anywhere on the snow, and the window keeps changing.
import json
import random
import ../outlines { Outlines, Part }
import ../rules/camera { Camera, natural_zoom }
import ../rules/field { Field }
import ../rules/gaits { Animal }
import ../rules/helpers { cameras_for, sideways, upright }
import ../rules/labels { lay_out }
import ../rules/playback { portions_at }
import ../rules/route { Point, Route, Strides, camera_of, position }
import ../rules/stroke { Stroke }
import ../rules/trail { Trail, shortened }
import ../rules/vector { Vector }

// `cameras` has the one that each print landed in front of. `window` is the size of the snow, and
// is none if that changed during the stroke.
data Drawn { route: Route, trail: Trail, cameras: List<Camera>, window: Vector? }

// The points that the animal heads for.
fn Drawn.points(self) -> [Point] {
  if @route.strides is none { return @route.points }
  @route.points[..min(Int(@trail.duration()) / 20 + 1, @route.points.size)]
}

type Visit { dice: random.Rng, size: Vector, field: Field = Field {}, drawn: List<Drawn> = [] }

fn Visit.cameras(self) -> List<Camera> { cameras_for(@field, @size) }

// Some windows are new ones, and some have been drawn in. Others differ from the last by a few
// pixels, or only in scale.
fn Visit.resize(edit self) {
  used = @drawn.filter_map(it => it.window)
  size = match @dice.below(6) {
    0 => @size + Vector { x: F64(@dice.below(7) - 3), y: F64(@dice.below(7) - 3) }
    1 => @size * (0.5 + 1.5 * @dice.float())
    2 | 3 if not used.is_empty() => used[@dice.below(used.size)]
    else => Vector { x: 2400.0 * @dice.float(), y: 1400.0 * @dice.float() }
  }

  @size = Vector { x: size.x.round().clamp(280.0, 4000.0), y: size.y.round().clamp(144.0, 2400.0) }
}

// The edges and corners come up often, and so does a pointer that has left the snow.
fn Visit.any_pixel(edit self) -> Vector {
  Vector { x: @anywhere_along(@size.x), y: @anywhere_along(@size.y) }
}

fn Visit.anywhere_along(edit self, length: F64) -> F64 {
  inset = 70.0 * @dice.float() - 10.0
  [inset, length - inset, length * @dice.float()][@dice.below(3)]
}

// The hand goes toward one place and then another, and may rest at either. Meanwhile the window may
// change, or another tab may take a trail away.
fn Visit.draw(edit self, outlines: Outlines) {
  var hand = @any_pixel(), time = 0.0, camera = Camera.fresh(@size), cameras = List<Camera>()
  animal = Animal.all[@dice.below(4)]
  var stroke =
    Stroke(:pointer(1), animal, u32(@dice.below(1000)), camera, camera.on_snow(hand), time)
  for _ in 0..2 {
    (goal, speed) = (@any_pixel(), 1.0 + 20.0 * @dice.float())
    for _ in 0..@dice.below(60) {
      (hand, time) = (hand + (goal - hand).limited_to(speed), time + 17.0)
      stroke.move_to(camera.on_snow(hand), time)
      stroke.play_until(time)
    }

    cameras.grow_by(stroke.trail().prints.size - cameras.size, camera)
    expect Camera.fitting(@size, stroke.areas()) == camera
    match @dice.below(6) {
      0 => @resize()
      1 => @lose_a_trail()
      else => continue
    }

    camera = Camera.fitting(@size, stroke.areas())
    stroke.look_through(camera)
    so_far = Drawn { route: stroke.recorder.route, trail: stroke.trail(), cameras, window: none }
    expect_in_view(outlines, camera, [so_far])
  }

  (route, before) = (stroke.finish(), @cameras())
  expect @field.add(Frozen.of(route)) == 0 and @cameras() == before + [camera]
  trail = Trail.along(route)
  cameras.grow_by(trail.prints.size - cameras.size, camera)
  has_one_window = route.cameras.all(stored => camera_of(stored).size == @size)
  @drawn.push(Drawn { route, trail, cameras, window: if has_one_window { @size } else { none } })
}

// This takes out any trail, as Undo does the newest and a full field the oldest.
fn Visit.lose_a_trail(edit self) {
  if @drawn.is_empty() { return }
  index = @dice.below(@drawn.size)
  _ = @field.routes.remove(index)
  _ = @drawn.remove(index)
}

// Ending a trail early shrinks nothing, and moves nothing in a window that it was drawn in.
fn Visit.shorten_a_trail(edit self) {
  if @drawn.is_empty() { return }
  (index, before) = (@dice.below(@drawn.size), @cameras())
  drawn = copy @drawn[index]
  stride = @dice.below(drawn.trail.prints.size) / drawn.route.animal.foot_count
  route = shortened(drawn.route, Strides.of(stride) else return)
  @field.replace(index, Frozen.of(drawn.route), Frozen.of(route))
  trail = Trail.along(route)
  @drawn[index] = Drawn { ..drawn, route, trail, cameras: drawn.cameras[..trail.prints.size] }
  for i, camera in @cameras() {
    shares_camera = i == index or (drawn.window is not none and @drawn[i].window == drawn.window)
    expect camera.zoom >= before[i].zoom
    if drawn.window == @size or not shares_camera { expect camera == before[i] }
  }
}

fn Visit.reload(edit self) {
  before = @cameras()
  @field = Field.read(json.encode(@field)) else panic("a stored field reads back")
  expect @cameras() == before
}

// A trail shares its camera with those from the same window, and the others have no say in it.
fn Visit.check(self, outlines: Outlines) {
  cameras = @cameras()
  for i, drawn in @drawn {
    if drawn.window is none {
      expect_in_view(outlines, cameras[i], [drawn])
    } else if @drawn[..i].find_where(it => it.window == drawn.window) is some(earlier) {
      expect cameras[i] == cameras[earlier]
    } else {
      expect_in_view(outlines, cameras[i], @drawn.filter(it => it.window == drawn.window))
    }

    if drawn.window == @size { expect drawn.cameras.all(it => it == cameras[i]) }
  }
}

fn expect_in_view(outlines: Outlines, camera: Camera, drawn: [Drawn]) {
  var spare = F64.max_value()
  for Drawn { trail, cameras, .. } in drawn {
    for i, print in trail.prints {
      for part in Part.all {
        then = outlines.clearance(cameras[i], trail.animal, print, part)
        now = outlines.clearance(camera, trail.animal, print, part)
        if then >= 0.0 { expect now >= 0.0 }

        // A sole that has lost no more than 3 units of its outline may pass for whole.
        if part == :sole and then >= -3.0 * cameras[i].zoom { spare = min(spare, now) }
      }
    }
  }

  // A route is rounded to whole units.
  for point in drawn.flat_map(it => it.points()) {
    room = camera.extent() - Vector { x: position(point).x.abs(), y: position(point).y.abs() }
    expect room.x > -0.501 and room.y > -0.501
    spare = min(spare, min(room.x, room.y) * camera.zoom)
  }

  // A trail that backed off as it was drawn stays that small there, even once it's shortened.
  is_as_drawn = drawn.any(it => {
    it.route.strides is not none and it.route.cameras.any(stored => camera_of(stored) == camera)
  })

  natural = natural_zoom(camera.size)
  expect camera.zoom == natural or (camera.zoom < natural and (spare <= 20.0 or is_as_drawn))
}

test "a stroke is as on fresh snow and moves no trail, and no window cuts a print or wastes room" (
  seed: u32,
) {
  set_time_limit(120s)
  outlines = Outlines()
  var visit = Visit { dice: random.new(seed), size: Vector { x: 776.0, y: 270.0 } }
  for _ in 0..300 {
    match visit.dice.below(10) {
      0..=3 => visit.resize()
      4..=7 if visit.drawn.size < 5 => visit.draw(outlines)
      9 => visit.reload()
      else => visit.lose_a_trail()
    }

    visit.check(outlines)
  }
}

test "a shortened trail stays whole in every window, and the part that went takes up no room" (
  seed: u32,
) {
  set_time_limit(120s)
  outlines = Outlines()
  var visit = Visit { dice: random.new(seed), size: upright }
  for _ in 0..150 {
    match visit.dice.below(10) {
      0..=2 => visit.resize()
      3..=5 => if visit.drawn.size < 4 { visit.draw(outlines) } else { visit.lose_a_trail() }
      6 => visit.reload()
      else => visit.shorten_a_trail()
    }

    visit.check(outlines)
  }
}

test "a trail that a turn of the phone leaves at the edge has room for every number" (seed: u32) {
  (animal, size, turned, from, to, ms) = each(
    (Animal.person, sideways, upright, (700.0, 50.0), (700.0, 218.0), 2800.0),
    (Animal.horse, upright, sideways, (60.0, 450.0), (320.0, 450.0), 1300.0),
  )

  camera = Camera.fresh(size)
  start = camera.on_snow(Vector { x: from.0, y: from.1 })
  end = camera.on_snow(Vector { x: to.0, y: to.1 })
  var stroke = Stroke(:pointer(1), animal, seed, camera, start, 0.0)
  for i in 1..=100 {
    stroke.move_to(start.toward(end, F64(i) / 100.0), ms * F64(i) / 100.0)
  }

  route = Frozen.of(stroke.finish())
  trails = [Frozen.of(Trail.along(route))]
  backed_off = cameras_for(Field { routes: [route] }, turned)
  labels = lay_out(turned, backed_off, trails, portions_at(none, trails), [], has_numbers: true)
  expect labels.numbers.size == trails[0].prints.size
}
