import random
import ./demo { demo_route }
import ./helpers { laptop, straight_route, upright }
import ./playback { portions_at }
import ./reading { foot_groups, signs_shown }
import ./route { Coordinate, Point, Route }

// Trails that wander over the snow and along its edges, at all speeds. The higher the seed, the
// more of them there are.
fn wanderings(seed: Int, camera: Camera) -> List<Frozen<Trail>> {
  var dice = random.new(seed)
  List.filled_by(1 + seed / 2, _ => {
    var at = camera.size * dice.float(), move = Vector {}, points = List<Point>()
    for tick in 0..300 {
      if tick % 50 == 0 {
        move =
          Vector.along(7.0 * dice.float()) * ([0.0, 2.5, 7.0, 15.0][dice.below(4)] * camera.zoom)
      }

      place = camera.on_snow(at + move)
      at = camera.pixel_of(place)
      points.push((Coordinate(Int(place.x)), Coordinate(Int(place.y))))
    }

    Frozen.of(Trail.along(Route { animal: Animal.all[dice.below(4)], seed: u32(seed), points }))
  })
}

fn all_signs(trails: [Frozen<Trail>]) -> List<Sign> {
  signs_shown(trails, portions_at(none, trails))
}

fn print_shapes(camera: Camera, trails: [Frozen<Trail>]) -> List<Shape> {
  trails.flat_map(trail => trail.prints.map(it => print_shape(camera, trail.animal, it)))
}

fn with_clues(camera: Camera, trails: [Frozen<Trail>]) -> Labels {
  lay_out(
    camera.size,
    trails.map(_ => camera),
    trails,
    portions_at(none, trails),
    all_signs(trails),
    has_numbers: true,
  )
}

fn is_whole(box: Shape, size: Vector) -> Bool {
  box.half.x + 6.0 <= box.at.x <= size.x - box.half.x - 6.0
    and box.half.y + 6.0 <= box.at.y <= size.y - box.half.y - 6.0
}

test "a sign is whole and near its place, and covers nothing if there's room within 80 pixels" {
  camera = Camera.fresh(each(upright, laptop))
  trails = wanderings(each(0..16), camera)
  signs = all_signs(trails)
  labels = lay_out(
    camera.size,
    trails.map(_ => camera),
    trails,
    portions_at(none, trails),
    signs,
    has_numbers: each(false, true),
  )
  expect labels.signs.map(it => it.text) == signs.map(it => gait_name(it.animal, it.gait).text())
  rims =
    print_shapes(camera, trails).map(it => Shape { ..it, radius: it.radius + 4.0 * camera.zoom })
  var taken = rims + labels.numbers.map(it => it.label.box)
  for i, sign in labels.signs {
    home = box_on_snow(camera.size, camera.on_screen(signs[i].at, margin: 36.0), sign.box.half)
    expect is_whole(sign.box, camera.size) and (sign.box.at - home.at).length() <= 80.0
    if not taken.any(it => it.overlaps(home)) { expect sign.box == home }
    if taken.any(it => it.overlaps(sign.box)) {
      for step in 0..441 {
        move = Vector { x: F64(step % 21 - 10), y: F64(step / 21 - 10) } * 8.0
        other = Shape { ..home, at: home.at + move }
        if move.length() <= 80.0 and is_whole(other, camera.size) {
          expect taken.any(it => it.overlaps(other))
        }
      }
    }

    taken.push(sign.box)
  }
}

test "no sign of any demo comes within 16 units of a print's middle, or 10 of a hare's" {
  size = each(upright, laptop, Vector { x: 301.0, y: 330.0 }, Vector { x: 616.0, y: 240.0 })
  (camera, animal) = (Camera.fresh(size), each(Animal.all))
  trails = [Frozen.of(Trail.along(demo_route(animal, u32(each(0..5)), camera.extent())))]
  radius = camera.zoom * if animal == :hare { 10.0 } else { 16.0 }
  for sign in lay_out(
    camera.size,
    trails.map(_ => camera),
    trails,
    portions_at(none, trails),
    all_signs(trails),
  ).signs {
    for print in trails[0].prints {
      expect not sign.box.overlaps(Shape { at: camera.pixel_of(print.pose.at), radius })
    }
  }
}

test "at a steady pace in any direction, every print has its number, and no number is on a print" {
  camera = Camera.fresh(each(upright, laptop))
  (animal, speed, turn) = (each(Animal.all), each(60, 160, 260, 400, 600, 900), each(0..8))
  direction = Vector.along(0.4 * F64(turn))
  points: List<Point> = List.filled_by(25_000 / speed, tick => {
    at = direction * (F64(tick * speed) / 50.0 - 250.0)
    (Coordinate(Int(at.x.round())), Coordinate(Int(at.y.round())))
  })

  trails = [Frozen.of(Trail.along(Route { animal, seed: 7, points }))]
  count = trails[0].prints_by(F64(points.size * 20))
  numbers = lay_out(
    camera.size,
    trails.map(_ => camera),
    trails,
    [Portion { seed: 7, count }],
    [],
    has_numbers: true,
  ).numbers
  expect numbers.map(it => Int(it.print)) == List.filled_by(count, i => i)
  for number in numbers {
    disc = Shape { at: number.label.box.at, radius: number.label.box.half.x }
    expect not print_shapes(camera, trails)[..count].any(it => it.overlaps(disc))
  }
}

test "numbers are the strip's, never overlap or hide a numbered print, and take any room there is" {
  // The last of these has backed off, so its prints are small.
  camera = each(Camera.fresh(upright), Camera.fresh(laptop), Camera {
    size: upright,
    zoom: upright.x / laptop.x,
  })

  trails = wanderings(each(0..16), camera)
  numbers = with_clues(camera, trails).numbers
  var later = List<(Shape, Shape, Shape)>()
  for t, trail in reverse trails {
    for i, print in reverse trail.prints {
      sole = print_shape(camera, trail.animal, print)
      middle = Shape { ..sole, radius: sole.radius / 2.0 }
      is_hidden = later.any(((_, disc, _)) => disc.overlaps(middle))
      if numbers.first_where(it => it.trail == t and it.print == i) is some(number) {
        Label { text, gait, box } = number.label
        place = foot_groups(trail.animal, gait).find_where(it => it.has(print.step.foot))
        expect gait == print.step.gait and text.to_int() == place.map(it => it + 1)
        expect is_whole(box, camera.size) and not is_hidden and fits(box, middle, later)
        expect (box.at - sole.at).length() < sole.radius + 30.0
        later.push((box, Shape { at: box.at, radius: box.half.x }, middle))
      } else if not is_hidden and is_whole(Shape { at: sole.at }, camera.size) {
        half = numbers[0].label.box.half
        for twelfth in 0..12 {
          toward = Vector.along(print.pose.heading + F64(twelfth) * pi / 6.0)
          box = box_on_snow(camera.size, sole.at + toward * (sole.radius + half.x + 1.0), half)
          expect not fits(box, middle, later)
        }
      }
    }
  }

  expect later.size == numbers.size
}

// `others` has each number's box and disc, and the middle of its print.
fn fits(box: Shape, middle: Shape, others: [(Shape, Shape, Shape)]) -> Bool {
  disc = Shape { at: box.at, radius: box.half.x }
  not disc.overlaps(middle) and not others.any(it => it.0.overlaps(box) or it.2.overlaps(disc))
}

test "where trails lie on each other, the latest keeps all of its numbers" {
  camera = Camera.fresh(laptop)
  trails =
    List.filled_by(6, i => Frozen.of(Trail.along(straight_route(:dog, [(400, 60)], seed: u32(i)))))
  numbers = with_clues(camera, trails).numbers

  // Of the earliest trail's 16 prints, just one has slipped to where there's still room.
  expect [0, 5].map(trail => numbers.count(it => it.trail == trail)) == [1, 16]
  expect trails[5].prints.size == 16
}
