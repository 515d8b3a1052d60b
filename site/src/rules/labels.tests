import random
import ./demo { demo_route }
import ./playback { portions_at }
import ./reading { signs_beside }
import ./route { Coordinate, Point, Route }

const phone = Vector { x: 371.0, y: 562.0 }
const laptop = Vector { x: 1240.0, y: 629.0 }

// Trails that wander over the snow and along its edges, at all speeds. The higher the seed, the
// more of them there are.
fn wanderings(seed: Int, camera: Camera) -> List<Frozen<Trail>> {
  var dice = random.new(seed)
  List.filled_by(1 + seed / 2, _ => {
    var at = camera.size * dice.float(), move = Vector {}, points = List<Point>()
    for tick in 0..300 {
      if tick % 50 == 0 {
        move =
          Vector.along(7.0 * dice.float()) * ([0.0, 2.5, 7.0, 15.0][dice.below(4)] * camera.zoom)
      }

      place = camera.on_snow(at + move)
      at = camera.pixel_of(place)
      points.push((Coordinate(Int(place.x)), Coordinate(Int(place.y))))
    }

    Frozen.of(Trail.along(Route { animal: Animal.all[dice.below(4)], seed: u32(seed), points }))
  })
}

fn all_signs(trails: [Frozen<Trail>]) -> List<Sign> {
  trails.flat_map(trail => signs_beside(trail.value, trail.prints.size))
}

fn print_shapes(camera: Camera, trails: [Frozen<Trail>]) -> List<Shape> {
  trails.flat_map(trail => trail.prints.map(it => print_shape(camera, trail.animal(), it)))
}

fn is_whole(box: Shape, size: Vector) -> Bool {
  box.half.x + 6.0 <= box.at.x <= size.x - box.half.x - 6.0
    and box.half.y + 6.0 <= box.at.y <= size.y - box.half.y - 6.0
}

test "a sign is whole and near its place, and covers nothing if there's room within 80 pixels" {
  camera = Camera.fitting(each(phone, laptop), Vector {})
  trails = wanderings(each(0..16), camera)
  signs = all_signs(trails)
  labels = lay_out(camera, trails, portions_at(none, trails), signs)
  expect labels.signs.map(it => it.text) == signs.map(it => gait_name(it.animal, it.gait).text())
  var taken = print_shapes(camera, trails)
  for i, sign in labels.signs {
    home = box_on_snow(camera, camera.on_screen(signs[i].at, margin: 36.0), sign.box.half)
    expect is_whole(sign.box, camera.size) and (sign.box.at - home.at).length() <= 80.0
    if not taken.any(it => it.overlaps(home)) { expect sign.box == home }
    if taken.any(it => it.overlaps(sign.box)) {
      for step in 0..441 {
        move = Vector { x: F64(step % 21 - 10), y: F64(step / 21 - 10) } * 8.0
        other = Shape { ..home, at: home.at + move }
        if move.length() <= 80.0 and is_whole(other, camera.size) {
          expect taken.any(it => it.overlaps(other))
        }
      }
    }

    taken.push(sign.box)
  }
}

test "no sign of any demo comes within 16 units of a print's middle, or 10 of a hare's" {
  size = each(phone, laptop, Vector { x: 301.0, y: 330.0 }, Vector { x: 616.0, y: 240.0 })
  (camera, animal) = (Camera.fitting(size, Vector {}), each(Animal.all))
  trails = [Frozen.of(Trail.along(demo_route(animal, u32(each(0..5)), camera.extent())))]
  radius = camera.zoom * if animal == :hare { 10.0 } else { 16.0 }
  for sign in lay_out(camera, trails, portions_at(none, trails), all_signs(trails)).signs {
    for print in trails[0].prints {
      expect not sign.box.overlaps(Shape { at: camera.pixel_of(print.pose.at), radius })
    }
  }
}
