import ./camera { usual_size }
import ./route { Coordinate, Point, Route }

const screen = Camera { size: usual_size, zoom: 1.0 }

fn dog_to(x: Int, y: Int) -> Frozen<Trail> {
  points: List<Point> = List.filled_by(201, i => (Coordinate(x * i / 200), Coordinate(y * i / 200)))
  Frozen.of(Trail.along(Route { animal: :dog, seed: 7, points }))
}

test "the picture is framed as the screen is, and backs off only as far as a print needs" {
  (inside, left, down) = (dog_to(-570, 260), dog_to(-1216, 0), dog_to(0, 1216))
  expect framing([], []).is_empty() and framing([screen], [inside]) == [screen]
  leftmost = left.prints.map(it => it.pose.at.x).min() else panic("a trail has prints")
  lowest = down.prints.map(it => it.pose.at.y).max() else panic("a trail has prints")
  expect framing([screen, screen], [left, inside])[1].zoom == 620.0 / (24.0 - leftmost)
  expect framing([screen, screen], [inside, down])[0].zoom == 310.0 / (24.0 + lowest)
}

test "a print at the edge of one trail backs every trail off alike" {
  framed = framing([Camera { ..screen, zoom: 0.25 }, screen], [dog_to(2000, 0), dog_to(800, 0)])
  expect 0.7 < framed[1].zoom < 0.8 and framed[0].zoom == framed[1].zoom / 4.0
}
