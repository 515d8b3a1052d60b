fn box(x: F64, y: F64) -> Shape {
  Shape { at: Vector { x, y }, half: Vector { x: 20.0, y: 10.0 } }
}

fn disc(x: F64, y: F64) -> Shape { Shape { at: Vector { x, y }, radius: 5.0 } }

test "boxes and discs overlap only if they more than touch" {
  expect box(0.0, 0.0).overlaps(box(39.0, -19.0)) and box(0.0, 0.0).overlaps(box(0.0, 0.0))
  expect not box(0.0, 0.0).overlaps(box(40.0, 0.0)) and not box(0.0, 0.0).overlaps(box(0.0, -20.0))
  expect disc(0.0, 0.0).overlaps(disc(7.0, 7.0)) and not disc(0.0, 0.0).overlaps(disc(6.0, 8.0))
  expect box(0.0, 0.0).overlaps(disc(24.0, 0.0)) and not box(0.0, 0.0).overlaps(disc(24.0, 14.0))
}

// Some of these are off a board of 200 by 150, on each side.
data Sketch { x: u8, y: u8, width: u8, height: u8, radius: u8 }

fn Sketch.shape(self) -> Shape {
  Shape {
    at: Vector { x: F64(@x) - 30.0, y: F64(@y) - 50.0 },
    half: Vector { x: F64(@width / 8), y: F64(@height / 16) },
    radius: F64(@radius) / 10.0,
  }
}

test "a board has room just where a plain list of its shapes does" (sketches: List<Sketch>) {
  shapes = sketches.map(it => it.shape())
  var board = Board(Vector { x: 200.0, y: 150.0 })
  for i, shape in shapes {
    expect board.has_room(shape) == not shapes[..i].any(other => other.overlaps(shape))
    board.add(shape)
  }
}
