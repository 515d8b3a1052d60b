// Keeps track of what's where on the screen, to find room for a label among thousands of prints.
import ./vector { Vector }

const cell_size = 32.0

// A box that reaches `half` each way from its middle, and is then thickened by `radius`. So it's a
// plain box if it has only the first, and a disc if it has only the second.
pub data Shape { at: Vector, half: Vector = Vector {}, radius: F64 = 0.0 }

// Two that only touch don't overlap.
pub fn Shape.overlaps(self, other: Shape) -> Bool {
  across = (@at.x - other.at.x).abs() - @half.x - other.half.x
  down = (@at.y - other.at.y).abs() - @half.y - other.half.y
  gap = @radius + other.radius
  if across >= gap or down >= gap { return false }
  across <= 0.0 or down <= 0.0 or across * across + down * down < gap * gap
}

// Each cell lists the shapes that reach into it. Those at the edge also stand for what's beyond.
pub type Board { columns: Int, rows: Int, cells: List<List<Shape>> }

pub fn Board.new(size: Vector) -> Board {
  columns = (size.x / cell_size).to_int_clamped(0, 1000) + 1
  rows = (size.y / cell_size).to_int_clamped(0, 1000) + 1
  Board { columns, rows, cells: List.filled(columns * rows, List<Shape>()) }
}

pub fn Board.add(edit self, shape: Shape) {
  (left, right, top, bottom) = @cells_under(shape)
  for row in top..=bottom {
    for column in left..=right { @cells[row * @columns + column].push(shape) }
  }
}

pub fn Board.has_room(self, shape: Shape) -> Bool {
  (left, right, top, bottom) = @cells_under(shape)
  for row in top..=bottom {
    for column in left..=right {
      if @cells[row * @columns + column].any(other => other.overlaps(shape)) { return false }
    }
  }

  true
}

fn Board.cells_under(self, shape: Shape) -> (Int, Int, Int, Int) {
  (across, down) = (shape.half.x + shape.radius, shape.half.y + shape.radius)
  (
    cell_at(shape.at.x - across, @columns),
    cell_at(shape.at.x + across, @columns),
    cell_at(shape.at.y - down, @rows),
    cell_at(shape.at.y + down, @rows),
  )
}

fn cell_at(pixel: F64, count: Int) -> Int { (pixel / cell_size).to_int_clamped(0, count - 1) }
