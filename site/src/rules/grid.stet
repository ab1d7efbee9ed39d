// The awning is a grid of square cells. Row 0 is its back edge, above the listener's head, and the
// last row is its front edge, by the street.

pub const columns = 49
pub const rows = 29
pub const cell_count = columns * rows

// The side of a cell in meters, which makes the awning 3 m wide and 1.75 m deep.
pub const cell_size = 0.0625

pub type Column = Int where 0 <= it < columns
pub type Row = Int where 0 <= it < rows
pub type Cell = Int where 0 <= it < cell_count

pub fn cell_at(column: Column, row: Row) -> Cell { row * columns + column }
pub fn column_of(cell: Cell) -> Column { cell % columns }
pub fn row_of(cell: Cell) -> Row { cell / columns }

pub fn is_on_hem(cell: Cell) -> Bool {
  (column, row) = (column_of(cell), row_of(cell))
  column == 0 or column == columns - 1 or row == 0 or row == rows - 1
}

pub data Neighbors { left: Cell, right: Cell, back: Cell, front: Cell }

// A cell on the hem stands in for the neighbor that it lacks.
pub fn neighbors_of(cell: Cell) -> Neighbors {
  column = column_of(cell)
  Neighbors {
    left: if column > 0 { cell - 1 } else { cell },
    right: if column < columns - 1 { cell + 1 } else { cell },
    back: if cell >= columns { cell - columns } else { cell },
    front: if cell < cell_count - columns { cell + columns } else { cell },
  }
}

// How steeply `heights` rises at a cell, toward the right and toward the front.
pub fn slope_at(heights: [F64], cell: Cell) -> (F64, F64) {
  near = neighbors_of(cell)
  run = 2.0 * cell_size
  (
    (heights[near.right] - heights[near.left]) / run,
    (heights[near.front] - heights[near.back]) / run,
  )
}

// A place on the awning, or on the ground below it. Over the cloth, `across` goes from 0 at the
// left to 1 at the right, and `out` goes from 0 at the back to 1 at the front.
pub data Place { across: F64, out: F64 }

pub fn place_of(cell: Cell) -> Place {
  Place { across: F64(column_of(cell)) / F64(columns - 1), out: F64(row_of(cell)) / F64(rows - 1) }
}

pub fn Place.nearest_cell(self) -> Cell {
  column = (@across * F64(columns - 1)).round().to_int_clamped(0, columns - 1)
  row = (@out * F64(rows - 1)).round().to_int_clamped(0, rows - 1)
  cell_at(column, row)
}

pub fn Place.meters_to(self, other: Place) -> F64 {
  x = (@across - other.across) * F64(columns - 1)
  y = (@out - other.out) * F64(rows - 1)
  (x * x + y * y).sqrt() * cell_size
}

test "a cell is the nearest one to its own place" (cell: Cell) {
  expect place_of(cell).nearest_cell() == cell
}

expect Place { across: -3.0, out: 7.0 }.nearest_cell() == cell_at(0, 28)
expect Place { across: 0.0, out: 0.5 }.meters_to(Place { across: 1.0, out: 0.5 }) == 3.0

test "the hem is the 152 cells that lack a neighbor" {
  hem = List.filled_by(cell_count, cell => cell).filter(cell => is_on_hem(cell))
  expect hem.size == 152
  for cell in hem {
    near = neighbors_of(cell)
    expect [near.left, near.right, near.back, near.front].has(cell)
  }
}
