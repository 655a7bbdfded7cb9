// The tank is a grid of square cells. A place in it is measured in cells from the top left corner
// of the water, so y runs down.
import shading { Vec2, vec2 }

pub const columns = 64
pub const rows = 36
pub const cell_count = columns * rows
pub const width: F32 = 64
pub const depth: F32 = 36

pub type Column = Int where 0 <= it < columns
pub type Row = Int where 0 <= it < rows

// Cells are numbered in rows from the top.
pub type Cell = Int where 0 <= it < cell_count

pub fn cell(column: Column, row: Row) -> Cell { row * columns + column }

// A place outside the tank belongs to the nearest column, row or cell.
pub fn column_at(x: F32) -> Column {
  claim lies_in(x, result, columns)

  x.to_int_clamped(0, columns - 1)
}

pub fn row_at(y: F32) -> Row {
  claim lies_in(y, result, rows)

  y.to_int_clamped(0, rows - 1)
}

pub proof fn rows_run_down(upper: F32, lower: F32) {
  claim if upper <= lower or upper.is_nan() { row_at(upper) <= row_at(lower) }
}

pub fn cell_at(at: Vec2) -> Cell {
  claim holds(result, at)

  cell(column_at(at.x), row_at(at.y))
}

pub spec fn holds(place: Cell, at: Vec2) -> Bool {
  lies_in(at.x, place % columns, columns) and lies_in(at.y, place / columns, rows)
}

// Whether a distance ends in this one of `count` strips. The first and last go on past the glass.
spec fn lies_in(distance: F32, strip: Int, count: Int) -> Bool {
  (strip == 0 or F64(distance) >= F64(strip))
    and (strip == count - 1 or distance.is_nan() or F64(distance) < F64(strip + 1))
}

pub fn center_of(place: Cell) -> Vec2 {
  vec2(F32(place % columns) + 0.5, F32(place / columns) + 0.5)
}

expect cell_at(vec2(2.9, 1.1)) == 66
expect cell_at(vec2(-5, 99)) == cell(0, rows - 1)

test "the center of a cell is in that cell" (place: Cell) {
  expect cell_at(center_of(place)) == place
}
