// The tank is a grid of square cells. A place in it is measured in cells from the top left corner
// of the water, so y runs down.
import shading { Vec2, vec2 }

pub const columns = 64
pub const rows = 36
pub const cell_count = columns * rows
pub const width: F32 = 64
pub const depth: F32 = 36

pub type Column = Int where 0 <= it < columns
pub type Row = Int where 0 <= it < rows

// Cells are numbered in rows from the top.
pub type Cell = Int where 0 <= it < cell_count

pub fn cell(column: Column, row: Row) -> Cell { row * columns + column }

// A place outside the tank belongs to the nearest column, row or cell.
pub fn column_at(x: F32) -> Column { x.to_int_clamped(0, columns - 1) }
pub fn row_at(y: F32) -> Row { y.to_int_clamped(0, rows - 1) }
pub fn cell_at(at: Vec2) -> Cell { cell(column_at(at.x), row_at(at.y)) }

pub fn center_of(place: Cell) -> Vec2 {
  vec2(F32(place % columns) + 0.5, F32(place / columns) + 0.5)
}

expect cell_at(vec2(2.9, 1.1)) == 66
expect cell_at(vec2(-5, 99)) == cell(0, rows - 1)

test "the center of a cell is in that cell" (place: Cell) {
  expect cell_at(center_of(place)) == place
}
