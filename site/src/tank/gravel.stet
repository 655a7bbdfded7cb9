// The bed of gravel, as a pile of cells in each column.
import shading { mix, saturate, sin }
import ../rules/grid { Cell, Column, columns, rows }

pub const max_height = 14
pub type Height = Int where 0 <= it <= max_height

pub type Gravel { pub readonly heights: [Height; columns] }

pub fn Gravel.bare() -> Gravel { Gravel { heights: [0; columns] } }

// A shallow bed that rises to a bank on the right.
pub fn Gravel.banked() -> Gravel {
  var gravel = Gravel.bare()
  for column in 0..columns {
    x = F32(column)
    height = 4.2 + sin(x * 0.2 + 0.6) * 1.1 + shading.smoothstep(38, 60, x) * 4.5
    gravel.heights[column] = height.to_int_clamped(0, max_height)
  }

  gravel
}

pub fn Gravel.covers(self, cell: Cell) -> Bool { cell / columns >= rows - @heights[cell % columns] }

pub fn Gravel.top_of(self, column: Column) -> F32 { grid.depth - F32(@heights[column]) }

// Where something comes to rest. This slopes smoothly from one column to the next.
pub fn Gravel.floor_at(self, x: F32) -> F32 {
  left = grid.column_at(x - 0.5)
  mix(@top_of(left), @top_of(grid.column_at(x + 0.5)), saturate(x - 0.5 - F32(left)))
}

// Adds a cell of gravel, which rolls downhill until the slope can hold it.
pub fn Gravel.pour(edit self, onto: Column) {
  var column = onto
  while @neighbor_where(column, height => height < @heights[column]) is some(lower) {
    column = lower
  }

  if @heights[column] < max_height { @heights[column] += 1 }
}

// Takes a cell of gravel away, and any that's uphill slides down to fill the gap.
pub fn Gravel.dig(edit self, from: Column) {
  var column = from
  while @neighbor_where(column, height => height > @heights[column]) is some(higher) {
    column = higher
  }

  if @heights[column] > 0 { @heights[column] -= 1 }
}

fn Gravel.neighbor_where(self, column: Column, suits: fn(Height) -> Bool) -> Column? {
  if column > 0 and suits(@heights[column - 1]) { return column - 1 }
  if column < columns - 1 and suits(@heights[column + 1]) { return column + 1 }
  none
}

test "gravel that's poured in one place makes a heap, and digging there takes it away" {
  var gravel = Gravel.bare()
  for _ in 0..9 { gravel.pour(10) }
  expect gravel.heights[7..14] == [0, 1, 2, 3, 2, 1, 0]
  expect gravel.floor_at(10.5) == 33 and gravel.floor_at(11) == 33.5

  for _ in 0..4 { gravel.dig(10) }
  expect gravel.heights.sum() == 5
}

test "no pouring or digging leaves a cliff" (moves: List<(Column, Bool, u8)>) {
  var gravel = Gravel.banked()
  for (column, is_pouring, count) in moves {
    for _ in 0..count {
      if is_pouring { gravel.pour(column) } else { gravel.dig(column) }
    }
  }

  expect every column in 1..columns {
    (gravel.heights[column] - gravel.heights[column - 1]).abs() <= 1
  }
}
