// What the keeper has put in the tank, and what that means for the water and the bacteria.
import ../rules/grid { cell_count, columns, rows }
import ../rules/patch { Surface }
import ./filter { Filter }
import ./garden { Garden }
import ./gravel { Gravel }

pub data Layout { gravel: Gravel, filter: Filter, garden: Garden = Garden() }

pub fn Layout.bare() -> Layout {
  Layout { gravel: Gravel.bare(), filter: Filter { left: 3, top: 2 } }
}

// The surface in each cell, leaving out the filter's sponge.
pub fn Layout.surfaces(self) -> [Surface; cell_count] {
  var surfaces = [Surface.open_water; cell_count]
  for cell in 0..cell_count {
    (column, row) = (cell % columns, cell / columns)
    if @gravel.covers(grid.center_of(cell)) {
      surfaces[cell] = :gravel
    } else if @garden.covers(cell) {
      surfaces[cell] = :leaf
    } else if column == 0 or column == columns - 1 or row == rows - 1 {
      surfaces[cell] = :glass
    }
  }

  surfaces
}

// How many times a second each surface drags the water to a stop.
pub table drag_of(surface: Surface) -> F32 {
  :open_water        => 0.03
  :glass             => 0.5
  :leaf              => 0.15
  :gravel or :sponge => 20
}
