// What the keeper has put in the tank, and what that means for the water and the bacteria.
import ../rules/grid { Cell, cell_count, columns, rows }
import ../rules/patch { Surface }
import ./filter { Filter }
import ./garden { Garden }
import ./gravel { Gravel }

pub data Layout { gravel: Gravel, filter: Filter, garden: Garden = Garden() }

pub fn Layout.bare() -> Layout {
  Layout { gravel: Gravel.bare(), filter: Filter { left: 3, top: 2 } }
}

// What's really in a cell, leaving out the filter's sponge.
pub spec fn Layout.surface_in(self, cell: Cell) -> Surface {
  if cell / columns + @gravel.heights[cell % columns] >= rows { return :gravel }
  if @garden.has_plant_in(cell) { :leaf } else { surface_when_bare(cell) }
}

pub spec fn surface_when_bare(cell: Cell) -> Surface {
  if cell % columns == 0 or cell % columns == columns - 1 or cell / columns == rows - 1 {
    :glass
  } else {
    :open_water
  }
}

// The surface in each cell, leaving out the filter's sponge.
pub fn Layout.surfaces(self) -> [Surface; cell_count] {
  proved require every cell: Cell { @garden.covers(cell) == @garden.has_plant_in(cell) }
  claim every cell: Cell { result[cell] == @surface_in(cell) }

  var surfaces = [Surface.open_water; cell_count]
  for cell in 0..cell_count {
    (column, row) = (cell % columns, cell / columns)
    if @gravel.covers(cell) {
      surfaces[cell] = :gravel
    } else if @garden.covers(cell) {
      surfaces[cell] = :leaf
    } else if column == 0 or column == columns - 1 or row == rows - 1 {
      surfaces[cell] = :glass
    }
  }

  surfaces
}

// How many times a second each surface drags the water to a stop.
pub table drag_of(surface: Surface) -> F32 {
  :open_water        => 0.03
  :glass             => 0.5
  :leaf              => 0.15
  :gravel or :sponge => 20
}
