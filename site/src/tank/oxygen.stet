// Oxygen comes in at the surface and from leaves, and goes wherever the current takes it.
import shading { Vec2, mix, saturate }
import ../rules/biofilm { Biofilm }
import ../rules/grid { Cell, cell_count, columns }
import ../rules/patch { Oxygen, Surface, saturated }
import ./current { Current }

pub type Amounts = [Oxygen; cell_count]

// Carries the oxygen along for this long, and lets each cell gain or lose some. `level` is how far
// down the water's surface is.
pub fn circulate(
  amounts: Amounts,
  water: Current,
  film: Biofilm,
  level: F32,
  seconds: F32,
) -> Amounts {
  var next: Amounts = [0; cell_count]
  for cell in 0..cell_count {
    velocity = water.velocity_at(grid.center_of(cell))
    carried = share_at(amounts, grid.center_of(cell) - velocity * seconds)
    spread = mix(carried, share_around(amounts, cell), seconds * 0.9)

    // A moving surface takes in far more than a still one.
    breath = if grid.center_of(cell).y < level + 2 {
      saturate((0.1 + velocity.length() * 0.3) * seconds)
    } else {
      0
    }

    share = mix(spread, 1, breath) + gain_on(film.patches[cell].surface) * seconds
    next[cell] = (share * saturated + 0.5).to_int_clamped(0, saturated)
  }

  next
}

// The share of saturation that's gained in a second. Everything else that lives in the tank
// breathes too, and most of that is down among the stones.
table gain_on(surface: Surface) -> F32 {
  :leaf   => 0.014
  :gravel => -0.012
  else    => -0.003
}

// How near to saturated the water is at a place, from 0.0 to 1.0.
fn share_at(amounts: Amounts, at: Vec2) -> F32 {
  (left, right) = (grid.column_at(at.x - 0.5), grid.column_at(at.x + 0.5))
  (top, bottom) = (grid.row_at(at.y - 0.5), grid.row_at(at.y + 0.5))
  (across, down) = (saturate(at.x - 0.5 - F32(left)), saturate(at.y - 0.5 - F32(top)))
  above = mix(F32(amounts[grid.cell(left, top)]), F32(amounts[grid.cell(right, top)]), across)
  below = mix(F32(amounts[grid.cell(left, bottom)]), F32(amounts[grid.cell(right, bottom)]), across)
  mix(above, below, down) / saturated
}

// The mean of a cell's four neighbors. At an edge, the cell stands in for the missing one.
fn share_around(amounts: Amounts, cell: Cell) -> F32 {
  left = if cell % columns > 0 { cell - 1 } else { cell }
  right = if cell % columns < columns - 1 { cell + 1 } else { cell }
  above = if cell >= columns { cell - columns } else { cell }
  below = if cell < cell_count - columns { cell + columns } else { cell }
  F32(amounts[left] + amounts[right] + amounts[above] + amounts[below]) / (4 * saturated)
}
