// The filter is an upright box. Its pump draws water in at the bottom and up through a sponge, and
// sends it out of a spout at the top, toward the farther wall.
import shading { Vec2, sin, vec2 }
import ../rules/biofilm { Contacts, PatchId }
import ../rules/grid { Cell, cell_count, columns }
import ../rules/unit { Unit }
import ./current { Current, Pull }
import ./gravel { Gravel }

pub const width = 7
pub const spout_height = 4
pub const sponge_height = biofilm.sponge_patches / width
pub const height = spout_height + sponge_height

// How fast water rises through the sponge, in cells a second.
const lift: F32 = 11

pub data Filter {
  left: Int where 0 <= it <= columns - width,
  top: Int where 0 <= it <= grid.rows - height,
  is_running: Bool = true,
}

pub fn Filter.corner(self) -> Vec2 { vec2(F32(@left), F32(@top)) }

pub fn Filter.center(self) -> Vec2 { @corner() + vec2(width, height) / 2 }

// This is 1.0 if the spout points right, and -1.0 if it points left.
pub fn Filter.facing(self) -> F32 {
  if @center().x < grid.width / 2 { 1 } else { -1 }
}

pub fn Filter.spout(self) -> Vec2 {
  vec2(@center().x + @facing() * width / 2, F32(@top) + spout_height / 2.0)
}

pub fn Filter.contains(self, at: Vec2) -> Bool {
  inside = at - @corner()
  0 <= inside.x <= width and 0 <= inside.y <= height
}

// A flake that lands on the lid comes to rest just inside the box.
pub fn Filter.has_caught(self, unit: Unit) -> Bool { unit.state == :flake and @contains(unit.at) }

// Where food that was caught at a place is shaken out. It's in front of the spout, where there's
// never a wall or gravel, and too far from the intake to be drawn straight back in.
pub fn Filter.shake_out(self, at: Vec2) -> Vec2 {
  claim if @contains(at) { not @contains(result) }

  vec2(at.x + @facing() * (width + 2), @spout().y)
}

// Centers it as near to a place as it can be, with its intake clear of the gravel.
pub fn Filter.move_to(edit self, at: Vec2, bed: Gravel) {
  @left = (at.x - width / 2.0 + 0.5).to_int_clamped(0, columns - width)
  highest = bed.heights[@left..@left + width].max() else 0
  @top = (at.y - height / 2.0 + 0.5).to_int_clamped(0, grid.rows - height - highest - 2)
}

// How the box steers the water at a place inside it. With the pump off, it holds the water still.
pub fn Filter.pull_at(self, at: Vec2) -> Pull {
  inside = at - @corner()
  speed = if @is_running { lift } else { 0 }
  if inside.y >= spout_height { return Pull { grip: 600, velocity: vec2(0, -speed) } }

  // Above the sponge the water turns, and gathers speed toward the spout.
  from_back = if @facing() > 0 { inside.x } else { inside.x - width }
  Pull { grip: 600, velocity: vec2(from_back, -inside.y) * (speed / spout_height) }
}

// A steady jet would leave a still core in the middle of the tank. This bends it up and down, so
// that it sheds eddies, as a real one does.
pub fn Filter.churn(self, edit water: Current, time: F32, seconds: F32) {
  if not @is_running { return }
  sway = sin(time * 0.7) + sin(time * 0.23) * 0.7
  water.stir(@spout() + vec2(@facing() * 7, 2), vec2(0, sway * 9 - 4) * seconds, 4)
}

// Where one of the sponge's patches is. They're numbered in rows from its top.
pub fn Filter.sponge_cell(self, patch: Size) -> Cell {
  require patch < biofilm.sponge_patches
  claim every cell: Cell {
    (cell == result) == (@has_sponge_in(cell) and @patch_in(cell) == patch)
  }

  grid.cell(@left + patch % width, @top + spout_height + patch / width)
}

pub spec fn Filter.has_sponge_in(self, cell: Cell) -> Bool {
  @left <= cell % columns < @left + width and @top + spout_height <= cell / columns < @top + height
}

spec fn Filter.patch_in(self, cell: Cell) -> Int {
  (cell / columns - @top - spout_height) * width + cell % columns - @left
}

// Water in the sponge touches the sponge's patches, and any other touches its own cell's.
pub spec fn Filter.is_touched_as(self, contacts: Contacts) -> Bool {
  every cell: Cell {
    contacts[cell] == if @has_sponge_in(cell) { cell_count + @patch_in(cell) } else { cell }
  }
}

pub fn Filter.contacts(self) -> Contacts {
  claim @is_touched_as(result)

  var contacts: Contacts = [0; cell_count]
  for cell in 0..cell_count { contacts[cell] = cell }
  for k in 0..biofilm.sponge_patches {
    invariant every cell: Cell {
      contacts[cell]
        == if @has_sponge_in(cell) and @patch_in(cell) < k {
          cell_count + @patch_in(cell)
        } else {
          cell
        }
    }

    contacts[@sponge_cell(k)] = cell_count + k
  }

  contacts
}
