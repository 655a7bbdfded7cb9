// A stem with pairs of leaves, which is built from the nitrate that it takes up.
import shading { Vec2, direction, mix, random, saturate, sin, smoothstep, vec2 }
import ../rules/grid { Cell, Column, Row, columns }
import ./current { Current }
import ./drift { margin }

// A stem has a joint, with two leaves, for each cell of its length.
pub table Species | max_joints: Size | leaf_length: F32 {
  broadleaf       | 17               | 3.3
  feather         | 27               | 2.2
  pennywort       | 21               | 1.7
}

const units_per_leaf = 6
const units_per_joint = 2 * units_per_leaf

// A plant starts as a cutting with this many joints, which hold none of the tank's nitrogen.
const cutting_joints = 4

pub data Leaf { base: Vec2, span: Vec2 }

// `units` is how many it holds. `length` follows that smoothly, and is measured in joints.
pub type Plant {
  pub readonly species: Species,
  pub readonly joints: List<Vec2>,
  pub readonly leaves: List<Leaf> = [],
  pub readonly units: Size = 0,
  pub readonly length: F32 = 1,
  seed: u32,
}
  claim @joints.size == @species.max_joints + 2

pub fn Plant.new(species: Species, root: Vec2, seed: u32) -> Plant {
  Plant {
    species,
    joints: List.filled_by(species.max_joints + 2, k => root - vec2(0, F32(k))),
    seed,
  }
}

pub fn Plant.root(self) -> Vec2 { @joints[0] }

pub fn Plant.height(self) -> F32 { cutting_joints + F32(@units) / units_per_joint }

// The plant is taken to stand upright, so that a swaying leaf keeps its bacteria.
pub fn Plant.top_row(self) -> Row { grid.row_at(@root().y - @height()) }
pub fn Plant.left_column(self) -> Column { grid.column_at(@root().x - @species.leaf_length * 0.6) }
pub fn Plant.right_column(self) -> Column { grid.column_at(@root().x + @species.leaf_length * 0.6) }

// Whether its leaves or roots are in a cell.
pub spec fn Plant.reaches(self, cell: Cell) -> Bool {
  cell / columns >= @top_row() and @left_column() <= cell % columns <= @right_column()
}

pub spec fn Plant.covers_all_of(self, before: Plant) -> Bool {
  @top_row() <= before.top_row()
    and @left_column() == before.left_column()
    and @right_column() == before.right_column()
}

// It stops growing at its full size, or just under the surface.
pub fn Plant.is_growing(self) -> Bool { @height() < min(F32(@species.max_joints), @root().y - 2) }

// Makes room for one more unit, and returns its rank.
pub fn Plant.grow(edit self) -> Size {
  claim @covers_all_of(old self) and @units == old @units + 1 and result == old @units

  @units += 1
  proof taller_reaches_higher(@root().y, (old self).height(), @height())
  @units - 1
}

proof fn taller_reaches_higher(root: F32, shorter: F32, taller: F32) {
  require 0 <= shorter <= taller <= 1e20
  claim grid.row_at(root - taller) <= grid.row_at(root - shorter)

  prove root.is_nan() or root - taller <= root - shorter
  proof grid.rows_run_down(root - taller, root - shorter)
}

// Cuts it just above a joint, or just above the cutting if that's higher. Returns the leaves that
// come off.
pub fn Plant.cut_at(edit self, joint: Size) -> List<Leaf> {
  @units = min(@units, max(joint - cutting_joints, 0) * units_per_joint)
  @length = min(@length, @height())
  kept = min(@leaf_count(), @leaves.size)
  cut_off: List<Leaf> = @leaves[kept..]
  @leaves.truncate(kept)
  cut_off
}

fn Plant.leaf_count(self) -> Size { @length.ceil().to_int_clamped(0, 99) * 2 }

// The first joint of the grown stem that's within `reach` of a place.
pub fn Plant.joint_near(self, at: Vec2, reach: F32) -> Size? {
  joint = try @joints.find_where(joint => (joint - at).length() < reach)
  if F32(joint) <= @length { joint } else { none }
}

// The cells that it covers when upright, and whose part of it is now within `reach` of a place.
pub fn Plant.cells_near(self, at: Vec2, reach: F32) -> List<Cell> {
  var near = List<Cell>()
  for row in @top_row()..grid.rows {
    for column in @left_column()..=@right_column() {
      cell = grid.cell(column, row)
      from_root = grid.center_of(cell) - @root()
      swayed = @point_at(shading.clamp(-from_root.y, 0, @length)) + vec2(from_root.x, 0)
      if (swayed - at).length() <= reach { near.push(cell) }
    }
  }

  near
}

// The place, on a leaf's midrib, for the unit of this rank.
pub fn Plant.place_for(self, rank: Size) -> Vec2 {
  leaf = @leaves.get(cutting_joints * 2 + rank / units_per_leaf) else return @tip()
  leaf.base + leaf.span * (0.2 + F32(rank % units_per_leaf) * 0.12)
}

pub fn Plant.tip(self) -> Vec2 { @point_at(@length) }

// The point that's this many joints up the stem.
pub fn Plant.point_at(self, distance: F32) -> Vec2 {
  below = distance.to_int_clamped(0, @species.max_joints)
  @joints[below].mix(@joints[below + 1], distance - F32(below))
}

// Sets its root just under the top of the gravel, which is at `floor`.
pub fn Plant.settle(edit self, floor: F32) { @joints[0].y = floor + 0.4 }

// Each joint floats up and leans with the water, and is then pulled back to a cell's length from
// the one below. `level` is the surface.
pub fn Plant.sway(edit self, water: Current, level: F32, time: F32, seconds: F32) {
  claim @covers_all_of(old self) and @units == old @units

  for k in 1..@joints.size {
    (below, joint) = (@joints[k - 1], @joints[k])
    lean = (random(@seed) - 0.5) * 3 + sin(time * 0.8 + F32(k) * 0.3 + F32(@seed % 50)) * 1.6
    moved = joint + (vec2(lean, -11) + water.velocity_at(joint) * 0.5) * seconds
    under = vec2(moved.x, max(moved.y, level + 0.6))
    @joints[k] = within_glass(below + (under - below).normalize_or_zero())
  }

  @length = mix(@length, @height(), seconds * 2)
  @leaves = List.filled_by(@leaf_count(), index => @leaf(index, time))
}

// A young leaf is small and upright, and opens out as the stem grows past it.
fn Plant.leaf(self, index: Size, time: F32) -> Leaf {
  variation = random(@seed *% 101 +% u32.wrap(index))
  distance = min(F32(index / 2) + 0.7 + variation * 0.5, @length)
  maturity = smoothstep(-1.5, 4, @length - distance) * saturate((@length - F32(index / 2)) * 2)
  side: F32 = if index % 2 == 0 { -1 } else { 1 }
  angle =
    side * (0.25 + maturity * (0.6 + variation * 0.5)) + sin(time * 1.3 + variation * 9) * 0.07
  base = @point_at(distance)
  upward = (base - @point_at(max(distance - 0.5, 0))).normalize_or_zero()
  size = @species.leaf_length * (0.75 + variation * 0.4) * maturity.sqrt()
  Leaf { base, span: within_glass(base + upward.rotate(direction(angle)) * size) - base }
}

// A stem or a leaf that meets the glass bends along it.
fn within_glass(at: Vec2) -> Vec2 {
  vec2(shading.clamp(at.x, margin, grid.width - margin), min(at.y, grid.depth - margin))
}
