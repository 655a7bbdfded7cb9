// The tank's plants. Each has a plot, by whose number its units know it.
import shading { Vec2, vec2 }
import ../rules/dice { Dice }
import ../rules/grid { Cell, cell_count }
import ../rules/ledger { Ledger, changes_no_form, loses_only_leaves }
import ./current { Current }
import ./gravel { Gravel }
import ./plant { Leaf, Plant, Species }

pub const plot_count = 24
pub type Plot = Int where 0 <= it < plot_count

// The share of the nitrate within a plant's reach that it takes up in a second.
const thirst: F32 = 0.06

// A leaf that has been cut off. Its nitrogen has already left the tank, and it's only shown being
// lifted out, as `opacity` runs down from 1.0.
pub data Clipping { leaf: Leaf, species: Species, opacity: F32 = 1 }

// `reach` has the plant, if any, whose leaves or roots are in each cell.
pub type Garden {
  pub readonly plots: List<Plant?> = List.filled(plot_count, none),
  pub readonly clippings: List<Clipping> = [],
  reach: List<Plot?> = List.filled(cell_count, none),
  planted: u32 = 0,
}
  claim @plots.size == plot_count and @reach.size == cell_count
  // Only growing and cutting change how large a plant is.
  claim every method except [take_up, take_up_all, prune_near, cut] {
    every plot: Plot { @size_of(plot) == (old self).size_of(plot) }
  }
  // Only the keeper takes a plant out of a cell, by cutting it or by moving the gravel under it.
  claim every method except [settle, prune_near, cut] { @covers_all_of(old self) }
  claim every method except [plant, prune_near, cut] { @has_plants_of(old self) }

// No plant has been planted or pulled up.
pub spec fn Garden.has_plants_of(self, before: Garden) -> Bool {
  every plot: Plot { (@plots[plot] is none) == (before.plots[plot] is none) }
}

// Whether some plant is in a cell right now, whatever the last survey found.
pub spec fn Garden.has_plant_in(self, cell: Cell) -> Bool {
  any plot in 0..@plots.size { @plots[plot] is some(stem) and stem.reaches(cell) }
}

spec fn Garden.covers_all_of(self, before: Garden) -> Bool {
  every plot in 0..before.plots.size {
    if before.plots[plot] is some(earlier) {
      @plots[plot] is some(stem) and stem.covers_all_of(earlier)
    }
  }
}

// How many units the plant in a plot is built from.
pub spec fn Garden.size_of(self, plot: Size) -> Int {
  if plot < @plots.size and @plots[plot] is some(stem) { stem.units } else { 0 }
}

// Each plant has exactly one unit at each rank from its root to its tip, and there's no other leaf.
pub spec fn Garden.is_built_from(self, nitrogen: Ledger) -> Bool {
  every plot: Size {
    every rank: Size {
      nitrogen.leaves_at(plot, rank) == if rank < @size_of(plot) { 1 } else { 0 }
    }
  }
}

pub fn Garden.new() -> Garden { Garden {} }

// Plants a cutting, unless every plot is taken or another stem is in the way. The species take
// turns.
pub fn Garden.plant(edit self, x: F32, bed: Gravel) -> Bool {
  root = vec2(shading.clamp(x, 1.5, grid.width - 1.5), bed.floor_at(x))
  if @plots.any(plot => plot is some(other) and (other.root().x - root.x).abs() < 1.2) {
    return false
  }

  free = @plots.find_where(plot => plot is none) else return false
  @plots[free] = Plant(Species.all[@planted % 3], root, @planted)
  @planted = @planted +% 1
  true
}

pub fn Garden.covers(self, cell: Cell) -> Bool { @reach[cell] is not none }

// Works out which cells each plant reaches.
pub fn Garden.survey(edit self) {
  claim every cell: Cell { @covers(cell) == @has_plant_in(cell) }
  claim identical(@plots, old @plots)

  @reach.fill(none)
  for plot in 0..plot_count {
    invariant every cell: Cell {
      @covers(cell) == any done in 0..plot { @plots[done] is some(stem) and stem.reaches(cell) }
    }

    stem = @plots[plot] else continue
    (left, right) = (stem.left_column(), stem.right_column())
    for row in stem.top_row()..grid.rows {
      for column in left..right + 1 {
        cell = grid.cell(column, row)
        if @can_claim(cell, stem) { @reach[cell] = plot }
      }
    }
  }
}

// A plant that's growing takes a cell from one that isn't, and two that both are take turns by row.
fn Garden.can_claim(self, cell: Cell, stem: Plant) -> Bool {
  holder = @plots[@reach[cell] else return true] else return true
  stem.is_growing() and (not holder.is_growing() or cell / grid.columns % 2 == 0)
}

// The plants rise or sink with the gravel that they stand in.
pub fn Garden.settle(edit self, bed: Gravel) {
  for edit plot in @plots {
    if edit plot is some(stem) { stem.settle(bed.floor_at(stem.root().x)) }
  }
}

pub fn Garden.sway(edit self, water: Current, level: F32, time: F32, seconds: F32) {
  for edit plot in @plots {
    if edit plot is some(stem) { stem.sway(water, level, time, seconds) }
  }

  for edit clipping in @clippings {
    clipping.opacity -= seconds * 0.6
    clipping.leaf.base += (vec2(0, -3) + clipping.leaf.span * 0.4) * seconds
  }

  @clippings.retain(clipping => clipping.opacity > 0)
}

// Builds some of the nitrate that the plants can reach into new leaves.
pub fn Garden.take_up(edit self, edit nitrogen: Ledger, seconds: F32, edit dice: Dice) {
  proved require @is_built_from(nitrogen)
  claim @is_built_from(nitrogen) and nitrogen.feeds_no_fish_since(old nitrogen)
  claim nitrogen.advances_only(:nitrate, old nitrogen)

  for index in 0..nitrogen.units.size {
    if nitrogen.units[index].state != :nitrate { continue }
    plot = @reach[nitrogen.units[index].cell] else continue
    if edit @plots[plot] is some(stem) and stem.is_growing() and dice.chance(thirst * seconds) {
      nitrogen.change(index, :leaf(plot, stem.grow()))
    }
  }
}

// Gives one plant all the nitrate that it has room for, wherever that is.
pub fn Garden.take_up_all(edit self, plot: Plot, edit nitrogen: Ledger) {
  proved require @is_built_from(nitrogen)
  claim @is_built_from(nitrogen) and nitrogen.feeds_no_fish_since(old nitrogen)

  for index in 0..nitrogen.units.size {
    if nitrogen.units[index].state != :nitrate { continue }
    if edit @plots[plot] is some(stem) and stem.is_growing() {
      nitrogen.change(index, :leaf(plot, stem.grow()))
    }
  }
}

// Where the unit of this rank belongs. A plant's units leave the tank with it, so it's still there.
pub fn Garden.place_for(self, plot: Size, rank: Size) -> Vec2 {
  (@plots[plot] else panic("a leaf has outlived its plant")).place_for(rank)
}

// Cuts each stem that passes near a place. One that's cut at its root is pulled up.
pub fn Garden.prune_near(edit self, at: Vec2, reach: F32, edit nitrogen: Ledger) {
  proved require @is_built_from(nitrogen)
  claim @is_built_from(nitrogen) and nitrogen.feeds_no_fish_since(old nitrogen)
  claim loses_only_leaves(old nitrogen, nitrogen) and changes_no_form(old nitrogen, nitrogen)
  claim nitrogen.pruned >= old nitrogen.pruned

  for plot in 0..plot_count {
    invariant loses_only_leaves(old nitrogen, nitrogen) and changes_no_form(old nitrogen, nitrogen)

    joint = @plots[plot]?.joint_near(at, reach) else continue
    @cut(plot, joint, edit nitrogen)
  }
}

pub fn Garden.cut(edit self, plot: Plot, joint: Size, edit nitrogen: Ledger) {
  proved require @is_built_from(nitrogen)
  claim @is_built_from(nitrogen) and nitrogen.feeds_no_fish_since(old nitrogen)
  claim loses_only_leaves(old nitrogen, nitrogen) and changes_no_form(old nitrogen, nitrogen)
  claim nitrogen.pruned >= old nitrogen.pruned

  // Rule: A plant is as large as its units.
  // A cut takes what's above it, and nothing of any other plant. Only one at the root pulls it up.
  claim @size_of(plot) == min((old self).size_of(plot), max(joint - 4, 0) * 12)
  claim (@plots[plot] is none) == (joint == 0 or old @plots[plot] is none)
  claim every other: Plot { other == plot or identical(@plots[other], old @plots[other]) }

  if edit @plots[plot] is some(stem) {
    cut_off = stem.cut_at(joint)
    for leaf in (if joint == 0 { stem.leaves + cut_off } else { cut_off }) {
      @clippings.push(Clipping { leaf, species: stem.species })
    }

    nitrogen.prune(plot, stem.units)
  }

  if joint == 0 { @plots[plot] = none }
}
