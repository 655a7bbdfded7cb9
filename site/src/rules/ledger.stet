// Every unit of nitrogen in the tank, and a count of those that have left it. Other modules can
// change a Ledger only through these methods, so the rules here hold whatever they do.
import shading { Vec2 }
import ./grid
import ./unit { Form, State, Unit }

// The most units that a tank holds, which keeps the page quick.
pub const capacity = 14_000
pub const units_per_flake = 24

pub type Ledger {
  pub readonly units: List<Unit> = [],
  pub readonly fed: Size = 0,
  pub readonly drained: Size = 0,
  pub readonly pruned: Size = 0,
}
  // Rule: Every unit stays counted.
  // Each unit that was ever fed is in the tank, or was drained, or was pruned.
  claim @fed == @units.size + @drained + @pruned
  claim @units.size <= capacity
  // No unit is counted twice.
  claim every later in 0..@units.size {
    @units[later].id < @fed and every earlier in 0..later { @units[earlier].id < @units[later].id }
  }
  // Rule: A unit is counted where it is.
  // The bacteria and the plants find a unit in the cell where it is.
  claim every unit in @units { grid.holds(unit.cell, unit.at) }
  // Rule: The forms follow in order.
  // Whatever is done, a unit has just arrived as food, or has kept its form, or has the next one.
  claim every method { follows_in_order(old self, self) }
  claim every method {
    @fed >= old @fed and @drained >= old @drained and @pruned >= old @pruned
  }
  claim every method except [change, prune] { @keeps_leaves_of(old self) }
  claim every method except [change] { @feeds_no_fish_since(old self) }

pub spec fn follows_in_order(before: Ledger, after: Ledger) -> Bool {
  every unit in after.units {
    (unit.id >= before.fed and unit.form() == :food)
      or any earlier in before.units { unit.follows(earlier) }
  }
}

// Units may have been fed or taken out, but each is new food or has the form that it had.
pub spec fn changes_no_form(before: Ledger, after: Ledger) -> Bool {
  after.fed >= before.fed and every unit in after.units {
    (unit.id >= before.fed and unit.form() == :food)
      or any earlier in before.units { earlier.id == unit.id and earlier.form() == unit.form() }
  }
}

// The same count has gone on, and no unit has gone back, or on by more forms than `steps`.
pub spec fn Ledger.continues(self, before: Ledger, steps: Int) -> Bool {
  @fed >= before.fed
    and @drained >= before.drained
    and @pruned >= before.pruned
    and every unit in @units {
      (unit.id >= before.fed and Int(unit.form()) <= steps) or any earlier in before.units {
        earlier.id == unit.id and 0 <= Int(unit.form()) - Int(earlier.form()) <= steps
      }
    }
}

// Whatever has left the tank was a leaf.
pub spec fn loses_only_leaves(before: Ledger, after: Ledger) -> Bool {
  every unit in before.units {
    unit.form() == :leaf or any kept in after.units { kept.id == unit.id }
  }
}

pub spec fn loses_no_leaves(before: Ledger, after: Ledger) -> Bool {
  every unit in before.units {
    unit.form() != :leaf or any kept in after.units { kept.id == unit.id }
  }
}

// Nothing has been added or removed, and no unit has gone back or skipped a form.
pub spec fn Ledger.keeps_all_of(self, before: Ledger) -> Bool {
  @fed == before.fed
    and @drained == before.drained
    and @pruned == before.pruned
    and every i in 0..@units.size { @units[i].follows(before.units[i]) }
}

// The same, and no unit has changed its form at all.
pub spec fn Ledger.keeps_forms_of(self, before: Ledger) -> Bool {
  @keeps_all_of(before) and every i in 0..@units.size { @units[i].form() == before.units[i].form() }
}

// The same, except that units of this one form may have moved on to the next.
pub spec fn Ledger.advances_only(self, form: Form, before: Ledger) -> Bool {
  @keeps_all_of(before)
    and every i, unit in before.units { unit.form() == form or identical(@units[i], unit) }
}

// How many units hold this place in a plant.
pub spec fn Ledger.leaves_at(self, plant: Size, rank: Size) -> Int {
  @units.count(unit => unit.state == :leaf(plant, rank))
}

// No plant has gained or lost a unit.
pub spec fn Ledger.keeps_leaves_of(self, before: Ledger) -> Bool {
  every plant: Size {
    every rank: Size { @leaves_at(plant, rank) == before.leaves_at(plant, rank) }
  }
}

pub spec fn Ledger.has_meal_in(self, fish: Size) -> Bool {
  any unit in @units { unit.state == :swallowed(fish) }
}

// No fish holds food that held none before.
pub spec fn Ledger.feeds_no_fish_since(self, before: Ledger) -> Bool {
  every fish: Size { before.has_meal_in(fish) or not @has_meal_in(fish) }
}

pub fn Ledger.new() -> Ledger { Ledger {} }

pub fn Ledger.has_room_for_flake(self) -> Bool { @units.size + units_per_flake <= capacity }

// A flake is nothing but its units, which keep together because they move alike.
pub fn Ledger.add_flake(edit self, at: Vec2) {
  claim @fed == old @fed + (if old @has_room_for_flake() { units_per_flake } else { 0 })
  claim @drained == old @drained and @pruned == old @pruned
  claim every i, unit in old @units { identical(@units[i], unit) }

  if not @has_room_for_flake() { return }
  (first, cell) = (@fed, grid.cell_at(at))
  @units.append(List.filled_by(units_per_flake, k => Unit {
    id: first + k,
    state: :flake,
    cell,
    at,
    velocity: Vec2.zero(),
  }))

  @fed += units_per_flake
}

// Moves each unit to the place that `destination` gives for it.
pub fn Ledger.move_all(edit self, seconds: F32, destination: fn(Unit) -> Vec2) {
  claim @keeps_forms_of(old self)

  for edit unit in @units {
    at = destination(unit)
    unit.velocity = (at - unit.at) / seconds
    unit.at = at
    unit.cell = grid.cell_at(at)
    unit.age += seconds
  }
}

// Puts one unit somewhere else, in no time.
pub fn Ledger.put(edit self, index: Size, at: Vec2) {
  proved require index < @units.size
  claim @keeps_forms_of(old self)

  @units[index].at = at
  @units[index].cell = grid.cell_at(at)
}

// Gives a unit a new state. Each caller has to prove that it keeps the forms in order.
pub fn Ledger.change(edit self, index: Size, state: State) {
  proved require index < @units.size
  proved require Unit { ..@units[index], state }.follows(@units[index])

  // Rule: A meal belongs to its fish.
  // Only a flake can be swallowed, so no meal passes from one fish to another.
  proved require state is not :swallowed(_) or @units[index].state == :flake
  claim state is :swallowed(_) or @feeds_no_fish_since(old self)
  claim @keeps_all_of(old self)
  claim every i, unit in old @units {
    identical(@units[i], if i == index { Unit { ..unit, state, age: 0 } } else { unit })
  }

  claim every plant: Size {
    every rank: Size {
      @leaves_at(plant, rank)
        == (old self).leaves_at(plant, rank)
          + (if state == :leaf(plant, rank) { 1 } else { 0 })
          - (if old @units[index].state == :leaf(plant, rank) { 1 } else { 0 })
    }
  }

  @units[index].state = state
  @units[index].age = 0
}

fn is_drained(unit: Unit, level: F32) -> Bool { unit.is_dissolved() and unit.at.y < level }

// Takes out the water above `level`, with all that's dissolved in it.
pub fn Ledger.drain(edit self, level: F32) {
  claim identical(@units, (old @units).filter(unit => not is_drained(unit, level)))
  claim @fed == old @fed and @pruned == old @pruned

  // A water change never takes food or leaves.
  claim every unit in old @units {
    unit.is_dissolved() or any kept in @units { kept.id == unit.id }
  }

  before = @units.size
  @units.retain(unit => not is_drained(unit, level))
  @drained += before - @units.size
}

fn is_pruned(unit: Unit, plant: Size, keep: Size) -> Bool {
  unit.state is :leaf(holder, rank) and holder == plant and rank >= keep
}

// Cuts a plant back to its lowest `keep` units.
pub fn Ledger.prune(edit self, plant: Size, keep: Size) {
  claim identical(@units, (old @units).filter(unit => not is_pruned(unit, plant, keep)))
  claim @fed == old @fed and @drained == old @drained

  // Pruning never takes anything but leaves.
  claim loses_only_leaves(old self, self)
  claim every holder: Size {
    every rank: Size {
      @leaves_at(holder, rank)
        == if holder == plant and rank >= keep { 0 } else { (old self).leaves_at(holder, rank) }
    }
  }

  before = @units.size
  @units.retain(unit => not is_pruned(unit, plant, keep))
  @pruned += before - @units.size
}

// The unit with this id, unless it has left the tank.
pub fn Ledger.find(self, id: Size) -> Unit? {
  claim every unit in @units { unit.id != id or identical(result, some(unit)) }
  claim if result is some(unit) {
    unit.id == id and any kept in @units { kept.id == id }
  }

  found = try @units.get(@units.partition_point(unit => unit.id < id))
  if found.id == id { found } else { none }
}
