// All of the tank's bacteria. Other modules can change a Biofilm only through these methods.
import ./dice { Dice }
import ./grid { Cell, cell_count }
import ./ledger { Ledger }
import ./patch { Kind, Oxygen, Patch, Surface, saturated }
import ./unit { State, Unit }

// Each cell has a patch. The sponge has patches of its own after those, so that its bacteria go
// with it when the filter is moved.
pub const sponge_patches = 84
pub const patch_count = cell_count + sponge_patches
pub type PatchId = Int where 0 <= it < patch_count

// The patch that the water in each cell touches.
pub type Contacts = [PatchId; cell_count]

pub type Biofilm { pub readonly patches: [Patch; patch_count] }
  claim every id in cell_count..patch_count { @patches[id].surface == :sponge }
  claim every method except [resurface] {
    every id: PatchId { @patches[id].surface == old @patches[id].surface }
  }
  // Bacteria multiply in no other way.
  claim every method except [nitrify] { has_not_grown(old self, self) }

pub spec fn has_not_grown(before: Biofilm, after: Biofilm) -> Bool {
  every id: PatchId { after.patches[id].has_not_grown_since(before.patches[id]) }
}

pub spec fn Biofilm.is_bare(self) -> Bool {
  every colony in @patches {
    every kind: Kind { colony.population(kind) == 0 }
  }
}

pub spec fn Biofilm.has_sponge_of(self, before: Biofilm) -> Bool {
  every id in cell_count..patch_count { identical(@patches[id], before.patches[id]) }
}

// The sponge has no bacteria, and every colony on the gravel, glass and plants is just as it was.
pub spec fn Biofilm.has_new_sponge_since(self, before: Biofilm) -> Bool {
  every id: PatchId {
    if id < cell_count {
      identical(@patches[id], before.patches[id])
    } else {
      every kind: Kind { @patches[id].population(kind) == 0 }
    }
  }
}

// A tank's surfaces, each `percent` covered with bacteria, and its sponge.
pub fn Biofilm.new(surfaces: [Surface; cell_count], percent: u8, sponge_percent: u8) -> Biofilm {
  claim every cell: Cell { result.patches[cell].surface == surfaces[cell] }
  claim if percent == 0 and sponge_percent == 0 { result.is_bare() }

  var patches = [Patch(:sponge, sponge_percent); patch_count]
  for cell in 0..cell_count { patches[cell] = Patch(surfaces[cell], percent) }
  Biofilm { patches }
}

// How many of one kind there are in the whole tank, sponge included.
pub fn Biofilm.population(self, kind: Kind) -> Int {
  @patches.sum(colony => colony.population(kind))
}

pub fn Biofilm.resurface(edit self, surfaces: [Surface; cell_count]) {
  claim every cell: Cell { @patches[cell].surface == surfaces[cell] }
  claim @has_sponge_of(old self)

  for cell in 0..cell_count { @patches[cell].resurface(surfaces[cell]) }
}

pub fn Biofilm.scrub(edit self, id: PatchId) {
  claim every kind: Kind { @patches[id].population(kind) == 0 }

  @patches[id].thin(100)
}

pub fn Biofilm.swap_sponge(edit self) {
  claim @has_new_sponge_since(old self)

  for id in cell_count..patch_count { @patches[id] = Patch(:sponge) }
}

// Kills this share of the bacteria everywhere.
pub fn Biofilm.thin(edit self, percent: u8) {
  claim if percent >= 100 { @is_bare() }

  for id in 0..patch_count { @patches[id].thin(percent) }
}

// The kind that eats a unit in this state, and the state that it leaves it in.
table eater_of(state: State) -> (Kind, State)? {
  :ammonia => (:ammonia_eaters, :nitrite)
  :nitrite => (:nitrite_eaters, :nitrate)
  else     => none
}

// Gives the bacteria a chance to eat each unit of ammonia or nitrite that touches them.
pub fn Biofilm.nitrify(
  edit self,
  edit ledger: Ledger,
  edit oxygen: [Oxygen; cell_count],
  contacts: Contacts,
  edit dice: Dice,
) {
  spec start = Conditions {
    patches: old @patches,
    units: old ledger.units,
    oxygen: old oxygen,
    contacts,
  }

  claim ledger.keeps_all_of(old ledger) and ledger.keeps_leaves_of(old ledger)
  claim ledger.feeds_no_fish_since(old ledger)
  claim start.accounts_for_growth(@patches, ledger.units)
  claim start.accounts_for_changes(ledger.units)

  for index in 0..ledger.units.size {
    // A unit is offered once, and oxygen only falls, so what a meal finds was there at the start.
    invariant every i in index..ledger.units.size { identical(ledger.units[i], start.units[i]) }
    invariant every cell: Cell { oxygen[cell] <= start.oxygen[cell] }

    (kind, waste) = eater_of(ledger.units[index].state) else continue
    cell = ledger.units[index].cell
    if @patches[contacts[cell]].offer_meal(kind, edit oxygen[cell], dice.below(kind.odds)) {
      ledger.change(index, waste)
    }
  }
}

// The tank as it was before the bacteria ate.
pub spec data Conditions {
  patches: [Patch; patch_count],
  units: List<Unit>,
  oxygen: [Oxygen; cell_count],
  contacts: Contacts,
}

spec fn Conditions.has_surface_and_oxygen(self, cell: Cell) -> Bool {
  @patches[@contacts[cell]].surface != :open_water and @oxygen[cell] * 5 >= saturated
}

// Wherever bacteria have multiplied since, they had a surface, oxygen and their own food.
pub spec fn Conditions.allow_growth(self, patches: [Patch; patch_count]) -> Bool {
  every id: PatchId {
    every kind: Kind {
      if patches[id].population(kind) > @patches[id].population(kind) {
        any unit in @units {
          @contacts[unit.cell] == id
            and @has_surface_and_oxygen(unit.cell)
            and unit.form() == kind.food
        }
      }
    }
  }
}

// Wherever bacteria multiplied, they had a surface and oxygen, and ate a unit of their own food.
spec fn Conditions.accounts_for_growth(self, patches: [Patch; patch_count], units: [Unit]) -> Bool {
  every id: PatchId {
    every kind: Kind {
      if patches[id].population(kind) > @patches[id].population(kind) {
        any i, unit in @units {
          @contacts[unit.cell] == id
            and @has_surface_and_oxygen(unit.cell)
            and unit.form() == kind.food
            and units[i].form() == kind.waste
        }
      }
    }
  }
}

// Only ammonia and nitrite changed their form, and none did in open water or without oxygen.
spec fn Conditions.accounts_for_changes(self, units: [Unit]) -> Bool {
  every i, unit in @units {
    units[i].form() == unit.form()
      or (unit.form() is :ammonia | :nitrite and @has_surface_and_oxygen(unit.cell))
  }
}
