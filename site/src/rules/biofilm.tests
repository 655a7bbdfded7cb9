import shading { vec2 }
import ./ledger { hurry_to }

// How many bacteria there are that eat each form.
pub data Eaters { ammonia: Int, nitrite: Int }

pub fn Eaters.among(colonies: [Patch]) -> Eaters {
  Eaters {
    ammonia: colonies.sum(colony => colony.population(:ammonia_eaters)),
    nitrite: colonies.sum(colony => colony.population(:nitrite_eaters)),
  }
}

pub fn Eaters.are_both_over(self, count: Int) -> Bool { @ammonia > count and @nitrite > count }

// The same surfaces with exactly this many bacteria, shared out by how much room each has.
pub fn restocked(film: Biofilm, ammonia_eaters: Int, nitrite_eaters: Int) -> Biofilm {
  all_room = film.patches.sum(colony => colony.surface.room)
  var patches = film.patches, before = 0
  for edit colony in patches {
    after = before + colony.surface.room
    colony = patch.settled(
      colony.surface,
      ammonia_eaters * after / all_room - ammonia_eaters * before / all_room,
      nitrite_eaters * after / all_room - nitrite_eaters * before / all_room,
    )
    before = after
  }

  Biofilm { patches }
}

// A flake's worth of ammonia in the first cell, and the bacteria and oxygen there.
type Dish { biofilm: Biofilm, ledger: Ledger, oxygen: [Oxygen; cell_count], dice: Dice = Dice() }

fn Dish.new(surface: Surface, percent: u8) -> Dish {
  var ledger = Ledger()
  ledger.add_flake(vec2(0.5, 0.5))
  hurry_to(:ammonia, edit ledger)
  Dish {
    biofilm: Biofilm([surface; cell_count], percent, percent),
    ledger,
    oxygen: [0; cell_count],
  }
}

// Keeps the oxygen at this level for so many steps.
fn Dish.run(edit self, steps: Int, oxygen: Oxygen) {
  for _ in 0..steps {
    @oxygen[0] = oxygen
    @biofilm.nitrify(edit @ledger, edit @oxygen, [0; cell_count], edit @dice)
  }
}

fn Dish.population(self, kind: Kind) -> Int { @biofilm.patches[0].population(kind) }

test "bacteria colonize a bare sponge, and turn all of its ammonia into nitrate" {
  var dish = Dish(:sponge, 0)
  dish.run(3000, saturated)
  expect dish.ledger.units.all(unit => unit.form() == :nitrate)
  expect dish.population(:ammonia_eaters) == 600
  expect dish.population(:nitrite_eaters) == 600
  expect dish.biofilm.patches[1].population(:ammonia_eaters) == 0
}

test "a meal raises one brood, and takes oxygen" {
  var colony = Patch(:sponge), oxygen: Oxygen = 5000
  expect colony.offer_meal(:ammonia_eaters, edit oxygen, 0)
  expect colony.offer_meal(:nitrite_eaters, edit oxygen, 0)
  expect colony.population(:ammonia_eaters) == 32 and colony.population(:nitrite_eaters) == 30
  expect oxygen == 2600
}

test "nothing happens in open water" {
  var dish = Dish(:open_water, 50)
  dish.run(3000, saturated)
  expect dish.ledger.units.all(unit => unit.form() == :ammonia)
  expect dish.population(:ammonia_eaters) == 0
}

test "nothing happens with too little oxygen" {
  var dish = Dish(:sponge, 50)
  dish.run(500, 1999)
  expect dish.ledger.units.all(unit => unit.form() == :ammonia)
  expect dish.population(:ammonia_eaters) == 300

  dish.run(500, 2000)
  expect dish.ledger.units.all(unit => unit.form() == :nitrate)
}

test "gravel holds fewer bacteria than its food would raise" {
  var dish = Dish(:gravel, 50)
  dish.run(3000, saturated)
  expect dish.population(:ammonia_eaters) == 200
}

test "a surface keeps its bacteria until it's replaced" {
  var dish = Dish(:gravel, 50)
  dish.biofilm.resurface([:gravel; cell_count])
  expect dish.population(:nitrite_eaters) == 100

  dish.biofilm.resurface([:leaf; cell_count])
  expect dish.population(:nitrite_eaters) == 0
  expect dish.biofilm.patches[cell_count].population(:nitrite_eaters) == 300
}
