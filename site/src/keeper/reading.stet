// What the keeper's test kit says of the tank.
import ../rules/patch { Kind }
import ../rules/stated
import ../rules/tally { Tally }
import ../rules/unit { Form }
import ../tank/tank { Tank }

// Above these many units, the water is getting bad for the fish.
pub const high_poison = 950
pub const high_nitrate = 2200

// As a rule of thumb, a tank needs this many of each kind of bacteria.
pub const enough_bacteria = 5000

// The rows are in README.md's order. test/layout.mjs reads them out of this file by a regular
// expression, and counts them, so keep each on one line, and change that script if you add one.
pub table Verdict | advice: Str {
  changing_water  | "Changing the water. Whatever is dissolved in it goes too."
  full            | "The tank can't take any more food. Change the water, or prune."
  unfed           | "There's no nitrogen here yet. Add gravel and plants, and then some food."
  pump_off        | "The pump is off, so little food or oxygen reaches the sponge."
  nitrite_wave    | "Nitrite is high. The bacteria that eat it are the slower to catch up."
  ammonia_wave    | "Ammonia is high. There's more waste than the bacteria can eat."
  much_nitrate    | "Nitrate is building up. Change the water, or prune so the plants can grow."
  few_bacteria    | "There are too few bacteria. Feed lightly while they grow."
  gathered_waste  | "Waste has gathered in one place. Stir it, or change the water."
  ready_for_fish  | "The tank is ready for fish. Add a few at a time."
  hungry_fish     | "The fish are hungry. Give them a pinch."
  healthy         | "The bacteria are keeping up."
}

pub type Reading {
  pub readonly tally: Tally,
  pub readonly fed: Size,
  pub readonly drained: Size,
  pub readonly pruned: Size,
  pub readonly ammonia_eaters: Int,
  pub readonly nitrite_eaters: Int,
  pub readonly living: Size,
  pub readonly weak: Size,
  pub readonly hungry: Size,
  pub readonly died: Size,
  pub readonly gasping: Size,
  pub readonly has_room_for_fish: Bool,
  pub readonly verdict: Verdict,
}
  // The figures always add up.
  claim @tally.total() + @drained + @pruned == @fed
  // Rule: Reassurance has to be earned. This is the half about gasping.
  claim if @verdict is :ready_for_fish | :hungry_fish | :healthy { @gasping == 0 }

pub fn Reading.new(tank: Tank) -> Reading {
  // Rule: The figures are the tank's own.
  claim result.fed == tank.ledger.fed
  claim result.drained == tank.ledger.drained and result.pruned == tank.ledger.pruned
  claim result.gasping == tank.school.members.count(member => member.is_gasping())
  claim result.living == tank.school.members.count(fish => fish.health.points > 0)
  claim result.weak == tank.school.members.count(fish => fish.health.is_weak())
  claim result.hungry == tank.school.members.count(fish => fish.health.is_hungry())
  claim result.died == tank.school.died
  claim result.has_room_for_fish == (tank.school.members.size < stated.most_fish)
  claim result.ammonia_eaters
    == tank.biofilm.patches.sum(colony => colony.population(:ammonia_eaters))
  claim result.nitrite_eaters
    == tank.biofilm.patches.sum(colony => colony.population(:nitrite_eaters))
  claim every form: Form {
    result.tally.of(form) == tank.ledger.units.count(unit => unit.form() == form)
  }

  // Rule: The advice follows its table.
  claim result.verdict == first_row_that_applies(tank, result.tally)

  // Rule: Reassurance has to be earned. This has to hold however the table is changed.
  claim if result.verdict is :gathered_waste | :ready_for_fish | :hungry_fish | :healthy {
    has_enough_bacteria(tank)
  }

  tally = Tally(tank.ledger.units)
  Reading {
    tally,
    fed: tank.ledger.fed,
    drained: tank.ledger.drained,
    pruned: tank.ledger.pruned,
    ammonia_eaters: tank.biofilm.population(:ammonia_eaters),
    nitrite_eaters: tank.biofilm.population(:nitrite_eaters),
    living: tank.school.living(),
    weak: tank.school.weak(),
    hungry: tank.school.hungry(),
    died: tank.school.died,
    gasping: tank.school.gasping(),
    has_room_for_fish: tank.school.has_room(),
    verdict: verdict_on(tank, tally),
  }
}

spec fn has_enough_bacteria(tank: Tank) -> Bool {
  every kind: Kind {
    tank.biofilm.patches.sum(colony => colony.population(kind)) >= stated.enough_bacteria
  }
}

// README.md's table. It restates `verdict_on` on purpose, so keep the two apart.
spec fn first_row_that_applies(tank: Tank, tally: Tally) -> Verdict {
  if tank.siphon.phase is :draining | :filling { return :changing_water }
  if tank.ledger.units.size + stated.units_per_flake > stated.most_units { return :full }
  if tank.ledger.fed == 0 { return :unfed }
  if not tank.layout.filter.is_running { return :pump_off }
  if tally.of(:nitrite) > max(tally.of(:ammonia), stated.high_poison) { return :nitrite_wave }
  if tally.of(:ammonia) > stated.high_poison { return :ammonia_wave }
  if tally.of(:nitrate) > stated.high_nitrate { return :much_nitrate }
  if not has_enough_bacteria(tank) { return :few_bacteria }
  if tank.school.members.any(fish => fish.is_gasping()) { return :gathered_waste }
  if not tank.school.members.any(fish => fish.is_living()) { return :ready_for_fish }
  if tank.school.members.any(fish => fish.health.is_hungry()) { return :hungry_fish }
  :healthy
}

fn verdict_on(tank: Tank, tally: Tally) -> Verdict {
  (ammonia, nitrite) = (tally.of(:ammonia), tally.of(:nitrite))
  if tank.siphon.phase != :idle { return :changing_water }
  if not tank.ledger.has_room_for_flake() { return :full }
  if tank.ledger.fed == 0 { return :unfed }
  if not tank.layout.filter.is_running { return :pump_off }
  if nitrite > high_poison and nitrite > ammonia { return :nitrite_wave }
  if ammonia > high_poison { return :ammonia_wave }
  if tally.of(:nitrate) > high_nitrate { return :much_nitrate }
  if Kind.all.any(kind => tank.biofilm.population(kind) < enough_bacteria) { return :few_bacteria }
  if tank.school.gasping() > 0 { return :gathered_waste }
  if tank.school.living() == 0 { return :ready_for_fish }
  if tank.school.hungry() > 0 { :hungry_fish } else { :healthy }
}
