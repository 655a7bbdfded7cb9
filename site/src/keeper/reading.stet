// What the keeper's test kit says of the tank.
import ../rules/patch { Kind }
import ../rules/tally { Tally }
import ../rules/unit { Form }
import ../tank/tank { Tank }

// Above these many units, the water is getting bad for the fish.
pub const high_poison = 950
pub const high_nitrate = 2200

// As a rule of thumb, a tank needs this many of each kind of bacteria.
pub const enough_bacteria = 5000

pub table Verdict | advice: Str {
  changing_water  | "Changing the water. Whatever is dissolved in it goes too."
  full            | "The tank can't take any more food. Change the water, or prune."
  unfed           | "There's no nitrogen here yet. Add gravel and plants, and then some food."
  pump_off        | "The pump is off, so little food or oxygen reaches the sponge."
  ammonia_wave    | "Ammonia is high. There's more waste than the bacteria can eat."
  nitrite_wave    | "Nitrite is high. The bacteria that eat it are the slower to catch up."
  much_nitrate    | "Nitrate is building up. Change the water, or prune so the plants can grow."
  few_bacteria    | "There are too few bacteria. Feed lightly while they grow."
  gathered_waste  | "Waste has gathered in one place. Stir it, or change the water."
  ready_for_fish  | "The tank is ready for fish. Add a few at a time."
  hungry_fish     | "The fish are hungry. Give them a pinch."
  healthy         | "The bacteria are keeping up."
}

pub type Reading {
  pub readonly tally: Tally,
  pub readonly fed: Size,
  pub readonly drained: Size,
  pub readonly pruned: Size,
  pub readonly ammonia_eaters: Int,
  pub readonly nitrite_eaters: Int,
  pub readonly living: Size,
  pub readonly weak: Size,
  pub readonly hungry: Size,
  pub readonly died: Size,
  pub readonly gasping: Size,
  pub readonly has_room_for_fish: Bool,
  pub readonly verdict: Verdict,
}
  // The figures always add up.
  claim @tally.total() + @drained + @pruned == @fed
  // The keeper is never reassured while a fish gasps.
  claim if @verdict is :ready_for_fish | :hungry_fish | :healthy { @gasping == 0 }

pub fn Reading.new(tank: Tank) -> Reading {
  claim result.fed == tank.ledger.fed
  claim result.drained == tank.ledger.drained and result.pruned == tank.ledger.pruned
  claim result.gasping == tank.school.members.count(member => member.is_gasping())
  claim result.living == tank.school.members.count(fish => fish.health.points > 0)
  claim result.weak == tank.school.members.count(fish => fish.health.is_weak())
  claim result.hungry == tank.school.members.count(fish => fish.health.is_hungry())
  claim result.died == tank.school.died
  claim result.has_room_for_fish == (tank.school.members.size < 18)
  claim result.ammonia_eaters
    == tank.biofilm.patches.sum(colony => colony.population(:ammonia_eaters))
  claim result.nitrite_eaters
    == tank.biofilm.patches.sum(colony => colony.population(:nitrite_eaters))
  claim every form: Form {
    result.tally.of(form) == tank.ledger.units.count(unit => unit.form() == form)
  }

  // The keeper is never reassured while either kind of bacteria is scarce, nor given a false alarm.
  claim if result.verdict is :gathered_waste | :ready_for_fish | :hungry_fish | :healthy {
    has_enough_bacteria(tank)
  }

  claim if result.verdict == :few_bacteria { not has_enough_bacteria(tank) }
  claim if result.verdict == :gathered_waste { result.gasping > 0 }

  // Where all is well, the line goes by whether any fish is living, and whether any is hungry.
  spec is_stocked = any fish in tank.school.members { fish.is_living() }
  spec is_any_hungry = any fish in tank.school.members { fish.health.is_hungry() }
  claim if result.verdict == :ready_for_fish { not is_stocked }
  claim if result.verdict == :hungry_fish { is_stocked and is_any_hungry }
  claim if result.verdict == :healthy { is_stocked and not is_any_hungry }

  // One of those five lines is shown just when there's nothing else to say.
  claim (result.verdict is :few_bacteria | :gathered_waste | :ready_for_fish | :hungry_fish
      | :healthy)
    == is_otherwise_well(tank, result.tally)

  // The keeper is never told of a wave that isn't there, nor that a tank with nitrogen has none.
  claim if result.verdict == :ammonia_wave {
    result.tally.of(:ammonia) >= max(result.tally.of(:nitrite), 1)
  }

  claim if result.verdict == :unfed { tank.ledger.units.is_empty() }

  // Each of the other lines is shown just when it's the first that applies.
  claim if first_warning(tank, result.tally) is some(line) { result.verdict == line }

  tally = Tally(tank.ledger.units)
  Reading {
    tally,
    fed: tank.ledger.fed,
    drained: tank.ledger.drained,
    pruned: tank.ledger.pruned,
    ammonia_eaters: tank.biofilm.population(:ammonia_eaters),
    nitrite_eaters: tank.biofilm.population(:nitrite_eaters),
    living: tank.school.living(),
    weak: tank.school.weak(),
    hungry: tank.school.hungry(),
    died: tank.school.died,
    gasping: tank.school.gasping(),
    has_room_for_fish: tank.school.has_room(),
    verdict: verdict_on(tank, tally),
  }
}

spec fn has_enough_bacteria(tank: Tank) -> Bool {
  every kind: Kind {
    tank.biofilm.patches.sum(colony => colony.population(kind)) >= 5000
  }
}

spec fn is_otherwise_well(tank: Tank, tally: Tally) -> Bool {
  tank.siphon.phase == :idle
    and tank.layout.filter.is_running
    and tank.ledger.fed > 0
    and tank.ledger.has_room_for_flake()
    and max(tally.of(:ammonia), tally.of(:nitrite)) <= 950
    and tally.of(:nitrate) <= 2200
}

// The first seven rows of README.md's table.
spec fn first_warning(tank: Tank, tally: Tally) -> Verdict? {
  if tank.siphon.phase is :draining | :filling { return :changing_water }
  if tank.ledger.units.size + 24 > 14_000 { return :full }
  if tank.ledger.fed == 0 { return :unfed }
  if not tank.layout.filter.is_running { return :pump_off }
  if tally.of(:nitrite) > max(tally.of(:ammonia), 950) { return :nitrite_wave }
  if tally.of(:ammonia) > 950 { return :ammonia_wave }
  if tally.of(:nitrate) > 2200 { :much_nitrate } else { none }
}

fn verdict_on(tank: Tank, tally: Tally) -> Verdict {
  (ammonia, nitrite) = (tally.of(:ammonia), tally.of(:nitrite))
  if tank.siphon.phase != :idle { return :changing_water }
  if not tank.ledger.has_room_for_flake() { return :full }
  if tank.ledger.fed == 0 { return :unfed }
  if not tank.layout.filter.is_running { return :pump_off }
  if nitrite > high_poison and nitrite > ammonia { return :nitrite_wave }
  if ammonia > high_poison { return :ammonia_wave }
  if tally.of(:nitrate) > high_nitrate { return :much_nitrate }
  if Kind.all.any(kind => tank.biofilm.population(kind) < enough_bacteria) { return :few_bacteria }
  if tank.school.gasping() > 0 { return :gathered_waste }
  if tank.school.living() == 0 { return :ready_for_fish }
  if tank.school.hungry() > 0 { :hungry_fish } else { :healthy }
}
