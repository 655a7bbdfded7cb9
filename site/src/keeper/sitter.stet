// Someone who looks after the tank, so that it stays lively for a person who only watches.
import shading { random }
import ../rules/tally { Tally }
import ../tank/garden
import ../tank/tank { Tank }
import ./reading { high_nitrate, high_poison }

// The seconds between one turn at each job and the next.
const feeding_gap = 16
const pruning_gap = 7
const water_gap = 45

// A dead fish is left for this many seconds, so that the keeper sees it.
const netting_delay = 10

// `clock` counts the seconds that it has been at work, and `next_meal` is a time on that clock.
pub type Sitter {
  pub is_on_duty: Bool,
  pub readonly clock: Size = 0,
  pub readonly next_meal: Size = 1,
}
  claim @next_meal <= @clock + 16

pub fn Sitter.new(is_on_duty: Bool) -> Sitter { Sitter { is_on_duty } }

// The sitter doesn't feed on top of the keeper's own meal.
pub fn Sitter.skip_meal(edit self) { @next_meal = @clock + feeding_gap }

// Does one second's work.
pub fn Sitter.tend(edit self, edit tank: Tank, tally: Tally, is_keeper_feeding: Bool) {
  claim tank.continues(old tank) and tank.steps == old tank.steps
  claim @is_on_duty == old @is_on_duty
  claim @is_on_duty or identical(tank, old tank)

  // The sitter never pulls up a plant.
  claim tank.layout.garden.has_plants_of(old tank.layout.garden)

  // The sitter never harms the sponge's bacteria.
  claim tank.biofilm.has_sponge_of(old tank.biofilm)

  // A meal is 7 flakes for every 3 living fish, rounded up, or 5 for none, as far as there's room.
  spec living = old tank.school.members.count(fish => fish.is_living())
  spec flakes = if living == 0 { 5 } else { (7 * living + 2) / 3 }
  claim tank.ledger.fed == old tank.ledger.fed
    or tank.ledger.fed
      == old tank.ledger.fed + 24 * min(flakes, (14_000 - old tank.ledger.units.size) / 24)

  // The sitter nets just the fish that have been dead for ten seconds, and adds none.
  claim tank.school.has_stock_of(old tank.school)
  claim if @is_on_duty {
    identical(
      tank.school.members,
      (old tank.school.members).filter(
        fish => fish.is_living() or fish.health.dead_steps < 10 * 30
      ),
    )
  }

  // The sitter never feeds while a fish gasps.
  spec is_any_gasping = any fish in old tank.school.members { fish.is_gasping() }
  claim if is_any_gasping { tank.ledger.fed == old tank.ledger.fed }

  // Otherwise a meal is given just when it's due, unless the keeper is feeding, the water is foul
  // or the tank is full. One that's skipped isn't made up.
  spec is_due = old @is_on_duty and old @clock + 1 >= old @next_meal
  claim (tank.ledger.fed > old tank.ledger.fed)
    == (is_due
      and not is_any_gasping
      and not is_keeper_feeding
      and tally.of(:ammonia) + tally.of(:nitrite) < 2850
      and old tank.ledger.has_room_for_flake())
  claim @clock == old @clock + if @is_on_duty { 1 } else { 0 }
  claim @next_meal == if is_due { @clock + 16 } else { old @next_meal }

  if not @is_on_duty { return }
  @clock += 1
  if @clock >= @next_meal {
    @skip_meal()
    is_safe =
      tally.of(:ammonia) + tally.of(:nitrite) < high_poison * 3 and tank.school.gasping() == 0
    if is_safe and not is_keeper_feeding {
      tank.sprinkle(14 + random(@clock) * 38, meal_for(tank.school.living()), 6)
    }
  }

  tank.net_dead(netting_delay)
  if @clock % pruning_gap == 0 { prune_one(edit tank, random(@clock)) }
  if @clock % water_gap == 0 and tally.of(:nitrate) > high_nitrate { tank.change_water() }
}

// How many flakes this many living fish get. A tank that has none still has bacteria to feed.
fn meal_for(fish: Size) -> Size {
  if fish == 0 { 5 } else { (fish * 7).ceil_div(3) }
}

// A cut at the root, which is joint 0, would pull the plant up.
type Joint = Size where it >= 1

// Once several plants have stopped growing, this cuts one of them back by half.
fn prune_one(edit tank: Tank, choice: F32) {
  claim tank.continues(old tank) and tank.steps == old tank.steps
  claim tank.layout.garden.has_plants_of(old tank.layout.garden)
    and tank.ledger.fed == old tank.ledger.fed
  claim identical(tank.school, old tank.school) and tank.biofilm.has_sponge_of(old tank.biofilm)

  var grown = List<(garden.Plot, Joint)>()
  for plot in 0..garden.plot_count {
    stem = tank.layout.garden.plots[plot] else continue
    if not stem.is_growing() {
      grown.push((plot, (stem.height() / 2).to_int_clamped(1, 99)))
    }
  }

  if grown.size * 3 <= tank.layout.garden.plots.count(plot => plot is not none) { return }
  (plot, joint) = grown[(choice * F32(grown.size)).to_int_clamped(0, grown.size - 1)]
  tank.cut(plot, joint)
}
