// Someone who looks after the tank, so that it stays lively for a person who only watches.
import shading { random }
import ../rules/stated
import ../rules/tally { Tally }
import ../tank/garden
import ../tank/tank { Tank }
import ./reading { high_nitrate, high_poison }

// The seconds between one turn at each job and the next.
const feeding_gap = 16
const pruning_gap = 7
const water_gap = 45

// A dead fish is left for this many seconds, so that the keeper sees it.
const netting_delay = 10

// `clock` counts the seconds that it has been at work, and `next_meal` is a time on that clock.
pub type Sitter {
  pub is_on_duty: Bool,
  pub readonly clock: Size = 0,
  pub readonly next_meal: Size = 1,
}
  claim @next_meal <= @clock + stated.seconds_between_meals

pub fn Sitter.new(is_on_duty: Bool) -> Sitter { Sitter { is_on_duty } }

// The wait for the next meal starts again from now.
pub fn Sitter.put_off_meal(edit self) { @next_meal = @clock + feeding_gap }

// Does one second's work, and returns whether it gave a meal.
pub fn Sitter.tend(
  edit self,
  edit tank: Tank,
  tally: Tally,
  is_keeper_feeding: Bool,
) -> ignorable Bool {
  claim tank.continues(old tank) and tank.steps == old tank.steps
  claim result == (tank.ledger.fed > old tank.ledger.fed)
  claim @is_on_duty == old @is_on_duty
  claim @clock == old @clock + if @is_on_duty { 1 } else { 0 }

  // Rule: The sitter feeds just when it's due and safe.
  spec is_due = old @is_on_duty and old @clock + 1 >= old @next_meal
  claim (tank.ledger.fed > old tank.ledger.fed)
    == (is_due and not is_keeper_feeding and can_take_a_meal(old tank, tally))
  claim @next_meal == if is_due { @clock + stated.seconds_between_meals } else { old @next_meal }

  // Rule: A meal fits the fish.
  claim tank.ledger.fed == old tank.ledger.fed
    or tank.ledger.fed == old tank.ledger.fed + units_in_a_meal(old tank)

  // Rule: The sitter nets only the dead.
  claim tank.school.has_stock_of(old tank.school)
  claim if @is_on_duty { has_netted_the_dead(old tank, tank) }

  // Rule: The sitter never pulls up a plant.
  claim tank.layout.garden.has_plants_of(old tank.layout.garden)

  // Rule: Only you swap the sponge.
  claim tank.biofilm.has_sponge_of(old tank.biofilm)

  // Rule: A sitter that's off does nothing.
  claim @is_on_duty or identical(tank, old tank)

  if not @is_on_duty { return false }
  @clock += 1
  var has_fed = false
  if @clock >= @next_meal {
    if not is_keeper_feeding { has_fed = feed_if_safe(edit tank, tally, random(@clock)) }
    @next_meal = @clock + feeding_gap
  }

  tank.net_dead(netting_delay)
  if @clock % pruning_gap == 0 { prune_one(edit tank, random(@clock)) }
  if @clock % water_gap == 0 { change_stale_water(edit tank, tally) }
  has_fed
}

spec fn can_take_a_meal(tank: Tank, tally: Tally) -> Bool {
  tally.of(:ammonia) + tally.of(:nitrite) < stated.foul_water
    and tank.ledger.has_room_for_flake()
    and every fish in tank.school.members { not fish.is_gasping() }
}

// README.md's 7 flakes for every 3 living fish, rounded up, or 5 for none. This restates `meal_for`
// on purpose.
spec fn units_in_a_meal(tank: Tank) -> Int {
  living = tank.school.members.count(fish => fish.is_living())
  tank.units_that_fit(if living == 0 { 5 } else { (7 * living + 2) / 3 })
}

spec fn has_netted_the_dead(before: Tank, after: Tank) -> Bool {
  delay = stated.seconds_until_netted * stated.steps_per_second
  identical(
    after.school.members,
    before.school.members.filter(fish => fish.is_living() or fish.health.dead_steps < delay),
  )
}

// ## Its jobs

// `choice` runs from 0.0 to 1.0, and picks the place. Returns whether any food went in.
fn feed_if_safe(edit tank: Tank, tally: Tally, choice: F32) -> Bool {
  poison = tally.of(:ammonia) + tally.of(:nitrite)
  if poison >= high_poison * 3 or tank.school.gasping() > 0 { return false }
  tank.sprinkle(14 + choice * 38, meal_for(tank.school.living()), 6)
}

// How many flakes this many living fish get. A tank that has none still has bacteria to feed.
fn meal_for(fish: Size) -> Size {
  if fish == 0 { 5 } else { (fish * 7).ceil_div(3) }
}

// A cut at the root, which is joint 0, would pull the plant up.
type Joint = Size where it >= 1

// Once several plants have stopped growing, this cuts one of them back by half.
fn prune_one(edit tank: Tank, choice: F32) {
  claim tank.continues(old tank) and tank.steps == old tank.steps
  claim tank.layout.garden.has_plants_of(old tank.layout.garden)
    and tank.ledger.fed == old tank.ledger.fed
  claim identical(tank.school, old tank.school) and tank.biofilm.has_sponge_of(old tank.biofilm)

  var grown = List<(garden.Plot, Joint)>()
  for plot in 0..garden.plot_count {
    stem = tank.layout.garden.plots[plot] else continue
    if not stem.is_growing() {
      grown.push((plot, (stem.height() / 2).to_int_clamped(1, 99)))
    }
  }

  if grown.size * 3 <= tank.layout.garden.plots.count(plot => plot is not none) { return }
  (plot, joint) = grown[(choice * F32(grown.size)).to_int_clamped(0, grown.size - 1)]
  tank.cut(plot, joint)
}

fn change_stale_water(edit tank: Tank, tally: Tally) {
  if tally.of(:nitrate) > high_nitrate { tank.change_water() }
}
