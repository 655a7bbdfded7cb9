// The tank and whoever looks after it. The page gives it orders and time, and then draws it.
import shading { Vec2 }
import ./keeper/follower { Follower }
import ./keeper/hand { Hand, Outcome, Tool }
import ./keeper/order { Order }
import ./keeper/pausing { Deed }
import ./keeper/settings { Settings }
import ./keeper/sitter { Sitter }
import ./rules/biofilm { Biofilm }
import ./rules/stated
import ./rules/tally { Tally }
import ./tank/clock { step_seconds, steps_per_second }
import ./tank/established
import ./tank/layout { Layout }
import ./tank/tank { Tank }

part order_rules

const history_seconds = 180

// How many flakes come out when the lid falls off the tub.
const flakes_per_spill = 170

// `history` has a tally for each of the last few minutes' seconds. `unspent` is time that has
// passed, but doesn't yet make up a whole step.
pub type World {
  pub readonly tank: Tank,
  pub readonly hand: Hand = Hand(),
  pub readonly history: List<Tally> = [],
  pub readonly sitter: Sitter,
  pub readonly follower: Follower? = none,
  unspent: F32 = 0,
}
  // Rule: The count goes on. `obey` has the one exception, for an empty tank.
  claim every method except [obey] { @tank.continues(old @tank) }
  // Rule: Only you stock the tank.
  claim every method except [obey, press] { @tank.school.has_stock_of(old @tank.school) }
  // The sitter comes and goes only by an order.
  claim every method except [obey] { @sitter.is_on_duty == old @sitter.is_on_duty }
  // Rule: Your feeding puts off the sitter. Its next meal is never brought forward.
  claim every method except [obey] { @sitter.next_meal >= old @sitter.next_meal }
  // Rule: Your choice keeps the ring.
  // The sitter never takes the ring from a unit that the keeper chose, until that unit is in a leaf
  // or has left the tank.
  claim every method except [obey, press] { @keeps_choice_of(old self) }
  claim if @follower is some(followed) { followed.is_true_of(@tank) }

spec fn World.keeps_choice_of(self, before: World) -> Bool {
  if before.follower is some(earlier)
      and earlier.is_chosen
      and follower.is_on_its_way(earlier.latest.id, @tank) {
    @follower is some(followed) and followed.continues(earlier)
  }
}

spec fn World.is_left_alone(self) -> Bool {
  not @sitter.is_on_duty and not @hand.is_pressed and @tank.siphon.phase != :draining
}

spec fn World.has_same_count_as(self, before: World) -> Bool {
  @tank.ledger.fed == before.tank.ledger.fed
    and @tank.ledger.units.size == before.tank.ledger.units.size
}

pub fn World.established() -> World {
  World { tank: established.tank(), sitter: Sitter(is_on_duty: true) }
}

fn World.empty(chosen: Settings) -> World {
  var bare = Tank(Layout.bare(), fish: 0)
  bare.run_pump(chosen.is_pump_on)
  World { tank: bare, hand: Hand(chosen.tool), sitter: Sitter(is_on_duty: chosen.has_sitter) }
}

fn World.settings(self) -> Settings {
  Settings {
    tool: @hand.tool,
    is_pump_on: @tank.layout.filter.is_running,
    has_sitter: @sitter.is_on_duty,
  }
}

// Returns what came of a press. Any other order gives `:other`.
pub fn World.obey(edit self, order: Order) -> ignorable Outcome {
  claim (result == :caught_fish) == (order is :press(_) and lost_a_fish(old self, self))

  // The page works out the settings ahead of the world, and the two never differ.
  claim @settings() == (old self).settings().after(order)

  // order_rules.stet spells out each of these rules.
  spec is_same_tank = order != :start_empty
  claim if not is_same_tank { empty_tank_starts_afresh(self) }
  claim if is_same_tank { the_count_goes_on(old self, self) }
  claim if is_same_tank { each_tool_keeps_to_its_job(order, old self, self) }
  claim if is_same_tank { only_you_stock_the_tank(order, old self, self) }
  claim if is_same_tank { your_feeding_puts_off_the_sitter(order, old self, self) }
  claim if is_same_tank { what_you_ring_is_chosen(order, old self, self) }
  claim fish_come_and_go_without_nitrogen(order, old self, self)
  claim what_leaves_it_paused_leaves_it_alone(order, old self, self)

  // Rule: Only you swap the sponge.
  claim if order == :swap_sponge {
    @tank.is_swapped_from(old @tank)
  } else {
    Biofilm.swap_sponge never called
  }

  match order {
    :pick_up(tool) => @hand.pick_up(tool)
    :press(at) => return @press(at)
    :move_to(at) => @hand.move_to(at, edit @tank)
    :release => @hand.release()
    :leave => @hand.leave()
    :add_fish => @tank.add_fish()
    :overfeed => @tank.sprinkle(34, flakes_per_spill, 28)
    :scrub_everything => @tank.scrub_everything()
    :swap_sponge => @tank.swap_sponge()
    :change_water => @tank.change_water()
    :run_pump(is_running) => @tank.run_pump(is_running)
    :hire_sitter(is_on_duty) => @sitter.is_on_duty = is_on_duty
    :start_empty => self = World.empty(@settings().after(order))
  }

  :other
}

// Presses the tool in hand. Follow rings the unit that's there, and Feed rings one of its pinch.
fn World.press(edit self, at: Vec2) -> Outcome {
  claim @tank.steps == old @tank.steps

  outcome = @hand.press(at, edit @tank)
  @spread_news(outcome)
  if @hand.tool == :follow { @follower = follower.nearest_to(at, @tank, @lag()) }
  if outcome == :fed { @follower = follower.newest(@tank, is_chosen: true) }
  outcome
}

// Tells the sitter and the ring what the hand has just done.
fn World.spread_news(edit self, outcome: Outcome) {
  match outcome {
    // The sitter doesn't feed on top of the keeper's own food.
    :fed => @sitter.put_off_meal()
    // What a netted fish drops may rot or be swallowed again in the very next step.
    :caught_fish => if edit @follower is some(followed) { followed.watch(@tank) }
    :other => ()
  }
}

// Lets this many seconds pass, in which the tank runs at `speed` times its usual rate. Steps are
// all the same length, however long a frame takes. A speed of 0 stops the hand's work too.
pub fn World.advance(edit self, seconds: F32, speed: F32) {
  // Rule: A paused tank stands still.
  claim if speed == 0 { identical(self, old self) }

  // Rule: Units leave only by pruning or a water change.
  // No nitrogen comes or goes while nobody tends the tank.
  claim if (old self).is_left_alone() { @has_same_count_as(old self) }

  // Rule: Your feeding puts off the sitter. That goes for each flake that's sprinkled.
  claim if old @hand.is_pressed
      and old @hand.tool == :feed
      and @tank.ledger.fed > old @tank.ledger.fed {
    @sitter.next_meal >= old @sitter.clock + stated.seconds_between_meals
  }

  // Rule: Only you swap the sponge.
  claim Biofilm.swap_sponge never called

  if speed == 0 { return }
  outcome = @hand.work(seconds, edit @tank)
  @spread_news(outcome)
  @unspent += seconds * speed
  while @unspent >= step_seconds {
    invariant if (old self).is_left_alone() { @is_left_alone() and @has_same_count_as(old self) }

    @step()
    @unspent -= step_seconds
  }
}

fn World.step(edit self) {
  claim @tank.steps == old @tank.steps + 1
  claim if (old self).is_left_alone() { @is_left_alone() and @has_same_count_as(old self) }

  // Rule: The sitter feeds just when it's due and safe.
  // No food is added in a step that begins with a fish gasping.
  claim if old @tank.school.gasping() > 0 { @tank.ledger.fed == old @tank.ledger.fed }

  // Nor while Feed is held, nor before the sitter's meal is due.
  claim if (old @hand.is_pressed and old @hand.tool == :feed)
      or old @sitter.clock + 1 < old @sitter.next_meal {
    @tank.ledger.fed == old @tank.ledger.fed
  }

  if @tank.steps % steps_per_second == 0 { @do_rounds() }
  @tank.step()
  prove if @follower is some(followed) { followed.is_true_of(@tank) }
  if edit @follower is some(followed) { followed.watch(@tank) }
}

// This is done once a second. When one unit's story is over, the sitter's next meal starts another.
fn World.do_rounds(edit self) {
  tally = Tally(@tank.ledger.units)
  if @history.size > history_seconds { _ = @history.remove(0) }
  @history.push(tally)
  has_fed = @sitter.tend(edit @tank, tally, @hand.is_sprinkling())
  if has_fed and @follower?.is_finished(@tank) != false { @follower = follower.newest(@tank) }
}

// Drawing things this many seconds behind the last step makes them move smoothly between steps.
pub fn World.lag(self) -> F32 { step_seconds - @unspent }
