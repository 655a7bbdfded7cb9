// The helpers for any test of a whole world, and then the tests that belong to no one part of it.
// The sitter, the ring, the advice, the fish, the sponge and pausing each have a file in keeper/.
import random
import shading { vec2 }
import ./keeper/reading { Reading, Verdict }
import ./rules/grid
import ./rules/tally { peak }
import ./rules/unit { Form, Unit }
import ./tank/gravel { Gravel }
import ./tank/tank { bacteria_in, bacteria_on, expect_real_surfaces, grow_plants, with_ailing }

// ## Worlds to start from

// This is much quicker to make than the opening tank. It has gravel, grown plants and nitrate.
pub fn small_world() -> World {
  var layout = Layout { ..Layout.bare(), gravel: Gravel.banked() }
  var nitrogen = grow_plants(edit layout, [1, 30, 32, 63], flakes: 6)
  for k in 0..16 {
    established.add_nitrate(edit nitrogen, vec2(F32(k * 4), F32(k * 2)))
  }

  World { tank: Tank(layout, percent: 100, nitrogen: nitrogen), sitter: Sitter(is_on_duty: false) }
}

pub fn emptied(fish: Int) -> World {
  var world = World.established()
  world.obey(:start_empty)
  for _ in 0..fish { world.obey(:add_fish) }
  world
}

pub fn unattended_for(seconds: F32) -> World {
  var world = World.established()
  world.obey(:hire_sitter(false))
  world.advance(seconds, 1)
  world
}

// ## Doing things to a world

pub fn tap(edit world: World, tool: Tool, at: Vec2) {
  for order in [Order.pick_up(tool), :press(at), :release] { world.obey(order) }
}

pub fn tap_unit(edit world: World, unit: Unit) {
  tap(edit world, :follow, follower.drawn_at(unit, world.lag()))
}

pub fn feed_pinch(edit world: World, column: F32 = 30) {
  world.obey(:press(vec2(column, 10)))
  world.obey(:release)
}

pub fn net_every_fish(edit world: World) {
  for fish in copy world.tank.school.members { tap(edit world, :net, fish.at) }
}

// The next three set up what no order can, such as one flake at just one place.
pub fn reach_into(edit world: World) -> edit Tank { world.tank }

pub fn ring_newest(edit world: World) { world.follower = follower.newest(world.tank) }

pub fn make_ail(edit world: World, number: Size, health: Int) {
  world.tank = with_ailing(world.tank, number, health)
}

// ## Letting time pass

pub fn run_step(edit world: World) { world.step() }

// Runs the world, reads it at every step, and lists the verdicts in the order that they come up.
pub fn verdicts_over(edit world: World, seconds: Int) -> List<Verdict> {
  var seen = List<Verdict>()
  for _ in 0..seconds * steps_per_second {
    run_step(edit world)
    verdict = Reading(world.tank).verdict
    if not seen.has(verdict) { seen.push(verdict) }
  }

  seen
}

// Runs up to the step in which the sitter feeds, and returns the world as it was just before that.
pub fn run_through_meal(edit world: World) -> World {
  for _ in 0..120 * steps_per_second {
    before = copy world
    run_step(edit world)
    if world.tank.ledger.fed > before.tank.ledger.fed { return before }
  }

  panic("the sitter has stopped feeding")
}

// ## Reading a world

pub const too_few = "There are too few bacteria. Feed lightly while they grow."
pub const gathered = "Waste has gathered in one place. Stir it, or change the water."
pub const ready = "The tank is ready for fish. Add a few at a time."
pub const keeping_up = "The bacteria are keeping up."

pub fn advice(world: World) -> Text { Reading(world.tank).verdict.advice }

pub fn is_any_gasping(world: World) -> Bool { world.tank.school.gasping() > 0 }

pub fn ringed(world: World) -> Follower { world.follower else panic("nothing has the ring") }

pub fn story(world: World) -> List<Text> { ringed(world).story.map(chapter => chapter.text) }

pub fn without_hand(world: World) -> World { World { ..world, hand: Hand() } }

// The tank has no lid.
fn is_within_glass(at: Vec2) -> Bool { 0 <= at.x <= grid.width and at.y <= grid.depth }

pub fn expect_in_order(tank: Tank) {
  for unit in tank.ledger.units {
    expect unit.cell == grid.cell_at(unit.at) and is_within_glass(unit.at)
    if unit.is_dissolved() { expect unit.at.y >= tank.siphon.level }
    if unit.state is :swallowed(id) {
      expect tank.school.members.any(
        fish => fish.id == id and fish.is_living() and (unit.at - fish.at).length() < 3
      )
    }
  }

  for plot in tank.layout.garden.plots {
    stem = plot else continue
    expect stem.joints[1..].all(is_within_glass)
    expect stem.leaves.all(leaf => is_within_glass(leaf.base + leaf.span))
  }

  // Each plant is exactly as large as the units that it holds.
  for plot, stem in tank.layout.garden.plots {
    ranks = tank.ledger.units.filter_map(unit => match unit.state {
      :leaf(holder, rank) if holder == plot => rank
      else => none
    })

    expect ranks.sorted() == List.filled_by(stem?.units else 0, rank => rank)
  }

  expect_real_surfaces(tank)
  for fish in tank.school.members {
    expect 0 < fish.at.x < grid.width and 0 < fish.at.y < grid.depth
  }

  expect tank.current.velocity_at(vec2(32, 12)).length() < 100
}

// ## The cycle

test "left to the sitter, the tank stays healthy and planted for five minutes" {
  set_time_limit(240s)
  var world = World.established()
  seen = verdicts_over(edit world, 300)
  expect seen.all(verdict => verdict is :healthy | :much_nitrate | :changing_water)
  expect world.tank.ledger.pruned > 1000 and world.tank.ledger.drained > 0
  expect world.tank.layout.garden.plots.count(plot => plot is not none) == 12
  expect world.history.size == 181 and world.history.all(tally => tally.of(:leaf) > 1500)
}

test "overfeeding or scrubbing sends a wave of ammonia through the tank, and then one of nitrite" {
  set_time_limit(240s)
  var world = World.established()
  (order, least_ammonia) = each((Order.overfeed, 1100), (Order.scrub_everything, 950))
  world.obey(order)
  expect verdicts_over(edit world, 180).has(:ammonia_wave)

  (ammonia, nitrite) = (peak(world.history, :ammonia), peak(world.history, :nitrite))
  expect ammonia.units > least_ammonia and nitrite.units > 1000
  expect ammonia.time + 10 < nitrite.time < 170
}

test "README.md's first visit goes as it says, however long the visitor waits to begin" {
  set_time_limit(8m)
  var world = World.established()
  world.advance(each(F32(2), 9, 25), 1)
  feed_pinch(edit world, column: 32)
  expect story(world) == ["In a flake of food"]

  // This is a minute at Fast.
  deadline = world.tank.time() + 240
  while ringed(world).latest.form() != :nitrate and world.tank.time() < deadline { world.step() }
  expect ringed(world).latest.form() == :nitrate

  world.obey(:overfeed)
  waves = verdicts_over(edit world, 240).filter(seen => seen is :ammonia_wave | :nitrite_wave)
  expect waves == [:ammonia_wave, :nitrite_wave] and not waves.has(Reading(world.tank).verdict)
  expect world.tank.school.living() == 6
}

test "without the sitter nothing is fed or removed, and the bacteria starve" {
  set_time_limit(120s)
  var world = World.established()
  (fed, before) = (world.tank.ledger.fed, bacteria_in(world.tank).ammonia)
  world.obey(:hire_sitter(false))
  world.advance(180, 1)
  expect world.tank.ledger.fed == fed and world.tank.ledger.units.size == fed
  expect bacteria_in(world.tank).ammonia < before / 2
}

// ## Whatever the keeper does

// The pointer can be anywhere on the page, so some places are well outside the tank.
fn random_order(edit rng: random.Rng) -> Order {
  at = vec2(F32(rng.between(-200, 840)), F32(rng.between(-150, 500))) / 10
  match rng.below(65) {
    0..=11 => :pick_up(Tool.all[rng.below(Tool.all.size)])
    12..=29 => :press(at)
    30..=48 => :move_to(at)
    49..=52 => :release
    53 => :leave
    54 => :overfeed
    55 => :change_water
    56 => :scrub_everything
    57..=60 => :add_fish
    64 => :swap_sponge
    else => :run_pump(rng.chance(0.7))
  }
}

test "whatever the keeper does, everything stays in the water, and each plant matches its units" {
  set_time_limit(8m)
  var world = World.established(), rng = random.new(each(0..4))
  for _ in 0..300 {
    world.obey(random_order(edit rng))
    world.advance(0.1, F32(rng.between(1, 3)))
    expect_in_order(world.tank)
  }
}

// One use of a tool, between two places that are given in 256ths of the picture, or a button.
type Move =
  | drag(Tool, (u8, u8), (u8, u8))
  | add_fish
  | overfeed
  | swap_sponge
  | change_water
  | start_empty
  | hire_sitter

type Moves = List<Move> where it.size <= 12

fn place(given: (u8, u8)) -> Vec2 {
  vec2(F32(given.0) * 67 / 255 - 1.5, F32(given.1) * 45 / 255 - 6)
}

fn orders_for(move: Move) -> List<Order> {
  match move {
    :drag(tool, from, to) => [:release, :pick_up(tool), :press(place(from)), :move_to(place(to))]
    :add_fish => [:add_fish]
    :overfeed => [:overfeed]
    :swap_sponge => [:swap_sponge]
    :change_water => [:change_water]
    :start_empty => [:start_empty]
    :hire_sitter => [:hire_sitter(true)]
  }
}

test "everything is in order after any drag or button, and in the time that follows" (
  moves: Moves,
) {
  set_time_limit(8m)
  var world = small_world()
  for move in moves {
    for order in orders_for(move) { world.obey(order) }
    expect_in_order(world.tank)
    world.advance(0.3, 1)
    expect_in_order(world.tank)
  }
}

// ## The opening tank, and an empty one

test "the opening tank has the settings that the page starts by showing" {
  expect World.established().settings() == Settings.opening()
}

test "gravel that's still falling doesn't land in the empty tank" {
  var world = small_world()
  for order in [Order.pick_up(:gravel), :press(vec2(30, -3)), :release] { world.obey(order) }
  world.advance(1, 1)
  world.obey(:start_empty)
  world.advance(1, 1)
  expect world.tank.layout.gravel.heights.sum() == 0 and world.hand.tool == :gravel
}

test "nothing that was done to the old tank shows in an empty one" (moves: Moves) {
  set_time_limit(8m)
  var world = small_world()
  for order in moves.flat_map(orders_for) { world.obey(order) }
  world.obey(:start_empty)
  world.advance(2, 1)

  var fresh = World { tank: Tank(Layout.bare(), fish: 0), sitter: Sitter(is_on_duty: false) }
  fresh.advance(2, 1)
  is_fresh = without_hand(world) == fresh
  expect is_fresh
}
