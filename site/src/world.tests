import random
import shading { vec2 }
import ./keeper/reading { Reading, Verdict }
import ./rules/biofilm { Eaters }
import ./rules/grid
import ./rules/patch { Surface }
import ./rules/tally { peak }
import ./rules/unit { Form, Unit }
import ./tank/gravel { Gravel }
import ./tank/tank { bacteria_in, bacteria_on, expect_real_surfaces, grow_plants, with_ailing }

// ## Worlds to start from

// This is much quicker to make than the opening tank. It has gravel, grown plants and nitrate.
pub fn small_world() -> World {
  var layout = Layout { ..Layout.bare(), gravel: Gravel.banked() }
  var nitrogen = grow_plants(edit layout, [1, 30, 32, 63], flakes: 6)
  for k in 0..16 {
    established.add_nitrate(edit nitrogen, vec2(F32(k * 4), F32(k * 2)))
  }

  World { tank: Tank(layout, percent: 100, nitrogen: nitrogen), sitter: Sitter(is_on_duty: false) }
}

pub fn emptied(fish: Int) -> World {
  var world = World.established()
  world.obey(:start_empty)
  for _ in 0..fish { world.obey(:add_fish) }
  world
}

pub fn unattended_for(seconds: F32) -> World {
  var world = World.established()
  world.obey(:hire_sitter(false))
  world.advance(seconds, 1)
  world
}

// ## Doing things to a world

pub fn tap(edit world: World, tool: Tool, at: Vec2) {
  for order in [Order.pick_up(tool), :press(at), :release] { world.obey(order) }
}

pub fn tap_unit(edit world: World, unit: Unit) {
  tap(edit world, :follow, follower.drawn_at(unit, world.lag()))
}

pub fn feed_pinch(edit world: World, column: F32 = 30) {
  world.obey(:press(vec2(column, 10)))
  world.obey(:release)
}

pub fn net_every_fish(edit world: World) {
  for fish in copy world.tank.school.members { tap(edit world, :net, fish.at) }
}

// The next three set up what no order can, such as one flake at just one place.
pub fn reach_into(edit world: World) -> edit Tank { world.tank }

pub fn ring_newest(edit world: World) { world.follower = follower.newest(world.tank) }

pub fn make_ail(edit world: World, number: Size, health: Int) {
  world.tank = with_ailing(world.tank, number, health)
}

// ## Letting time pass

pub fn run_step(edit world: World) { world.step() }

// Runs the world, reads it at every step, and lists the verdicts in the order that they come up.
pub fn verdicts_over(edit world: World, seconds: Int) -> List<Verdict> {
  var seen = List<Verdict>()
  for _ in 0..seconds * steps_per_second {
    run_step(edit world)
    verdict = Reading(world.tank).verdict
    if not seen.has(verdict) { seen.push(verdict) }
  }

  seen
}

// Runs up to the step in which the sitter feeds, and returns the world as it was just before that.
pub fn run_through_meal(edit world: World) -> World {
  for _ in 0..120 * steps_per_second {
    before = copy world
    run_step(edit world)
    if world.tank.ledger.fed > before.tank.ledger.fed { return before }
  }

  panic("the sitter has stopped feeding")
}

// ## Reading a world

pub const too_few = "There are too few bacteria. Feed lightly while they grow."
pub const gathered = "Waste has gathered in one place. Stir it, or change the water."
pub const ready = "The tank is ready for fish. Add a few at a time."
pub const keeping_up = "The bacteria are keeping up."

pub fn advice(world: World) -> Text { Reading(world.tank).verdict.advice }

pub fn is_any_gasping(world: World) -> Bool { world.tank.school.gasping() > 0 }

pub fn ringed(world: World) -> Follower { world.follower else panic("nothing has the ring") }

pub fn story(world: World) -> List<Text> { ringed(world).story.map(chapter => chapter.text) }

pub fn without_hand(world: World) -> World { World { ..world, hand: Hand() } }

// The tank has no lid.
fn is_within_glass(at: Vec2) -> Bool { 0 <= at.x <= grid.width and at.y <= grid.depth }

pub fn expect_in_order(tank: Tank) {
  for unit in tank.ledger.units {
    expect unit.cell == grid.cell_at(unit.at) and is_within_glass(unit.at)
    if unit.is_dissolved() { expect unit.at.y >= tank.siphon.level }
    if unit.state is :swallowed(id) {
      expect tank.school.members.any(
        fish => fish.id == id and fish.is_living() and (unit.at - fish.at).length() < 3
      )
    }
  }

  for plot in tank.layout.garden.plots {
    stem = plot else continue
    expect stem.joints[1..].all(is_within_glass)
    expect stem.leaves.all(leaf => is_within_glass(leaf.base + leaf.span))
  }

  // Each plant is exactly as large as the units that it holds.
  for plot, stem in tank.layout.garden.plots {
    ranks = tank.ledger.units.filter_map(unit => match unit.state {
      :leaf(holder, rank) if holder == plot => rank
      else => none
    })

    expect ranks.sorted() == List.filled_by(stem?.units else 0, rank => rank)
  }

  expect_real_surfaces(tank)
  for fish in tank.school.members {
    expect 0 < fish.at.x < grid.width and 0 < fish.at.y < grid.depth
  }

  expect tank.current.velocity_at(vec2(32, 12)).length() < 100
}

// ## The cycle

test "left to the sitter, the tank stays healthy and planted for five minutes" {
  set_time_limit(240s)
  var world = World.established()
  seen = verdicts_over(edit world, 300)
  expect seen.all(verdict => verdict is :healthy | :much_nitrate | :changing_water)
  expect world.tank.ledger.pruned > 1000 and world.tank.ledger.drained > 0
  expect world.tank.layout.garden.plots.count(plot => plot is not none) == 12
  expect world.history.size == 181 and world.history.all(tally => tally.of(:leaf) > 1500)
}

test "overfeeding or scrubbing sends a wave of ammonia through the tank, and then one of nitrite" {
  set_time_limit(240s)
  var world = World.established()
  (order, least_ammonia) = each((Order.overfeed, 1100), (Order.scrub_everything, 950))
  world.obey(order)
  expect verdicts_over(edit world, 180).has(:ammonia_wave)

  (ammonia, nitrite) = (peak(world.history, :ammonia), peak(world.history, :nitrite))
  expect ammonia.units > least_ammonia and nitrite.units > 1000
  expect ammonia.time + 10 < nitrite.time < 170
}

test "without the sitter nothing is fed or removed, and the bacteria starve" {
  set_time_limit(120s)
  var world = World.established()
  (fed, before) = (world.tank.ledger.fed, bacteria_in(world.tank).ammonia)
  world.obey(:hire_sitter(false))
  world.advance(180, 1)
  expect world.tank.ledger.fed == fed and world.tank.ledger.units.size == fed
  expect bacteria_in(world.tank).ammonia < before / 2
}

// The pointer can be anywhere on the page, so some places are well outside the tank.
fn random_order(edit rng: random.Rng) -> Order {
  at = vec2(F32(rng.between(-200, 840)), F32(rng.between(-150, 500))) / 10
  match rng.below(65) {
    0..=11 => :pick_up(Tool.all[rng.below(Tool.all.size)])
    12..=29 => :press(at)
    30..=48 => :move_to(at)
    49..=52 => :release
    53 => :leave
    54 => :overfeed
    55 => :change_water
    56 => :scrub_everything
    57..=60 => :add_fish
    64 => :swap_sponge
    else => :run_pump(rng.chance(0.7))
  }
}

test "whatever the keeper does, everything stays in the water, and each plant matches its units" {
  set_time_limit(8m)
  var world = World.established(), rng = random.new(each(0..4))
  for _ in 0..300 {
    world.obey(random_order(edit rng))
    world.advance(0.1, F32(rng.between(1, 3)))
    expect_in_order(world.tank)
  }
}

// One use of a tool, between two places that are given in 256ths of the picture, or a button.
type Move =
  | drag(Tool, (u8, u8), (u8, u8))
  | add_fish
  | overfeed
  | swap_sponge
  | change_water
  | start_empty
  | hire_sitter

type Moves = List<Move> where it.size <= 12

fn place(given: (u8, u8)) -> Vec2 {
  vec2(F32(given.0) * 67 / 255 - 1.5, F32(given.1) * 45 / 255 - 6)
}

fn orders_for(move: Move) -> List<Order> {
  match move {
    :drag(tool, from, to) => [:release, :pick_up(tool), :press(place(from)), :move_to(place(to))]
    :add_fish => [:add_fish]
    :overfeed => [:overfeed]
    :swap_sponge => [:swap_sponge]
    :change_water => [:change_water]
    :start_empty => [:start_empty]
    :hire_sitter => [:hire_sitter(true)]
  }
}

test "everything is in order after any drag or button, and in the time that follows" (
  moves: Moves,
) {
  set_time_limit(8m)
  var world = small_world()
  for move in moves {
    for order in orders_for(move) { world.obey(order) }
    expect_in_order(world.tank)
    world.advance(0.3, 1)
    expect_in_order(world.tank)
  }
}

test "gravel that's still falling doesn't land in the empty tank" {
  var world = small_world()
  for order in [Order.pick_up(:gravel), :press(vec2(30, -3)), :release] { world.obey(order) }
  world.advance(1, 1)
  world.obey(:start_empty)
  world.advance(1, 1)
  expect world.tank.layout.gravel.heights.sum() == 0 and world.hand.tool == :gravel
}

test "nothing that was done to the old tank shows in an empty one" (moves: Moves) {
  set_time_limit(8m)
  var world = small_world()
  for order in moves.flat_map(orders_for) { world.obey(order) }
  world.obey(:start_empty)
  world.advance(2, 1)

  var fresh = World { tank: Tank(Layout.bare(), fish: 0), sitter: Sitter(is_on_duty: false) }
  fresh.advance(2, 1)
  is_fresh = without_hand(world) == fresh
  expect is_fresh
}

// ## A new sponge

test "a new sponge costs the opening tank most of its bacteria, and its fish nothing as yet" {
  var world = World.established()
  school = copy world.tank.school
  expect bacteria_in(world.tank) == Eaters { ammonia: 37_323, nitrite: 36_448 }
  world.obey(:swap_sponge)
  expect bacteria_in(world.tank) == Eaters { ammonia: 7854, nitrite: 7444 }
    and bacteria_on(:sponge, world.tank) == Eaters { ammonia: 0, nitrite: 0 }
  expect world.tank.school == school and school.living() == 6
}

test "a new sponge brings a wave of ammonia that kills no fish, and is settled in five minutes" {
  set_time_limit(240s)
  var world = World.established()
  world.obey(:swap_sponge)
  world.advance(120, 1)
  expect peak(world.history, :ammonia).units > 700
  world.advance(180, 1)
  expect world.tank.school.died == 0 and bacteria_on(:sponge, world.tank).are_both_over(5000)
}

test "a swap by the wall spares the glass, plants and gravel, and a second one changes nothing" {
  set_time_limit(120s)
  var world = unattended_for(90)
  (height, hidden) = each((F32(0), Surface.glass), (F32(36), Surface.leaf))
  tap(edit world, :filter, vec2(64, height))
  before = copy world.tank
  expect before.layout.filter.left == 57 and bacteria_on(:sponge, world.tank).are_both_over(0)

  // There's something to lose behind the sponge.
  behind = List.filled_by(84, k => before.biofilm.patches[before.layout.filter.sponge_cell(k)])
  expect behind.any(colony => colony.surface == hidden and colony.population(:ammonia_eaters) > 0)

  world.obey(:swap_sponge)
  expect bacteria_on(:sponge, world.tank) == Eaters { ammonia: 0, nitrite: 0 }
    and world.tank.layout == before.layout
  is_spared =
    world.tank.biofilm.patches[..grid.cell_count] == before.biofilm.patches[..grid.cell_count]
  expect is_spared

  once = copy world
  world.obey(:swap_sponge)
  is_same = world == once
  expect is_same
}

test "a swap during a water change lets that run to its end, and leaves the pump off" {
  set_time_limit(120s)
  var world = unattended_for(90)
  world.obey(:run_pump(false))
  world.obey(:change_water)
  world.advance(1, 1)
  world.obey(:swap_sponge)
  expect bacteria_on(:sponge, world.tank) == Eaters { ammonia: 0, nitrite: 0 }
    and advice(world).starts_with("Changing the water.")
  world.advance(3, 1)
  expect world.tank.siphon.level > 11.5
  world.advance(4.5, 1)
  expect world.tank.siphon.level == 0 and advice(world).starts_with("The pump is off")
}

test "a tank that was ready for fish has too few bacteria after a swap, until they grow back" {
  set_time_limit(240s)
  var world = emptied(fish: 0)
  world.obey(:swap_sponge)
  expect advice(world).starts_with("There's no nitrogen here yet.")

  world.obey(:hire_sitter(true))
  while advice(world) != ready and world.tank.time() < 600 { run_step(edit world) }
  expect advice(world) == ready
  world.obey(:swap_sponge)
  expect advice(world) == too_few

  deadline = world.tank.time() + 7 * 60
  while not bacteria_in(world.tank).are_both_over(5000) and world.tank.time() < deadline {
    run_step(edit world)
  }

  expect bacteria_in(world.tank).are_both_over(5000)
}

test "bacteria settle on a new sponge just as they do on a scrubbed one" {
  set_time_limit(120s)
  var swapped = small_world()
  swapped.obey(:hire_sitter(true))
  var scrubbed = copy swapped
  swapped.obey(:swap_sponge)
  for k in 0..84 {
    reach_into(edit scrubbed)
      .scrub_near(grid.center_of(scrubbed.tank.layout.filter.sponge_cell(k)), 0.1)
  }

  swapped.advance(60, 1)
  scrubbed.advance(60, 1)
  is_same = swapped == scrubbed
  expect is_same and bacteria_on(:sponge, swapped.tank).are_both_over(0)
}

fn is_stuck(unit: Unit, world: World) -> Bool {
  unit.state == :flake and world.tank.layout.filter.contains(unit.at)
}

// Food has landed on the filter's lid, and the filter has then been dragged up over more of it.
fn with_a_dirty_filter(column: F32, row: F32) -> World {
  var world = emptied(fish: 0)
  tap(edit world, :filter, vec2(column, row + 2))
  world.obey(:run_pump(false))
  reach_into(edit world).sprinkle(column, 40, 6)
  world.advance(6, 1)
  tap(edit world, :filter, vec2(column, row))
  reach_into(edit world).sprinkle(column, 40, 6)
  world.advance(6, 1)
  world
}

test "a swap shakes the food out of the filter and off its lid, and loses or changes no nitrogen" {
  set_time_limit(240s)
  var world = with_a_dirty_filter(each(F32(3), 31, 33, 61), each(F32(8), 12))
  if each(false, true) { world.obey(:change_water) }
  world.obey(:run_pump(each(false, true)))
  world.advance(0.5, 1)
  before = copy world
  stuck = before.tank.ledger.units.filter(unit => is_stuck(unit, before))
  lid = before.tank.layout.filter.corner().y
  expect stuck.any(unit => unit.at.y < lid + 0.2) or before.tank.siphon.level > lid
  expect stuck.any(unit => unit.at.y > lid + 1)

  world.obey(:swap_sponge)
  expect not world.tank.ledger.units.any(unit => is_stuck(unit, world))
  expect Reading(world.tank).tally == Reading(before.tank).tally
  for i, unit in before.tank.ledger.units {
    now = world.tank.ledger.units[i]
    expect now
      == if is_stuck(unit, before) { Unit { ..unit, at: now.at, cell: now.cell } } else { unit }
  }

  expect_in_order(world.tank)
  once = copy world
  world.obey(:swap_sponge)
  is_same = world == once
  expect is_same

  // The pump doesn't draw it straight back in.
  world.advance(3, 1)
  expect not stuck
    .filter_map(unit => world.tank.ledger.find(unit.id))
    .any(unit => is_stuck(unit, world))
  expect_in_order(world.tank)
}

test "the ring stays on a flake that's shaken out of the filter, and its story goes on" {
  var world = with_a_dirty_filter(20, 12)
  flake =
    world.tank.ledger.units.first_where(unit => is_stuck(unit, world)) else panic("it's clean")
  tap_unit(edit world, flake)
  world.obey(:swap_sponge)
  run_step(edit world)
  expect ringed(world).latest.id == flake.id and story(world) == ["In a flake of food"]
  expect not is_stuck(ringed(world).latest, world)

  world.advance(90, 1)
  expect story(world)[1] == "Rotted into ammonia"
}
