// What New sponge does to a whole world.
import shading { vec2 }
import ../rules/biofilm { Eaters }
import ../rules/grid
import ../rules/patch { Surface }
import ../rules/tally { peak }
import ../rules/unit { Unit }
import ../tank/tank { bacteria_in, bacteria_on }
import ../world {
  World, advice, emptied, expect_in_order, reach_into, ready, ringed, run_step, small_world, story,
  tap, tap_unit, too_few, unattended_for,
}
import ./reading { Reading }

fn is_stuck(unit: Unit, world: World) -> Bool {
  unit.state == :flake and world.tank.layout.filter.contains(unit.at)
}

// Food has landed on the filter's lid, and the filter has then been dragged up over more of it.
fn with_a_dirty_filter(column: F32, row: F32) -> World {
  var world = emptied(fish: 0)
  tap(edit world, :filter, vec2(column, row + 2))
  world.obey(:run_pump(false))
  reach_into(edit world).sprinkle(column, 40, 6)
  world.advance(6, 1)
  tap(edit world, :filter, vec2(column, row))
  reach_into(edit world).sprinkle(column, 40, 6)
  world.advance(6, 1)
  world
}

// ## The bacteria

test "a new sponge costs the opening tank most of its bacteria, and its fish nothing as yet" {
  var world = World.established()
  school = copy world.tank.school
  expect bacteria_in(world.tank) == Eaters { ammonia: 37_323, nitrite: 36_448 }
  world.obey(:swap_sponge)
  expect bacteria_in(world.tank) == Eaters { ammonia: 7854, nitrite: 7444 }
    and bacteria_on(:sponge, world.tank) == Eaters { ammonia: 0, nitrite: 0 }
  expect world.tank.school == school and school.living() == 6
}

test "a new sponge brings a wave of ammonia that kills no fish, and is settled in five minutes" {
  set_time_limit(240s)
  var world = World.established()
  world.obey(:swap_sponge)
  world.advance(120, 1)
  expect peak(world.history, :ammonia).units > 700
  world.advance(180, 1)
  expect world.tank.school.died == 0 and bacteria_on(:sponge, world.tank).are_both_over(5000)
}

test "a swap by the wall spares the glass, plants and gravel, and a second one changes nothing" {
  set_time_limit(120s)
  var world = unattended_for(90)
  (height, hidden) = each((F32(0), Surface.glass), (F32(36), Surface.leaf))
  tap(edit world, :filter, vec2(64, height))
  before = copy world.tank
  expect before.layout.filter.left == 57 and bacteria_on(:sponge, world.tank).are_both_over(0)

  // There's something to lose behind the sponge.
  behind = List.filled_by(84, k => before.biofilm.patches[before.layout.filter.sponge_cell(k)])
  expect behind.any(colony => colony.surface == hidden and colony.population(:ammonia_eaters) > 0)

  world.obey(:swap_sponge)
  expect bacteria_on(:sponge, world.tank) == Eaters { ammonia: 0, nitrite: 0 }
    and world.tank.layout == before.layout
  is_spared =
    world.tank.biofilm.patches[..grid.cell_count] == before.biofilm.patches[..grid.cell_count]
  expect is_spared

  once = copy world
  world.obey(:swap_sponge)
  is_same = world == once
  expect is_same
}

test "a swap during a water change lets that run to its end, and leaves the pump off" {
  set_time_limit(120s)
  var world = unattended_for(90)
  world.obey(:run_pump(false))
  world.obey(:change_water)
  world.advance(1, 1)
  world.obey(:swap_sponge)
  expect bacteria_on(:sponge, world.tank) == Eaters { ammonia: 0, nitrite: 0 }
    and advice(world).starts_with("Changing the water.")
  world.advance(3, 1)
  expect world.tank.siphon.level > 11.5
  world.advance(4.5, 1)
  expect world.tank.siphon.level == 0 and advice(world).starts_with("The pump is off")
}

test "a tank that was ready for fish has too few bacteria after a swap, until they grow back" {
  set_time_limit(240s)
  var world = emptied(fish: 0)
  world.obey(:swap_sponge)
  expect advice(world).starts_with("There's no nitrogen here yet.")

  world.obey(:hire_sitter(true))
  while advice(world) != ready and world.tank.time() < 600 { run_step(edit world) }
  expect advice(world) == ready
  world.obey(:swap_sponge)
  expect advice(world) == too_few

  deadline = world.tank.time() + 7 * 60
  while not bacteria_in(world.tank).are_both_over(5000) and world.tank.time() < deadline {
    run_step(edit world)
  }

  expect bacteria_in(world.tank).are_both_over(5000)
}

test "bacteria settle on a new sponge just as they do on a scrubbed one" {
  set_time_limit(120s)
  var swapped = small_world()
  swapped.obey(:hire_sitter(true))
  var scrubbed = copy swapped
  swapped.obey(:swap_sponge)
  for k in 0..84 {
    reach_into(edit scrubbed)
      .scrub_near(grid.center_of(scrubbed.tank.layout.filter.sponge_cell(k)), 0.1)
  }

  swapped.advance(60, 1)
  scrubbed.advance(60, 1)
  is_same = swapped == scrubbed
  expect is_same and bacteria_on(:sponge, swapped.tank).are_both_over(0)
}

// ## The food in the filter

test "a swap shakes the food out of the filter and off its lid, and loses or changes no nitrogen" {
  set_time_limit(240s)
  var world = with_a_dirty_filter(each(F32(3), 31, 33, 61), each(F32(8), 12))
  if each(false, true) { world.obey(:change_water) }
  world.obey(:run_pump(each(false, true)))
  world.advance(0.5, 1)
  before = copy world
  stuck = before.tank.ledger.units.filter(unit => is_stuck(unit, before))
  lid = before.tank.layout.filter.corner().y
  expect stuck.any(unit => unit.at.y < lid + 0.2) or before.tank.siphon.level > lid
  expect stuck.any(unit => unit.at.y > lid + 1)

  world.obey(:swap_sponge)
  expect not world.tank.ledger.units.any(unit => is_stuck(unit, world))
  expect Reading(world.tank).tally == Reading(before.tank).tally
  for i, unit in before.tank.ledger.units {
    now = world.tank.ledger.units[i]
    expect now
      == if is_stuck(unit, before) { Unit { ..unit, at: now.at, cell: now.cell } } else { unit }
  }

  expect_in_order(world.tank)
  once = copy world
  world.obey(:swap_sponge)
  is_same = world == once
  expect is_same

  // The pump doesn't draw it straight back in.
  world.advance(3, 1)
  expect not stuck
    .filter_map(unit => world.tank.ledger.find(unit.id))
    .any(unit => is_stuck(unit, world))
  expect_in_order(world.tank)
}

test "the ring stays on a flake that's shaken out of the filter, and its story goes on" {
  var world = with_a_dirty_filter(20, 12)
  flake =
    world.tank.ledger.units.first_where(unit => is_stuck(unit, world)) else panic("it's clean")
  tap_unit(edit world, flake)
  world.obey(:swap_sponge)
  run_step(edit world)
  expect ringed(world).latest.id == flake.id and story(world) == ["In a flake of food"]
  expect not is_stuck(ringed(world).latest, world)

  world.advance(90, 1)
  expect story(world)[1] == "Rotted into ammonia"
}
