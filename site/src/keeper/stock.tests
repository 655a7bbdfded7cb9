// Keeping fish: adding them, netting them, and how they fare in a whole world.
import shading { vec2 }
import ../rules/biofilm { Eaters }
import ../rules/unit { Unit }
import ../tank/clock { steps_per_second }
import ../tank/fish { Fish }
import ../tank/school { Census }
import ../tank/tank { bacteria_in }
import ../world {
  World, advice, emptied, expect_in_order, feed_pinch, is_any_gasping, keeping_up, make_ail,
  net_every_fish, reach_into, ready, ring_newest, ringed, run_step, story, tap, tap_unit, too_few,
  verdicts_over, without_hand,
}
import ./order { Order }
import ./reading { Reading }

fn census(world: World) -> Census {
  fish = world.tank.school
  Census { living: fish.living(), weak: fish.weak(), hungry: fish.hungry(), died: fish.died }
}

fn meal_of(world: World, fish: Fish) -> List<Unit> {
  world.tank.ledger.units.filter(unit => unit.state == :swallowed(fish.id))
}

// Runs until three fish hold food, and rings a unit in the one that came first, which it returns.
fn ring_a_meal(edit world: World) -> Fish {
  for _ in 0..60 * steps_per_second {
    run_step(edit world)
    holders = world.tank.school.members.filter(fish => meal_of(world, fish).size > 5)
    if holders.size < 3 { continue }
    tap_unit(edit world, meal_of(world, holders[0])[0])
    expect ringed(world).latest.state == :swallowed(holders[0].id)
    return holders[0]
  }

  panic("the fish aren't eating")
}

// Runs the world, and returns the least health that any fish had, out of 100.
fn least_health_over(edit world: World, seconds: Int) -> Int {
  var least = 100
  for _ in 0..seconds * steps_per_second {
    run_step(edit world)
    for fish in world.tank.school.members { least = min(least, fish.health.points / 60) }
  }

  least
}

// ## Stocking

test "the opening tank has six fish and an empty one has none, and neither takes more than 18" {
  (start, count) = each((World.established(), 6), (emptied(0), 0))
  var world = copy start
  for added in 0..20 {
    expect world.tank.school.members.size == min(count + added, 18)
    world.obey(:add_fish)
  }

  expect world.tank.ledger == start.tank.ledger
}

test "a new fish drops in at the surface, even while that's lowered, and swims down" {
  var world = emptied(0)
  if each(false, true) { world.obey(:change_water) }
  world.advance(3, 1)
  world.obey(:add_fish)
  start = world.tank.school.members[0].at
  expect 0 < start.y - world.tank.siphon.level < 1
  world.advance(0.5, 1)
  expect world.tank.school.members[0].at.y > start.y + 2
}

test "the sitter gets an empty tank ready within ten minutes, and three fish then live in it" {
  set_time_limit(240s)
  var world = emptied(fish: 0)
  world.obey(:hire_sitter(true))
  expect bacteria_in(world.tank) == Eaters { ammonia: 0, nitrite: 0 }
  expect not verdicts_over(edit world, 60).has(:ready_for_fish) and advice(world) == too_few
  while advice(world) != ready and world.tank.time() < 600 { run_step(edit world) }
  expect 120 < world.tank.time() < 600 and world.tank.school.arrived == 0

  for _ in 0..3 { world.obey(:add_fish) }
  expect advice(world) == keeping_up
  world.advance(240, 1)
  expect world.tank.school.living() == 3 and world.tank.school.died == 0
}

// ## Netting

test "a netted fish leaves its meal where it was, with the ring, and the others keep theirs" {
  set_time_limit(120s)
  var world = World.established()
  caught = ring_a_meal(edit world)
  before = copy world
  tap(edit world, :net, caught.at)
  expect world.tank.school.members.size == 5
  expect Reading(world.tank).tally == Reading(before.tank).tally
  expect ringed(world).latest.id == ringed(before).latest.id
  expect story(world) == ["Inside a fish", "Dropped by a fish"]
  for i, unit in before.tank.ledger.units {
    is_dropped = unit.state == :swallowed(caught.id)
    expect world.tank.ledger.units[i]
      == if is_dropped { Unit { ..unit, state: :flake, age: 0 } } else { unit }
  }

  // A newcomer doesn't take over anyone's meal.
  world.obey(:add_fish)
  world.advance(1, 1)
  expect_in_order(world.tank)

  net_every_fish(edit world)
  expect world.tank.school.members.is_empty()
  world.advance(60, 1)
  expect_in_order(world.tank)
}

test "a dropped meal sinks and rots, unless another fish eats it" {
  var world = emptied(fish: 1)
  reach_into(edit world).sprinkle(world.tank.school.members[0].at.x, 1, 0)
  ring_newest(edit world)
  while story(world).size == 1 and world.tank.time() < 20 { run_step(edit world) }
  world.obey(:run_pump(false))
  dropped_at = world.tank.school.members[0].at
  tap(edit world, :net, dropped_at)
  expect story(world) == ["In a flake of food", "Swallowed by a fish", "Dropped by a fish"]

  has_eater = each(false, true)
  if has_eater { world.obey(:add_fish) }
  world.advance(8, 1)
  food = world.tank.ledger.units.filter(unit => unit.form() == :food)
  expect 0 < food.size < 24
  expect food.all(unit => if has_eater {
    unit.state == :swallowed(1)
  } else {
    unit.at.y > dropped_at.y + 8
  })
}

test "a press of the net with no fish in reach changes nothing" {
  var world = World.established()
  _ = ring_a_meal(edit world)
  before = copy world
  tap(edit world, :net, vec2(1, 35))
  is_same = without_hand(world) == without_hand(before)
  expect is_same
}

// ## Health

test "a fish that dies drops its meal, floats up, and never eats, gasps or hungers again" {
  set_time_limit(120s)
  var world = World.established()
  doomed = ring_a_meal(edit world)
  world.obey(:hire_sitter(false))
  make_ail(edit world, doomed.id, health: 1)
  world.advance(1.05, 1)
  expect census(world) == Census { living: 5, died: 1 } and meal_of(world, doomed).is_empty()
  expect story(world) == ["Inside a fish", "Dropped by a fish"]
  expect (ringed(world).latest.at - world.tank.school.members[doomed.id].at).length() < 1

  world.obey(:overfeed)
  for _ in 0..130 {
    world.advance(1, 1)
    body = world.tank.school.members[doomed.id]
    expect not body.is_living() and not body.is_gasping() and not body.health.is_hungry()
    expect meal_of(world, doomed).is_empty()
  }

  // It stays at the surface as that falls and rises.
  world.obey(:change_water)
  for seconds in [F32(4), 6] {
    world.advance(seconds, 1)
    expect 0 < world.tank.school.members[doomed.id].at.y - world.tank.siphon.level < 1.5
  }
}

test "a dead fish takes up room until it's netted, and is still counted as having died" {
  var world = emptied(fish: 18)
  make_ail(edit world, 4, health: 1)
  world.advance(2, 1)
  world.obey(:add_fish)
  expect census(world) == Census { living: 17, died: 1 }
    and not Reading(world.tank).has_room_for_fish

  tap(edit world, :net, world.tank.school.members[4].at)
  world.obey(:add_fish)
  expect census(world) == Census { living: 18, died: 1 }
}

test "18 fish that are fed heavily in a new tank last 99 seconds, but not all last five minutes" {
  set_time_limit(240s)
  var world = emptied(fish: 18)
  for second in 0..300 {
    if second % 16 == 0 {
      for _ in 0..3 { feed_pinch(edit world) }
    }

    world.advance(1, 1)
    if second < 99 { expect world.tank.school.died == 0 }
  }

  expect world.tank.school.died > 0
  expect_in_order(world.tank)
}

test "six fish in a new tank with no pump and three spills are weak, and then die" {
  set_time_limit(240s)
  var world = emptied(fish: 6)
  world.obey(:run_pump(false))
  for _ in 0..3 { world.obey(:overfeed) }
  world.advance(90, 1)
  expect census(world) == Census { living: 6, weak: 6 }
  expect advice(world).starts_with("The pump is off") and is_any_gasping(world)

  world.advance(90, 1)
  expect census(world) == Census { living: 0, died: 6 } and not is_any_gasping(world)
  expect world.tank.school.members.count(fish => fish.at.y < 1) == 6
  expect world.tank.ledger.units.size == 12_240

  world.obey(:hire_sitter(true))
  world.advance(20, 1)
  expect world.tank.school.members.is_empty() and census(world) == Census { living: 0, died: 6 }

  world.obey(:start_empty)
  expect census(world) == Census { living: 0 }
}

test "one spill or one scrubbing costs the opening tank's fish health, but kills none" {
  set_time_limit(240s)
  var world = World.established()
  world.obey(each(Order.overfeed, Order.scrub_everything))
  expect 0 < least_health_over(edit world, 300) < 100
  expect census(world) == Census { living: 6 }
}

test "left to the sitter for ten minutes, no fish is ever weak or hungry" {
  set_time_limit(240s)
  var world = World.established()
  for _ in 0..600 * steps_per_second {
    run_step(edit world)
    expect census(world) == Census { living: 6 }
  }
}

test "unfed fish grow hungry but keep their health, and each is hungry until it swallows" {
  set_time_limit(240s)
  var world = World.established()
  world.obey(:hire_sitter(false))
  world.advance(90, 1)
  expect census(world) == Census { living: 6 }
  world.advance(90, 1)
  expect census(world) == Census { living: 6, hungry: 6 }
  expect advice(world) == "The fish are hungry. Give them a pinch."
  expect least_health_over(edit world, 420) == 100
    and census(world) == Census { living: 6, hungry: 6 }

  feed_pinch(edit world)
  var eaters = Set<Int>()
  for _ in 0..30 * steps_per_second {
    run_step(edit world)
    for fish in world.tank.school.members {
      if not meal_of(world, fish).is_empty() { _ = eaters.add(fish.id) }
      expect fish.health.is_hungry() == not eaters.has(fish.id)
    }
  }

  expect eaters.size == 6
}
