import shading { vec2 }
import ../rules/tally { tally_of }
import ../tank/clock { steps_per_second }
import ../tank/layout { Layout }
import ../tank/tank { grow_plants, with_ailing, with_gasping }
import ../world {
  World, feed_pinch, is_any_gasping, net_every_fish, reach_into, run_step, run_through_meal,
  small_world,
}
import ./order { Order }

const pinch = 14 * 24

fn tend_for(edit sitter: Sitter, seconds: Int, edit tank: Tank, tally: Tally = tally_of(0, 0, 0)) {
  for _ in 0..seconds { sitter.tend(edit tank, tally, false) }
}

// Runs the tank until this fish has died.
fn lose(edit tank: Tank, number: Size) {
  tank = with_ailing(tank, number, 1)
  for _ in 0..30 { tank.step() }
  expect not tank.school.members[number].is_living()
}

// Runs at Fast for this many of the keeper's seconds. Returns each of the sitter's meals, as its
// units and the tank's seconds that had passed. A frame of sprinkling is one flake at most.
fn meals_over(edit world: World, seconds: F32) -> List<(Int, F32)> {
  var meals = List<(Int, F32)>()
  for frame in 0..(seconds * 60).to_int_clamped() {
    fed = world.tank.ledger.fed
    world.advance(1.0 / 60.0, 4)
    units = world.tank.ledger.fed - fed
    if units > 24 { meals.push((units, F32(frame + 1) / 15)) }
  }

  meals
}

// ## Meals

test "the sitter feeds a pinch every 16 seconds, counting from the keeper's own" {
  var sitter = Sitter(true), tank = Tank(Layout.bare())
  tend_for(edit sitter, 16, edit tank)
  expect tank.ledger.fed == pinch
  tend_for(edit sitter, 1, edit tank)
  expect tank.ledger.fed == 2 * pinch

  tend_for(edit sitter, 10, edit tank)
  sitter.put_off_meal()
  tend_for(edit sitter, 15, edit tank)
  expect tank.ledger.fed == 2 * pinch
  tend_for(edit sitter, 1, edit tank)
  expect tank.ledger.fed == 3 * pinch
}

test "the sitter doesn't feed a tank that's thick with ammonia and nitrite" {
  var sitter = Sitter(true), tank = Tank(Layout.bare())
  tend_for(edit sitter, 16, edit tank, tally: tally_of(1400, 1450, 0))
  expect tank.ledger.fed == 0
  tend_for(edit sitter, 16, edit tank, tally: tally_of(1400, 1449, 2000))
  expect tank.ledger.fed == pinch
}

test "a meal is skipped if even one fish gasps, and the next is due 16 seconds later" {
  var sitter = Sitter(true), tank = with_gasping(Tank(Layout.bare()), [each(0..6)])
  tend_for(edit sitter, 1, edit tank)
  expect tank.ledger.fed == 0

  tank = with_gasping(tank, [])
  tend_for(edit sitter, 15, edit tank)
  expect tank.ledger.fed == 0
  tend_for(edit sitter, 1, edit tank)
  expect tank.ledger.fed == pinch
}

test "a fish that gasps only between meals doesn't put the next one off" {
  var sitter = Sitter(true), tank = Tank(Layout.bare())
  tend_for(edit sitter, 1, edit tank)
  tank = with_gasping(tank, [0])
  tend_for(edit sitter, 15, edit tank)
  tank = with_gasping(tank, [])
  tend_for(edit sitter, 1, edit tank)
  expect tank.ledger.fed == 2 * pinch
}

test "a meal is 7 flakes for every 3 living fish, rounded up, or 5 if none is living" {
  (living, units) = each((18, 1008), (7, 408), (6, 336), (2, 120), (1, 72), (0, 120))
  dead = if living < 18 { each(0, 1) } else { 0 }
  var sitter = Sitter(true), tank = Tank(Layout.bare(), fish: living + dead)
  if dead == 1 { lose(edit tank, 0) }
  tend_for(edit sitter, 1, edit tank)
  expect tank.ledger.fed == units
}

test "the sitter's next meal goes by the fish that were added, and the keeper's pinch doesn't" {
  (added, units) = each((12, 1008), (1, 408), (0, 336))
  var world = World.established()
  for _ in 0..added { world.obey(:add_fish) }
  fed = run_through_meal(edit world).tank.ledger.fed
  expect world.tank.ledger.fed == fed + units
  feed_pinch(edit world)
  expect world.tank.ledger.fed == fed + units + 336
}

test "after overfeeding, the sitter feeds nothing while fish gasp, and feeds again once they stop" {
  set_time_limit(240s)
  var world = World.established(), has_gasped = false, later_meals = 0
  world.obey(:overfeed)
  for _ in 0..180 * steps_per_second {
    (fed, was_gasping) = (world.tank.ledger.fed, is_any_gasping(world))
    run_step(edit world)
    if was_gasping or is_any_gasping(world) {
      expect world.tank.ledger.fed == fed
      (has_gasped, later_meals) = (true, 0)
    }

    if world.tank.ledger.fed > fed { later_meals += 1 }
  }

  expect has_gasped and later_meals > 0
}

test "the keeper can feed and overfeed while fish gasp" {
  set_time_limit(120s)
  var world = World.established()
  world.obey(:overfeed)
  while not is_any_gasping(world) and world.tank.time() < 120 { run_step(edit world) }
  expect is_any_gasping(world)

  fed = world.tank.ledger.fed
  feed_pinch(edit world)
  expect world.tank.ledger.fed == fed + 336 and world.follower?.latest.id == fed + 335
  world.obey(:overfeed)
  expect world.tank.ledger.fed == fed + 336 + 170 * 24
}

// ## Meals after the keeper's own

test "the sitter doesn't feed on top of the keeper's own pinch" {
  var world = small_world()
  world.obey(:hire_sitter(true))
  world.advance(10, 1)
  feed_pinch(edit world)
  fed = world.tank.ledger.fed
  world.advance(14, 1)
  expect world.tank.ledger.fed == fed
  world.advance(3, 1)
  expect world.tank.ledger.fed == fed + 14 * 24
}

test "the sitter gives no meal while Feed is held for five seconds at Fast" {
  var world = World.established()
  world.obey(:press(vec2(30, 10)))
  expect meals_over(edit world, 5) == []
}

test "after Feed is held for two seconds at Fast, the sitter waits 14 seconds, and feeds within 35" {
  var world = World.established()
  world.obey(:press(vec2(30, 10)))
  expect meals_over(edit world, 2) == []
  world.obey(:release)
  (units, second) = meals_over(edit world, 35.0 / 4.0).first() else panic("it never feeds")
  expect units == 336 and second > 14
}

// The sitter counts whole seconds, so its meal may be up to one early.
test "however long Feed is held, the sitter's meal comes in the 16th second after the last flake" (
  start: u8,
  frames: u8,
) {
  set_time_limit(8m)
  var world = small_world()
  world.obey(:hire_sitter(true))
  world.advance(F32(start) / 16, 1)
  world.obey(:press(vec2(30, 10)))
  var last_flake = world.tank.steps
  for _ in 0..frames {
    (fed, steps) = (world.tank.ledger.fed, world.tank.steps)
    world.advance(0.025, 4)
    expect world.tank.ledger.fed <= fed + 24
    if world.tank.ledger.fed > fed { last_flake = steps }
  }

  // With no fish to gasp, the meal isn't skipped.
  net_every_fish(edit world)
  waited = run_through_meal(edit world).tank.steps - last_flake
  expect 15 * steps_per_second <= waited < 16 * steps_per_second
}

// No flake fits, so none puts the meal off, and there may be room before the next is sprinkled.
test "the sitter gives no meal while Feed is held over a full tank, even once there's room" {
  var world = small_world()
  for _ in 0..4 { world.obey(:overfeed) }
  net_every_fish(edit world)
  for order in [Order.hire_sitter(true), :pick_up(:feed), :press(vec2(30, 10))] {
    world.obey(order)
  }

  fed = world.tank.ledger.fed
  reach_into(edit world).cut(0, 0)
  world.advance(0.1, 1)
  expect world.tank.ledger.has_room_for_flake() and world.tank.ledger.fed == fed
}

// ## Netting, pruning and changing the water

test "the sitter nets each fish once it has been dead for ten seconds, and leaves a weak one" {
  var sitter = Sitter(true), tank = Tank(Layout.bare(), fish: 3)
  lose(edit tank, 2)
  lose(edit tank, 0)
  for _ in 0..9 * 30 - 1 { tank.step() }
  tank = with_ailing(tank, 1, 5)
  tend_for(edit sitter, 1, edit tank)
  expect tank.school.members.map(fish => fish.id) == [0, 1, 2]

  tank.step()
  tend_for(edit sitter, 1, edit tank)
  expect tank.school.members.map(fish => fish.id) == [0, 1]

  for _ in 0..30 { tank.step() }
  tend_for(edit sitter, 1, edit tank)
  expect tank.school.members.map(fish => fish.id) == [1] and tank.school.died == 2
}

test "the sitter leaves a cutting to grow, and cuts a fully grown plant back by half" {
  var layout = Layout.bare(), sitter = Sitter(true)
  (flakes, height) = each((1, F32(6)), (7, F32(8)))
  nitrogen = grow_plants(edit layout, [30], flakes)
  var tank = Tank(layout, nitrogen: nitrogen)
  tend_for(edit sitter, 14, edit tank)
  expect tank.layout.garden.plots[0]?.height() == height
  expect tank.ledger.pruned == if flakes == 1 { 0 } else { (17 - 8) * 12 }
}

test "the sitter changes the water only when nitrate has built up" {
  var sitter = Sitter(true), tank = Tank(Layout.bare())
  tend_for(edit sitter, 45, edit tank, tally: tally_of(0, 0, 2200))
  tend_for(edit sitter, 44, edit tank, tally: tally_of(0, 0, 2201))
  expect tank.siphon.phase == :idle
  tend_for(edit sitter, 1, edit tank, tally: tally_of(0, 0, 2201))
  expect tank.siphon.phase == :draining
}

test "the sitter still prunes and changes the water while fish gasp" {
  var layout = Layout.bare(), sitter = Sitter(true)
  nitrogen = grow_plants(edit layout, [30], flakes: 7)
  var tank = with_gasping(Tank(layout, nitrogen: nitrogen), [0, 1, 2, 3, 4, 5])
  tend_for(edit sitter, 45, edit tank, tally: tally_of(0, 0, 2201))
  expect tank.ledger.fed == 7 * 24 and tank.ledger.pruned == (17 - 8) * 12
  expect tank.siphon.phase == :draining
}
