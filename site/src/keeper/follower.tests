import shading { vec2 }
import ../rules/ledger { Ledger, hurry_to }
import ../tank/clock { step_seconds }
import ../tank/established
import ../tank/gravel { Gravel }
import ../tank/layout { Layout }
import ../world {
  World, feed_pinch, ringed, run_step, run_through_meal, story, tap, tap_unit, unattended_for,
}

fn follow_for(edit follower: Follower, edit tank: Tank, seconds: Int) {
  for _ in 0..seconds * steps_per_second {
    tank.step()
    follower.watch(tank)
  }
}

// The story's forms, with a swallowed flake's two chapters as one.
fn forms_in(chapters: [Chapter]) -> List<Form> {
  Set.of(chapters.filter_map(chapter => chapter.form)).keys()
}

fn without_plants() -> World {
  var world = World.established()
  for plot in copy world.tank.layout.garden.plots {
    stem = plot else continue
    tap(edit world, :prune, stem.joints[0])
  }

  expect world.tank.layout.garden.plots.all(plot => plot is none)
  world
}

// Taps the deepest unit of this form with Follow.
fn pick(edit world: World, form: Form) {
  deepest = world.tank.ledger.units.filter(unit => unit.form() == form).max_by(unit => unit.at.y)
  tap_unit(edit world, deepest else panic("there's none in the tank"))
  expect ringed(world).latest.form() == form
}

// Runs until the ringed unit's story ends or the time is up, and expects the ring and all of the
// story to stay. Returns the most seconds that the unit went without news.
fn expect_ring_to_stay(edit world: World, seconds: Int) -> Int {
  var quiet_steps = 0, longest = 0
  id = ringed(world).latest.id
  for _ in 0..seconds * steps_per_second {
    told = story(world)
    if told.last() is "Built into a leaf" | "Gone with the old water" { break }
    run_step(edit world)
    expect ringed(world).latest.id == id and story(world)[..told.size] == told
    quiet_steps = if story(world) == told { quiet_steps + 1 } else { 0 }
    longest = max(longest, quiet_steps)
  }

  longest / steps_per_second
}

fn is_on_newest_meal(world: World) -> Bool {
  ringed(world).latest.id == world.tank.ledger.fed - 1 and story(world) == ["In a flake of food"]
}

// ## The story

test "a unit's story runs from a flake through each form in turn" {
  set_time_limit(120s)
  var tank = established.tank()
  tank.sprinkle(30, 1, 0)
  var follower = newest(tank) else panic("it has just been fed")
  while follower.story.last()?.form != :nitrate and tank.time() < 400 {
    follow_for(edit follower, edit tank, 1)
  }

  expect follower.story[0].text == "In a flake of food"
  expect forms_in(follower.story)[..4] == [:food, :ammonia, :nitrite, :nitrate]
  expect follower.story.any(chapter => chapter.text.starts_with("Made into nitrite "))
  expect follower.trail.last()?.at == tank.ledger.find(follower.latest.id)?.at
}

test "the story says how a unit left the tank" {
  var tank = established.tank()
  var shallow = nearest_to(vec2(60, 3), tank, 0) else panic("there's nitrogen near the surface")
  var leaf = Follower(tank.ledger.units[0], tank)
  tank.change_water()
  tank.cut(0, 0)
  follow_for(edit shallow, edit tank, 4)
  leaf.watch(tank)
  expect shallow.story.last()?.text == "Gone with the old water"
  expect leaf.story.map(chapter => chapter.text) == ["In a leaf", "Pruned away"]
}

test "no story says that a flake went with the old water" {
  var tank = Tank(Layout.bare(), percent: 100)
  tank.sprinkle(34, 170, 28)
  for _ in 0..90 { tank.step() }
  var followers = tank.ledger.units.map(unit => Follower(unit, tank))
  tank.change_water()
  while tank.siphon.phase == :draining {
    tank.step()
    for edit follower in followers { follower.watch(tank) }
  }

  told = followers.map(follower => follower.story.map(chapter => chapter.text))
  expect told.has(["In a flake of food", "Rotted into ammonia", "Gone with the old water"])
  expect told.count(texts => texts == ["In a flake of food", "Gone with the old water"]) == 0
}

test "the story says where the bacteria ate" {
  (at, where_eaten) = each((vec2(6.5, 12), "in the sponge"), (vec2(60, 33), "in the gravel"))
  var nitrogen = Ledger()
  nitrogen.add_flake(at)
  hurry_to(:ammonia, edit nitrogen)
  var tank =
    Tank(Layout { ..Layout.bare(), gravel: Gravel.banked() }, percent: 100, nitrogen: nitrogen)
  tank.run_pump(false)
  var follower = newest(tank) else panic("it has just been fed")
  while follower.story.size == 1 and tank.time() < 20 { follow_for(edit follower, edit tank, 1) }
  expect follower.story[1].text == "Made into nitrite {where_eaten}"
}

// ## Which unit a tap rings

test "a tap picks nothing where there's no nitrogen near" {
  var tank = Tank(Layout.bare())
  expect nearest_to(vec2(30, 0), tank, 0) is none
  tank.sprinkle(30, 1, 0)
  expect nearest_to(vec2(30, 0), tank, 0) is not none and nearest_to(vec2(40, 0), tank, 0) is none
}

test "in a paused tank, a tap in the middle of a speck rings it, whenever in a step the pause came" {
  set_time_limit(120s)
  var world = unattended_for(20)
  world.advance(world.lag() + step_seconds * each(F32(0.1), 0.5, 0.9), 1)
  specks = world.tank.ledger.units.filter(unit => unit.is_dissolved())
  var wrong = 0
  for speck in specks {
    middle = speck.place_before(world.lag())
    tap(edit world, :follow, middle)
    if ringed(world).latest.place_before(world.lag()) != middle { wrong += 1 }
  }

  expect specks.size > 1000 and wrong == 0
}

// ## When the ring moves

test "the sitter's first meal is followed, until the keeper feeds a pinch by hand" {
  var world = World.established()
  world.advance(20, 1)
  expect world.follower?.latest.id == world.tank.ledger.fed - 14 * 24 - 1

  world.obey(:press(vec2(30, 5)))
  expect world.follower?.latest.id == world.tank.ledger.fed - 1
}

test "the ring stays on a speck of nitrate that was picked with Follow, however long it rests" {
  set_time_limit(240s)
  var world = without_plants()
  pick(edit world, :nitrate)

  // The sitter would give up a unit of its own within a meal of two minutes.
  expect expect_ring_to_stay(edit world, 300) > 120 + 16
}

test "the ring stays on the keeper's own pinch until its story ends, wherever it's fed" {
  set_time_limit(8m)
  var world = World.established()
  feed_pinch(edit world, column: each(F32(1), 13, 26, 38, 51, 63))
  expect is_on_newest_meal(world)
  _ = expect_ring_to_stay(edit world, 300)
}

test "a chosen leaf is said to be pruned away for 12 seconds, and then a meal starts a new story" {
  set_time_limit(120s)
  var world = World.established()
  pick(edit world, :leaf)
  tap(edit world, :prune, ringed(world).latest.at)
  for _ in 0..12 * steps_per_second + 1 {
    run_step(edit world)
    expect story(world) == ["In a leaf", "Pruned away"]
  }

  expect story(run_through_meal(edit world)) == ["In a leaf", "Pruned away"]
  expect is_on_newest_meal(world)
}

test "a chosen leaf gets those 12 seconds even if it's pruned just as a meal would take its ring" {
  set_time_limit(120s)
  var ahead = World.established()
  pick(edit ahead, :leaf)
  ahead.advance(13, 1)
  var world = run_through_meal(edit ahead)
  expect is_on_newest_meal(ahead)

  tap(edit world, :prune, ringed(world).latest.at)
  for _ in 0..12 * steps_per_second + 1 {
    run_step(edit world)
    expect story(world) == ["In a leaf", "Pruned away"]
  }
}

test "a chosen unit that stays in a leaf keeps the ring for 12 seconds, and then until a meal" {
  set_time_limit(120s)
  var world = World.established()
  pick(edit world, :leaf)
  _ = run_through_meal(edit world)
  expect story(world) == ["In a leaf"]
  expect story(run_through_meal(edit world)) == ["In a leaf"] and is_on_newest_meal(world)
}

test "a unit that the sitter ringed is given up after two minutes with no news, and not before" {
  set_time_limit(8m)
  var world = without_plants(), quiet_steps = 0, given_up = 0

  // The unit before it may have been the keeper's.
  if each(false, true) {
    pick(edit world, :nitrate)
    while not ringed(world).has_left and world.tank.time() < 600 {
      world.obey(:change_water)
      run_step(edit world)
    }

    world.advance(13, 1)
  }

  _ = run_through_meal(edit world)
  expect is_on_newest_meal(world)
  for _ in 0..600 * steps_per_second {
    (fed, before) = (world.tank.ledger.fed, ringed(world))
    run_step(edit world)

    // A story keeps time in whole seconds.
    if world.tank.ledger.fed > fed and quiet_steps >= 121 * steps_per_second {
      expect is_on_newest_meal(world)
      given_up += 1
    } else if not before.has_left and quiet_steps < 120 * steps_per_second {
      expect ringed(world).latest.id == before.latest.id
    }

    quiet_steps = if ringed(world).story == before.story { quiet_steps + 1 } else { 0 }
  }

  expect given_up > 0
}

test "Follow and the keeper's next pinch move a chosen ring at once, and Empty tank clears it" {
  var world = World.established()
  pick(edit world, :nitrate)
  tap(edit world, :feed, vec2(30, 10))
  expect is_on_newest_meal(world)
  tap(edit world, :feed, vec2(50, 10))
  expect is_on_newest_meal(world)
  pick(edit world, :leaf)
  expect story(world) == ["In a leaf"]
  world.obey(:start_empty)
  expect world.follower is none
}
