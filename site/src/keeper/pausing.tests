// The Pause button itself is tested in app.tests.
import shading { vec2 }
import ../tank/gravel { Gravel }
import ../world { World, emptied, is_any_gasping, make_ail, unattended_for }

test "a paused tank stands still, and a fast one runs four times as far" {
  var world = World.established()
  start = world.tank.steps
  world.advance(1.01, 0)
  expect world.tank.steps == start
  world.advance(1.005, 4)
  expect world.tank.steps == start + 120
}

test "poured stones hang in a paused tank, and then add as much to the bed as they would have" {
  var world = unattended_for(0)
  for order in [Order.pick_up(:gravel), :press(vec2(30, 1))] { world.obey(order) }
  for _ in 0..10 { world.advance(0.1, 1) }
  world.obey(:release)
  var unpaused = copy world
  for _ in 0..30 { world.advance(0.1, 0) }
  expect world.hand.falling == unpaused.hand.falling and world.hand.falling.size > 10
  expect world.tank.layout.gravel == unpaused.tank.layout.gravel

  for _ in 0..30 {
    world.advance(0.1, 1)
    unpaused.advance(0.1, 1)
  }

  expect world.hand.falling.is_empty() and world.tank.layout.gravel == unpaused.tank.layout.gravel
  expect world.tank.layout.gravel.heights.sum() == Gravel.banked().heights.sum() + 16
}

test "health goes by the tank's time, so it stands still while that's paused" {
  var world = emptied(fish: 1)
  make_ail(edit world, 0, health: 80)
  world.advance(30, 0)
  expect is_any_gasping(world) and world.tank.school.members[0].health.points == 80 * 60
  world.advance(1.005, 4)
  expect world.tank.school.members[0].health.points == 76 * 60
}

test "a chore, a switch, a new fish or a catch starts a paused tank, and leaves a fast one fast" {
  orders = [
    Order.overfeed, :scrub_everything, :swap_sponge, :change_water, :start_empty, :run_pump(false),
    :hire_sitter(true), :add_fish,
  ]

  for deed in orders.map(given => Deed.ordered(given, :follow)) + [Deed.caught_fish] {
    expect Speed.paused.after(deed) == :normal and Speed.fast.after(deed) == :fast
  }
}

test "of all that the hand does, only a press starts a paused tank, and not of Follow or the Net" {
  for tool in Tool.all {
    for given in [Order.pick_up(tool), :move_to(vec2(30, 10)), :release, :leave] {
      expect Speed.paused.after(:ordered(given, tool)) == :paused
    }
  }

  idle =
    Tool.all.filter(tool => Speed.paused.after(:ordered(:press(vec2(30, 10)), tool)) == :paused)
  expect idle == [:follow, :net]
}
