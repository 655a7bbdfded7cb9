// A paused world. The Pause button, and what starts the tank again, are tested in app.tests.
import shading { vec2 }
import ../tank/gravel { Gravel }
import ../world { Order, World, emptied, is_any_gasping, make_ail, unattended_for }

test "a paused tank stands still, and a fast one runs four times as far" {
  var world = World.established()
  start = world.tank.steps
  world.advance(1.01, 0)
  expect world.tank.steps == start
  world.advance(1.005, 4)
  expect world.tank.steps == start + 120
}

test "poured stones hang in a paused tank, and then add as much to the bed as they would have" {
  var world = unattended_for(0)
  for order in [Order.pick_up(:gravel), :press(vec2(30, 1))] { world.obey(order) }
  for _ in 0..10 { world.advance(0.1, 1) }
  world.obey(:release)
  var unpaused = copy world
  for _ in 0..30 { world.advance(0.1, 0) }
  expect world.hand.falling == unpaused.hand.falling and world.hand.falling.size > 10
  expect world.tank.layout.gravel == unpaused.tank.layout.gravel

  for _ in 0..30 {
    world.advance(0.1, 1)
    unpaused.advance(0.1, 1)
  }

  expect world.hand.falling.is_empty() and world.tank.layout.gravel == unpaused.tank.layout.gravel
  expect world.tank.layout.gravel.heights.sum() == Gravel.banked().heights.sum() + 16
}

test "health goes by the tank's time, so it stands still while that's paused" {
  var world = emptied(fish: 1)
  make_ail(edit world, 0, health: 80)
  world.advance(30, 0)
  expect is_any_gasping(world) and world.tank.school.members[0].health.points == 80 * 60
  world.advance(1.005, 4)
  expect world.tank.school.members[0].health.points == 76 * 60
}
