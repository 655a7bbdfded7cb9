import ../tank/established
import ../tank/layout { Layout }

fn work_for(edit hand: Hand, tenths: Int, edit tank: Tank) {
  for _ in 0..tenths { hand.work(0.1, edit tank) }
}

test "a tap feeds one pinch there, and holding keeps sprinkling" {
  var hand = Hand(:feed), tank = Tank(Layout.bare())
  hand.press(vec2(50, 20), edit tank)
  work_for(edit hand, 2, edit tank)
  expect tank.ledger.fed == 14 * 24
  expect tank.ledger.units.all(unit => 45 <= unit.at.x <= 55 and unit.at.y < 0)

  work_for(edit hand, 10, edit tank)
  hand.release()
  work_for(edit hand, 10, edit tank)
  expect 29 * 24 <= tank.ledger.fed <= 30 * 24
}

test "poured gravel falls and heaps up under the hand, and can be dug out again" {
  var hand = Hand(:gravel), tank = Tank(Layout.bare())
  hand.press(vec2(30, 5), edit tank)
  hand.release()
  expect tank.layout.gravel.heights.sum() == 0

  work_for(edit hand, 15, edit tank)
  expect tank.layout.gravel.heights[27..33].sum() == 4 and hand.falling.is_empty()

  hand.pick_up(:dig)
  hand.press(vec2(30, 5), edit tank)
  expect tank.layout.gravel.heights.sum() < 4
}

test "one quick drag cuts every stem that it crosses, and moving without pressing cuts none" {
  var hand = Hand(:prune), tank = established.tank()
  hand.move_to(vec2(1, 19), edit tank)
  hand.move_to(vec2(63, 19), edit tank)
  expect tank.ledger.pruned == 0

  hand.press(vec2(63, 19), edit tank)
  hand.move_to(vec2(1, 19), edit tank)
  expect tank.ledger.pruned > 100
  expect tank.layout.garden.plots.all(plot => (plot?.tip().y else 36) > 18.9)
}

test "a drag stirs the water along with it" {
  var hand = Hand(:stir), tank = Tank(Layout.bare())
  hand.move_to(vec2(40, 20), edit tank)
  hand.press(vec2(40, 20), edit tank)
  hand.move_to(vec2(28, 20), edit tank)
  expect tank.current.velocity_at(vec2(32, 20)).x < -5
}

test "the net takes the nearest fish within four cells, and none that's farther" {
  var hand = Hand(:net), tank = Tank(Layout.bare(), fish: 1)
  at = tank.school.members[0].at
  hand.press(at + vec2(2.9, 2.9), edit tank)
  expect tank.school.members.size == 1
  hand.press(at + vec2(2.8, 2.8), edit tank)
  expect tank.school.members.is_empty()
}

test "a press of the net takes one fish out of a crowd, however it's held or dragged" {
  var hand = Hand(:net), tank = Tank(Layout.bare(), fish: 18)
  (target, before) = (each(0..18), copy tank.school.members)
  hand.press(before[target].at + vec2(0.1, 0), edit tank)
  for fish in before {
    hand.move_to(fish.at, edit tank)
    work_for(edit hand, 5, edit tank)
  }

  expect tank.school.members == before[..target] + before[target + 1..]
}
