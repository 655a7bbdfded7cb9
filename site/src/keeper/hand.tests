import ../tank/established
import ../tank/layout { Layout }

fn work_for(edit hand: Hand, tenths: Int, edit tank: Tank) {
  for _ in 0..tenths { hand.work(0.1, edit tank) }
}

test "a tap feeds one pinch there, and holding keeps sprinkling" {
  var hand = Hand(:feed), tank = Tank(Layout.bare())
  hand.press(vec2(50, 20), edit tank)
  work_for(edit hand, 2, edit tank)
  expect tank.ledger.fed == 14 * 24
  expect tank.ledger.units.all(unit => 45 <= unit.at.x <= 55 and unit.at.y < 0)

  work_for(edit hand, 10, edit tank)
  hand.release()
  work_for(edit hand, 10, edit tank)
  expect 29 * 24 <= tank.ledger.fed <= 30 * 24
}

test "poured gravel falls and heaps up under the hand, and can be dug out again" {
  var hand = Hand(:gravel), tank = Tank(Layout.bare())
  hand.press(vec2(30, 5), edit tank)
  hand.release()
  expect tank.layout.gravel.heights.sum() == 0

  work_for(edit hand, 15, edit tank)
  expect tank.layout.gravel.heights[27..33].sum() == 4 and hand.falling.is_empty()

  hand.pick_up(:dig)
  hand.press(vec2(30, 5), edit tank)
  expect tank.layout.gravel.heights.sum() < 4
}

test "one quick drag cuts every stem that it crosses, and moving without pressing cuts none" {
  var hand = Hand(:prune), tank = established.tank()
  hand.move_to(vec2(1, 19), edit tank)
  hand.move_to(vec2(63, 19), edit tank)
  expect tank.ledger.pruned == 0

  hand.press(vec2(63, 19), edit tank)
  hand.move_to(vec2(1, 19), edit tank)
  expect tank.ledger.pruned > 100
  expect tank.layout.garden.plots.all(plot => (plot?.tip().y else 36) > 18.9)
}

test "a drag stirs the water along with it" {
  var hand = Hand(:stir), tank = Tank(Layout.bare())
  hand.move_to(vec2(40, 20), edit tank)
  hand.press(vec2(40, 20), edit tank)
  hand.move_to(vec2(28, 20), edit tank)
  expect tank.current.velocity_at(vec2(32, 20)).x < -5
}
