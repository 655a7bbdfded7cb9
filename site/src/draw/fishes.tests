import ../tank/fish { with_health }

fn figure_with(health: Int, facing: F32) -> Figure {
  Figure { ..Figure(with_health(Fish(0, vec2(30, 18), 5), health), 0), forward: vec2(facing, 0) }
}

test "a fish is drawn belly up just when it's dead, whichever way it faces" {
  (health, facing) = (each(0, 1, 100), each(F32(-1), 1))
  expect (figure_with(health, facing).quad().down.y < 0) == (health == 0)
}

// How much light comes from the middle of its side, in all.
fn brightness(figure: Figure) -> F32 {
  var sum: F32 = 0
  for k in -20..=20 { sum += figure.flank(vec2(F32(k) / 100, 0), 0).g }
  sum
}

test "a fish under 50 is less than half as bright as one that has 50" {
  expect brightness(figure_with(50, 1)) == brightness(figure_with(100, 1))
  expect brightness(figure_with(49, 1)) < brightness(figure_with(50, 1)) / 2
}
