const step_seconds: F32 = 1.0 / 15.0

fn stirred() -> Current {
  var current = Current()
  current.stir(vec2(30, 18), vec2(10, 0), 3)
  current
}

test "stirring pushes the water along, and it comes back around the sides" {
  current = stirred()

  // A speed is the mean over a cell's side, and the push has faded a little by the side's far end.
  expect (current.velocity_at(vec2(30, 18)).x - 10 * exp(-1.0 / 9.0)).abs() < 0.001
  expect current.velocity_at(vec2(30, 22)).x < -2
  expect current.velocity_at(vec2(5, 5)) == Vec2.zero()
}

test "an eddy travels on, and dies away" {
  var current = stirred()
  for _ in 0..15 { current.step(step_seconds, _ => Pull { grip: 0.2 }) }
  expect current.velocity_at(vec2(33, 18)).x > current.velocity_at(vec2(27, 18)).x + 1

  for _ in 0..300 { current.step(step_seconds, _ => Pull { grip: 0.2 }) }
  expect current.velocity_at(vec2(33, 18)).length() < 0.2
}

test "as much water leaves each cell as enters it, and none passes through the glass" (
  x: u8,
  y: u8,
) {
  var current = Current()
  current.stir(vec2(F32(x % 70), F32(y % 40)), vec2(20, -12), 3)
  current.step(step_seconds, at => Pull { grip: at.y })
  for row in 0..rows {
    expect current.velocity_at(vec2(0, F32(row))).x == 0
    expect current.velocity_at(vec2(grid.width, F32(row))).x == 0
    for column in 0..columns {
      corner = row * stride + column
      entering = current.rightward[corner] + current.downward[corner]
      leaving = current.rightward[corner + 1] + current.downward[corner + stride]
      expect (entering - leaving).abs() < 0.001
    }
  }
}
