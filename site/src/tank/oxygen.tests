import shading { vec2 }

const seconds: F32 = 4.0 / 30.0
const half: Amounts = [5000; cell_count]

fn lined_with(surface: Surface) -> Biofilm { Biofilm([surface; cell_count], 0, 0) }

test "oxygen is carried downstream" {
  var water = Current(), amounts: Amounts = [0; cell_count]
  water.stir(vec2(30.5, 18.5), vec2(7.5, 0), 6)
  amounts[grid.cell(30, 18)] = saturated
  next = circulate(amounts, water, lined_with(:open_water), 0, seconds)
  expect next[grid.cell(31, 18)] > 7000 and next[grid.cell(29, 18)] < 500
}

// In one step, 12% of a cell's oxygen goes to its four neighbors, and 0.04% is breathed.
test "in still water, oxygen spreads alike to each side" {
  var amounts: Amounts = [0; cell_count]
  amounts[grid.cell(30, 18)] = saturated
  next = circulate(amounts, Current(), lined_with(:open_water), 0, seconds)
  expect next[grid.cell(30, 18)] == 8796
  for (column, row) in [(29, 18), (31, 18), (30, 17), (30, 19)] {
    expect next[grid.cell(column, row)] == 296
  }

  // The only other oxygen is what the top two rows have taken in.
  expect next.count(amount => amount > 0) == 5 + 2 * columns
}

test "leaves give off oxygen, and gravel uses more of it than open water does" {
  (surface, amount) = each((Surface.leaf, 5140), (Surface.open_water, 4970), (Surface.gravel, 4880))
  expect circulate(half, Current(), lined_with(surface), 0, 1)[grid.cell(30, 18)] == amount
}

test "oxygen comes in at the surface, wherever that is, and faster where the water moves" {
  level = each(0, 12)
  still = circulate(half, Current(), lined_with(:open_water), F32(level), 1)
  expect still[grid.cell(30, level + 1)] == 5470 and still[grid.cell(30, level + 2)] == 4970

  var water = Current()
  water.stir(vec2(30.5, F32(level) + 1.5), vec2(3, 0), 3)
  moving = circulate(half, water, lined_with(:open_water), F32(level), 1)
  expect moving[grid.cell(30, level + 1)] > 7000
}
