import ../rules/unit { Unit }
import ./established

// One plant, at x = 20, and ten flakes' worth of nitrate at a place.
fn planted_beside(nitrate_at: Vec2) -> (Garden, Ledger) {
  var garden = Garden(), nitrogen = Ledger(), dice = Dice()
  expect garden.plant(20, Gravel.bare())
  for _ in 0..10 { established.add_nitrate(edit nitrogen, nitrate_at) }

  garden.settle(Gravel.bare())
  for second in 0..100 {
    garden.survey()
    garden.take_up(edit nitrogen, 1, edit dice)
    for _ in 0..10 { garden.sway(Current(), 0, F32(second), 0.1) }
  }

  (garden, nitrogen)
}

fn is_leaf(unit: Unit) -> Bool { unit.form() == :leaf }

test "a plant takes up the nitrate beside it, until it's fully grown" {
  (garden, nitrogen) = planted_beside(vec2(21, 34))
  expect nitrogen.units.count(is_leaf) == (17 - 4) * 12
  expect garden.plots[0]?.height() == 17 and garden.plots[0]?.is_growing() == false
}

test "a plant can't take up nitrate that's out of its reach" {
  (garden, nitrogen) = planted_beside(each(vec2(25, 34), vec2(20, 25)))
  expect nitrogen.units.count(is_leaf) == 0 and garden.plots[0]?.height() == 4
}

test "a cut takes what's above it, and a cut at the root takes the whole plant" {
  var (garden, nitrogen) = planted_beside(vec2(21, 34))
  garden.prune_near(vec2(40, 26), 1, edit nitrogen)
  expect nitrogen.pruned == 0

  garden.prune_near(garden.plots[0]?.joints[10] else Vec2.zero(), 0.5, edit nitrogen)
  expect nitrogen.pruned == 7 * 12 and garden.plots[0]?.height() == 10
  expect garden.clippings.size == 14

  garden.prune_near(vec2(20, 36), 1, edit nitrogen)
  expect nitrogen.pruned == 13 * 12 and garden.plots[0] is none
  expect garden.clippings.size == 34

  garden.sway(Current(), 0, 0, 2)
  expect garden.clippings.is_empty()
}

test "stems aren't planted on top of each other, or beyond the number of plots" {
  var garden = Garden()
  expect garden.plant(2, Gravel.bare()) and not garden.plant(2.5, Gravel.bare())
  for k in 2..=24 { expect garden.plant(F32(k * 2), Gravel.bare()) }
  expect not garden.plant(60, Gravel.bare())
}

test "a cutting beside a fully grown plant gets all the cells that they share" {
  var (garden, _) = planted_beside(vec2(21, 34))
  expect garden.plant(21.5, Gravel.bare())
  garden.survey()
  expect every row in 32..36 {
    garden.reach[grid.cell(20, row)] == 1 and garden.reach[grid.cell(21, row)] == 1
  }

  expect garden.reach[grid.cell(21, 25)] == 0
}
