import shading { vec2 }

// Takes the first `count` units from flakes through each form in turn, as far as this one.
pub fn hurry_to(form: Form, edit ledger: Ledger, count: Size = capacity) {
  require form is :ammonia | :nitrite | :nitrate

  for index in 0..min(count, ledger.units.size) {
    if ledger.units[index].state == :flake { ledger.change(index, :ammonia) }
    if form == :ammonia { continue }
    if ledger.units[index].state == :ammonia { ledger.change(index, :nitrite) }
    if form == :nitrite { continue }
    if ledger.units[index].state == :nitrite { ledger.change(index, :nitrate) }
  }
}

test "a flake arrives as 24 units of food, in the cell where it's dropped" {
  var ledger = Ledger()
  ledger.add_flake(vec2(3.5, 1.5))
  expect ledger.fed == 24
  expect ledger.units.count(unit => unit.form() == :food and unit.cell == 67) == 24
}

test "a full tank takes no more food, and counts none" {
  var ledger = Ledger()
  for _ in 0..600 { ledger.add_flake(vec2(3, 0)) }
  expect ledger.fed == 13_992 and ledger.units.size == 13_992
}

test "a unit that moves is counted in its new cell" {
  var ledger = Ledger()
  ledger.add_flake(vec2(3.5, 1.5))
  ledger.move_all(0.5, unit => unit.at + vec2(1, 2))
  expect ledger.units.all(unit => unit.cell == grid.cell(4, 3) and unit.velocity == vec2(2, 4))
}

test "between two steps, a unit is drawn on the line from where it was to where it is" {
  var ledger = Ledger()
  ledger.add_flake(vec2(3.5, 1.5))
  ledger.move_all(0.5, unit => unit.at + vec2(1, 2))
  expect ledger.units[0].place_before(0.5) == vec2(3.5, 1.5)
  expect ledger.units[0].place_before(0.125) == vec2(4.25, 3)
  expect ledger.units[0].place_before(0) == vec2(4.5, 3.5)
}

test "draining takes what's dissolved above the level, and nothing else" {
  var ledger = Ledger()
  ledger.add_flake(vec2(3, 20))
  ledger.add_flake(vec2(3, 5))
  hurry_to(:nitrate, edit ledger, count: 34)
  ledger.drain(12)
  expect ledger.drained == 10 and ledger.units.size == 38
  expect ledger.find(23)?.id == 23 and ledger.find(24) is none and ledger.find(34)?.id == 34
}

test "pruning takes the top of one plant" {
  var ledger = Ledger()
  ledger.add_flake(vec2(3, 20))
  hurry_to(:nitrate, edit ledger, count: 20)
  for index in 0..20 {
    if ledger.units[index].state == :nitrate { ledger.change(index, :leaf(index % 2, index / 2)) }
  }

  ledger.prune(1, 7)
  expect ledger.pruned == 3
  expect ledger.units.filter(unit => 13 <= unit.id < 20).map(unit => unit.id) == [13, 14, 16, 18]
}
