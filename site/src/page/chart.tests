import shading { vec2 }
import ../rules/ledger { Ledger }
import ../tank/established

// A tally of this many flakes' worth of nitrate.
fn nitrate(flakes: Int) -> Tally {
  var nitrogen = Ledger()
  for _ in 0..flakes { established.add_nitrate(edit nitrogen, vec2(1, 1)) }
  Tally(nitrogen.units)
}

test "a line rises with its own form's count, on a scale that fits the highest" {
  history = [nitrate(0), nitrate(50), nitrate(25)]
  expect scale_for(history) == 2000
  expect line_of(history, :nitrate, 2000) == "0,96.0 140,38.4 280,67.2"
  expect line_of(history, :ammonia, 2000) == "0,96.0 140,96.0 280,96.0"
}

test "there's a scale for no history, and for a full tank" {
  expect scale_for([]) == 1000 and line_of([], :nitrate, 1000) == ""
  expect scale_for([nitrate(600)]) == 14_000
}
