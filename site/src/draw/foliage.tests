import ../keeper/hand { Hand }
import ../tank/filter { Filter }
import ../tank/tank { planted_at, run_for }

// The middle of each quad that's drawn for these units.
pub fn spark_middles(units: [Unit], lag: F32) -> List<Vec2> {
  sparks(units, lag).map(spark => spark.quad().center)
}

// The filter's current bends the plants, and so does a falling surface. Its sponge may hide them.
test "once Scrub has been dragged up a stem, none of its leaves shows any bacteria" (
  filter: Filter,
  column: grid.Column,
  is_changing_water: Bool,
) {
  set_time_limit(8m)
  var tank = planted_at(List.filled_by(3, k => F32((column + k * 21) % 64)), filter)
  tank.move_filter(filter.center())
  if is_changing_water { tank.change_water() }
  run_for(edit tank, 4)

  for plot in 0..3 {
    stem = tank.layout.garden.plots[plot] else panic("it's planted")
    var scrubbed = copy tank, hand = Hand(:scrub), drawn = List<Piece>()
    hand.press(stem.root(), edit scrubbed)
    for joint in stem.joints[..=stem.leaves.size / 2] { hand.move_to(joint, edit scrubbed) }
    add_pieces(edit drawn, stem, scrubbed)
    expect drawn.size > 20 and drawn.count(piece => piece.bacteria != Density {}) == 0
  }

  expect pieces(tank).any(piece => piece.bacteria != Density {})
}
