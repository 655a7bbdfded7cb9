import shading { Vec2 }
import ../rules/unit { State, Unit }
import ../tank/established
import ../tank/tank { with_bacteria }

test "5,000 of each kind of bacteria are enough, and plenty of one don't make up for the other" {
  opening = established.tank()
  expect Reading(with_bacteria(opening, 5000, 5000)).verdict == :healthy
  expect Reading(with_bacteria(opening, 4999, 30_000)).verdict == :few_bacteria
  expect Reading(with_bacteria(opening, 30_000, 4999)).verdict == :few_bacteria
}

// The verdict on a tank, if it held just these units.
fn verdict_with(tank: Tank, ammonia: Size, nitrite: Size, nitrate: Size) -> Verdict {
  states = List.filled(ammonia, State.ammonia)
    + List.filled(nitrite, State.nitrite)
    + List.filled(nitrate, State.nitrate)
  units =
    states.map(state => Unit { id: 0, state, cell: 0, at: Vec2.zero(), velocity: Vec2.zero() })
  verdict_on(tank, Tally(units))
}

test "as more goes wrong in a scrubbed tank, each line of advice gives way to the one above it" {
  var scrubbed = established.tank()
  scrubbed.scrub_everything()
  expect verdict_with(scrubbed, 950, 950, 2200) == :few_bacteria
  expect verdict_with(scrubbed, 950, 950, 2201) == :much_nitrate
  expect verdict_with(scrubbed, 951, 951, 2201) == :ammonia_wave
  expect verdict_with(scrubbed, 951, 952, 2201) == :nitrite_wave

  scrubbed.run_pump(false)
  expect verdict_with(scrubbed, 950, 950, 2201) == :pump_off
  expect verdict_with(scrubbed, 951, 951, 2201) == :pump_off
  expect verdict_with(scrubbed, 951, 952, 2201) == :pump_off

  scrubbed.sprinkle(30, 600, 20)
  expect verdict_with(scrubbed, 951, 952, 2201) == :full
  scrubbed.change_water()
  expect verdict_with(scrubbed, 951, 952, 2201) == :changing_water
}
