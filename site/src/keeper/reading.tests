import shading { Vec2 }
import ../rules/tally { peak }
import ../rules/unit { State, Unit }
import ../tank/established
import ../tank/tank { bacteria_in, with_bacteria }
import ../world {
  World, advice, emptied, feed_pinch, gathered, keeping_up, make_ail, ready, tap, too_few,
  verdicts_over,
}
import ./order { Order }

// The verdict on a tank, if it held just these units.
fn verdict_with(tank: Tank, ammonia: Size, nitrite: Size, nitrate: Size) -> Verdict {
  states = List.filled(ammonia, State.ammonia)
    + List.filled(nitrite, State.nitrite)
    + List.filled(nitrate, State.nitrate)
  units =
    states.map(state => Unit { id: 0, state, cell: 0, at: Vec2.zero(), velocity: Vec2.zero() })
  verdict_on(tank, Tally(units))
}

// Two pinches by the right wall, and 40 seconds for them to rot there.
fn with_a_foul_corner() -> World {
  var world = World.established()
  world.obey(:hire_sitter(false))
  for _ in 0..2 { feed_pinch(edit world, column: 58) }
  world.advance(40, 1)
  world
}

// ## The table

test "5,000 of each kind of bacteria are enough, and plenty of one don't make up for the other" {
  opening = established.tank()
  expect Reading(with_bacteria(opening, 5000, 5000)).verdict == :healthy
  expect Reading(with_bacteria(opening, 4999, 30_000)).verdict == :few_bacteria
  expect Reading(with_bacteria(opening, 30_000, 4999)).verdict == :few_bacteria
}

test "as more goes wrong in a scrubbed tank, each line of advice gives way to the one above it" {
  var scrubbed = established.tank()
  scrubbed.scrub_everything()
  expect verdict_with(scrubbed, 950, 950, 2200) == :few_bacteria
  expect verdict_with(scrubbed, 950, 950, 2201) == :much_nitrate
  expect verdict_with(scrubbed, 951, 951, 2201) == :ammonia_wave
  expect verdict_with(scrubbed, 951, 952, 2201) == :nitrite_wave

  scrubbed.run_pump(false)
  expect verdict_with(scrubbed, 950, 950, 2201) == :pump_off
  expect verdict_with(scrubbed, 951, 951, 2201) == :pump_off
  expect verdict_with(scrubbed, 951, 952, 2201) == :pump_off

  scrubbed.sprinkle(30, 600, 20)
  expect verdict_with(scrubbed, 951, 952, 2201) == :full
  scrubbed.change_water()
  expect verdict_with(scrubbed, 951, 952, 2201) == :changing_water
}

// ## The advice as a tank runs

test "a scrubbed tank has too few bacteria, until its ammonia is high" {
  set_time_limit(120s)
  var world = World.established()
  world.obey(:scrub_everything)
  expect advice(world) == too_few
  world.advance(15, 1)
  expect advice(world) == too_few
  world.advance(15, 1)
  expect advice(world).starts_with("Ammonia is high.")
}

test "a scrubbed tank that isn't fed has too few bacteria, though its ammonia eaters grow first" {
  set_time_limit(240s)
  var world = World.established()
  world.obey(:hire_sitter(false))
  world.obey(:scrub_everything)
  expect verdicts_over(edit world, 60).map(verdict => verdict.advice) == [too_few]
  expect bacteria_in(world.tank).ammonia > 1500 and bacteria_in(world.tank).nitrite < 1000
  expect bacteria_in(world.tank).ammonia > bacteria_in(world.tank).nitrite
  expect verdicts_over(edit world, 240).map(verdict => verdict.advice) == [too_few]
}

test "an empty tank has too few bacteria from its first pinch" {
  set_time_limit(120s)
  var world = World.established()
  world.obey(:start_empty)
  expect advice(world).starts_with("There's no nitrogen here yet.")
  feed_pinch(edit world)
  expect advice(world) == too_few
  world.advance(40, 1)
  expect advice(world) == too_few
}

test "an empty tank that's fed once a minute grows enough bacteria, after a wave of nitrite" {
  set_time_limit(240s)
  var world = emptied(fish: 6), said = Map<Int, Text>(), most_nitrite = 0
  for second in 0..330 by 10 {
    if second % 60 == 0 { feed_pinch(edit world) }
    world.advance(10, 1)
    said[second + 10] = advice(world)
    most_nitrite = max(most_nitrite, peak(world.history, :nitrite).units)
  }

  expect said.get(200) == too_few
  expect most_nitrite > 600
  expect said.get(330) == keeping_up
}

test "a stopped pump is mentioned before too few bacteria are" {
  var world = World.established()
  world.obey(:scrub_everything)
  world.obey(:run_pump(false))
  expect advice(world).starts_with("The pump is off")
}

test "waste is said to have gathered while fish gasp in it, and no longer" {
  set_time_limit(120s)
  var world = with_a_foul_corner()
  expect Reading(world.tank).gasping > 0 and advice(world) == gathered
  world.advance(50, 1)
  expect Reading(world.tank).gasping == 0 and advice(world) == keeping_up
}

test "too few bacteria, or a stopped pump, are mentioned before gathered waste is" {
  set_time_limit(120s)
  var world = with_a_foul_corner()
  (order, line) =
    each((Order.scrub_everything, too_few), (Order.run_pump(false), "The pump is off"))
  world.obey(order)
  expect Reading(world.tank).gasping > 0 and advice(world).starts_with(line)
}

test "under the sitter, a scrubbed tank is still said to have high ammonia, and later high nitrite" {
  set_time_limit(240s)
  var world = World.established()
  world.obey(:scrub_everything)
  waves = verdicts_over(edit world, 300).filter(seen => seen is :ammonia_wave | :nitrite_wave)
  expect waves == [:ammonia_wave, :nitrite_wave]
}

test "a sound tank whose only fish is dead is ready for more" {
  var world = World.established()
  for fish in copy world.tank.school.members[1..] { tap(edit world, :net, fish.at) }
  expect advice(world) == keeping_up
  make_ail(edit world, 0, health: 1)
  expect advice(world) == gathered
  world.advance(2, 1)
  expect world.tank.school.members.size == 1 and advice(world) == ready
}
