import ./keeper/reading { Reading, Verdict }
import ./rules/unit { Form }

// Runs the world, and lists the verdicts in the order that they first come up.
fn verdicts_over(edit world: World, seconds: Int) -> List<Verdict> {
  var seen = List<Verdict>()
  for _ in 0..seconds {
    world.advance(1, 1)
    verdict = Reading(world.tank).verdict
    if not seen.has(verdict) { seen.push(verdict) }
  }

  seen
}

// The second of the history at which there was most of a form, and how much that was.
fn peak(world: World, form: Form) -> (Int, Int) {
  counts = world.history.map(tally => tally.of(form))
  most = counts.max() else panic("there's no history")
  (counts.find(most) else panic("the most is one of them"), most)
}

test "left to the sitter, the tank stays healthy and planted for five minutes" {
  set_time_limit(240s)
  var world = World.established()
  seen = verdicts_over(edit world, 300)
  expect seen.all(verdict => verdict is :healthy | :much_nitrate | :changing_water)
  expect world.tank.ledger.pruned > 1000 and world.tank.ledger.drained > 0
  expect world.tank.layout.garden.plots.count(plot => plot is not none) == 12
  expect world.history.size == 181 and world.history.all(tally => tally.of(:leaf) > 1500)
}

test "overfeeding or scrubbing sends a wave of ammonia through the tank, and then one of nitrite" {
  set_time_limit(240s)
  var world = World.established()
  world.obey(each(Order.overfeed, Order.scrub_everything))
  expect verdicts_over(edit world, 180).has(:ammonia_wave)

  ((ammonia_time, ammonia), (nitrite_time, nitrite)) =
    (peak(world, :ammonia), peak(world, :nitrite))
  expect ammonia > 1100 and nitrite > 1000
  expect ammonia_time + 10 < nitrite_time < 170
}

test "without the sitter nothing is fed or removed, and the bacteria starve" {
  set_time_limit(120s)
  var world = World.established()
  (fed, before) = (world.tank.ledger.fed, ammonia_eaters(world))
  world.obey(:hire_sitter(false))
  world.advance(180, 1)
  expect world.tank.ledger.fed == fed and world.tank.ledger.units.size == fed
  expect ammonia_eaters(world) < before / 2
}

fn ammonia_eaters(world: World) -> Int {
  world.tank.biofilm.patches.sum(colony => colony.population(:ammonia_eaters))
}

test "a paused tank stands still, and a fast one runs four times as far" {
  var world = World.established()
  start = world.tank.steps
  world.advance(1.01, 0)
  expect world.tank.steps == start
  world.advance(1.005, 4)
  expect world.tank.steps == start + 120
}
