// These hold Follow to the picture, by way of what the shaders are given to draw.
import random
import shading { Vec2, vec2 }
import ../rules/unit { Form, Unit }
import ./crumbs { crumb_middles }
import ./foliage { spark_middles }

fn middles_of(units: [Unit], lag: F32) -> List<Vec2> {
  specks.of(units, lag).items().map(speck => speck.at)
    + crumb_middles(units, lag)
    + spark_middles(units, lag)
}

// Returns the form that got the ring.
fn expect_nearest_ringed(edit world: World, at: Vec2, drawn: [Vec2]) -> Form? {
  least = drawn.map(middle => (middle - at).length()).min() else panic("nothing is drawn")
  world.obey(:press(at))
  expect (world.follower is none) == (least >= 4)

  ringed = (try world.follower).latest
  expect middles_of([ringed], world.lag()).map(middle => (middle - at).length()) == [least]
  ringed.form()
}

test "Follow rings the unit that's drawn nearest to the tap, if any is within four cells" {
  set_time_limit(8m)
  var world = World.established(), rng = random.new(each(0..3)), seen = Set<Form?>()
  world.obey(:pick_up(:follow))
  for _ in 0..12 {
    // Stop at any instant, with flakes falling, fish feeding and the water moving.
    world.advance(F32(rng.float()), 4)
    drawn = middles_of(world.tank.ledger.units, world.lag())
    expect drawn.size == world.tank.ledger.units.size
    for _ in 0..100 {
      anywhere = vec2(F32(rng.between(-100, 740)), F32(rng.between(-100, 460))) / 10
      for at in [anywhere, drawn[rng.below(drawn.size)]] {
        _ = seen.add(expect_nearest_ringed(edit world, at, drawn))
      }
    }
  }

  expect seen.size == Form.all.size + 1
}
