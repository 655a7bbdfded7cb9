import ./health { health_of }

pub fn with_distress(fish: Fish, distress: F32) -> Fish { Fish { ..fish, distress } }

pub fn with_health(fish: Fish, amount: Int) -> Fish { Fish { ..fish, health: health_of(amount) } }

test "a bite at a flake that another fish has taken is no meal" {
  var nitrogen = Ledger(), rivals = [Fish(0, vec2(30, 18), 5), Fish(1, vec2(30, 18), 5)]
  nitrogen.add_flake(rivals[0].mouth())
  for edit fish in rivals {
    health.pass(edit fish.health, 120)
    fish.look_around(nitrogen.units, Layout.bare())
  }

  for edit fish in rivals { fish.bite(edit nitrogen) }
  expect nitrogen.units.all(unit => unit.state == :swallowed(0))
  expect rivals.map(fish => fish.health.is_hungry()) == [false, true]
}
