// A fish that has just eaten, and has this much health out of 100.
pub fn health_of(amount: Int) -> Health { Health { points: amount * 60 } }

pub fn pass(edit health: Health, seconds: Int, is_gasping: Bool = false) {
  for _ in 0..seconds * 30 { health.step(is_gasping) }
}

test "a fish that gasps is weak after 50 seconds, and dead for good at 100" {
  var health = Health()
  pass(edit health, 50, is_gasping: true)
  expect health.points == health_of(50).points and not health.is_weak()
  pass(edit health, 49, is_gasping: true)
  expect health.points == health_of(1).points and health.is_weak() and health.is_living()
  pass(edit health, 1, is_gasping: true)
  expect not health.is_living()

  pass(edit health, 300)
  expect health.points == 0 and not health.is_weak() and not health.is_hungry()
}

test "a fish regains 1 every two seconds, up to 100" {
  var health = health_of(70)
  pass(edit health, 20)
  expect health.points == health_of(80).points
  pass(edit health, 60)
  expect health.points == health_of(100).points
}

test "a fish is hungry after two minutes, and then neither heals nor fails until it eats" {
  var health = health_of(10)
  pass(edit health, 119)
  expect not health.is_hungry()
  pass(edit health, 1)
  expect health.is_hungry()
  pass(edit health, 600)
  expect health.points == health_of(70).points

  health.eat()
  pass(edit health, 2)
  expect health.points == health_of(71).points and not health.is_hungry()
}
