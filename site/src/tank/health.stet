// How well a fish is, which changes a step at a time.
import ./clock { steps_per_second }

// Health is kept in points, so that a step's gain or loss is a whole number of them.
const points_per_health = 2 * steps_per_second
const full = 100 * points_per_health
const weak_below = 50 * points_per_health

const hungry_after = 120 * steps_per_second

// `unfed_steps` have passed since the fish last swallowed food or arrived, and `dead_steps` since
// it died.
pub type Health {
  pub readonly points: Int where 0 <= it <= full = full,
  pub readonly unfed_steps: Size = 0,
  pub readonly dead_steps: Size = 0,
}

pub fn Health.new() -> Health { Health {} }

pub fn Health.is_living(self) -> Bool { @points > 0 }

pub fn Health.is_weak(self) -> Bool {
  claim result == (0 < @points < 50 * 60)

  @is_living() and @points < weak_below
}

pub fn Health.is_hungry(self) -> Bool {
  claim result == (@points > 0 and @unfed_steps >= 2 * 60 * 30)

  @is_living() and @unfed_steps >= hungry_after
}

pub fn Health.eat(edit self) { @unfed_steps = 0 }

pub fn Health.step(edit self, is_gasping: Bool) {
  // Rule: Only gasping costs health.
  // A second is 30 steps, and 1 health is 60 points.
  claim @points
    == if old @points == 0 {
      0
    } else if is_gasping {
      max(old @points - 2, 0)
    } else if old @is_hungry() {
      old @points
    } else {
      min(old @points + 1, 6000)
    }

  claim old @points == 0 or @unfed_steps == old @unfed_steps + 1
  claim @dead_steps == old @dead_steps + if old @points == 0 { 1 } else { 0 }

  if not @is_living() {
    @dead_steps += 1
    return
  }

  if is_gasping {
    @points = max(@points - 2, 0)
  } else if not @is_hungry() {
    @points = min(@points + 1, full)
  }

  @unfed_steps += 1
}
