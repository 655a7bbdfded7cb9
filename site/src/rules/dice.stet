// Random numbers that are the same on every run. std's generator works in 64 bits, which is slow in
// a browser, and the tank rolls for most units in each step.
import shading { Vec2, random, vec2 }

// Two random numbers from 0.0 to 1.0, which are always the same for the same seed.
pub fn random_pair(seed: u32) -> Vec2 { vec2(random(seed *% 2), random(seed *% 2 +% 1)) }

pub type Dice { rolls: u32 = 0 }

pub fn Dice.new() -> Dice { Dice {} }

// A number from 0.0 up to 1.0.
fn Dice.roll(edit self) -> F32 {
  @rolls = @rolls +% 1
  random(@rolls)
}

pub fn Dice.below(edit self, limit: u16) -> Int { (@roll() * F32(limit)).to_int_clamped() }

pub fn Dice.chance(edit self, probability: F32) -> Bool { @roll() < probability }

pub fn Dice.between(edit self, low: F32, high: F32) -> F32 { low + @roll() * (high - low) }

test "a chance comes up about as often as it should" {
  var dice = Dice(), wins = 0
  for _ in 0..10_000 {
    if dice.chance(0.25) { wins += 1 }
  }

  expect 2400 < wins < 2600
}
