// Food turns into ammonia, whether it rots or a fish digests it.
import ../rules/dice { Dice }
import ../rules/ledger { Ledger }
import ../rules/unit { Unit }
import ./clock { step_seconds }
import ./drift
import ./layout { Layout }

// `level` is how far down the surface is.
pub fn step(edit nitrogen: Ledger, layout: Layout, level: F32, edit dice: Dice) {
  claim nitrogen.advances_only(:food, old nitrogen) and nitrogen.keeps_leaves_of(old nitrogen)

  for index in 0..nitrogen.units.size {
    if nitrogen.units[index].form() != :food { continue }
    if dice.chance(rate_of(nitrogen.units[index], layout, level) * step_seconds) {
      nitrogen.change(index, :ammonia)
    }
  }
}

// The share of such food that goes in a second. A flake keeps while it's in the air or floats free,
// since it soon sinks. One that has come to rest rots there, even at the surface.
fn rate_of(food: Unit, layout: Layout, level: F32) -> F32 {
  if food.state != :flake { return 0.13 }
  if food.at.y < level { return 0 }
  if drift.is_at_rest(food, layout) { return 0.11 }
  if food.at.y == level { 0 } else { 0.035 }
}
