// How flakes and dissolved units move.
import shading { Vec2, clamp, random, sin, vec2 }
import ../rules/grid
import ../rules/ledger { units_per_flake }
import ../rules/unit { Unit }
import ./clock { step_seconds }
import ./current { Current }
import ./layout { Layout }

// How near to the glass anything can come.
pub const margin: F32 = 0.15

// A dissolved unit goes with the current, and wanders a little, so it spreads from cell to cell
// even where the water is still. `level` is how far down the surface is.
pub fn dissolved(unit: Unit, water: Current, level: F32, step: u32) -> Vec2 {
  // Looking half a step ahead stops units from spiraling out of an eddy.
  carried = water.velocity_at(unit.at + unit.velocity * (step_seconds / 2))
  at = unit.at + (carried + wander(u32.wrap(unit.id), step)) * step_seconds
  vec2(bounce(at.x, 0, grid.width), bounce(at.y, level, grid.depth))
}

// Each unit picks a new heading about once a second, and they don't all pick at once.
fn wander(id: u32, step: u32) -> Vec2 {
  seed = id *% 40_503 +% ((step +% id) >> 5) *% 2
  vec2(random(seed) - 0.5, random(seed +% 1) - 0.5) * 2.2
}

fn bounce(x: F32, low: F32, high: F32) -> F32 {
  if x < low { min(2 * low - x, high) } else if x > high { max(2 * high - x, low) } else { x }
}

// A flake falls to the surface, floats for a while, and then flutters down. All of its units are
// given the same answer, so it stays in one piece.
pub fn flake(unit: Unit, water: Current, layout: Layout, level: F32, step: u32) -> Vec2 {
  number = u32.wrap(unit.id / units_per_flake)
  phase = random(number) * 40 + F32(step % 30_000) * step_seconds * 2.5
  if unit.at.y < level {
    return vec2(unit.at.x, min(unit.at.y + 9 * step_seconds, level))
  }

  if is_at_rest(unit, layout) { return unit.at }

  carried = water.velocity_at(unit.at)
  is_afloat = unit.at.y == level and random(number *% 7919 +% step) > step_seconds / 2
  velocity = if is_afloat {
    vec2(carried.x * 0.25 + sin(phase) * 0.4, 0)
  } else {
    carried * 0.45 + vec2(sin(phase) * 1.1, 1.7 + random(number +% 1) * 1.2)
  }

  at = unit.at + velocity * step_seconds
  vec2(clamp(at.x, margin, grid.width - margin), max(at.y, level))
}

// A unit that has just been taken up glides to its place, and then keeps to it.
pub fn toward(unit: Unit, place: Vec2) -> Vec2 {
  unit.at.mix(place, min(0.02 + unit.age * unit.age * 0.05, 1))
}

// A flake stops where the filter catches it, or on the bottom, where some lie higher than others.
pub fn is_at_rest(unit: Unit, layout: Layout) -> Bool {
  clearance = 0.2 + random(u32.wrap(unit.id / units_per_flake) +% 2) * 0.7
  unit.at.y >= layout.gravel.floor_at(unit.at.x) - clearance or layout.filter.contains(unit.at)
}
