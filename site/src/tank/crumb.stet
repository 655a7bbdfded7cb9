// Where each unit of food lies within its flake. The picture and the Follow tool both go by this.
import shading { Vec2, direction, random, sin, vec2 }
import ../rules/dice { random_pair }
import ../rules/ledger { units_per_flake }
import ../rules/unit { Unit }

pub data Crumb { at: Vec2, id: u32, flake: u32, size: F32 }

// Only food is a crumb.
pub fn crumb_of(unit: Unit, lag: F32) -> Crumb? {
  if unit.form() != :food { return none }
  Crumb {
    at: unit.place_before(lag),
    id: u32.wrap(unit.id),
    flake: u32.wrap(unit.id / units_per_flake),
    size: if unit.state == :flake { 1 } else { 0.75 },
  }
}

// The tilt comes from the flake's place, so it tumbles as it moves and lies still when it lands.
pub fn Crumb.tilt(self) -> F32 { sin(@at.x * 1.1 + @at.y * 0.8 + random(@flake) * 9) }

// A flake's units share one place, and their crumbs are scattered around it.
pub fn Crumb.center(self) -> Vec2 {
  offset = (random_pair(@id) - 0.5) * vec2(0.75, 0.42 - @tilt().abs() * 0.2)
  @at + offset.rotate(direction(@tilt() * 0.8))
}
