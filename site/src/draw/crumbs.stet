// A flake is drawn as a cluster of its units, so it crumbles away as they dissolve.
import gpu
import graphics { RenderPass }
import shading { Quad, Rgba, Vec2, direction, random, sin, smoothstep, vec2 }
import ../rules/ledger { units_per_flake }
import ../rules/unit { Unit }
import ./shapes { random_pair }
import ./stage { Stage, food_color }

pub data Crumb { at: Vec2, id: u32, flake: u32, size: F32 }

// Only food is drawn as a crumb.
pub fn crumb_of(unit: Unit, lag: F32) -> Crumb? {
  if unit.form() != :food { return none }
  Crumb {
    at: unit.place_before(lag),
    id: u32.wrap(unit.id),
    flake: u32.wrap(unit.id / units_per_flake),
    size: if unit.state == :flake { 1 } else { 0.75 },
  }
}

pub fn draw(edit pass: RenderPass, stage: Stage, units: [Unit]) {
  pass.draw_quads(
    gpu.Buffer.of(units.filter_map(unit => crumb_of(unit, stage.lag))),
    :alpha,
    crumb => crumb.quad(),
    (pixel, crumb) => crumb.color_at(pixel.uv),
  )
}

// The tilt comes from the flake's place, so it tumbles as it moves and lies still when it lands.
fn Crumb.tilt(self) -> F32 { sin(@at.x * 1.1 + @at.y * 0.8 + random(@flake) * 9) }

// A flake's units share one place, and their crumbs are scattered around it.
pub fn Crumb.center(self) -> Vec2 {
  offset = (random_pair(@id) - 0.5) * vec2(0.75, 0.42 - @tilt().abs() * 0.2)
  @at + offset.rotate(direction(@tilt() * 0.8))
}

fn Crumb.quad(self) -> Quad {
  Quad.rectangle(@center(), vec2(0.42, 0.3) * @size, random(@id) * 3)
}

fn Crumb.color_at(self, uv: Vec2) -> Rgba {
  corner = (uv * 2 - 1).abs()
  shade = 0.55 + random(@id +% 3) * 0.6 + @tilt() * 0.3
  (food_color * shade).with_alpha(smoothstep(1.1, 0.8, corner.x + corner.y))
}
