// A flake is drawn as a cluster of its units, so it crumbles away as they dissolve.
import gpu
import graphics { RenderPass }
import shading { Quad, Rgba, Vec2, random, smoothstep, vec2 }
import ../rules/unit { Unit }
import ../tank/crumb { Crumb, crumb_of }
import ./stage { Stage, food_color }

pub fn draw(edit pass: RenderPass, stage: Stage, units: [Unit]) {
  pass.draw_quads(
    gpu.Buffer.of(units.filter_map(unit => crumb_of(unit, stage.lag))),
    :alpha,
    crumb => quad_of(crumb),
    (pixel, crumb) => color_at(crumb, pixel.uv),
  )
}

fn quad_of(crumb: Crumb) -> Quad {
  Quad.rectangle(crumb.center(), vec2(0.42, 0.3) * crumb.size, random(crumb.id) * 3)
}

fn color_at(crumb: Crumb, uv: Vec2) -> Rgba {
  corner = (uv * 2 - 1).abs()
  shade = 0.55 + random(crumb.id +% 3) * 0.6 + crumb.tilt() * 0.3
  (food_color * shade).with_alpha(smoothstep(1.1, 0.8, corner.x + corner.y))
}
