// The hose that hangs in the tank during a water change.
import gpu
import graphics { RenderPass }
import shading { Quad, Rgba, Vec2, noise, rgb, smoothstep, vec2 }
import ../tank/siphon { Siphon, hose_x }
import ./shapes { box_distance }
import ./stage { Stage }

// It comes over the rim from behind the lamp.
const top: F32 = -4.6

// `end` is how far down its mouth is, and `flow` is the water's speed down it.
data Hose { end: F32, flow: F32 }

pub fn draw(edit pass: RenderPass, stage: Stage, change: Siphon) {
  hose = match change.phase {
    :idle => return
    :draining => Hose { end: change.level + 2, flow: -14 }
    :filling => Hose { end: -1.5, flow: 22 }
  }

  pass.draw_quads(
    gpu.Buffer.of([hose]),
    :alpha,
    _ => Quad.stroke(vec2(hose_x, top), vec2(hose_x, stage.level + 3), 2),
    (pixel, shown) => shown.color_at(pixel.position_2d(), stage),
  )
}

fn Hose.color_at(self, at: Vec2, stage: Stage) -> Rgba {
  across = (at.x - hose_x).abs()
  rush = noise(vec2(at.x * 4, (at.y - stage.time * @flow) * 0.5))
  tube = box_distance(at, vec2(hose_x - 0.65, top), vec2(1.3, @end - top), 0.15)
  wall = smoothstep(-0.25, 0, tube)
  inside = rgb(0.02, 0.07, 0.11) + rgb(0.1, 0.3, 0.4) * (rush * rush + wall)
  if tube < stage.pixel or @flow < 0 { return inside.with_alpha(stage.cover(tube) * 0.9) }

  // Clean water falls from the mouth, and froths where it lands.
  stream = smoothstep(0.5, 0.2, across) * smoothstep(stage.level + 2.5, stage.level, at.y)
  froth = smoothstep(1.9, 0.3, ((at - vec2(hose_x, stage.level + 0.5)) * vec2(1, 1.5)).length())
  rgb(0.35, 0.7, 0.9)
    .with_alpha(max(stream * shading.step(@end, at.y), froth) * (0.15 + rush * 0.6))
}
