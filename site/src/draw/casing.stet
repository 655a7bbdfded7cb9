// The filter, drawn cut open to show its sponge.
import gpu
import graphics { RenderPass }
import shading { Quad, Rgb, Rgba, Vec2, fract, noise, rgb, sin, smoothstep, vec2 }
import ../tank/filter { Filter, height, sponge_height, spout_height, width }
import ../tank/tank { Tank }
import ./stage { Stage, box_distance, dot_at, rim }

const plastic = rgb(0.06, 0.09, 0.12)

// A filter's place and state, as a shader needs them.
data Casing { corner: Vec2, facing: F32, is_running: Bool }

pub fn draw(edit pass: RenderPass, stage: Stage, tank: Tank) {
  pass.draw_quads(
    gpu.Buffer.of([Casing(tank.filter())]),
    :alpha,
    box => box.quad(),
    (pixel, box) => box.color_at(pixel.position_2d(), stage),
  )
}

fn Casing.new(pump: Filter) -> Casing {
  Casing { corner: pump.corner(), facing: pump.facing(), is_running: pump.is_running }
}

// It reaches up to the rim, from which the filter hangs.
fn Casing.quad(self) -> Quad {
  (top, bottom) = (rim - 0.5, @corner.y + height + 1)
  Quad.rectangle(
    vec2(@corner.x + width / 2.0, (top + bottom) / 2),
    vec2(width + 3, bottom - top),
    0,
  )
}

fn Casing.color_at(self, at: Vec2, stage: Stage) -> Rgba {
  // In these coordinates, the spout is always on the right.
  inside = vec2((at.x - @corner.x - width / 2.0) * @facing + width / 2.0, at.y - @corner.y)
  light = stage.light_at(at) + stage.glow_at(at) * 2
  body = stage.cover(box_distance(inside, Vec2.zero(), vec2(width, height), 0.7))
  in_sponge = stage.cover(
    box_distance(inside, vec2(0.1, spout_height), vec2(width - 0.2, sponge_height - 0.3), 0.4)
  )
  blades = stage.cover(@impeller_distance(inside - vec2(2.3, 1.6), stage.time))
  contents = rgb(0.004, 0.012, 0.018).mix(sponge(inside), in_sponge).mix(plastic * 2.5, blades)
  frame = stage.cover(frame_distance(inside, rim - @corner.y))

  pilot = if @is_running { rgb(1.5, 2.2, 2.2) } else { rgb(0.25, 0.06, 0.01) }
  color = (contents.mix(plastic * (1.9 - inside.y * 0.05), frame) * light).mix(
    pilot,
    stage.cover((inside - vec2(4.7, 0.75)).length() - 0.15),
  )
  color.with_alpha(max(body * 0.94, frame))
}

fn sponge(inside: Vec2) -> Rgb {
  warped = inside + vec2(noise(inside * 1.3), noise(inside * 1.3 + 20)) * 0.7
  large = smoothstep(0.16, 0.3, dot_at(warped * 1.3).distance)
  small = smoothstep(0.12, 0.3, dot_at(warped * 2.9 + 30).distance)
  rgb(0.03, 0.045, 0.06) * (0.2 + large * small * (0.5 + noise(inside * 2) * 0.7))
}

fn Casing.impeller_distance(self, from_hub: Vec2, time: F32) -> F32 {
  turn = if @is_running { time * 25 } else { 0 }
  radius = from_hub.length()
  blade = sin(from_hub.y.atan2(from_hub.x + 0.0001) * 5 + radius * 3 - turn)
  min(max((0.3 - blade) * radius * 0.2, radius - 1.05), radius - 0.28)
}

// The plastic parts: the wall with its slotted intake, the lips of the spout, and the hanger.
fn frame_distance(inside: Vec2, rim_y: F32) -> F32 {
  wall = box_distance(inside, Vec2.zero(), vec2(width, height), 0.7).abs() - 0.14
  spout = box_distance(inside, vec2(width - 0.5, 0.14), vec2(2, spout_height - 0.28), 0)
  slots = max((fract(inside.x * 1.5) - 0.5).abs() / 1.5 - 0.2, height - 0.25 - inside.y)
  lips = min(
    box_distance(inside, vec2(width - 1.2, -0.14), vec2(2.2, 0.28), 0.14),
    box_distance(inside, vec2(width - 0.15, spout_height - 0.14), vec2(1.15, 0.28), 0.14),
  )
  hanger = box_distance(inside, vec2(0.9, rim_y - 0.3), vec2(0.3, 0.3 - rim_y), 0.15)
  min(max(wall, -min(spout, slots)), min(lips, hanger))
}
