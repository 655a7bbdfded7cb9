// The filter, drawn cut open to show its sponge.
import gpu
import graphics { RenderPass }
import shading { Quad, Rgb, Rgba, Vec2, fract, noise, rgb, sin, smoothstep, vec2 }
import ../rules/biofilm { sponge_patches }
import ../tank/filter { Filter, height, sponge_height, spout_height, width }
import ../tank/tank { Tank }
import ./colonies { Density }
import ./shapes { box_distance, dot_at }
import ./stage { Stage, rim }

const plastic = rgb(0.07, 0.11, 0.15)

// The sponge goes behind the nitrogen that's passing through it.
pub fn draw_sponge(edit pass: RenderPass, stage: Stage, tank: Tank) {
  pump = tank.filter()
  bacteria = gpu.Buffer.of(
    List.filled_by(sponge_patches, k => colonies.density_at(tank, pump.sponge_cell(k)))
  )
  pass.draw_quads(
    gpu.Buffer.of([pump.corner()]),
    :alpha,
    corner => Quad.rectangle(corner + vec2(width, height) / 2, vec2(width, height), 0),
    (pixel, _) => sponge_at(pixel.uv * vec2(width, height), bacteria, stage),
  )
}

// `inside` is measured from the filter's top left corner.
fn sponge_at(inside: Vec2, bacteria: gpu.Buffer<Density>, stage: Stage) -> Rgba {
  large = smoothstep(0.14, 0.26, dot_at(inside * 1.1).distance)
  small = smoothstep(0.12, 0.26, dot_at(inside * 2.3 + 30).distance)
  foam = rgb(0.04, 0.05, 0.062) * (0.15 + large * small * (0.5 + noise(inside * 2) * 0.7))

  column = inside.x.to_int_clamped(0, width - 1)
  row = (inside.y - spout_height).to_int_clamped(0, sponge_height - 1)
  alive = bacteria.items()[row * width + column].over(foam, inside, stage)
  color = rgb(0.004, 0.012, 0.02).mix(alive, stage.cover(spout_height - inside.y))
  color.with_alpha(stage.cover(box_distance(inside, Vec2.zero(), vec2(width, height), 0.7)) * 0.95)
}

// A filter's place and state, as a shader needs them.
data Casing { corner: Vec2, facing: F32, is_running: Bool }

pub fn draw_frame(edit pass: RenderPass, stage: Stage, pump: Filter) {
  pass.draw_quads(
    gpu.Buffer.of([
      Casing { corner: pump.corner(), facing: pump.facing(), is_running: pump.is_running },
    ]),
    :alpha,
    box => box.quad(),
    (pixel, box) => box.color_at(pixel.position_2d(), stage),
  )
}

// It reaches up to the rim, from which the filter hangs.
fn Casing.quad(self) -> Quad {
  (top, bottom) = (rim - 0.5, @corner.y + height + 1)
  center = vec2(@corner.x + width / 2.0, (top + bottom) / 2)
  Quad.rectangle(center, vec2(width + 3, bottom - top), 0)
}

fn Casing.color_at(self, at: Vec2, stage: Stage) -> Rgba {
  // In these coordinates, the spout is always on the right.
  inside = vec2((at.x - @corner.x - width / 2.0) * @facing + width / 2.0, at.y - @corner.y)
  blades = @impeller_distance(inside - vec2(2.4, 2.1), stage.time)
  frame = stage.cover(min(frame_distance(inside, rim - @corner.y), blades))
  lit = plastic * (1.9 - inside.y * 0.05) * (stage.light_at(at) + stage.glow_at(at) * 2)

  pilot = stage.cover((inside - vec2(0.85, 0.85)).length() - 0.16)
  pilot_color = if @is_running { rgb(1.5, 2.2, 2.2) } else { rgb(0.02, 0.03, 0.04) }
  lit.mix(pilot_color, pilot).with_alpha(max(frame, pilot))
}

fn Casing.impeller_distance(self, from_hub: Vec2, time: F32) -> F32 {
  turn = if @is_running { time * 25 } else { 0 }
  radius = from_hub.length()
  blade = sin(from_hub.y.atan2(from_hub.x + 0.0001) * 5 + radius * 3 - turn)
  min(max((0.3 - blade) * radius * 0.2, radius - 1.3), radius - 0.3)
}

// The plastic parts: the wall with its slotted intake, the lips of the spout, and the hanger.
fn frame_distance(inside: Vec2, rim_y: F32) -> F32 {
  wall = box_distance(inside, Vec2.zero(), vec2(width, height), 0.7).abs() - 0.17
  spout = box_distance(inside, vec2(width - 0.8, 0.17), vec2(2, spout_height - 0.34), 0)
  slots = max((fract(inside.x * 1.5) - 0.5).abs() / 1.5 - 0.2, height - 0.25 - inside.y)
  lips = min(
    box_distance(inside, vec2(width - 1.2, -0.17), vec2(2.2, 0.34), 0.17),
    box_distance(inside, vec2(width - 0.17, spout_height - 0.17), vec2(1.17, 0.34), 0.17),
  )
  hanger = box_distance(inside, vec2(0.9, rim_y - 0.3), vec2(0.3, 0.3 - rim_y), 0.15)
  min(max(wall, -min(spout, slots)), min(lips, hanger))
}
