// The fish are nearly clear, so that a meal can be seen inside one, and silver, so that they aren't
// mistaken for any form of nitrogen. A weak one is dark, thin and spotted, with a drooping tail and
// clamped fins. A dead one is chalky, and lies belly up.
import gpu
import graphics { Fragment, RenderPass }
import shading { Quad, Rgb, Rgba, Vec2, exp, noise, rgb, saturate, sin, smoothstep, sqrt, vec2 }
import ../tank/fish { Fish }
import ./shapes { dot_at }
import ./stage { Stage }

data Figure {
  at: Vec2,
  forward: Vec2,
  length: F32,
  stroke: F32,
  distress: F32,
  is_weak: Bool,
  is_dead: Bool,
}

pub fn draw(edit pass: RenderPass, stage: Stage, school: [Fish]) {
  pass.draw_quads(
    gpu.Buffer.of(school.map(member => Figure(member, stage.lag))),
    :alpha,
    figure => figure.quad(),
    (pixel, figure) => figure.color_at(pixel, stage),
  )
}

fn Figure.new(swimmer: Fish, lag: F32) -> Figure {
  Figure {
    at: swimmer.at - swimmer.velocity * lag,
    forward: swimmer.forward(),
    length: swimmer.length,
    stroke: swimmer.stroke,
    distress: swimmer.distress,
    is_weak: swimmer.health.is_weak(),
    is_dead: not swimmer.is_living(),
  }
}

// A fish looks shorter as it turns, and its back stays on top whichever way it swims, until it
// dies.
fn Figure.quad(self) -> Quad {
  side: F32 = if @forward.x < 0 { -1 } else { 1 }
  heading = (@forward + vec2(side * 0.01, 0)).normalize_or_zero()
  across = heading * (max(@forward.length(), 0.2) * @length * 0.55)
  belly = heading.perpendicular() * (if @is_dead { -side } else { side })
  Quad { center: @at, across, down: belly * (@length * 0.33) }
}

fn Figure.color_at(self, pixel: Fragment, stage: Stage) -> Rgba {
  // The fish is 1.0 long here, with its nose toward x = 0.5, and a wave runs down to its tail.
  flat = (pixel.uv - 0.5) * vec2(1.1, 0.66)
  tailward = saturate(0.3 - flat.x)
  (droop, girth, spread): (F32, F32, F32) = if @is_weak { (0.28, 0.72, 0.55) } else { (0, 1, 1) }
  at = flat
    + vec2(sin(@stroke * 2) * 0.02, sin(@stroke + flat.x * 5) * 0.06 - droop)
      * (tailward * tailward)

  half_depth = body_half_depth(at.x) * girth
  body = stage.cover(max(at.y.abs() - half_depth, max(at.x - 0.45, -0.3 - at.x)) * @length)
  fins = stage.cover(fin_distance(at / vec2(1, spread)) * @length)
  rays = 0.75 + sin(at.y.atan2(-0.1501 - at.x) * 30) * 0.25
  light = stage.light_at(pixel.position_2d()) + stage.glow_at(@at) * 1.5
  fin_color = rgb(1.5, 0.95, 0.75) * rays
  lit = fin_color.mix(@flank(at, at.y / max(half_depth, 0.01)), body) * light
  @with_eye(lit, at, stage).with_alpha(max(body * 0.9, fins * 0.38 * rays))
}

fn body_half_depth(x: F32) -> F32 {
  along = saturate((0.45 - x) / 0.75)
  sqrt(along) * (1 - along).pow(1.1) * 0.36 + along * 0.028
}

// The forked tail, and a swept fin above and below.
fn fin_distance(at: Vec2) -> F32 {
  tail = max(at.y.abs() - (-0.24 - at.x) * 0.75, 0.09 - (at - vec2(-0.53, 0)).length() * 0.8)
  swept = vec2(at.x + at.y.abs() * 0.75, at.y)
  dorsal = ((swept - vec2(0.13, -0.14)) * vec2(1.6, 1)).length() - 0.15
  anal = ((swept - vec2(0.02, 0.09)) * vec2(1.1, 1)).length() - 0.125
  min(max(tail, (at - vec2(-0.3, 0)).length() - 0.25), min(dorsal, anal) * 0.6)
}

// `down` runs from -1.0 on its back to 1.0 on its belly. Poison turns a fish dull.
fn Figure.flank(self, at: Vec2, down: F32) -> Rgb {
  scales = sin(at.x * 95) * sin(at.y * 95) * 0.06 + noise(at * 9 + @length) * 0.15
  silver =
    rgb(0.06, 0.16, 0.26).mix(rgb(1.25, 1, 0.85), smoothstep(-0.7, 0.9, down)) * (0.8 + scales)
  if @is_dead {
    return rgb(0.05, 0.07, 0.09).mix(rgb(0.95, 0.95, 0.8), smoothstep(-0.6, 0.5, down))
  }

  if @is_weak {
    spots = smoothstep(0.24, 0.14, dot_at(at * 15 + 20).distance)
    return (silver * rgb(0.3, 0.15, 0.06)).mix(rgb(1.3, 1.1, 0.9), spots)
  }

  stripe = exp(-(down + 0.2).powi(2) * 40) * smoothstep(0.3, 0.15, at.x)
  gill =
    smoothstep(0.014, 0, ((at - vec2(0.36, 0)).length() - 0.13).abs()) * smoothstep(0.3, 0.25, at.x)
  window = smoothstep(0.17, 0.06, ((at - vec2(0.08, 0.03)) * vec2(1, 1.9)).length())
  healthy = silver * (1 - gill * 0.5 - window * 0.6)
    + rgb(0.9, 0.95, 1) * (stripe * 0.7)
    + down.powi(8) * 0.3
  healthy.mix(silver * rgb(0.55, 0.4, 0.4), @distress)
}

// A dead fish has a cross for an eye.
fn Figure.with_eye(self, skin: Rgb, at: Vec2, stage: Stage) -> Rgb {
  offset = at - vec2(0.345, -0.022)
  cross = max((offset.x.abs() - offset.y.abs()).abs() - 0.016, offset.length() - 0.05)
  pupil = if @is_dead { cross } else { offset.length() - 0.029 }
  skin
    .mix(rgb(0.9, 0.9, 0.85), stage.cover((offset.length() - 0.043) * @length))
    .mix(shading.black, stage.cover(pupil * @length))
}
