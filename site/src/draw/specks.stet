// Each dissolved unit of nitrogen is drawn as a glowing speck.
import gpu
import graphics { Frame, Texture }
import shading { Quad, Rgb, Rgba, Vec2, exp, rgb, smoothstep, vec2, white }
import ../rules/unit { Unit }
import ./shapes { stroke_distance }
import ./stage { Stage, ammonia_color, nitrate_color, nitrite_color }

// `form` has a 1.0 in red for ammonia, in green for nitrite or in blue for nitrate, so that a
// texture can add up each form by itself. `age` is how long it has had that form.
pub data Speck { at: Vec2, velocity: Vec2, form: Rgb, age: F32 }

// `lag` is how far the picture is behind the tank's last step, in seconds.
pub fn of(units: [Unit], lag: F32) -> gpu.Buffer<Speck> {
  gpu.Buffer.of(units.filter_map(unit => {
    form = match unit.state {
      :ammonia => rgb(1, 0, 0)
      :nitrite => rgb(0, 1, 0)
      :nitrate => rgb(0, 0, 1)
      else => return none
    }

    Speck { at: unit.place_before(lag), velocity: unit.velocity, form, age: unit.age }
  }))
}

// The light of these amounts of each form. Nitrate is the most plentiful and does the least harm,
// so it's the dimmest.
pub fn color_of(amounts: Rgb) -> Rgb {
  ammonia_color * amounts.r + nitrite_color * amounts.g + nitrate_color * (amounts.b * 0.45)
}

// Each speck is drawn along the path that it took in the last `seconds`, over a faded copy of the
// last frame's, so their trails show the current.
pub fn render_trails(
  edit frame: Frame,
  stage: Stage,
  all: gpu.Buffer<Speck>,
  seconds: F32,
) -> Texture {
  fade = exp(-max(seconds, 0.01) * 7)
  frame.render_to_persistent_texture(0, frame.width, frame.height, (edit pass, before) => {
    pass.camera = stage.camera
    pass.fill(pixel => before.sample(pixel.uv).rgb() * fade)
    pass.draw_quads(
      all,
      :max,
      speck => Quad.stroke(speck.tail(seconds), speck.at, speck.radius(stage)),
      (pixel, speck) => speck.color_at(pixel.position_2d(), stage, seconds),
    )
  })
}

// A stroke needs some length, even for a speck that's still.
fn Speck.tail(self, seconds: F32) -> Vec2 { @at - @velocity * seconds - vec2(0.001, 0) }

// A speck flares up as it takes a new form.
fn Speck.flare(self) -> F32 { exp(-@age * 3.5) }

fn Speck.radius(self, stage: Stage) -> F32 { max(0.1, stage.pixel * 1.2) * (1 + @flare() * 1.3) }

fn Speck.color_at(self, at: Vec2, stage: Stage, seconds: F32) -> Rgba {
  core = smoothstep(@radius(stage), 0, stroke_distance(at, @tail(seconds), @at))

  // A fast speck spreads its light over a longer trail.
  brightness = (1.5 + @flare() * 2.5) / (1 + @velocity.length() * 0.13)
  (color_of(@form).mix(white, 0.02 + @flare() * 0.06) * (core * brightness)).opaque()
}
