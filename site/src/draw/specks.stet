// The nitrogen itself. Each dissolved unit is a glowing speck, and each unit of food is a crumb.
import graphics { Fragment }
import shading {
  Quad, Rgb, Rgba, Vec2, direction, exp, random, rgb, saturate, sin, smoothstep, vec2, white,
}
import ../rules/ledger { units_per_flake }
import ../rules/unit { Unit }
import ./stage { Stage, ammonia_color, food_color, nitrate_color, nitrite_color, random_pair }

// `form` has a 1.0 in red for ammonia, in green for nitrite or in blue for nitrate, so that a
// texture can add up each form by itself. `age` is how long it has had that form.
pub data Speck { at: Vec2, velocity: Vec2, form: Rgb, age: F32 }

// `lag` is how far the picture is behind the tank's last step, in seconds.
pub fn dissolved(units: [Unit], lag: F32) -> List<Speck> {
  units.filter_map(unit => {
    form = match unit.state {
      :ammonia => rgb(1, 0, 0)
      :nitrite => rgb(0, 1, 0)
      :nitrate => rgb(0, 0, 1)
      else => return none
    }

    Speck { at: unit.at - unit.velocity * lag, velocity: unit.velocity, form, age: unit.age }
  })
}

// The light of these amounts of each form. Nitrate is the most plentiful and does the least harm,
// so it's the dimmest.
pub fn color_of(amounts: Rgb) -> Rgb {
  ammonia_color * amounts.r + nitrite_color * amounts.g + nitrate_color * (amounts.b * 0.45)
}

pub const haze_radius: F32 = 3.2

// A speck's share of the haze around it. These add up to about the number of units in a cell.
pub fn Speck.haze_at(self, at: Vec2) -> Rgba {
  nearness = saturate(1 - (at - @at).length_squared() / (haze_radius * haze_radius))
  @form.with_alpha(nearness.powi(3) * 0.124)
}

// The glow of water that holds these amounts. Mixing all three colors would make gray, so the form
// that there's most of is favored, and stray units give hardly any glow.
pub fn haze_color(amounts: Rgb) -> Rgb {
  weighted = amounts * rgb(1, 1.1, 0.4)
  favored = weighted * weighted * weighted
  hue = color_of(favored * rgb(1, 1, 1.5)) / (favored.r + favored.g + favored.b + 0.00001)
  thickness = weighted.r * weighted.r + weighted.g * weighted.g + weighted.b * weighted.b
  hue * (thickness / (thickness + 2.6) * 0.45)
}

// A speck flares up as it takes a new form.
fn Speck.flare(self) -> F32 { exp(-@age * 3.5) }

fn Speck.radius(self, stage: Stage) -> F32 { max(0.1, stage.pixel * 1.2) * (1 + @flare() * 1.3) }

// A speck is drawn along the path that it took in the last `seconds`.
pub fn Speck.quad(self, stage: Stage, seconds: F32) -> Quad {
  Quad.stroke(@at - @path(seconds), @at, @radius(stage))
}

fn Speck.path(self, seconds: F32) -> Vec2 { @velocity * seconds + vec2(0.001, 0) }

pub fn Speck.color_at(self, at: Vec2, stage: Stage, seconds: F32) -> Rgba {
  path = @path(seconds)
  nearest = @at - path * saturate((@at - at).dot(path) / max(path.length_squared(), 0.0000001))
  core = smoothstep(@radius(stage), 0, (at - nearest).length())

  // A fast speck spreads its light over a longer trail.
  brightness = (1.5 + @flare() * 2.5) / (1 + @velocity.length() * 0.13)
  (color_of(@form).mix(white, 0.03 + @flare() * 0.06) * (core * brightness)).opaque()
}

// A flake is drawn as a cluster of its units, so it crumbles away as they dissolve.
pub data Crumb { at: Vec2, id: u32, size: F32 }

pub fn crumbs(units: [Unit], lag: F32) -> List<Crumb> {
  units.filter_map(unit => if unit.form() == :food {
    size: F32 = if unit.state == :flake { 1 } else { 0.75 }
    Crumb { at: unit.at - unit.velocity * lag, id: u32.wrap(unit.id), size }
  } else {
    none
  })
}

// The tilt comes from the flake's place, so it tumbles as it moves and lies still when it lands.
fn Crumb.tilt(self) -> F32 {
  sin(@at.x * 1.1 + @at.y * 0.8 + random(@id / u32(units_per_flake)) * 9)
}

pub fn Crumb.quad(self) -> Quad {
  offset = (random_pair(@id) - 0.5) * vec2(0.75, 0.42 - @tilt().abs() * 0.2)
  Quad.rectangle(
    @at + offset.rotate(direction(@tilt() * 0.8)),
    vec2(0.42, 0.3) * @size,
    random(@id) * 3,
  )
}

pub fn Crumb.color_at(self, pixel: Fragment) -> Rgba {
  corner = (pixel.uv * 2 - 1).abs()
  shade = 0.7 + random(@id +% 3) * 0.6 + @tilt() * 0.3
  (food_color * shade).with_alpha(smoothstep(1.1, 0.8, corner.x + corner.y))
}
