// What every shader needs to know: the part of the room that's shown, the light, and the colors.
import graphics { Texture }
import shading { Camera2d, Rgb, Vec2, exp, noise, rgb, sin, smoothstep, vec2 }
import ../rules/grid { depth, width }
import ../rules/unit { Form }

// The forms go around the color wheel, so their order can be read from their colors. style.css has
// the same five.
pub const food_color = rgb(1, 0.68, 0.2)
pub const ammonia_color = rgb(1, 0.1, 0.09)
pub const nitrite_color = rgb(0.56, 0.13, 1)
pub const nitrate_color = rgb(0.03, 0.52, 1)
pub const leaf_color = rgb(0.25, 1, 0.16)

pub table color_of_form(form: Form) -> Rgb {
  :food    => food_color
  :ammonia => ammonia_color
  :nitrite => nitrite_color
  :nitrate => nitrate_color
  :leaf    => leaf_color
}

pub const lamp_color = rgb(0.72, 0.95, 1)

// How much of a blurred copy of the tank is added to it.
pub const halo_share: F32 = 0.45

// The glass stands this far above a full tank's surface.
pub const rim: F32 = -1.6

// What the picture brings out.
pub table Lens | label: Str | legend: Str {
  nitrogen     | "Nitrogen" | "Each speck is one unit of nitrogen, in the color of its form."
  bacteria     | "Bacteria" | "Red dots eat ammonia, and aqua dots eat nitrite."
  oxygen       | "Oxygen"   | "The water's color shows how much oxygen it holds."
}

// `pixel` is the height of one pixel, in cells, and `level` is how far down the surface is. `lag`
// is how many seconds the picture is behind the tank's last step.
pub data Stage {
  camera: Camera2d,
  pixel: F32,
  time: F32,
  lag: F32,
  level: F32,
  lens: Lens,
  glow: Texture,
}

// Fits the tank and its lamp into a picture whose width is `aspect` times its height.
pub fn camera_for(aspect: F32) -> Camera2d {
  (center, least) = (vec2(32, 16.5), vec2(67, 45))
  size = vec2(max(least.x, least.y * aspect), max(least.y, least.x / aspect))
  Camera2d { top_left: center - size / 2, size }
}

// How much of a pixel a shape covers, given the distance to its edge, which is negative inside it.
pub fn Stage.cover(self, distance: F32) -> F32 { smoothstep(@pixel, -@pixel, distance) }

pub fn Stage.surface_at(self, x: F32) -> F32 {
  @level + sin(x * 0.9 - @time * 2.3) * 0.06 + sin(x * 0.37 + @time * 1.4) * 0.08
}

// The lamp's light, which fades with depth and dances as the surface bends it.
pub fn Stage.light_at(self, at: Vec2) -> Rgb {
  drift = vec2(0.3, 0.18) * @time
  ripple = (noise(at * 0.5 + drift) - noise(vec2(at.y, at.x) * 0.6 - drift)).abs()
  dapple = (1 - ripple).powi(8)
  lamp_color * (exp(-max(at.y, 0) * 0.022) * (0.8 + dapple * 0.7))
}

// The light that reaches a place from the nitrogen near it.
pub fn Stage.glow_at(self, at: Vec2) -> Rgb {
  @glow.sample(at / vec2(width, depth)).rgb() * @nitrogen_share()
}

// The nitrogen is dimmed to let the other lenses be seen.
pub fn Stage.nitrogen_share(self) -> F32 {
  if @lens == :nitrogen { 1 } else { 0.1 }
}
