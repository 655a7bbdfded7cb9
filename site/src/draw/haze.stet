// The light that the dissolved nitrogen gives to the water, and to whatever is in it.
import gpu
import graphics { Frame, RenderPass, Texture }
import shading { Camera2d, Quad, Rgb, Vec2, rgb, saturate, transparent, vec2 }
import ../rules/grid { columns, depth, rows, width }
import ./specks { Speck, color_of }
import ./stage { Stage }

// How far one unit's light spreads, in cells.
const radius: F32 = 3.2

// A texture of the glow, which just covers the water.
pub fn render(edit frame: Frame, dissolved: gpu.Buffer<Speck>) -> Texture {
  amounts = frame.render_to_texture(columns * 2, rows * 2, transparent, (edit pass) => {
    pass.camera = Camera2d { top_left: Vec2.zero(), size: vec2(width, depth) }
    pass.draw_quads(
      dissolved,
      :add,
      speck => Quad.square(speck.at, radius),
      (pixel, speck) => speck.form.with_alpha(share_at(pixel.position_2d() - speck.at)),
    )
  })

  frame.render_to_texture(columns * 4, rows * 4, transparent, (edit pass) => {
    pass.fill(pixel => glow_of(amounts.sample(pixel.uv).rgb()))
  })
}

// These shares add up to about the number of units in a cell.
fn share_at(offset: Vec2) -> F32 {
  saturate(1 - offset.length_squared() / (radius * radius)).powi(3) * 0.124
}

// The glow of water that holds these amounts. Mixing all three colors would make gray, so the form
// that there's most of is favored, and stray units give hardly any glow.
fn glow_of(amounts: Rgb) -> Rgb {
  weighted = amounts * rgb(1, 1.1, 0.4)
  favored = weighted * weighted * weighted
  hue = color_of(favored * rgb(1, 1, 1.5)) / (favored.r + favored.g + favored.b + 0.00001)
  thickness = weighted.r * weighted.r + weighted.g * weighted.g + weighted.b * weighted.b
  hue * (thickness / (thickness + 2.6) * 0.45)
}

// Lays this share of the glow, and of the specks' trails, over what has been drawn so far.
pub fn draw(edit pass: RenderPass, stage: Stage, trails: Texture, share: F32) {
  pass.fill_with_alpha(:premultiplied, pixel => {
    at = pixel.position_2d()
    glow = stage.glow_at(at) * (share * 0.7)

    // A thick glow hides the water's own blue, which would turn its red muddy.
    hidden = min((glow.r + glow.g + glow.b) * 9 * share, 0.95)
    light = (glow + trails.sample(pixel.uv).rgb() * stage.nitrogen_share()) * share
    light.with_alpha(hidden) * stage.cover(stage.surface_at(at.x) - at.y)
  })
}
