// The lens that shows oxygen: bright where there's plenty, and orange where bacteria can't work.
import gpu
import graphics { Frame, RenderPass, Texture }
import shading { Rgba, Vec2, fract, rgb, smoothstep, transparent, vec2 }
import ../rules/grid { columns, depth, rows, width }
import ../rules/patch { least_oxygen, saturated }
import ../tank/oxygen { Levels }
import ./stage { Stage }

// A texture with a pixel for each cell, whose red is the share of saturation there.
pub fn render(edit frame: Frame, levels: Levels) -> Texture {
  shares = gpu.Buffer.of(levels.map(level => F32(level) / saturated))
  frame.render_to_texture(columns, rows, transparent, (edit pass) => pass.fill(pixel => {
    // This doesn't use cell_at, whose claims about floats wouldn't count if a shader called it.
    (column, row) = (pixel.x.to_int_clamped(0, columns - 1), pixel.y.to_int_clamped(0, rows - 1))
    rgb(shares.items()[grid.cell(column, row)], 0, 0)
  }))
}

pub fn draw(edit pass: RenderPass, stage: Stage, shares: Texture) {
  pass.fill_with_alpha(:alpha, pixel => {
    at = pixel.position_2d()
    color = color_of(shares.sample(at / vec2(width, depth)).r, at)
    color.rgb().with_alpha(color.a * stage.cover(stage.surface_at(at.x) - at.y))
  })
}

// Bands, like a map's, make small differences easier to see.
fn color_of(share: F32, at: Vec2) -> Rgba {
  band = smoothstep(0.12, 0, (fract(share * 14) - 0.5).abs()) * 0.4
  breathable = rgb(0.002, 0.006, 0.04).mix(rgb(0.025, 0.2, 0.22), share.powi(5)) * (1 + band)
  hatched =
    rgb(0.45, 0.13, 0.01) * (0.25 + smoothstep(0.2, 0.1, (fract((at.x + at.y) * 0.9) - 0.5).abs()))
  least = F32(least_oxygen) / saturated
  hatched.mix(breathable, smoothstep(least - 0.01, least + 0.01, share)).with_alpha(0.62)
}
