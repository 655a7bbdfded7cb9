// The lens that shows oxygen: bright where there's plenty, and orange where bacteria can't work.
import gpu
import graphics { Frame, RenderPass, Texture }
import shading { Rgb, Vec2, fract, rgb, smoothstep, srgb, transparent, vec2 }
import ../rules/grid { columns, depth, rows, width }
import ../rules/patch { least_oxygen, saturated }
import ../tank/oxygen { Amounts }
import ./screen
import ./stage { Stage }

// Water has this color on the screen if it's at least `from` percent saturated.
pub data Band { from: Int, color: u32 }

// Below this percent, bacteria stop.
pub const least_percent = least_oxygen * 100 / saturated

// Most water is over 70 percent, so the bands are narrowest there. The page's scale shows them too.
pub const bands: [Band; _] = [
  Band { from: 0, color: 0xd9701a },
  Band { from: least_percent, color: 0x150a2e },
  Band { from: 40, color: 0x2e1259 },
  Band { from: 60, color: 0x35298a },
  Band { from: 70, color: 0x2549a3 },
  Band { from: 80, color: 0x176fab },
  Band { from: 85, color: 0x1394a1 },
  Band { from: 90, color: 0x3db58c },
  Band { from: 95, color: 0x99d17a },
]

// A texture with a pixel for each cell, whose red is the share of saturation there.
pub fn render(edit frame: Frame, amounts: Amounts) -> Texture {
  shares = gpu.Buffer.of(amounts.map(amount => F32(amount) / saturated))
  frame.render_to_texture(columns, rows, transparent, (edit pass) => pass.fill(pixel => {
    // This doesn't use cell_at, whose claims about floats wouldn't count if a shader called it.
    (column, row) = (pixel.x.to_int_clamped(0, columns - 1), pixel.y.to_int_clamped(0, rows - 1))
    rgb(shares.items()[grid.cell(column, row)], 0, 0)
  }))
}

pub fn draw(edit pass: RenderPass, stage: Stage, shares: Texture, opacity: F32) {
  pass.fill_with_alpha(:alpha, pixel => {
    at = pixel.position_2d()
    color = color_of(shares.sample(at / vec2(width, depth)).r, at)
    screen.light_for(color).with_alpha(opacity * stage.cover(stage.surface_at(at.x) - at.y))
  })
}

// Bands, like a map's, make small differences easier to see. The lowest is hatched.
fn color_of(share: F32, at: Vec2) -> Rgb {
  hatching = smoothstep(0.3, 0.2, (fract((at.x + at.y) * 0.9) - 0.5).abs())
  var color = srgb(bands[0].color) * (0.3 + hatching * 0.7)
  for k in 1..bands.size {
    above = share * 100 - F32(bands[k].from)
    color = color.mix(srgb(bands[k].color), smoothstep(-0.3, 0.3, above))
  }

  color
}
