// The gravel, drawn as two stones to a cell.
import gpu
import graphics { Fragment, RenderPass }
import shading { Quad, Rgb, Rgba, Vec2, noise, random, rgb, saturate, sqrt, vec2 }
import ../keeper/hand { Pebble }
import ../rules/dice { random_pair }
import ../rules/grid { columns, rows }
import ../tank/tank { Tank }
import ./colonies { Density }
import ./stage { Stage }

// `buried` is how many cells of gravel lie on top of it.
data Stone { at: Vec2, seed: u32, buried: F32, bacteria: Density }

pub fn draw(edit pass: RenderPass, stage: Stage, tank: Tank, poured: [Pebble]) {
  pass.draw_quads(
    gpu.Buffer.of(bed_of(tank) + poured.map(falling)),
    :alpha,
    stone => stone.quad(),
    (pixel, stone) => stone.color_at(pixel, stage),
  )
}

// Each stone's look depends only on its cell, so the bed holds still as it's added to.
fn bed_of(tank: Tank) -> List<Stone> {
  bed = tank.layout.gravel
  var stones = List<Stone>()
  for layer in 0..2 {
    for column in 0..columns {
      for row in rows - bed.heights[column]..rows {
        cell = grid.cell(column, row)
        seed = u32(cell * 2 + layer)
        at = grid.center_of(cell) + (random_pair(seed) - 0.5) * 0.75
        buried = at.y - bed.top_of(column) + F32(1 - layer) * 1.5
        stones.push(Stone { at, seed, buried, bacteria: colonies.density_at(tank, cell) })
      }
    }
  }

  stones
}

fn falling(pebble: Pebble) -> Stone {
  Stone { at: pebble.at, seed: pebble.seed, buried: 0, bacteria: Density {} }
}

fn Stone.quad(self) -> Quad {
  shape = random_pair(@seed +% 9000)
  Quad.rectangle(@at, vec2(1.05 + shape.x * 0.6, 0.85 + shape.y * 0.3), shape.x * 50)
}

fn Stone.color_at(self, pixel: Fragment, stage: Stage) -> Rgba {
  at = pixel.position_2d()
  outward = (pixel.uv * 2 - 1).length() + noise(at * 2.5 + F32(@seed % 97)) * 0.2
  bulge = sqrt(saturate(1 - outward * outward))
  upward = saturate((@at.y - at.y) * 1.3 + bulge * 0.45 + 0.1)
  tint = random(@seed +% 5000)
  color = rgb(0.2, 0.22, 0.28).mix(rgb(0.62, 0.42, 0.28), tint * tint)
    * (0.5 + random(@seed +% 7000) * 0.7)
  lit = stage.light_at(at) * ((0.1 + upward * upward * 1.3) / (1 + max(@buried, 0) * 0.45))
  bare = color * (lit + stage.glow_at(@at) * (bulge * 1.5))
  @bacteria.over(bare, at, stage).with_alpha(stage.cover((outward - 0.95) * 0.5))
}
