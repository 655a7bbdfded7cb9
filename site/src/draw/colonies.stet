// Bacteria, drawn as dots on whatever they live on. The more there are, the more dots show.
import gpu
import graphics { RenderPass }
import shading { Quad, Rgb, Vec2, black, rgb, sin, smoothstep, sqrt, vec2 }
import ../rules/grid { Cell, cell_count }
import ../rules/patch { Kind, Patch, Surface }
import ../tank/tank { Tank }
import ./shapes { dot_at }
import ./stage { Stage, ammonia_color, nitrite_color }

// How thickly each kind covers a surface, from 0.0 to 1.0.
pub data Density { ammonia_eaters: F32 = 0, nitrite_eaters: F32 = 0 }

// The bacteria that the water in a cell touches.
pub fn density_at(tank: Tank, cell: Cell) -> Density {
  density_of(tank.biofilm.patches[tank.contacts[cell]])
}

// The root makes a thin film visible beside a crowded sponge.
pub fn density_of(colony: Patch) -> Density {
  Density {
    ammonia_eaters: sqrt(F32(colony.population(:ammonia_eaters)) / F32(Surface.sponge.room)),
    nitrite_eaters: sqrt(F32(colony.population(:nitrite_eaters)) / F32(Surface.sponge.room)),
  }
}

// Lays the bacteria over a surface's color. `at` is a place on that surface, in cells. They're
// pale, except through their own lens, where each kind has the color of its food.
pub fn Density.over(self, surface: Rgb, at: Vec2, stage: Stage) -> Rgb {
  first = dots(at, @ammonia_eaters, stage.time)
  second = dots(vec2(at.y, at.x), @nitrite_eaters, stage.time)
  if stage.lens != :bacteria { return surface + rgb(0.17, 0.15, 0.1) * (first + second) }

  surface * 0.35
    + ammonia_color * (first * 2.5 + @ammonia_eaters * 0.06)
    + nitrite_color * (second * 2.5 + @nitrite_eaters * 0.06)
}

// The film on the side walls and on a bare bottom, which has nothing else to be drawn on.
pub fn draw_on_glass(edit pass: RenderPass, stage: Stage, tank: Tank) {
  var panes = List<Pane>()
  for cell in 0..cell_count {
    if tank.biofilm.patches[tank.contacts[cell]].surface == :glass {
      panes.push(Pane { at: grid.center_of(cell), bacteria: density_at(tank, cell) })
    }
  }

  pass.draw_quads(
    gpu.Buffer.of(panes),
    :add,
    pane => Quad.square(pane.at, 0.5),
    (pixel, pane) => pane.bacteria.over(black, pixel.position_2d(), stage).opaque(),
  )
}

data Pane { at: Vec2, bacteria: Density }

fn dots(at: Vec2, density: F32, time: F32) -> F32 {
  // Turning the grid hides its rows.
  dot = dot_at(at.rotate(vec2(2.1, 1.3)))
  shimmer = 0.75 + sin(time * 2 + dot.rank * 90) * 0.25
  if dot.rank < density * 0.8 { smoothstep(0.26, 0.06, dot.distance) * shimmer } else { 0 }
}
