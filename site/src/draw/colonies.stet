// Bacteria, drawn as dots on whatever they live on. The more there are, the more dots show.
import gpu
import graphics { RenderPass }
import shading { Quad, Rgb, Vec2, black, floor, modulo, rgb, sin, smoothstep, sqrt, vec2 }
import ../rules/grid { Cell, cell_count }
import ../rules/patch { Kind, Patch, Surface }
import ../tank/tank { Tank }
import ./shapes { dot_at }
import ./stage { Stage, ammonia_color }

// Violet, the color of their food, would blur into the ammonia eaters' red. style.css has this too.
const nitrite_eater_color = rgb(0.05, 1, 0.8)

// How thickly each kind covers a surface, from 0.0 to 1.0.
pub data Density { ammonia_eaters: F32 = 0, nitrite_eaters: F32 = 0 }

// The bacteria that the water in a cell touches.
pub fn density_at(tank: Tank, cell: Cell) -> Density {
  density_of(tank.biofilm.patches[tank.contacts[cell]])
}

// The root makes a thin film visible beside a crowded sponge.
pub fn density_of(colony: Patch) -> Density {
  Density {
    ammonia_eaters: sqrt(F32(colony.population(:ammonia_eaters)) / F32(Surface.sponge.room)),
    nitrite_eaters: sqrt(F32(colony.population(:nitrite_eaters)) / F32(Surface.sponge.room)),
  }
}

// Lays the bacteria over a surface's color. `at` is a place on that surface, in cells. They're
// pale, except through their own lens.
pub fn Density.over(self, surface: Rgb, at: Vec2, stage: Stage) -> Rgb {
  if stage.lens == :bacteria { return surface * 0.35 + @clumps(at, stage.time) }

  first = dots(at, @ammonia_eaters, stage.time)
  second = dots(vec2(at.y, at.x), @nitrite_eaters, stage.time)
  surface + rgb(0.17, 0.15, 0.1) * (first + second)
}

// The kinds take turns, in clumps two cells wide, so their colors don't mix even in a small
// picture.
fn Density.clumps(self, at: Vec2, time: F32) -> Rgb {
  square = at.rotate(turn).map(floor)
  clump = ((square + vec2(sin(square.y * 0.8), sin(square.x * 0.7)) * 1.1) / 5).map(floor)
  if modulo(clump.x + clump.y, 2) < 0.5 {
    ammonia_color * (dots(at, @ammonia_eaters * 1.25, time) * 2.4 + @ammonia_eaters * 0.16)
  } else {
    nitrite_eater_color * (dots(at, @nitrite_eaters * 1.25, time) * 1.3 + @nitrite_eaters * 0.1)
  }
}

// The film on the side walls and on a bare bottom, which has nothing else to be drawn on.
pub fn draw_on_glass(edit pass: RenderPass, stage: Stage, tank: Tank) {
  var panes = List<Pane>()
  for cell in 0..cell_count {
    if tank.biofilm.patches[tank.contacts[cell]].surface == :glass {
      panes.push(Pane { at: grid.center_of(cell), bacteria: density_at(tank, cell) })
    }
  }

  pass.draw_quads(
    gpu.Buffer.of(panes),
    :add,
    pane => Quad.square(pane.at, 0.5),
    (pixel, pane) => pane.bacteria.over(black, pixel.position_2d(), stage).opaque(),
  )
}

data Pane { at: Vec2, bacteria: Density }

// Turning the grid of dots hides its rows.
const turn = vec2(2.1, 1.3)

fn dots(at: Vec2, density: F32, time: F32) -> F32 {
  dot = dot_at(at.rotate(turn))
  shimmer = 0.75 + sin(time * 2 + dot.rank * 90) * 0.25
  if dot.rank < density * 0.8 { smoothstep(0.26, 0.06, dot.distance) * shimmer } else { 0 }
}
