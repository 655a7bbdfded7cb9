// The plants' stems and leaves, and the units that glow in them.
import gpu
import graphics { Fragment, RenderPass }
import shading {
  Quad, Rgb, Rgba, Vec2, exp, fract, noise, random, rgb, saturate, sin, smoothstep, sqrt, vec2,
}
import ../rules/grid
import ../rules/unit { Unit }
import ../tank/plant { Plant, Species }
import ../tank/tank { Tank }
import ./colonies { Density }
import ./stage { Stage, leaf_color }

type Shape = stem | broad | feathery | round

// One leaf, or one joint's length of stem. `youth` is 1.0 at the plant's tip, and fades below it.
data Piece {
  base: Vec2,
  span: Vec2,
  shape: Shape,
  color: Rgb,
  youth: F32,
  bacteria: Density = Density {},
  opacity: F32 = 1,
}

table look_of(species: Species) -> (Shape, Rgb) {
  :broadleaf => (:broad, rgb(0.012, 0.15, 0.045))
  :feather   => (:feathery, rgb(0.02, 0.22, 0.09))
  :pennywort => (:round, rgb(0.075, 0.19, 0.02))
}

pub fn draw(edit pass: RenderPass, stage: Stage, tank: Tank) {
  pass.draw_quads(
    gpu.Buffer.of(pieces(tank)),
    :alpha,
    piece => piece.quad(),
    (pixel, piece) => piece.color_at(pixel, stage),
  )
  pass.draw_quads(
    gpu.Buffer.of(sparks(tank.ledger.units, stage.lag)),
    :add,
    spark => spark.quad(),
    (pixel, spark) => spark.color_at(pixel) * stage.nitrogen_share(),
  )
}

fn pieces(tank: Tank) -> List<Piece> {
  var all = List<Piece>()
  for plot in tank.layout.garden.plots {
    if plot is some(stem) { add_pieces(edit all, stem, tank) }
  }

  for clipping in tank.layout.garden.clippings {
    ((shape, color), leaf) = (look_of(clipping.species), clipping.leaf)
    all.push(Piece {
      base: leaf.base,
      span: leaf.span,
      shape,
      color,
      youth: 0.5,
      opacity: clipping.opacity,
    })
  }

  all
}

fn add_pieces(edit all: List<Piece>, stem: Plant, tank: Tank) {
  (shape, color) = look_of(stem.species)
  for joint in 0..stem.leaves.size / 2 {
    base = stem.joints[joint]
    span = stem.point_at(min(F32(joint + 1), stem.length)) - base
    all.push(Piece { base: base - span * 0.05, span: span * 1.1, shape: :stem, color, youth: 0 })
  }

  for index, leaf in stem.leaves {
    youth = exp((F32(index / 2) - stem.length) * 0.3)
    shade = 0.45 + random(index) * 0.8

    // A leaf's bacteria are kept in the cell where it would be if the stem stood upright. A sponge
    // in that cell has its own.
    upright = stem.root() + vec2(shading.sign(leaf.span.x) * 0.8, -F32(index / 2) - 0.7)
    bacteria = colonies.density_of(tank.biofilm.patches[grid.cell_at(upright)])
    all.push(Piece {
      base: leaf.base,
      span: leaf.span,
      shape,
      color: color * shade,
      youth,
      bacteria,
    })
  }
}

fn Piece.quad(self) -> Quad {
  half = @span / 2
  down = match @shape {
    :stem => half.perpendicular().normalize_or_zero() * 0.2
    :broad => half.perpendicular() * 0.42
    :feathery | :round => half.perpendicular() * 0.72
  }

  Quad { center: @base + half, across: half, down }
}

fn Piece.color_at(self, pixel: Fragment, stage: Stage) -> Rgba {
  (at, along) = (pixel.position_2d(), pixel.uv.x)
  across = pixel.uv.y * 2 - 1
  veins = sin((along * 2 - across.abs()) * 14) * 0.08 + smoothstep(0.12, 0, across.abs()) * 0.3
  fold = 0.8 + across * shading.sign(-@span.x) * 0.3 + noise(at * 1.5) * 0.3
  color = @color.mix(rgb(0.25, 0.55, 0.06), @youth * 0.6) * (fold + veins)
  edge = @outline(along, across.abs()) * @span.length() * 0.3
  lit = color * (stage.light_at(at) + stage.glow_at(at))

  // Each leaf has its own shade, which gives it its own pattern of dots too.
  @bacteria.over(lit, at - @base + @color.g * 900, stage)
    .with_alpha(stage.cover(edge) * @opacity * 0.96)
}

// About how far a point is from the piece's edge, which is negative inside it.
fn Piece.outline(self, along: F32, across: F32) -> F32 {
  match @shape {
    :stem => across - 0.45
    :broad => across - max(sin(sqrt(saturate(along * 1.1 - 0.1)).pow(1.5) * 3.14) * 0.9, 0.06)
    :round =>
      min(vec2((along - 0.62) * 2.8, across).length() - 0.92, max(across - 0.06, along - 0.5))
    :feathery => {
      needles = (fract(along * 6 - across * 1.7) - 0.5).abs() - 0.2
      max(min(needles * 0.5, across - 0.05), across - sin(sqrt(saturate(along)) * 3.14) * 0.95)
    }
  }
}

// A unit that's built into a leaf.
data Spark { at: Vec2, age: F32 }

fn sparks(units: [Unit], lag: F32) -> List<Spark> {
  units.filter_map(unit => if unit.state is :leaf(_, _) {
    Spark { at: unit.place_before(lag), age: unit.age }
  } else {
    none
  })
}

// It's brightest on its way to the tip, and then twinkles where it has settled.
fn Spark.flare(self) -> F32 { exp(-@age * 0.6) }

fn Spark.quad(self) -> Quad { Quad.square(@at, 0.14 + @flare() * 0.25) }

fn Spark.color_at(self, pixel: Fragment) -> Rgba {
  core = smoothstep(0.5, 0, (pixel.uv - 0.5).length())
  leaf_color.with_alpha(core * core * (0.6 + sin(@age * 1.5) * 0.25 + @flare() * 2.5))
}
