// Draws a frame: first the nitrogen's light, then the tank from back to front, and then the room.
import browser
import gpu
import graphics { Frame, RenderPass, Texture }
import shading { Camera2d, Quad, Rgb, Vec2, black, exp, transparent, vec2 }
import ../rules/grid { columns, depth, rows, width }
import ../tank/tank { Tank }
import ../world { World }
import ./casing { Casing }
import ./fishes { Figure }
import ./foliage
import ./rings
import ./room
import ./specks { Speck }
import ./stage { Stage, tank_uv }
import ./stones
import ./thread

// `elapsed` is how many seconds the tank has run since the last frame.
pub fn draw(canvas: HTMLCanvasElement, world: World, elapsed: F32) {
  (tank, lag) = (world.tank, world.lag())
  var frame = Frame.new(canvas)
  camera = stage.camera_for(F32(frame.width) / F32(frame.height))
  set = Stage {
    camera,
    pixel: camera.size.y / F32(frame.height),
    time: tank.time() - lag,
    level: tank.siphon.level,
  }

  dissolved = gpu.Buffer.of(specks.dissolved(tank.ledger.units, lag))
  glow = draw_glow(edit frame, dissolved)
  trails = draw_trails(edit frame, set, dissolved, elapsed)
  picture = frame.render_to_texture(frame.width, frame.height, transparent, (edit pass) => {
    pass.camera = camera
    pass.fill(pixel => room.backdrop(set, pixel.position_2d()))
    draw_filter(edit pass, tank, set, glow)

    // Most of the nitrogen's light goes behind the plants and stones, so that they aren't washed
    // out.
    add_nitrogen(edit pass, set, glow, trails, 0.75)
    draw_plants(edit pass, tank, set, glow, lag)
    draw_gravel(edit pass, world, set, glow)
    add_nitrogen(edit pass, set, glow, trails, 0.3)
    draw_fish(edit pass, tank, set, glow, lag)
    pass.fill_with_alpha(:add, pixel => room.surface_shine(set, pixel.position_2d()).opaque())
    pass.draw_quads(
      gpu.Buffer.of(specks.crumbs(tank.ledger.units, lag)),
      :alpha,
      crumb => crumb.quad(),
      (pixel, crumb) => crumb.color_at(pixel),
    )
    draw_marks(edit pass, world, set)
  })

  show(frame, set, picture)
}

// The light that the dissolved nitrogen gives to the water, and to whatever is in it.
fn draw_glow(edit frame: Frame, dissolved: gpu.Buffer<Speck>) -> Texture {
  amounts = frame.render_to_texture(columns * 2, rows * 2, transparent, (edit pass) => {
    pass.camera = Camera2d { top_left: Vec2.zero(), size: vec2(width, depth) }
    pass.draw_quads(
      dissolved,
      :add,
      speck => Quad.square(speck.at, specks.haze_radius),
      (pixel, speck) => speck.haze_at(pixel.position_2d()),
    )
  })

  frame.render_to_texture(columns * 4, rows * 4, transparent, (edit pass) => {
    pass.fill(pixel => specks.haze_color(amounts.sample(pixel.uv).rgb()))
  })
}

fn glow_at(glow: Texture, at: Vec2) -> Rgb { glow.sample(tank_uv(at)).rgb() }

// The specks are drawn over a faded copy of the last frame's, so their trails show the current.
fn draw_trails(
  edit frame: Frame,
  set: Stage,
  dissolved: gpu.Buffer<Speck>,
  elapsed: F32,
) -> Texture {
  fade = exp(-max(elapsed, 0.01) * 7)
  frame.render_to_persistent_texture(0, frame.width, frame.height, (edit pass, before) => {
    pass.camera = set.camera
    pass.fill(pixel => before.sample(pixel.uv).rgb() * fade)
    pass.draw_quads(
      dissolved,
      :max,
      speck => speck.quad(set, elapsed),
      (pixel, speck) => speck.color_at(pixel.position_2d(), set, elapsed),
    )
  })
}

fn add_nitrogen(edit pass: RenderPass, set: Stage, glow: Texture, trails: Texture, share: F32) {
  pass.fill_with_alpha(:premultiplied, pixel => {
    at = pixel.position_2d()
    haze = glow_at(glow, at) * (share * 0.7)

    // Thick haze hides the water's own blue, which would turn its red muddy.
    hidden = min((haze.r + haze.g + haze.b) * 9 * share, 0.95)
    light = (haze + trails.sample(pixel.uv).rgb()) * share
    light.with_alpha(hidden) * set.cover(set.surface_at(at.x) - at.y)
  })
}

fn draw_plants(edit pass: RenderPass, tank: Tank, set: Stage, glow: Texture, lag: F32) {
  pass.draw_quads(
    gpu.Buffer.of(foliage.pieces(tank.layout.garden)),
    :alpha,
    piece => piece.quad(),
    (pixel, piece) => piece.color_at(pixel, set, glow_at(glow, piece.base)),
  )
  pass.draw_quads(
    gpu.Buffer.of(foliage.sparks(tank.ledger.units, lag)),
    :add,
    spark => spark.quad(),
    (pixel, spark) => spark.color_at(pixel),
  )
}

fn draw_fish(edit pass: RenderPass, tank: Tank, set: Stage, glow: Texture, lag: F32) {
  pass.draw_quads(
    gpu.Buffer.of(tank.school.members.map(member => Figure(member, lag))),
    :alpha,
    figure => figure.quad(),
    (pixel, figure) => figure.color_at(pixel, set, glow_at(glow, figure.at)),
  )
}

fn draw_gravel(edit pass: RenderPass, world: World, set: Stage, glow: Texture) {
  pass.draw_quads(
    gpu.Buffer.of(stones.of(world.tank.layout.gravel) + world.hand.falling.map(stones.falling)),
    :alpha,
    stone => stone.quad(),
    (pixel, stone) => stone.color_at(pixel, set, glow_at(glow, stone.at)),
  )
}

fn draw_filter(edit pass: RenderPass, tank: Tank, set: Stage, glow: Texture) {
  pass.draw_quads(
    gpu.Buffer.of([Casing(tank.filter())]),
    :alpha,
    box => box.quad(),
    (pixel, box) => box.color_at(pixel.position_2d(), set, glow_at(glow, pixel.position_2d())),
  )
}

fn draw_marks(edit pass: RenderPass, world: World, set: Stage) {
  if world.follower is some(followed) {
    pass.draw_quads(
      gpu.Buffer.of(thread.stitches(followed)),
      :max,
      stitch => stitch.quad(set),
      (pixel, stitch) => stitch.color_at(pixel.position_2d(), set),
    )
  }

  pass.draw_quads(
    gpu.Buffer.of(rings.of(world)),
    :alpha,
    ring => ring.quad(),
    (pixel, ring) => ring.color_at(pixel.position_2d(), set),
  )
}

// Puts the picture on the screen, with a halo around whatever is bright.
fn show(take frame: Frame, set: Stage, picture: Texture) {
  reach = 0.16 / set.camera.size.x
  across = blur(edit frame, picture, vec2(reach, 0))
  halo = blur(edit frame, across, vec2(0, 0.16 / set.camera.size.y))
  frame.render_to_screen(black, (edit pass) => {
    pass.camera = set.camera
    pass.fill(pixel => {
      at = pixel.position_2d()
      inside = picture.sample(pixel.uv).rgb() + halo.sample(pixel.uv).rgb() * stage.halo_share
      spill = halo.sample((mirrored(at) - set.camera.top_left) / set.camera.size).rgb()
      room.surround(set, at, inside, spill).map(film_curve)
    })
  })
}

// Deepens the shadows, and lets bright colors fade gently to white.
fn film_curve(amount: F32) -> F32 { (1 - exp(max(amount, 0) * -1.6)).pow(1.35) }

// The place inside the tank whose light is reflected at a place outside it.
fn mirrored(at: Vec2) -> Vec2 {
  vec2(width - (width - at.x.abs()).abs(), depth - (depth - at.y).abs())
}

fn blur(edit frame: Frame, source: Texture, step: Vec2) -> Texture {
  frame.render_to_texture(
    max(frame.width / 3, 1),
    max(frame.height / 3, 1),
    transparent,
    (edit pass) => {
      pass.fill(pixel => {
        var sum = black
        for k in -4..=4 {
          sum += source.sample(pixel.uv + step * F32(k)).rgb() * F32(5 - k.abs())
        }

        sum / 25
      })
    },
  )
}
