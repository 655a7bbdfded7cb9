// Draws a frame: first the nitrogen's light, then the tank from back to front, and then the room.
import browser
import graphics { Frame, RenderPass, Texture }
import shading { transparent }
import ../world { World }
import ./breath
import ./casing
import ./colonies
import ./crumbs
import ./fishes
import ./foliage
import ./haze
import ./hose
import ./rings
import ./room
import ./screen
import ./specks
import ./stage { Lens, Stage, camera_for }
import ./stones
import ./thread

// `elapsed` is how many seconds the tank has run since the last frame.
pub fn draw(canvas: HTMLCanvasElement, world: World, lens: Lens, elapsed: F32) {
  var frame = Frame.new(canvas)
  camera = camera_for(F32(frame.width) / F32(frame.height))
  dissolved = specks.of(world.tank.ledger.units, world.lag())
  stage = Stage {
    camera,
    pixel: camera.size.y / F32(frame.height),
    time: world.tank.time() - world.lag(),
    lag: world.lag(),
    level: world.tank.siphon.level,
    lens,
    glow: haze.render(edit frame, dissolved),
  }

  trails = specks.render_trails(edit frame, stage, dissolved, elapsed)
  oxygen = if lens == :oxygen { breath.render(edit frame, world.tank.oxygen) } else { none }
  picture = frame.render_to_texture(frame.width, frame.height, transparent, (edit pass) => {
    draw_contents(edit pass, world, stage, trails, oxygen)
  })

  screen.show(frame, stage, picture)
}

fn draw_contents(
  edit pass: RenderPass,
  world: World,
  stage: Stage,
  trails: Texture,
  oxygen: Texture?,
) {
  tank = world.tank
  pass.camera = stage.camera
  pass.fill(pixel => room.backdrop(stage, pixel.position_2d()))

  // Open water has just the colors of the oxygen's scale, and what stands in it is tinted later.
  if oxygen is some(shares) { breath.draw(edit pass, stage, shares, 1) }
  colonies.draw_on_glass(edit pass, stage, tank)
  casing.draw_sponge(edit pass, stage, tank)

  // Most of the nitrogen's light goes behind the plants and stones, so that they aren't washed out.
  haze.draw(edit pass, stage, trails, 0.75)
  casing.draw_frame(edit pass, stage, tank.filter())
  foliage.draw(edit pass, stage, tank)
  stones.draw(edit pass, stage, tank, world.hand.falling)
  if oxygen is some(shares) { breath.draw(edit pass, stage, shares, 0.5) }
  haze.draw(edit pass, stage, trails, 0.3)

  fishes.draw(edit pass, stage, tank.school.members)
  pass.fill_with_alpha(:add, pixel => room.surface_shine(stage, pixel.position_2d()).opaque())
  hose.draw(edit pass, stage, tank.siphon)
  crumbs.draw(edit pass, stage, tank.ledger.units)
  if world.follower is some(followed) { thread.draw(edit pass, stage, followed) }
  rings.draw(edit pass, stage, world)
}
