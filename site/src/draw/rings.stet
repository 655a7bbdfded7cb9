// A ring around the unit that's being followed, and one that shows how far the tool in hand
// reaches.
import gpu
import graphics { RenderPass }
import shading { Quad, Rgb, Rgba, Vec2, exp, white }
import ../world { World }
import ./stage { Stage, color_of_form }

// `dot` is the radius of a spot in the middle.
data Ring { at: Vec2, radius: F32, dot: F32, color: Rgb, strength: F32 }

pub fn draw(edit pass: RenderPass, stage: Stage, world: World) {
  pass.draw_quads(
    gpu.Buffer.of(of(world)),
    :alpha,
    ring => ring.quad(),
    (pixel, ring) => ring.color_at(pixel.position_2d(), stage),
  )
}

fn of(world: World) -> List<Ring> {
  var rings = List<Ring>()
  if world.follower is some(followed) and not followed.has_left {
    // The ring closes in on the unit each time that something happens to it.
    unit = followed.latest
    (at, radius) = (unit.place_before(world.lag()), 1 + exp(-unit.age * 3) * 2.5)
    color = color_of_form(unit.form()).mix(white, 0.15) * 2.5
    rings.push(Ring { at, radius, dot: 0.24, color, strength: 1 })
  }

  if world.hand.at is some(at) {
    strength: F32 = if world.hand.is_pressed { 0.7 } else { 0.25 }
    rings.push(Ring { at, radius: world.hand.tool.reach, dot: -1, color: white, strength })
  }

  rings
}

fn Ring.quad(self) -> Quad { Quad.square(@at, @radius + 0.5) }

fn Ring.color_at(self, at: Vec2, stage: Stage) -> Rgba {
  distance = (at - @at).length()
  line = stage.cover(min((distance - @radius).abs() - 0.06, distance - @dot))
  @color.with_alpha(line * @strength)
}
