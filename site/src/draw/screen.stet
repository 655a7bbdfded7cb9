// The last passes, which give the tank's picture a halo and put the room around it.
import graphics { Frame, Texture }
import shading { Rgb, Vec2, black, exp, ln, transparent, vec2 }
import ../rules/grid { depth, width }
import ./room
import ./stage { Stage, halo_share }

// The gap between the blur's samples, in cells.
const blur_step: F32 = 0.16

pub fn show(take frame: Frame, stage: Stage, picture: Texture) {
  view = stage.camera
  across = blur(edit frame, picture, vec2(blur_step, 0) / view.size)
  halo = blur(edit frame, across, vec2(0, blur_step) / view.size)
  frame.render_to_screen(black, (edit pass) => {
    pass.camera = view
    pass.fill(pixel => {
      at = pixel.position_2d()
      inside = picture.sample(pixel.uv).rgb() + halo.sample(pixel.uv).rgb() * halo_share
      spill = halo.sample((mirrored(at) - view.top_left) / view.size).rgb()
      room.surround(stage, at, inside, spill).map(film_curve)
    })
  })
}

fn blur(edit frame: Frame, source: Texture, step: Vec2) -> Texture {
  (across, down) = (max(frame.width / 3, 1), max(frame.height / 3, 1))
  frame.render_to_texture(across, down, transparent, (edit pass) => pass.fill(pixel => {
    var sum = black
    for k in -4..=4 {
      sum += source.sample(pixel.uv + step * F32(k)).rgb() * F32(5 - k.abs())
    }

    sum / 25
  }))
}

// The place inside the tank whose light is reflected at a place outside it.
fn mirrored(at: Vec2) -> Vec2 {
  vec2(width - (width - at.x.abs()).abs(), depth - (depth - at.y).abs())
}

// Deepens the shadows, and lets bright colors fade gently to white.
fn film_curve(amount: F32) -> F32 { (1 - exp(max(amount, 0) * -1.6)).pow(1.35) }

// The light that a wide area of the tank needs, to come out as this color after its halo and that
// curve.
pub fn light_for(shown: Rgb) -> Rgb {
  shown.map(amount => ln(1 - max(amount, 0).pow(1 / 1.35)) / (-1.6 * (1 + halo_share)))
}
