// The path of the unit that's being followed, in the color of the form that it had at each place.
import gpu
import graphics { RenderPass }
import shading { Quad, Rgb, Rgba, Vec2, saturate, vec2, white }
import ../keeper/follower { Follower, trail_steps }
import ./shapes { stroke_distance }
import ./stage { Stage, color_of_form }

// `freshness` is 1.0 at the unit, and 0.0 at the far end of a path that's as long as it can be.
data Stitch { from: Vec2, to: Vec2, color: Rgb, freshness: F32 }

pub fn draw(edit pass: RenderPass, stage: Stage, followed: Follower) {
  pass.draw_quads(
    gpu.Buffer.of(stitches(followed)),
    :max,
    stitch => stitch.quad(stage),
    (pixel, stitch) => stitch.color_at(pixel.position_2d(), stage),
  )
}

fn stitches(followed: Follower) -> List<Stitch> {
  trail = followed.trail
  List.filled_by(max(trail.size - 1, 0), k => Stitch {
    from: trail[k].at,
    to: trail[k + 1].at + vec2(0.001, 0),
    color: color_of_form(trail[k].form),
    freshness: 1 - F32(trail.size - k) / trail_steps,
  })
}

fn Stitch.quad(self, stage: Stage) -> Quad { Quad.stroke(@from, @to, 0.15 + stage.pixel) }

fn Stitch.color_at(self, at: Vec2, stage: Stage) -> Rgba {
  outside = stroke_distance(at, @from, @to) - (0.02 + @freshness * @freshness * 0.1)
  (@color.mix(white, 0.1) * (stage.cover(outside) * @freshness * 1.6)).opaque()
}
