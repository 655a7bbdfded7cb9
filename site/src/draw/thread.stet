// The path of the unit that's being followed, in the color of the form that it had at each place.
import shading { Quad, Rgb, Rgba, Vec2, saturate, vec2, white }
import ../keeper/follower { Follower, trail_steps }
import ./stage { Stage, color_of_form }

// `freshness` is 1.0 at the unit, and 0.0 at the far end of a path that's as long as it can be.
pub data Stitch { from: Vec2, to: Vec2, color: Rgb, freshness: F32 }

pub fn stitches(followed: Follower) -> List<Stitch> {
  trail = followed.trail
  List.filled_by(max(trail.size - 1, 0), k => Stitch {
    from: trail[k].at,
    to: trail[k + 1].at + vec2(0.001, 0),
    color: color_of_form(trail[k].form),
    freshness: 1 - F32(trail.size - k) / trail_steps,
  })
}

pub fn Stitch.quad(self, stage: Stage) -> Quad { Quad.stroke(@from, @to, 0.15 + stage.pixel) }

pub fn Stitch.color_at(self, at: Vec2, stage: Stage) -> Rgba {
  path = @to - @from
  nearest = @from + path * saturate((at - @from).dot(path) / max(path.length_squared(), 0.0000001))
  outside = (at - nearest).length() - (0.02 + @freshness * @freshness * 0.1)
  (@color.mix(white, 0.1) * (stage.cover(outside) * @freshness * 1.6)).opaque()
}
