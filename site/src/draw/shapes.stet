// Shapes and patterns that several shaders use.
import shading { Vec2, random, saturate }
import ../rules/dice { random_pair }

// The distance to the straight line between two places.
pub fn stroke_distance(at: Vec2, from: Vec2, to: Vec2) -> F32 {
  along = saturate((at - from).dot(to - from) / max((to - from).length_squared(), 0.0000001))
  (at - from.mix(to, along)).length()
}

// The distance to a box with rounded corners, which is negative inside it.
pub fn box_distance(at: Vec2, top_left: Vec2, size: Vec2, rounding: F32) -> F32 {
  beyond = (at - top_left - size / 2).abs() - size / 2 + rounding
  beyond.max(Vec2.zero()).length() + min(max(beyond.x, beyond.y), 0) - rounding
}

// One dot in each square of a grid.
pub data Dot { distance: F32, rank: F32 }

// The dot in the square that a place is in. Its `rank` is random, from 0.0 to 1.0.
pub fn dot_at(at: Vec2) -> Dot {
  corner = at.map(shading.floor)
  seed = u32.wrap((corner.x + corner.y * 509).to_int_clamped(-1_000_000, 1_000_000))
  center = corner + random_pair(seed) * 0.5 + 0.25
  Dot { distance: (at - center).length(), rank: random(seed +% 77_777_777) }
}
