// The dark room, the lamp, the glass and the empty water.
import shading { Rgb, Vec2, exp, noise, rgb, smoothstep, vec2 }
import ../rules/grid { depth, width }
import ./shapes { box_distance }
import ./stage { Stage, halo_share, lamp_color, rim }

const wall_color = rgb(0.004, 0.007, 0.014)

// Everything that's behind the tank's contents.
pub fn backdrop(stage: Stage, at: Vec2) -> Rgb {
  below_lamp = max(at.y + 4.8, 0)
  beam = smoothstep(27.5 + below_lamp, 26, (at.x - width / 2).abs()) * exp(-below_lamp * 0.55)
  air = wall_color + rgb(0.025, 0.06, 0.085) * (beam * smoothstep(-5, -4.7, at.y))
  air.mix(water(stage, at), stage.cover(stage.surface_at(at.x) - at.y))
}

fn water(stage: Stage, at: Vec2) -> Rgb {
  below = max(at.y - stage.level, 0)
  slant = (at.x - width / 2) / (1 + at.y * 0.012)
  shafts =
    noise(vec2(slant * 0.22, stage.time * 0.2)) * noise(vec2(slant * 0.7, stage.time * 0.35 + 9))
  open = rgb(0.003, 0.007, 0.022).mix(rgb(0.004, 0.024, 0.05), exp(-below * 0.075))
  open + rgb(0.012, 0.055, 0.085) * (shafts * exp(-below * 0.11) + exp(-below * 1.3))
}

// The bright line of the surface, which is added over the tank's contents.
pub fn surface_shine(stage: Stage, at: Vec2) -> Rgb {
  glint = noise(vec2(at.x * 0.8 - stage.time * 1.5, stage.time)).powi(3)
  lamp_color * (exp(-(at.y - stage.surface_at(at.x)).abs() * 11) * (0.2 + glint * 0.9))
}

// Puts the room around a picture of the tank. `spill` is the light that the tank throws here.
pub fn surround(stage: Stage, at: Vec2, picture: Rgb, spill: Rgb) -> Rgb {
  outside = box_distance(at, vec2(0, -9), vec2(width, depth + 9), 0.25)
  under_rim = smoothstep(rim - 0.1, rim + 0.1, at.y)
  on_table = smoothstep(depth + 0.7, depth + 0.8, at.y)
  fade = smoothstep(3.2, 0, outside)
  wall = wall_color * (1 + halo_share) + spill * (fade * (0.1 + on_table * 0.25) * under_rim)
  glass = stage.cover((outside - 0.14).abs() - 0.14) * under_rim
  lip = stage.cover(box_distance(at, vec2(-0.28, rim - 0.04), vec2(width + 0.56, 0.08), 0.04))
  base = stage.cover(box_distance(at, vec2(-0.5, depth + 0.15), vec2(width + 1, 0.65), 0.15))
  edge = rgb(0.03, 0.11, 0.12) * exp(-max(at.y, 0) * 0.04) + spill * 0.6
  seen = wall.mix(picture, stage.cover(outside)).mix(edge, max(glass, lip * 0.6))
  with_lamp(stage, at, seen.mix(rgb(0.008, 0.011, 0.016), base))
}

fn with_lamp(stage: Stage, at: Vec2, behind: Rgb) -> Rgb {
  housing = box_distance(at, vec2(4, -5.5), vec2(width - 8, 0.75), 0.3)
  strip = box_distance(at, vec2(5, -4.82), vec2(width - 10, 0.14), 0.07)
  behind
    .mix(rgb(0.014, 0.02, 0.028), stage.cover(housing))
    .mix(lamp_color * 1.6, stage.cover(strip))
}
