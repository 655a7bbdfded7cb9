// How the water moves. It's kept as a stream function, which has a value at each corner of each
// cell. The flow through a cell's side is the difference between the corners at its ends, so as
// much water leaves a cell as enters it, and nothing that drifts can pile up.
import shading { Vec2, exp, vec2 }
import ../rules/grid { columns, rows }

const stride = columns + 1
const corner_count = stride * (rows + 1)

// Each list has a value for each corner. For a side, it's the corner at its top or left end.
// They're F64s because a browser has to round after each sum on F32s, which is slower.
type Values = [F64; corner_count]

// Something that drags the water toward its own velocity. `grip` is how many times a second.
pub data Pull { grip: F32, velocity: Vec2 = Vec2.zero() }

// The speed that the water would like to have through each side, and how much that counts.
type Wishes { speeds: Values = [0; corner_count], weights: Values = [0; corner_count] }

pub type Current {
  stream: Values = [0; corner_count],
  rightward: Values = [0; corner_count],
  downward: Values = [0; corner_count],
}

pub fn Current.new() -> Current { Current {} }

// In cells a second.
pub fn Current.velocity_at(self, at: Vec2) -> Vec2 {
  vec2(F32(blend(@rightward, at.x, at.y - 0.5)), F32(blend(@downward, at.x - 0.5, at.y)))
}

// Blends the four values around a place, which is measured from the first of them.
fn blend(values: Values, x: F64, y: F64) -> F64 {
  (column, row) = (x.to_int_clamped(0, columns - 1), y.to_int_clamped(0, rows - 1))
  (across, down) = ((x - F64(column)).clamp(0, 1), (y - F64(row)).clamp(0, 1))
  corner = row * stride + column
  above = values[corner] * (1 - across) + values[corner + 1] * across
  below = values[corner + stride] * (1 - across) + values[corner + stride + 1] * across
  above * (1 - down) + below * down
}

// The water keeps its momentum, except as `pull_at` drags it.
pub fn Current.step(edit self, seconds: F32, pull_at: fn(Vec2) -> Pull) {
  var rightward = Wishes {}, downward = Wishes {}
  for row in 0..rows {
    for column in 0..columns {
      // The water that's here now has come from a little way upstream.
      corner = row * stride + column
      x = F64(column) - (@rightward[corner] + @rightward[corner + 1]) * seconds / 2
      y = F64(row) - (@downward[corner] + @downward[corner + stride]) * seconds / 2

      on_left = pull_at(vec2(F32(column), F32(row) + 0.5))
      rightward.set(corner, blend(@rightward, x, y), on_left.velocity.x, on_left.grip * seconds)
      on_top = pull_at(vec2(F32(column) + 0.5, F32(row)))
      downward.set(corner, blend(@downward, x, y), on_top.velocity.y, on_top.grip * seconds)
    }
  }

  for _ in 0..sweeps { relax(edit @stream, rightward, downward) }
  @update_speeds()
}

fn Wishes.set(edit self, side: Size, own_speed: F64, pulled_speed: F64, drag: F64) {
  @speeds[side] = (own_speed + pulled_speed * drag) / (1 + drag)
  @weights[side] = 1 + drag
}

// Each step goes on from the last one's answer, so a few sweeps are enough. Overshooting makes them
// settle sooner.
const sweeps = 8
const overshoot = 1.8

// Moves each corner to the value that best suits its four sides. The corners on the glass stay at
// zero, so no water passes through it.
fn relax(edit stream: Values, rightward: Wishes, downward: Wishes) {
  for row in 1..rows {
    for column in 1..columns {
      here = row * stride + column
      (up, down, left, right) = (here - stride, here + stride, here - 1, here + 1)
      sum = rightward.weights[up] * (stream[up] + rightward.speeds[up])
        + rightward.weights[here] * (stream[down] - rightward.speeds[here])
        + downward.weights[left] * (stream[left] - downward.speeds[left])
        + downward.weights[here] * (stream[right] + downward.speeds[here])
      weight = rightward.weights[up]
        + rightward.weights[here]
        + downward.weights[left]
        + downward.weights[here]
      stream[here] = stream[here] * (1 - overshoot) + sum * (overshoot / weight)
    }
  }
}

fn Current.update_speeds(edit self) {
  for row in 0..rows {
    for column in 0..columns {
      corner = row * stride + column
      @rightward[corner] = @stream[corner + stride] - @stream[corner]
      @downward[corner] = @stream[corner] - @stream[corner + 1]
    }
  }
}

// Adds this velocity to the water at a place, with an eddy on each side of it.
pub fn Current.stir(edit self, at: Vec2, velocity: Vec2, radius: F32) {
  reach = radius * 2.5
  for row in max(grid.row_at(at.y - reach), 1)..=grid.row_at(at.y + reach) {
    for column in max(grid.column_at(at.x - reach), 1)..=grid.column_at(at.x + reach) {
      offset = vec2(F32(column), F32(row)) - at
      nearness = exp(-offset.length_squared() / (radius * radius))
      @stream[row * stride + column] += velocity.cross(offset) * nearness
    }
  }

  @update_speeds()
}
