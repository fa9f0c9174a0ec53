// The small waves on one tank's surface, as heights at even steps from its left side to its right.

pub const count = 64

pub type Ripples {
  pub readonly heights: List<F32> = List.filled(count, 0.0),
  speeds: List<F32> = List.filled(count, 0.0),
}

pub fn Ripples.new() -> Ripples { Ripples {} }

// `across` runs from 0 to 1, here and below.
pub fn Ripples.height_at(self, across: F32) -> F32 {
  @heights[(across * (count - 1)).round().to_int_clamped(0, count - 1)]
}

// A `push` above 0 lifts the water.
pub fn Ripples.disturb(edit self, across: F32, push: F32) {
  middle = (across * (count - 1)).round().to_int_clamped(1, count - 2)
  @speeds[middle - 1] += push / 2
  @speeds[middle] += push
  @speeds[middle + 1] += push / 2
}

// Each point is pulled toward its neighbors. Their average is taken away, so that the waves never
// make the water look higher or lower than it is.
pub fn Ripples.step(edit self) {
  var total: F32 = 0
  for k, height in @heights {
    pull = @heights[max(k - 1, 0)] + @heights[min(k + 1, count - 1)] - 2 * height
    @speeds[k] = (@speeds[k] + pull * 0.16 - height * 0.012) * 0.985
    total += height + @speeds[k]
  }

  for k, speed in @speeds {
    @heights[k] = (@heights[k] + speed - total / count).clamp(-1.2, 1.2)
  }
}

test "a splash spreads, and dies away" {
  var ripples = Ripples()
  ripples.disturb(0.5, -0.3)
  for _ in 0..30 { ripples.step() }
  expect ripples.heights[20..26].any(height => height.abs() > 0.05)
  for _ in 0..900 { ripples.step() }
  expect ripples.heights.all(height => height.abs() < 0.01)
}
