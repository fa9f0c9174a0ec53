// The curves that hoses follow.
import shading { Vec2, vec2 }
import ./units { units_per_cell }

// No hose goes lower than this, since it lies on the bench.
const lowest: F32 = 1

// A smooth curve that passes near these points, with one joint for each unit that a hose along it
// would hold. More `rounding` gives wider bends.
pub fn through(points: [Vec2], rounding: Size = 12) -> List<Vec2> {
  var curve = evenly_spaced(points, 1)
  for _ in 0..rounding { curve = smoothed(curve) }
  evenly_spaced(curve.map(above_bench), 1 / F32(units_per_cell))
}

pub fn above_bench(at: Vec2) -> Vec2 { vec2(at.x, max(at.y, lowest)) }

pub fn length(points: [Vec2]) -> F32 {
  var total: F32 = 0
  for k in 1..points.size { total += (points[k] - points[k - 1]).length() }
  total
}

// The direction of the curve at one of its joints.
pub fn heading(points: [Vec2], joint: Size) -> Vec2 {
  (points[min(joint + 3, points.size - 1)] - points[max(joint - 3, 0)]).normalize_or_zero()
}

// The joint that's nearest to a place, and how far away it is.
pub fn nearest(points: [Vec2], at: Vec2) -> (Size, F32) {
  var best = 0
  for k, point in points {
    if (point - at).length_squared() < (points[best] - at).length_squared() { best = k }
  }

  (best, (points[best] - at).length())
}

// The same line with the same ends, and with its points about `spacing` apart.
pub fn evenly_spaced(points: [Vec2], spacing: F32) -> List<Vec2> {
  divided(points, (length(points) / spacing).round().to_int_clamped(1, 100_000))
}

// The same line in `count` equal parts.
pub fn divided(points: [Vec2], count: Size) -> List<Vec2> {
  total = length(points)
  var spaced: List<Vec2> = [points[0]], passed: F32 = 0
  for k in 1..points.size {
    leg = (points[k] - points[k - 1]).length()
    while spaced.size < count {
      along = total * F32(spaced.size) / F32(count) - passed
      if along >= leg { break }
      spaced.push(points[k - 1].mix(points[k], along / leg))
    }

    passed += leg
  }

  spaced.grow_by(count + 1 - spaced.size, points[points.size - 1])
  spaced
}

fn smoothed(points: [Vec2]) -> List<Vec2> {
  List.filled_by(points.size, k => {
    is_end = k == 0 or k == points.size - 1
    if is_end { points[k] } else { (points[k - 1] + points[k] * 2 + points[k + 1]) / 4 }
  })
}

test "a route keeps its ends, and has four joints to a cell" {
  curve = through([vec2(0, 10), vec2(20, 10), vec2(20, 30)])
  expect curve.first() == vec2(0, 10) and curve.last() == vec2(20, 30)
  for k in 1..curve.size { expect 0.24 < (curve[k] - curve[k - 1]).length() < 0.26 }
  expect 0.5 < nearest(curve, vec2(20, 10)).1 < 2
}
