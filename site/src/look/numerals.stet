// The figures on a pump's dial, as distances to the strokes of a pen. Each is 1 wide and 2 high,
// about its own middle.
import shading { Vec2, vec2 }
import ./paint { to_box, to_segment }

// A pump's strength is 20, 50 or 100.
pub fn to_strength(at: Vec2, cells: F32) -> F32 {
  if cells > 75 {
    return min(
      to_one(at + vec2(1.45, 0)),
      min(to_zero(at + vec2(0.3, 0)), to_zero(at - vec2(1.25, 0))),
    )
  }

  tens = at + vec2(0.82, 0)
  min(if cells > 35 { to_five(tens) } else { to_two(tens) }, to_zero(at - vec2(0.82, 0)))
}

fn to_zero(at: Vec2) -> F32 { to_box(at, vec2(0.5, 1), 0.5).abs() }

fn to_one(at: Vec2) -> F32 {
  min(to_segment(at, vec2(0, -1), vec2(0, 1)), to_segment(at, vec2(0, 1), vec2(-0.35, 0.7)))
}

fn to_two(at: Vec2) -> F32 {
  hook = to_arc(at - vec2(0, 0.5), 0.5, vec2(-0.3, -0.95), 0.3)
  foot = vec2(-0.5, -1)
  min(hook, min(to_segment(at, vec2(0.41, 0.21), foot), to_segment(at, foot, vec2(0.5, -1))))
}

fn to_five(at: Vec2) -> F32 {
  bowl = to_arc(at - vec2(-0.08, -0.4), 0.6, vec2(-1, 0), 0.72)
  corner = vec2(-0.38, 1)
  min(bowl, min(to_segment(at, vec2(0.45, 1), corner), to_segment(at, corner, vec2(-0.46, 0.1))))
}

// A circle with a gap, which takes in each direction that's nearer to `gap` than this cosine.
fn to_arc(at: Vec2, radius: F32, gap: Vec2, cosine: F32) -> F32 {
  if at.dot(gap) > cosine * at.length() { 1 } else { (at.length() - radius).abs() }
}
