// What every shader shares: the view of the bench, and ways to cut out shapes and layer them. All
// the layers are premultiplied by their alpha.
import shading { Camera2d, Rgb, Rgba, Vec2, saturate, smoothstep, vec2 }

// `pixel` is how many cells wide one pixel is. The camera's height is negative, since y runs up.
pub data View { camera: Camera2d, pixel: F32, time: F32 = 0 }

// The window always shows at least this much, from just under the bench top.
const lowest: F32 = -5
const highest: F32 = 91

pub fn View.new(width: F32, height: F32, half_width: F32) -> View {
  pixel = max(2 * half_width / max(width, 1), (highest - lowest) / max(height, 1))
  size = vec2(width, height) * pixel
  below = lowest - (size.y - (highest - lowest)) * 0.15
  camera = Camera2d { top_left: vec2(-size.x / 2, below + size.y), size: vec2(size.x, -size.y) }
  View { camera, pixel }
}

// Steps back until all is in sight that's within `extent` of the middle of the bench top, which
// keeps its place in the window.
pub fn View.taking_in(self, extent: Vec2) -> View {
  needed = max(extent.x / -@camera.top_left.x, extent.y / @camera.top_left.y)
  if needed <= 1 { return self }

  // Up to a tenth more leaves room for shelves and gauges. That grows from nothing, since the
  // pointer and the picture round the window's size differently, and mustn't fall across a jump.
  scale = needed * min(needed, 1.1)
  camera = Camera2d { top_left: @camera.top_left * scale, size: @camera.size * scale }
  View { ..self, camera, pixel: @pixel * scale }
}

// `uv` runs from (0, 0) at the window's top left to (1, 1).
pub fn View.place_of(self, uv: Vec2) -> Vec2 { @camera.top_left + uv * @camera.size }
pub fn View.uv_of(self, at: Vec2) -> Vec2 { (at - @camera.top_left) / @camera.size }

// How much of a pixel a shape covers, given the distance to its edge, which is negative inside it.
pub fn View.cover(self, distance: F32) -> F32 { saturate(0.5 - distance / @pixel) }

pub fn View.fill(self, distance: F32, color: Rgb) -> Rgba { layer(color, @cover(distance)) }

pub fn layer(color: Rgb, alpha: F32) -> Rgba { color.opaque() * alpha }

pub fn over(front: Rgba, back: Rgba) -> Rgba { front + back * (1 - front.a) }

// This is 1 at `center`, and fades to 0 at `reach` from it.
pub fn band(x: F32, center: F32, reach: F32) -> F32 { smoothstep(reach, 0, (x - center).abs()) }

pub fn to_segment(at: Vec2, from: Vec2, to: Vec2) -> F32 {
  along = saturate((at - from).dot(to - from) / max((to - from).length_squared(), 1e-6))
  (at - from.mix(to, along)).length()
}

// The distance to a box with round corners, which is centered on (0, 0).
pub fn to_box(at: Vec2, half_size: Vec2, radius: F32) -> F32 {
  outside = at.abs() - half_size + radius
  outside.max(Vec2.zero()).length() + min(max(outside.x, outside.y), 0) - radius
}

// The distance to an arrowhead whose base is centered on (0, 0), and whose tip is at (length, 0).
pub fn to_arrowhead(at: Vec2, length: F32, half_width: F32) -> F32 {
  slant = vec2(at.x - length, at.y.abs()).dot(vec2(half_width, length).normalize_or_zero())
  max(slant, -at.x)
}

test "the view shows the whole bench, in a window of any shape" {
  for (width, height) in [(1600, 700), (400, 800)] {
    view = View(F32(width), F32(height), 60)
    for corner in [vec2(-59.9, 0), vec2(59.9, 90)] {
      uv = view.uv_of(corner)
      expect 0 <= uv.x <= 1 and 0 <= uv.y <= 1 and (view.place_of(uv) - corner).length() < 0.01
    }
  }
}
