// A tap on the wall, which pours colored water for as long as it's on.
import shading { Vec2, fract, vec2 }
import ./drop { Drop }
import ./dye { Dye }

// `at` is the tip of its spout, and `rate` is in units a step.
pub data Tap { at: Vec2, dye: Dye, rate: F32 = 0.7, is_on: Bool = true, progress: F32 = 0 }

// How many drops it lets go in this step.
pub fn Tap.run(edit self) -> Size {
  if not @is_on { return 0 }
  due = @progress + @rate
  @progress = fract(due)
  due.to_int_clamped(0, 16)
}

pub fn Tap.drop(self) -> Drop { Drop { at: @at, velocity: vec2(0, -18), tint: @dye.tint() } }

// The middle of its body, which is where to take hold of it.
pub fn Tap.grip(self) -> Vec2 { @at + vec2(-2, 3.5) }

// Those of a box round its plate, its handle and its spout.
pub fn Tap.top_corners(self) -> [Vec2; 2] { [@at + vec2(-8.5, 7.45), @at + vec2(1.35, 7.45)] }
