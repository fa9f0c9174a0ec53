// The bench, and all that's needed to show it.
import browser
import ./bench { Bench }
import ./current { Arrival }
import ./examples { Example }
import ./look/paint { View }
import ./look/picture
import ./units { step_seconds }

pub type World { pub readonly example: Example, pub readonly bench: Bench, time: F64 = 0.0 }

pub fn World.new(example: Example) -> World { World { example, bench: Bench(example.rig()) } }

pub fn World.step(edit self) {
  var arrivals = List<Arrival>()
  @bench.step(edit arrivals)
  @time += step_seconds
}

// The view of the bench in a canvas of this size.
pub fn World.view(self, width: F32, height: F32) -> View {
  // The clock starts over each hour, before an F32 gets too coarse for it.
  View { ..View(width, height, @example.half_width), time: F32(@time % 3600.0) }
}

pub fn World.draw(self, canvas: HTMLCanvasElement) {
  picture.draw(canvas, @bench.rig, @view(F32(canvas.width), F32(canvas.height)))
}
