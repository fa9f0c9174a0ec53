// The page's state, and the loop that steps the world 60 times a second and draws it.
import browser
import gpu
import graphics
import ./examples { Example }
import ./units { step_seconds }
import ./world { World }

var world = World(:fish_tank)
var screen: HTMLCanvasElement? = none
pub var has_gpu: Bool? = none

pub live example = @world.example

pub fn show_on(canvas: HTMLCanvasElement) { @screen = canvas }

pub fn open(chosen: Example) { @world = World(chosen) }

// A browser may take its GPU away, as after a long sleep. The world keeps nothing there, so it
// carries on where it was once there's one again.
task find_gpu {
  loop {
    @has_gpu = await gpu.start()
    if @has_gpu == true {
      await gpu.lost()
      @has_gpu = none
    }

    await sleep(2s)
  }
}

task play {
  run while @has_gpu == true and @screen is some(canvas)

  var last_frame = await Window.next_frame(), unspent = step_seconds / 4.0
  loop {
    now = await Window.next_frame()

    // Steps are all the same length. A hidden tab gets no frames, so the gap is limited.
    unspent = min(unspent + (now - last_frame) / 1000.0, 6.25 * step_seconds)
    last_frame = now
    while unspent >= step_seconds {
      @world.step()
      unspent -= step_seconds
    }

    graphics.resize_to_display(canvas)
    @world.draw(canvas)
  }
}
