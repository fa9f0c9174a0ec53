// The GPU, and the loop that steps the world 60 times a second and draws it.
import browser
import gpu
import graphics
import ./session
import ./units { step_seconds }

var screen: HTMLCanvasElement? = none
pub var has_gpu: Bool? = none

pub fn show_on(canvas: HTMLCanvasElement) { @screen = canvas }

// A browser may take its GPU away, as after a long sleep. The world keeps nothing there, so it
// carries on where it was once there's one again.
task find_gpu {
  loop {
    @has_gpu = await gpu.start()
    if @has_gpu == true {
      await gpu.lost()
      @has_gpu = none
    }

    await sleep(2s)
  }
}

// The water is kept this often as it runs, in milliseconds.
const keeping_interval = 1000.0

task play {
  run while @has_gpu == true and @screen is some(canvas)

  var last_frame = await Window.next_frame(), unspent = step_seconds / 4.0
  var kept_at = last_frame
  loop {
    now = await Window.next_frame()

    // Steps are all the same length. A hidden window gets no frames, so the gap is limited.
    unspent += min((now - last_frame) / 1000.0, 0.1) * session.pace.speed
    last_frame = now
    while unspent >= step_seconds {
      session.advance()
      unspent -= step_seconds
    }

    session.hold()
    if now - kept_at >= keeping_interval {
      session.keep_flow()
      kept_at = now
    }

    graphics.resize_to_display(canvas)
    session.world.draw(canvas, session.hand)
  }
}
