// The page's state, and the loop that steps the world 60 times a second and draws it.
import browser
import gpu
import graphics
import shading { vec2 }
import widgets/toasts
import ./dye { Dye }
import ./examples { Example }
import ./tools/hand { Hand }
import ./tools/tool { Aim, Tool }
import ./units { step_seconds }
import ./world { World }

var world = World(:fish_tank)
var hand = Hand()
var screen: HTMLCanvasElement? = none
pub var has_gpu: Bool? = none

pub live example = @world.example
pub live tool = @hand.tool
pub live dye = @hand.dye

pub fn show_on(canvas: HTMLCanvasElement) { @screen = canvas }

pub fn open(chosen: Example) {
  @hand.withdraw()
  @world = World(chosen)
}

pub fn pick_up(chosen: Tool) { @hand.pick_up(chosen) }
pub fn choose(chosen: Dye) { @hand.dye = chosen }

// ## The pointer

pub fn press(event: PointerEvent) {
  if event.button != 0 { return }
  @world.apply(@hand.press(@world.bench.rig, aim_of(event)))
}

pub fn move(event: PointerEvent) { @world.apply(@hand.move(@world.bench.rig, aim_of(event))) }

pub fn release() {
  changes = @hand.release(@world.bench.rig) catch refusal {
    toasts.show(refusal.reason)
    return
  }

  @world.apply(changes)
}

pub fn leave() { @hand.withdraw() }

// A finger is less exact than a mouse, so it reaches farther.
fn aim_of(event: PointerEvent) -> Aim {
  (width, height) = (F32(max(event.width, 1.0)), F32(max(event.height, 1.0)))
  view = @world.view(width, height)
  uv = vec2(F32(event.x) / width, F32(event.y) / height).map(shading.saturate)
  Aim { at: view.place_of(uv), reach: max(view.pixel * (if event.touch { 20 } else { 12 }), 2) }
}

// ## Running

// A browser may take its GPU away, as after a long sleep. The world keeps nothing there, so it
// carries on where it was once there's one again.
task find_gpu {
  loop {
    @has_gpu = await gpu.start()
    if @has_gpu == true {
      await gpu.lost()
      @has_gpu = none
    }

    await sleep(2s)
  }
}

task play {
  run while @has_gpu == true and @screen is some(canvas)

  var last_frame = await Window.next_frame(), unspent = step_seconds / 4.0
  loop {
    now = await Window.next_frame()

    // Steps are all the same length. A hidden tab gets no frames, so the gap is limited.
    unspent = min(unspent + (now - last_frame) / 1000.0, 6.25 * step_seconds)
    last_frame = now
    while unspent >= step_seconds {
      @world.step(@hand)
      unspent -= step_seconds
    }

    graphics.resize_to_display(canvas)
    @world.draw(canvas, @hand)
  }
}
