// The page's state, and the loop that steps the world 60 times a second and draws it.
import browser
import gpu
import graphics
import shading { vec2 }
import widgets/toasts
import ./dye { Dye }
import ./examples { Example }
import ./history
import ./keeping
import ./tools/hand { Hand }
import ./tools/tool { Aim, Tool }
import ./units { Pace, step_seconds }
import ./world { World }

var world = World(:fish_tank)
var hand = Hand()
pub var pace = Pace.steady
var screen: HTMLCanvasElement? = none
pub var has_gpu: Bool? = none

pub live example = @world.example
pub live books = @world.bench.books()
pub live tool = @hand.tool
pub live dye = @hand.dye

pub fn show_on(canvas: HTMLCanvasElement) { @screen = canvas }

pub fn open(chosen: Example) {
  @hand.withdraw()
  history.open(edit @world, chosen)
  keep_change()
}

pub fn undo() {
  @hand.withdraw()
  if history.undo(edit @world) { keep_change() }
}

pub fn redo() {
  @hand.withdraw()
  if history.redo(edit @world) { keep_change() }
}

pub fn toggle(chosen: Pace) {
  @pace = if @pace == chosen { :steady } else { chosen }
  keep_change()
}

pub fn pick_up(chosen: Tool) { @hand.pick_up(chosen) }
pub fn choose(chosen: Dye) { @hand.dye = chosen }

// ## The pointer

// The id of the pointer that pressed last. Until its gesture ends, other fingers are ignored.
var holder = 0

fn is_stray(event: PointerEvent) -> Bool { not @hand.is_idle() and event.id != @holder }

pub fn press(event: PointerEvent) {
  if event.button != 0 or is_stray(event) { return }
  @holder = event.id
  history.begin_gesture()
  changes = @hand.press(@world.bench.rig, aim_of(event))
  history.apply(edit @world, changes)
}

pub fn move(event: PointerEvent) {
  if is_stray(event) { return }
  changes = @hand.move(@world.bench.rig, aim_of(event))
  history.apply(edit @world, changes)
}

pub fn release(event: PointerEvent) {
  if is_stray(event) { return }
  changes = @hand.release(@world.bench.rig) catch refusal {
    toasts.show(refusal.reason)
    return
  }

  history.apply(edit @world, changes)
  end_gesture()
}

pub fn leave(event: PointerEvent) {
  if is_stray(event) { return }
  @hand.withdraw()
  end_gesture()
}

fn end_gesture() {
  if history.end_gesture() { keep_change() } else { keep_flow() }
}

// A finger is less exact than a mouse, so it reaches farther.
fn aim_of(event: PointerEvent) -> Aim {
  (width, height) = (F32(max(event.width, 1.0)), F32(max(event.height, 1.0)))
  view = @world.view(@hand, width, height)
  uv = vec2(F32(event.x) / width, F32(event.y) / height).map(shading.saturate)
  Aim { at: view.place_of(uv), reach: max(view.pixel * (if event.touch { 20 } else { 12 }), 2) }
}

// ## Keeping

task bring_back { keeping.bring_back(edit @world, edit @pace) }

fn keep_change() { keeping.keep_change(@world, @pace) }
fn keep_flow() { keeping.keep_flow(@world, @pace) }

// ## Running

// The water is kept this often as it runs, in milliseconds.
const keeping_interval = 1000.0

// A browser may take its GPU away, as after a long sleep. The world keeps nothing there, so it
// carries on where it was once there's one again.
task find_gpu {
  loop {
    @has_gpu = await gpu.start()
    if @has_gpu == true {
      await gpu.lost()
      @has_gpu = none
    }

    await sleep(2s)
  }
}

task play {
  run while @has_gpu == true and @screen is some(canvas)

  var last_frame = await Window.next_frame(), unspent = step_seconds / 4.0
  var kept_at = last_frame
  loop {
    now = await Window.next_frame()

    // Steps are all the same length. A hidden tab gets no frames, so the gap is limited.
    unspent += min((now - last_frame) / 1000.0, 0.1) * @pace.speed
    last_frame = now
    while unspent >= step_seconds {
      history.advance(edit @world, @hand)
      unspent -= step_seconds
    }

    changes = @hand.hold(@world.bench.rig)
    history.apply(edit @world, changes)
    if now - kept_at >= keeping_interval {
      keep_flow()
      kept_at = now
    }

    graphics.resize_to_display(canvas)
    @world.draw(canvas, @hand)
  }
}
