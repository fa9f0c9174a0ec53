// The page's state, and the loop that steps the world 60 times a second and draws it.
import browser
import gpu
import graphics
import shading { vec2 }
import extra/undo { History }
import widgets/toasts
import ./change { Change }
import ./dye { Dye }
import ./examples { Example }
import ./tools/hand { Hand }
import ./tools/tool { Aim, Tool }
import ./units { step_seconds }
import ./world { World }

pub table Pace | speed: F64 {
  paused       | 0.0
  steady       | 1.0
  fast         | 4.0
}

var world = World(:fish_tank)
var hand = Hand()
var history = History<World>.new(max_steps: 50)
pub var pace = Pace.steady
var screen: HTMLCanvasElement? = none
pub var has_gpu: Bool? = none

pub live example = @world.example
pub live books = @world.bench.books()
pub live can_undo = @history.can_undo()
pub live can_redo = @history.can_redo()
pub live tool = @hand.tool
pub live dye = @hand.dye

pub fn show_on(canvas: HTMLCanvasElement) { @screen = canvas }

pub fn open(chosen: Example) {
  @hand.withdraw()
  @history.record(replace(edit @world, World(chosen)))
}

// Undo goes back to the moment before a change, so it puts the water back too.
pub fn undo() {
  @hand.withdraw()
  @history.undo(edit @world)
}

pub fn redo() {
  @hand.withdraw()
  @history.redo(edit @world)
}

pub fn toggle(chosen: Pace) {
  @pace = if @pace == chosen { :steady } else { chosen }
}

pub fn pick_up(chosen: Tool) { @hand.pick_up(chosen) }
pub fn choose(chosen: Dye) { @hand.dye = chosen }

// ## The pointer

// The id of the pointer that pressed last. Until its gesture ends, other fingers are ignored.
var holder = 0

fn is_stray(event: PointerEvent) -> Bool { not @hand.is_idle() and event.id != @holder }

pub fn press(event: PointerEvent) {
  if event.button != 0 or is_stray(event) { return }
  (@holder, @is_recorded) = (event.id, false)
  make(@hand.press(@world.bench.rig, aim_of(event)))
}

pub fn move(event: PointerEvent) {
  if is_stray(event) { return }
  make(@hand.move(@world.bench.rig, aim_of(event)))
}

pub fn release(event: PointerEvent) {
  if is_stray(event) { return }
  changes = @hand.release(@world.bench.rig) catch refusal {
    toasts.show(refusal.reason)
    return
  }

  make(changes)
}

pub fn leave(event: PointerEvent) {
  if not is_stray(event) { @hand.withdraw() }
}

// A gesture becomes a step of Undo when it first changes something, so an idle click spares Redo.
var is_recorded = false

fn record(take before: World) {
  @history.record(before)
  @is_recorded = true
}

fn make(changes: [Change]) {
  if changes.is_empty() { return }
  if @is_recorded { return @world.apply(changes) }
  before = copy @world
  @world.apply(changes)
  if @world.bench.rig != before.bench.rig { record(before) }
}

// A finger is less exact than a mouse, so it reaches farther.
fn aim_of(event: PointerEvent) -> Aim {
  (width, height) = (F32(max(event.width, 1.0)), F32(max(event.height, 1.0)))
  view = @world.view(width, height)
  uv = vec2(F32(event.x) / width, F32(event.y) / height).map(shading.saturate)
  Aim { at: view.place_of(uv), reach: max(view.pixel * (if event.touch { 20 } else { 12 }), 2) }
}

// ## Running

// A browser may take its GPU away, as after a long sleep. The world keeps nothing there, so it
// carries on where it was once there's one again.
task find_gpu {
  loop {
    @has_gpu = await gpu.start()
    if @has_gpu == true {
      await gpu.lost()
      @has_gpu = none
    }

    await sleep(2s)
  }
}

task play {
  run while @has_gpu == true and @screen is some(canvas)

  var last_frame = await Window.next_frame(), unspent = step_seconds / 4.0
  loop {
    now = await Window.next_frame()

    // Steps are all the same length. A hidden tab gets no frames, so the gap is limited.
    unspent += min((now - last_frame) / 1000.0, 0.1) * @pace.speed
    last_frame = now
    while unspent >= step_seconds {
      if not @is_recorded and @world.is_pouring(@hand) { record(@world) }
      @world.step(@hand)
      unspent -= step_seconds
    }

    graphics.resize_to_display(canvas)
    @world.draw(canvas, @hand)
  }
}
