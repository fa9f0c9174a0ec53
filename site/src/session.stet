// The page's state, and all that can be done to it. history.stet says what's a step of Undo, and
// keeping.stet says which window's rig the browser keeps.
import widgets/toasts
import ./change { Change }
import ./dye { Dye }
import ./examples { Example }
import ./history
import ./keeping
import ./tools/hand { Hand }
import ./tools/tool { Aim, Tool }
import ./units { Pace }
import ./world { World }

pub var world = World(:fish_tank)
pub var hand = Hand()
pub var pace = Pace.steady

pub live example = @world.example
pub live books = @world.bench.books()
pub live tool = @hand.tool
pub live dye = @hand.dye

task bring_back { keeping.bring_back(edit @world, edit @pace) }

fn keep_change() { keeping.keep_change(@world, @pace) }
pub fn keep_flow() { keeping.keep_flow(@world, @pace) }

// Lets a sixtieth of a second pass.
pub fn advance() { history.advance(edit @world, @hand) }

// ## Buttons and keys

pub fn open(chosen: Example) {
  @hand.withdraw()
  history.open(edit @world, chosen)
  keep_change()
}

pub fn undo() {
  @hand.withdraw()
  if history.undo(edit @world) { keep_change() }
}

pub fn redo() {
  @hand.withdraw()
  if history.redo(edit @world) { keep_change() }
}

pub fn toggle(chosen: Pace) {
  @pace = if @pace == chosen { :steady } else { chosen }
  keep_change()
}

pub fn pick_up(chosen: Tool) { @hand.pick_up(chosen) }
pub fn choose(chosen: Dye) { @hand.dye = chosen }

// ## Gestures on the bench

pub fn press(aim: Aim) {
  history.begin_gesture()
  make(@hand.press(@world.bench.rig, aim))
}

pub fn move(aim: Aim) { make(@hand.move(@world.bench.rig, aim)) }
pub fn hold() { make(@hand.hold(@world.bench.rig)) }

pub fn release() {
  changes = @hand.release(@world.bench.rig) catch refusal {
    toasts.show(refusal.reason)
    return
  }

  make(changes)
  end_gesture()
}

pub fn leave() {
  @hand.withdraw()
  end_gesture()
}

fn make(changes: [Change]) { history.apply(edit @world, changes) }

// An idle click isn't a change, so it doesn't take the browser's rig from another window.
fn end_gesture() {
  has_changed_rig = history.end_gesture()
  if has_changed_rig { keep_change() } else { keep_flow() }
}
