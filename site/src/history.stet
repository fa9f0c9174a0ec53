// Undo and Redo. A press is one step of Undo if it changes anything, however much it changes and
// however long it's held.
import browser
import extra/undo { History }
import ./change { Change }
import ./examples { Example }
import ./tools/hand { Hand }
import ./world { World }

var steps = History<World>.new(max_steps: 50)

pub live can_undo = @steps.can_undo()
pub live can_redo = @steps.can_redo()

// These go back to the moment before a change, so they put the water back too. They return whether
// there was a step to take.
pub fn undo(edit world: World) -> Bool { @steps.undo(edit world) }
pub fn redo(edit world: World) -> Bool { @steps.redo(edit world) }

// A gesture is a press on the bench, and a command is a key or a click that may open an example.
// They're told apart since a key can be pressed in the middle of a drag.
type Press = gesture | command

// The presses that have had their step since they began.
var recorded = Set<Press>()

fn begin(press: Press) { _ = @recorded.swap_remove(press) }

fn record(press: Press, take before: World) {
  if @recorded.add(press) { @steps.record(before) }
}

// ## Gestures

pub fn begin_gesture() { begin(:gesture) }

// Returns whether the gesture changed anything.
pub fn end_gesture() -> Bool { @recorded.swap_remove(:gesture) }

// A gesture has no step until it changes something, so an idle click spares Redo. After that
// there's no need to copy the world, here or below.
pub fn apply(edit world: World, changes: [Change]) {
  if changes.is_empty() { return }
  if @recorded.has(:gesture) { return world.apply(changes) }
  before = copy world
  world.apply(changes)
  if world.bench.rig != before.bench.rig { record(:gesture, before) }
}

// Lets a sixtieth of a second pass. Of all that moves in it, only what the jug pours is a change.
pub fn advance(edit world: World, hand: Hand) {
  if world.is_pouring(hand) and not @recorded.has(:gesture) { record(:gesture, world) }
  world.step(hand)
}

// ## Commands

// Whether the page is acting on a repeat of a held key, which carries on the same press.
var is_repeating = false

// It listens ahead of the page's own handlers, since the row of examples acts on its keys itself.
pub fn watch_commands() {
  document.on_keydown(event => go_down(event.repeat), capture: true)
  document.on_pointerdown(_ => go_down(false), capture: true)
  document.on_keyup(_ => @is_repeating = false, capture: true)
}

fn go_down(is_repeat: Bool) {
  @is_repeating = is_repeat
  if not is_repeat { begin(:command) }
}

pub fn open(edit world: World, example: Example) {
  // A screen reader can click with no key or pointer going down.
  if not @is_repeating { begin(:command) }
  record(:command, replace(edit world, World(example)))
}
