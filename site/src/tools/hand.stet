// The tinkerer's hand, which turns presses and drags into changes to the rig.
import shading { vec2 }
import ../change { Change }
import ../drop { Drop }
import ../dye { Dye }
import ../rig { Rig }
import ./tool { Aim, Offer, Tool }

pub type Gesture = idle | pouring

// `aim` is none while the pointer is off the bench.
pub type Hand {
  pub readonly tool: Tool = :pour,
  pub dye: Dye = :pink,
  pub readonly aim: Aim? = none,
  pub readonly gesture: Gesture = :idle,
}

pub fn Hand.new() -> Hand { Hand {} }

pub fn Hand.pick_up(edit self, tool: Tool) { (@tool, @gesture) = (tool, :idle) }

// Drops whatever it was doing, as when the pointer leaves or the rig is replaced.
pub fn Hand.withdraw(edit self) { (@aim, @gesture) = (none, :idle) }

pub fn Hand.is_idle(self) -> Bool { @gesture is :idle }

pub fn Hand.offer(self, rig: Rig) -> Offer? {
  if @is_idle() { @tool.offer(rig, try @aim, @dye) } else { none }
}

pub fn Hand.press(edit self, rig: Rig, aim: Aim) -> List<Change> {
  (@aim, @gesture) = (aim, :idle)
  if @offer(rig) is some(offer) { return [offer.change] }
  if @tool == :pour { @gesture = :pouring }
  []
}

pub fn Hand.move(edit self, aim: Aim) { @aim = aim }

pub fn Hand.release(edit self) { @gesture = :idle }

// What's coming out of the jug, if it's tipped.
pub fn Hand.stream(self) -> Drop? {
  if @gesture is not :pouring { return none }
  Drop { at: (try @aim).at, velocity: vec2(-2, -10), tint: @dye.tint() }
}
