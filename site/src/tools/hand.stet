// The tinkerer's hand, which turns presses and drags into changes to the rig.
import shading { Vec2, vec2 }
import ../change { Change, have_room }
import ../drop { Drop }
import ../dye { Dye }
import ../rig { Rig }
import ./carry { Carry }
import ./rim { Rim, is_allowed }
import ./sketch
import ./tool { Aim, Offer, Refusal, Tool }

pub type Gesture =
  | idle
  | pouring
  | sketching(List<Vec2>)
  | carrying(Carry)
  | resizing(Rim)
  | refused(Refusal)

// `aim` is none while the pointer is off the bench. While it's down, `held_extent` is the rig's
// extent as it was at the press, so that the view can hold still.
pub type Hand {
  pub readonly tool: Tool = :move,
  pub dye: Dye = :pink,
  pub readonly aim: Aim? = none,
  pub readonly gesture: Gesture = :idle,
  pub readonly held_extent: Vec2? = none,
}

pub fn Hand.new() -> Hand { Hand {} }

pub fn Hand.pick_up(edit self, tool: Tool) { (@tool, @gesture) = (tool, :idle) }

// Drops whatever it was doing, as when the pointer leaves or the rig is replaced.
pub fn Hand.withdraw(edit self) { (@aim, @gesture, @held_extent) = (none, :idle, none) }

pub fn Hand.is_idle(self) -> Bool { @gesture is :idle }

pub fn Hand.offer(self, rig: Rig) -> Offer? {
  if not @is_idle() { return none }
  @tool.offer(rig, try @aim, @dye) catch _ { none }
}

// The rim that it holds, or that a press would pick up.
pub fn Hand.rim(self, rig: Rig) -> Rim? {
  if @gesture is :resizing(rim) { return rim }
  if @is_idle() and @tool == :move { Rim.pick_up(rig, try @aim) } else { none }
}

pub fn Hand.press(edit self, rig: Rig, aim: Aim) -> List<Change> {
  claim have_room(result, rig)

  (@aim, @gesture) = (aim, :idle)
  @held_extent = @held_extent else rig.extent()
  offered = @tool.offer(rig, aim, @dye) catch refusal {
    @gesture = :refused(refusal)
    return []
  }

  if offered is some(offer) { return [offer.change] }
  if @tool == :pour { @gesture = :pouring }
  if @rim(rig) is some(rim) {
    @gesture = :resizing(rim)
  } else if @tool == :move and Carry.pick_up(rig, aim) is some(carry) {
    @gesture = :carrying(carry)
  }

  if @tool.sketches() { @gesture = :sketching([aim.at]) }
  []
}

pub fn Hand.move(edit self, rig: Rig, aim: Aim) -> List<Change> {
  claim have_room(result, rig)
  claim if old @gesture is :resizing(_) {
    result.size <= 1 and result.all(change => is_allowed(change, rig))
  }

  @aim = aim
  if edit @gesture is :carrying(carry) { return carry.move_to(aim.at, rig) }
  if edit @gesture is :sketching(stroke) and (aim.at - stroke[stroke.size - 1]).length() > 0.5 {
    stroke.push(aim.at)
  }

  @hold(rig)
}

// A rim goes on following a pointer that's still, since the water that stopped its lid may run out.
pub fn Hand.hold(self, rig: Rig) -> List<Change> {
  claim result.size <= 1 and result.all(change => is_allowed(change, rig))

  if @gesture is :resizing(rim) and @aim is some(aim) { rim.move_to(aim.at, rig) } else { [] }
}

// It fails with a Refusal if what was drawn or clicked for can't be made.
pub fn Hand.release(edit self, rig: Rig) -> List<Change> {
  claim if succeeds { have_room(result, rig) }

  @held_extent = none
  gesture = replace(edit @gesture, :idle)
  if gesture is :carrying(carry) { return carry.put_down(rig) }
  if gesture is :refused(refusal) { fail refusal }
  :sketching(stroke) = gesture else return []
  change = sketch.design(@tool, stroke)
  sketch.check_room(change, rig)
  [change]
}

// The rig as it would be with what's being drawn.
pub fn Hand.preview(self, rig: Rig) -> Rig? {
  :sketching(stroke) = @gesture else return none
  change = sketch.design(@tool, stroke) catch _ { return none }
  sketch.check_room(change, rig) catch _ { return none }
  var sketched = rig
  change.apply(edit sketched)
  sketched
}

// What's coming out of the jug, if it's tipped.
pub fn Hand.stream(self) -> Drop? {
  if @gesture is not :pouring { return none }
  Drop { at: (try @aim).at, velocity: vec2(-2, -10), tint: @dye.tint() }
}
