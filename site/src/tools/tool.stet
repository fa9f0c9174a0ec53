// The tinkerer's tools, and what a click with each one would do.
import shading { Vec2, vec2 }
import ../change { Change }
import ../dye { Dye }
import ../hose { Hose }
import ../pump { Pump }
import ../rig { Rig, max_hoses, max_taps, tank_at }
import ../route
import ../tap { Tap }
import ../valve { Valve }

pub table Tool | label: Str | key: Str | hint: Str {
  move         | "Move"     | "m"      | "Drag a tank, hose or tap. Drag a tank's top corner up or down. Click a tap or pump to switch it."
  tank         | "Tank"     | "r"      | "Drag from corner to corner to make a glass tank."
  flask        | "Flask"    | "g"      | "Draw a U of any shape, and it turns to glass."
  hose         | "Hose"     | "h"      | "Draw a hose from one place to another. It can go over a rim, or straight through glass."
  straw        | "Straw"    | "s"      | "Draw a thin hose. It runs slowly, so it suits a fountain."
  pour         | "Pour"     | "p"      | "Hold to pour water of the chosen color."
  tap          | "Tap"      | "t"      | "Click the wall to fit a tap. Click a tap to change its flow and color."
  prime        | "Prime"    | "f"      | "Click a hose to fill it with water, which starts a siphon."
  bubble       | "Bubble"   | "b"      | "Click a hose to put a bubble in it."
  prick        | "Prick"    | "k"      | "Click a hose or a tank to make a hole. Click the hole to patch it."
  pinch        | "Pinch"    | "n"      | "Click a hose to pin it shut. Click the pin to take it off."
  lid          | "Lid"      | "l"      | "Click a tank to trap its air under a lid, or to lift the lid."
  pump         | "Pump"     | "u"      | "Click a hose to fit a pump. Click the pump for the next strength, or to turn it round after 100."
  valve        | "Valve"    | "v"      | "Click a hose to fit a one-way valve. Click the valve to turn it round."
  erase        | "Erase"    | "e"      | "Click a tank, a hose, a tap, a pump or a valve to take it away."
}

pub table Refusal | reason: Str {
  too_small       | "Hold and drag, to draw something bigger."
  too_long        | "There isn't that much hose. Draw a shorter one."
  overlaps        | "Glass can't go through glass. Leave a gap between tanks."
  crowded         | "The wall is full. Erase something first."
  has_pump        | "That hose has a pump already. Click the pump to change it."
  has_valve       | "That hose has a valve already. Click the valve to turn it round."
  spot_taken      | "That spot is taken. A pump or a valve can't share one with the other, an end or a prick."
}

pub fn Tool.sketches(self) -> Bool { self is :tank | :flask | :hose | :straw }

// A place on the bench, and how near to it something has to be to count as pointed at.
pub data Aim { at: Vec2, reach: F32 = 2.5 }

// A change that a click would make, and the spot to mark while it's on offer.
pub data Offer { change: Change, at: Vec2 }

// It fails with a Refusal if the click is on a hose that can't take it.
pub fn Tool.offer(self, rig: Rig, aim: Aim, dye: Dye) -> Offer? {
  claim if succeeds and result is some(offer) { offer.change is not :add_tank(_) }

  match self {
    :move | :tank | :flask | :hose | :straw | :pour => none
    :tap => offer_tap(rig, aim, dye)
    :prime => on_hose(rig, aim, (index, _) => :prime(index, dye))
    :bubble => on_hose(rig, aim, (index, joint) => :bubble(index, joint))
    :prick => offer_patch(rig, aim) else offer_prick(rig, aim)
    :pinch => offer_unpinch(rig, aim) else on_hose(rig, aim, (index, joint) => :pinch(index, joint))
    :lid => offer_lid(rig, aim)
    :pump => offer_pump(rig, aim)
    :valve => offer_valve(rig, aim)
    :erase => offer_removal(rig, aim)
  }
}

// ## What's under the pointer

fn Aim.is_on(self, place: Vec2) -> Bool { (place - @at).length() <= @reach }

pub fn Aim.tap(self, rig: Rig) -> Size? {
  rig.taps.find_last_where(tap => (tap.grip() - @at).length() <= @reach + 2.5)
}

// The nearest hose and its nearest joint, or else that of a pump or a valve that's under the
// pointer. Pinholes don't count.
pub fn Aim.hose(self, rig: Rig) -> (Size, Size)? {
  var found: (Size, Size)? = none, nearest = @reach
  for index, hose in rig.hoses {
    (joint, distance) = route.nearest(hose.path, @at)
    if hose.bore != :pinhole and distance <= nearest {
      (found, nearest) = ((index, joint), distance)
    }
  }

  found else @part(rig).map(part => part.place())
}

// A pump or a valve, and the index of the hose that it's on.
pub type Part = pump(Size, Pump) | valve(Size, Valve)

fn Part.place(self) -> (Size, Size) {
  match self {
    :pump(hose, it) => (hose, it.joint)
    :valve(hose, it) => (hose, it.joint)
  }
}

// The nearest of them that's under the pointer.
pub fn Aim.part(self, rig: Rig) -> Part? {
  var found = List<(Part, Vec2)>()
  for index, hose in rig.hoses {
    if hose.pump is some(it) {
      middle = hose.path[it.joint]
      arrowhead = middle + hose.heading(it.joint, it.toward) * pump.radius
      if @is_within(middle, pump.radius) or @is_within(arrowhead, 2.2) {
        found.push((:pump(index, it), middle))
      }
    }

    if hose.valve is some(it) and @is_within(hose.path[it.joint], valve.radius) {
      found.push((:valve(index, it), hose.path[it.joint]))
    }
  }

  (try found.min_by(((_, middle)) => (middle - @at).length())).0
}

fn Aim.is_within(self, middle: Vec2, radius: F32) -> Bool {
  (middle - @at).length() <= max(radius, @reach)
}

// A tank that's round the pointer comes before one that's only near it.
pub fn Aim.tank(self, rig: Rig) -> Size? {
  if tank_at(rig.tanks, @at) is some(index) { return index }
  tank_at(rig.tanks, @at, margin: @reach)
}

// ## Offers

fn on_hose(rig: Rig, aim: Aim, change: fn(Size, Size) -> Change) -> Offer? {
  (index, joint) = try aim.hose(rig)
  at_joint(rig, index, joint, change(index, joint))
}

fn at_joint(rig: Rig, index: Size, joint: Size, change: Change) -> Offer {
  Offer { change, at: rig.hoses[index].path[joint] }
}

const tap_rates: [F32; 3] = [0.3, 0.7, 1.5]

fn offer_tap(rig: Rig, aim: Aim, dye: Dye) -> Offer? {
  if aim.tap(rig) is some(index) {
    tap = rig.taps[index]
    next_rate = tap_rates.first_where(rate => rate > tap.rate) else tap_rates[0]
    rate = if tap.dye == dye and tap.is_on { next_rate } else { tap.rate }
    return Offer { change: :set_tap(index, Tap { ..tap, dye, rate, is_on: true }), at: tap.grip() }
  }

  if rig.taps.size >= max_taps or aim.at.y < 2 { return none }
  Offer { change: :add_tap(Tap { at: aim.at, dye }), at: aim.at }
}

fn offer_patch(rig: Rig, aim: Aim) -> Offer? {
  for index, hose in rig.hoses {
    if hose.bore == :pinhole and aim.is_on(hose.middle()) {
      return Offer { change: :remove_hose(index), at: hose.middle() }
    }

    if hose.pricks().first_where(joint => aim.is_on(hose.path[joint])) is some(joint) {
      return Offer { change: :patch(index, joint), at: hose.path[joint] }
    }
  }

  none
}

fn offer_prick(rig: Rig, aim: Aim) -> Offer? {
  if aim.hose(rig) is some((index, joint)) {
    keep_clear(rig.hoses[index], joint, rig.hoses[index].fitted_joints(), spot)
    return at_joint(rig, index, joint, :prick(index, joint))
  }

  if rig.hoses.size >= max_hoses { return none }
  hole = Hose.pinhole(rig.tanks[try aim.tank(rig)], aim.at)
  Offer { at: hole.middle(), change: :add_hose(hole) }
}

fn offer_unpinch(rig: Rig, aim: Aim) -> Offer? {
  wider = Aim { ..aim, reach: aim.reach + 2 }
  for index, hose in rig.hoses {
    if hose.pinches.first_where(joint => wider.is_on(hose.path[joint])) is some(joint) {
      return Offer { change: :unpinch(index, joint), at: hose.path[joint] }
    }
  }

  none
}

fn offer_lid(rig: Rig, aim: Aim) -> Offer? {
  index = try aim.tank(rig)
  tank = rig.tanks[index]
  at = vec2(tank.span_at(tank.top()).middle(), tank.top())
  Offer { change: :set_lid(index, not tank.is_sealed()), at }
}

fn offer_pump(rig: Rig, aim: Aim) -> Offer? {
  if aim.part(rig) is some(:pump(index, it)) {
    return at_joint(rig, index, it.joint, :set_pump(index, it.next()))
  }

  (index, joint) = try aim.hose(rig)
  if rig.hoses[index].pump is not none { fail Refusal.has_pump }
  check_spot(rig.hoses[index], joint)
  at_joint(rig, index, joint, :set_pump(index, Pump { joint }))
}

fn offer_valve(rig: Rig, aim: Aim) -> Offer? {
  if aim.part(rig) is some(:valve(index, it)) {
    return at_joint(rig, index, it.joint, :set_valve(index, it.turned()))
  }

  (index, joint) = try aim.hose(rig)
  if rig.hoses[index].valve is not none { fail Refusal.has_valve }
  check_spot(rig.hoses[index], joint)
  at_joint(rig, index, joint, :set_valve(index, Valve { joint }))
}

// A pump or a valve keeps this many cells from the other and from a prick, so that each can be
// seen.
const spot: F32 = 7

// It may be nearer to an end, or the shortest hoses couldn't take one.
const end_spot: F32 = 1.5

fn check_spot(hose: Hose, joint: Size) {
  keep_clear(hose, joint, hose.fitted_joints() + hose.pricks(), spot)
  keep_clear(hose, joint, [0, hose.parcels.size], end_spot)
}

fn keep_clear(hose: Hose, joint: Size, others: [Size], gap: F32) {
  if others.any(other => (hose.path[other] - hose.path[joint]).length() < gap) {
    fail Refusal.spot_taken
  }
}

fn offer_removal(rig: Rig, aim: Aim) -> Offer? {
  if aim.tap(rig) is some(index) {
    return Offer { change: :remove_tap(index), at: rig.taps[index].grip() }
  }

  match aim.part(rig) {
    some(:pump(index, it)) => return at_joint(rig, index, it.joint, :set_pump(index, none))
    some(:valve(index, it)) => return at_joint(rig, index, it.joint, :set_valve(index, none))
    none => {}
  }

  if on_hose(rig, aim, (index, _) => :remove_hose(index)) is some(offer) { return offer }
  Offer { change: :remove_tank(try aim.tank(rig)), at: aim.at }
}
