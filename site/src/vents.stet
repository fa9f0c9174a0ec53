// Air that finds its own way out of a still stretch: which air can, and how it goes.
import ./arrival { Arrival }
import ./flow { Mouth, Parcel }
import ./hose { Side }
import ./laws/backflow { may_vent, nothing_gets_back }
import ./laws/locks { can_bubble_out, can_reach_end, can_reach_start, is_fed }
import ./laws/losses { keeps_to_itself, loses_only_to_hoses }
import ./laws/siphons { may_siphon }
import ./laws/terms { is_shut, water_at }
import ./openings { deliver, draw }
import ./rig { Place, Rig }
import ./units { Height }

// ## Which air can get out

// Any air in the first `start` parcels leaves by the start, and any in the last `end` by the end.
data Vents { start: Size = 0, end: Size = 0 }

// Parcel i lies between heights[i] and heights[i + 1]. `valve` is how many parcels there are before
// one, if the stretch has one.
fn vents_of(
  parcels: [Parcel],
  heights: [Height],
  start: Mouth,
  end: Mouth,
  valve: Size? = none,
) -> Vents {
  require heights.size == parcels.size + 1 and (valve else 0) <= parcels.size

  // Air is sent just one way, and never downhill or through a valve, so what's caught stays.
  claim result.start + result.end <= parcels.size
  claim every slot in 0..result.start { can_reach_start(parcels, heights, start, end, valve, slot) }
  claim every slot in parcels.size - result.end..parcels.size {
    can_reach_end(parcels, heights, start, end, valve, slot)
  }

  // No air stays that could get out.
  claim every slot in result.start..parcels.size - result.end {
    not can_reach_start(parcels, heights, start, end, valve, slot)
      and not can_reach_end(parcels, heights, start, end, valve, slot)
  }

  size = parcels.size
  var first = 0, last = 0
  while first < size and heights[first + 1] <= heights[first] { first += 1 }
  while last < size and heights[size - last - 1] <= heights[size - last] { last += 1 }

  // Air that went through a valve would send water through it the other way.
  if valve is some(joint) { (first, last) = (min(first, joint), min(last, size - joint)) }

  // Nothing bubbles out of an opening that's in the air. Nor is the air between it and the nearest
  // water a bubble, so a lid can still hold water up over that.
  if not end.is_under_water() {
    nearest = parcels.find_last_where(parcel => parcel.is_water()) else return Vents {}
    (first, last) = (min(first, nearest), 0)
  }

  if not start.is_under_water() {
    nearest = parcels.find_where(parcel => parcel.is_water()) else return Vents {}
    (first, last) = (0, min(last, size - 1 - nearest))
  }

  if first + last <= size { return Vents { start: first, end: last } }

  // Air that could go either way takes the shorter.
  parting = (size / 2).clamp(size - last, first)
  Vents { start: parting, end: size - parting }
}

fn vents_in(rig: Rig, place: Place) -> Vents {
  spec parcels = rig.hoses[place.hose].parcels_in(rig.hoses[place.hose].stretches[place.stretch])
  claim result.start + result.end <= parcels.size
  claim every slot, parcel in parcels {
    (to_start, to_end) =
      (can_bubble_out(rig, place, :start, slot), can_bubble_out(rig, place, :end, slot))
    if slot < result.start {
      to_start
    } else if slot >= parcels.size - result.end {
      to_end
    } else {
      parcel.is_water() or not (to_start or to_end)
    }
  }

  hose = rig.hoses[place.hose]
  stretch = hose.stretches[place.stretch]
  if hose.parcels_in(stretch).all(parcel => parcel.is_water()) { return Vents {} }
  (start, end) = (hose.mouth(stretch.start, rig.tanks), hose.mouth(stretch.end, rig.tanks))
  valve: Size? = if hose.valve_in(stretch) is some(it) {
    it.joint - stretch.start.joint
  } else {
    none
  }

  vents_of(hose.parcels_in(stretch), hose.heights_in(stretch), start, end, valve: valve)
}

// ## Letting it out

// Air that can get out comes one parcel nearer to its opening, or leaves if it's there already.
pub fn vent(edit rig: Rig, place: Place, edit arrivals: List<Arrival>) {
  proved require not is_shut(rig, place)
  claim rig.conserves(old rig) and keeps_to_itself(rig, old rig, place)
  claim nothing_gets_back(rig, old rig, place)
  claim loses_only_to_hoses(rig, old rig)

  // It moves the air that `vents_in` picks, and no other parcel.
  spec was = (old rig).hoses[place.hose]
  spec span = was.stretches[place.stretch]
  spec picked = vents_in(old rig, place)
  claim if is_fed(rig, place, :start) {
    rig.hoses[place.hose].has_lifted(was, span, :start, picked.start)
  }

  claim if is_fed(rig, place, :end) {
    rig.hoses[place.hose].has_lifted(was, span, :end, picked.end)
  }

  claim every slot, parcel in was.parcels {
    identical(rig.hoses[place.hose].parcels[slot], parcel)
      or span.start.joint <= slot < span.start.joint + picked.start
      or span.end.joint - picked.end <= slot < span.end.joint
  }

  vents = vents_in(rig, place)
  if vents.start > 0 { vent_by(edit rig, place, :start, vents.start, edit arrivals) }
  if vents.end > 0 { vent_by(edit rig, place, :end, vents.end, edit arrivals) }
}

// Does that for the `count` parcels that are nearest to one side.
fn vent_by(edit rig: Rig, place: Place, side: Side, count: Size, edit arrivals: List<Arrival>) {
  proved require count > 0 and not is_shut(rig, place)
  proved require may_vent(
    rig.hoses[place.hose],
    rig.hoses[place.hose].stretches[place.stretch],
    side,
    count,
  )
  claim rig.conserves(old rig) and keeps_to_itself(rig, old rig, place)
  claim nothing_gets_back(rig, old rig, place)
  claim loses_only_to_hoses(rig, old rig)
  claim every index, tank in rig.tanks { tank.water <= (old rig).tanks[index].water }

  spec was = (old rig).hoses[place.hose]
  spec span = was.stretches[place.stretch]
  claim rig.hoses[place.hose].keeps_all_but(was, span, side, count)
  claim if is_fed(old rig, place, side) or is_fed(rig, place, side) {
    rig.hoses[place.hose].has_lifted(was, span, side, count)
  }

  stretch = rig.hoses[place.hose].stretches[place.stretch]
  let_out(edit rig, place, side, edit arrivals)
  rig.hoses[place.hose].lift_air(stretch, side, count)
}

// In cells a second. It's only for show, and sends the bubble clear of the hose before it rises.
const bubble_speed: F32 = 20

// Air that's right at an opening bubbles up through the tank there, and its water takes the place.
fn let_out(edit rig: Rig, place: Place, side: Side, edit arrivals: List<Arrival>) {
  claim rig.conserves(old rig) and keeps_to_itself(rig, old rig, place)
  claim nothing_gets_back(rig, old rig, place)
  claim loses_only_to_hoses(rig, old rig)
  claim every index in 0..rig.tanks.size {
    if rig.tanks[index].water < (old rig).tanks[index].water {
      may_siphon(old rig, place, side, index)
    }
  }

  claim every index, tank in rig.tanks { tank.water <= (old rig).tanks[index].water }

  spec was = (old rig).hoses[place.hose]
  spec span = was.stretches[place.stretch]
  claim rig.hoses[place.hose].keeps_all_but(was, span, side, 1)
  claim if not was.is_pinched(span) and (is_fed(old rig, place, side) or is_fed(rig, place, side)) {
    rig.hoses[place.hose].parcels[span.slot(side, 0)].is_water()
  }

  // The bubble joins the air under that tank's lid, or else the room's.
  claim if water_at(old rig, place, side) is some(index) {
    (tank, had) = (rig.tanks[index], (old rig).tanks[index])
    gained = if had.is_sealed() {
      tank.sealed_air() - had.sealed_air()
    } else {
      rig.room.air - (old rig).room.air
    }

    gained == had.water - tank.water
  }

  stretch = rig.hoses[place.hose].stretches[place.stretch]
  slot = stretch.slot(side, 0)
  if rig.hoses[place.hose].is_pinched(stretch) { return }
  if rig.hoses[place.hose].parcels[slot].is_water() { return }
  incoming = draw(edit rig, place, side) else return
  bubble = replace(edit rig.hoses[place.hose].parcels[slot], incoming)
  deliver(edit rig, place, side, bubble, bubble_speed, edit arrivals)
}
