// Rules 5 and 6: which air can get out of a hose by itself, and so which air can lock one.
import ../flow { Mouth, Parcel }
import ../hose { Side }
import ../rig { Place, Rig }
import ../units { Height }
import ./terms { valve_at, water_at }

// Whether air in this parcel of a stretch can bubble out of its start. That has to be under water,
// the way there can't go downhill or through a valve, and the air has to be shut in by water on its
// other side too. `valve` is how many parcels there are before one.
pub spec fn can_reach_start(
  parcels: [Parcel],
  heights: [Height],
  start: Mouth,
  end: Mouth,
  valve: Int?,
  slot: Int,
) -> Bool {
  start.depth > 0
    and (valve is not some(joint) or slot < joint)
    and (every k in 0..=slot { heights[k] >= heights[k + 1] })
    and (end.depth > 0 or parcels[slot + 1..].any(parcel => parcel.is_water()))
}

pub spec fn can_reach_end(
  parcels: [Parcel],
  heights: [Height],
  start: Mouth,
  end: Mouth,
  valve: Int?,
  slot: Int,
) -> Bool {
  end.depth > 0
    and (valve is not some(joint) or slot >= joint)
    and (every k in slot..parcels.size { heights[k] <= heights[k + 1] })
    and (start.depth > 0 or parcels[..slot].any(parcel => parcel.is_water()))
}

// The same, of a stretch in a rig. All that matters about an opening is whether it's under water.
pub spec fn can_bubble_out(rig: Rig, place: Place, side: Side, slot: Int) -> Bool {
  hose = rig.hoses[place.hose]
  stretch = hose.stretches[place.stretch]
  (parcels, heights) = (hose.parcels_in(stretch), hose.heights_in(stretch))
  start = Mouth { depth: if water_at(rig, place, :start) is none { 0 } else { 1 } }
  end = Mouth { depth: if water_at(rig, place, :end) is none { 0 } else { 1 } }
  valve: Int? = if valve_at(rig, place) is some(it) { it.joint - stretch.start.joint } else { none }
  match side {
    :start => can_reach_start(parcels, heights, start, end, valve, slot)
    :end => can_reach_end(parcels, heights, start, end, valve, slot)
  }
}

// Whether there's water over this side's opening, to take the place of air that leaves by it.
pub spec fn is_fed(rig: Rig, place: Place, side: Side) -> Bool {
  water_at(rig, place, side) is some(index) and rig.tanks[index].water > 0
}
