// Which air can find its own way out of a stretch. Parcel i lies between heights[i] and
// heights[i + 1].
import ./flow { Mouth, Parcel }
import ./laws { can_reach_end, can_reach_start }
import ./units { Height }

// Any air in the first `start` parcels leaves by the start, and any in the last `end` by the end.
pub data Vents { start: Size = 0, end: Size = 0 }

// `valve` is how many parcels there are before one, if the stretch has one.
pub fn vents_of(
  parcels: [Parcel],
  heights: [Height],
  start: Mouth,
  end: Mouth,
  valve: Size? = none,
) -> Vents {
  require heights.size == parcels.size + 1 and (valve else 0) <= parcels.size

  // Air is sent just one way, and never downhill or through a valve, so what's caught stays.
  claim result.start + result.end <= parcels.size
  claim every slot in 0..result.start { can_reach_start(parcels, heights, start, end, valve, slot) }
  claim every slot in parcels.size - result.end..parcels.size {
    can_reach_end(parcels, heights, start, end, valve, slot)
  }

  // No air stays that could get out.
  claim every slot in result.start..parcels.size - result.end {
    not can_reach_start(parcels, heights, start, end, valve, slot)
      and not can_reach_end(parcels, heights, start, end, valve, slot)
  }

  size = parcels.size
  var first = 0, last = 0
  while first < size and heights[first + 1] <= heights[first] { first += 1 }
  while last < size and heights[size - last - 1] <= heights[size - last] { last += 1 }

  // Air that went through a valve would send water through it the other way.
  if valve is some(joint) { (first, last) = (min(first, joint), min(last, size - joint)) }

  // Nothing bubbles out of an opening that's in the air. Nor is the air between it and the nearest
  // water a bubble, so a lid can still hold water up over that.
  if not end.is_under_water() {
    nearest = parcels.find_last_where(parcel => parcel.is_water()) else return Vents {}
    (first, last) = (min(first, nearest), 0)
  }

  if not start.is_under_water() {
    nearest = parcels.find_where(parcel => parcel.is_water()) else return Vents {}
    (first, last) = (0, min(last, size - 1 - nearest))
  }

  if first + last <= size { return Vents { start: first, end: last } }

  // Air that could go either way takes the shorter.
  parting = (size / 2).clamp(size - last, first)
  Vents { start: parting, end: size - parting }
}
