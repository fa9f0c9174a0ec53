// Which air can find its own way out of a stretch. Parcel i lies between heights[i] and
// heights[i + 1].
import ./flow { Mouth }
import ./laws { rises_to_end, rises_to_start }
import ./units { Height }

// Any air in the first `start` parcels leaves by the start, and any in the last `end` by the end.
pub data Vents { start: Size = 0, end: Size = 0 }

pub fn vents_of(heights: [Height], start: Mouth, end: Mouth) -> Vents {
  require heights.size >= 1

  spec count = heights.size - 1

  // Air is sent just one way, and never downhill, so what's caught at a high point stays.
  claim result.start + result.end <= count
  claim every slot in 0..result.start { rises_to_start(heights, slot) }
  claim every slot in count - result.end..count { rises_to_end(heights, slot) }

  // With both ends under water, no other air stays.
  claim if start.depth > 0 and end.depth > 0 {
    every slot in result.start..count - result.end {
      not rises_to_start(heights, slot) and not rises_to_end(heights, slot)
    }
  }

  if not start.is_under_water() or not end.is_under_water() { return Vents {} }
  size = heights.size - 1
  var first = 0, last = 0
  while first < size and heights[first + 1] <= heights[first] { first += 1 }
  while last < size and heights[size - last - 1] <= heights[size - last] { last += 1 }
  if first + last <= size { return Vents { start: first, end: last } }

  // Air that could go either way takes the shorter.
  parting = (size / 2).clamp(size - last, first)
  Vents { start: parting, end: size - parting }
}
