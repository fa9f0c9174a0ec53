// The rule that says which way a stretch of hose flows. A stretch is a row of parcels, each of them
// one unit of water or air. Parcel i lies between heights[i] and heights[i + 1].
import ./dye { Tint }
import ./units { Height, Ticks }

pub type Parcel = air | water(Tint)

pub fn Parcel.is_air(self) -> Bool { self is :air }
pub fn Parcel.is_water(self) -> Bool { self is :water(_) }

pub fn Parcel.water_units(self) -> Size {
  if @is_water() { 1 } else { 0 }
}

pub fn Parcel.air_units(self) -> Size {
  if @is_air() { 1 } else { 0 }
}

// What one end of a stretch opens on. `depth` is how far it is under water, and `air_pressure` is
// how far the air over that water is above the room's pressure. `stiffness` is the most that one
// more unit of water would raise that.
pub data Mouth { depth: Ticks = 0, air_pressure: Ticks = 0, stiffness: Ticks = 0 }
  where depth >= 0 and stiffness >= 0

pub fn Mouth.is_under_water(self) -> Bool { @depth > 0 }
fn Mouth.pressure(self) -> Int { @depth + @air_pressure }

// A stretch stands still under a smaller push than this. Otherwise the last unit would overshoot
// the balance, and go back and forth for ever.
pub const water_slack = 7

// How hard a stretch is driven: above 0 from `start` to `end`, below 0 the other way, and 0 at
// rest. `grain` is the farthest that the end of a column rises or falls when it moves by one
// parcel, and `boost` is what a pump adds to the push toward `end`.
pub fn drive(
  parcels: [Parcel],
  heights: [Height],
  start: Mouth,
  end: Mouth,
  grain: Size = 25,
  boost: Int = 0,
) -> Int {
  require heights.size == parcels.size + 1

  // A pump counts for just as much as a higher or lower surface would.
  spec start_level = heights[0] + start.depth + boost
  spec end_level = heights[parcels.size] + end.depth
  spec is_unbroken = parcels.all(parcel => parcel.is_water())
  spec is_even = start.air_pressure == end.air_pressure
  spec is_open = is_even and start.stiffness == 0 and end.stiffness == 0

  // An unbroken column runs only toward the lower level, however high it climbs on the way.
  claim if is_unbroken and is_even and result > 0 { end_level < start_level }
  claim if is_unbroken and is_even and result < 0 { start_level < end_level }

  // Between open tanks, it rests exactly when they're level.
  claim if is_unbroken and is_open {
    (result == 0) == (-water_slack <= start_level - end_level <= water_slack)
  }

  // Pressure passes through it undiminished.
  claim if is_unbroken and result != 0 {
    result == (start_level + start.air_pressure) - (end_level + end.air_pressure)
  }

  // No water is drawn in while the first bubble on its way is as high as the source's surface, or
  // as high as trapped air can lift it beyond that.
  spec lift = start.air_pressure - end.air_pressure
  claim if result > 0 and start.depth > 0 {
    if parcels.find_where(parcel => parcel.is_air()) is some(gap) {
      heights[gap] < start_level + max(lift, 0)
    }
  }

  claim if result < 0 and end.depth > 0 {
    if parcels.find_last_where(parcel => parcel.is_air()) is some(gap) {
      heights[gap + 1] < end_level - boost + max(-lift, 0)
    }
  }

  push = start.pressure() - end.pressure() + weight(parcels, heights)
  var forward = push, backward = -push
  var slack = water_slack + (start.stiffness + end.stiffness) / 2
  if parcels.find_where(parcel => parcel.is_air()) is some(gap) {
    forward = past_bubble(forward, start, end, climb: heights[gap] - heights[0])
    slack += grain
  }

  if parcels.find_last_where(parcel => parcel.is_air()) is some(gap) {
    backward = past_bubble(backward, end, start, climb: heights[gap + 1] - heights[parcels.size])
  }

  // A pump drives water and air alike, so a bubble takes nothing from its share.
  (forward, backward) = (forward + boost, backward - boost)
  if boost != 0 and would_overlift(parcels, heights, start, end, boost) {
    if boost > 0 { forward = 0 } else { backward = 0 }
  }

  if forward > slack { forward } else if backward > slack { -backward } else { 0 }
}

// While the front of any water is about to climb more than a pump's strength above the source, a
// stretch isn't driven that way at all, even by the weight of other water in it.
pub proof fn no_pump_lifts_past_its_strength(
  parcels: [Parcel],
  heights: [Height],
  start: Mouth,
  end: Mouth,
  grain: Size,
  strength: Size,
  joint: Size,
) {
  require heights.size == parcels.size + 1 and 0 < joint < parcels.size and strength > 0

  spec lift = start.air_pressure - end.air_pressure
  claim if parcels[joint - 1].is_water()
      and parcels[joint].is_air()
      and heights[joint + 1]
        > max(heights[joint], heights[0] + start.depth + max(lift, 0) + strength) {
    drive(parcels, heights, start, end, grain: grain, boost: strength) <= 0
  }

  claim if parcels[joint].is_water()
      and parcels[joint - 1].is_air()
      and heights[joint - 1]
        > max(heights[joint], heights[parcels.size] + end.depth + max(-lift, 0) + strength) {
    drive(parcels, heights, start, end, grain: grain, boost: -strength) >= 0
  }
}

// A bubble can push, but it can't pull. So the water behind it has to make its `climb` with no help
// from whatever hangs beyond it.
fn past_bubble(push: Int, source: Mouth, outlet: Mouth, climb: Int = 0) -> Int {
  if not source.is_under_water() { return push }
  min(push, source.pressure() - climb - min(source.air_pressure, outlet.air_pressure))
}

// The highest that a pump of this strength may get water, from an inlet at this height.
pub fn ceiling_of(inlet: Height, source: Mouth, outlet: Mouth, strength: Int) -> Int {
  inlet + source.depth + max(source.air_pressure - outlet.air_pressure, 0) + strength
}

// Loose water is light, so a pump that sucks air could blow it to any height. So its stretch
// stalls while the front of any water is about to climb more than its strength above the source.
fn would_overlift(
  parcels: [Parcel],
  heights: [Height],
  start: Mouth,
  end: Mouth,
  boost: Int,
) -> Bool {
  require heights.size == parcels.size + 1

  (source, outlet, inlet, onward) = if boost > 0 {
    (start, end, 0, 1)
  } else {
    (end, start, parcels.size, -1)
  }

  ceiling = ceiling_of(heights[inlet], source, outlet, boost.abs())
  for joint in 1..parcels.size {
    if heights[joint + onward] <= max(heights[joint], ceiling) { continue }
    (behind, ahead) = if boost > 0 { (joint - 1, joint) } else { (joint, joint - 1) }
    if parcels[behind].is_water() and parcels[ahead].is_air() { return true }
  }

  false
}

// How hard the water's own weight pushes it toward the end.
fn weight(parcels: [Parcel], heights: [Height]) -> Int {
  require heights.size == parcels.size + 1
  claim if parcels.all(parcel => parcel.is_water()) { result == heights[0] - heights[parcels.size] }

  var total = 0
  for i, parcel in parcels {
    if parcel.is_water() { total += heights[i] - heights[i + 1] }
  }

  total
}
