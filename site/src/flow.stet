// The rule that says which way a stretch of hose flows. A stretch is a row of parcels, each of them
// one unit of water or air. Parcel i lies between heights[i] and heights[i + 1].
import ./dye { Tint }
import ./hose { Hose, Side, Stretch }
import ./laws/levels { higher_side, step_between }
import ./laws/pumps { may_deliver, may_lift }
import ./laws/siphons { may_siphon }
import ./laws/terms { is_against_valve, water_at }
import ./lifts
import ./rig { Place, Rig }
import ./tank { Tank }
import ./units { Height, Ticks }

pub type Parcel = air | water(Tint)

pub fn Parcel.is_air(self) -> Bool { self is :air }
pub fn Parcel.is_water(self) -> Bool { self is :water(_) }

pub fn Parcel.water_units(self) -> Size {
  if @is_water() { 1 } else { 0 }
}

pub fn Parcel.air_units(self) -> Size {
  if @is_air() { 1 } else { 0 }
}

// What one end of a stretch opens on. `depth` is how far it is under water, and `air_pressure` is
// how far the air over that water is above the room's pressure. `stiffness` is the most that one
// more unit of water would raise that.
pub data Mouth { depth: Ticks = 0, air_pressure: Ticks = 0, stiffness: Ticks = 0 }
  where depth >= 0 and stiffness >= 0

pub fn Mouth.is_under_water(self) -> Bool { @depth > 0 }
fn Mouth.pressure(self) -> Int { @depth + @air_pressure }

// A stretch stands still under a smaller push than this. Otherwise the last unit would overshoot
// the balance, and go back and forth for ever.
pub const water_slack = 7

// How hard a stretch is driven: above 0 toward its end, below 0 toward its start, and 0 at rest.
// That's the push of its pressures, unless a pinch, a valve, a full jar or a pump's limit stops it.
pub fn drive_in(rig: Rig, place: Place) -> Int {
  // Two open tanks that are joined by water are at rest exactly when they're level, or as far apart
  // as a pump holds them, or when a valve points at the higher.
  claim if step_between(rig, place) is some(step) {
    (result == 0) == (step.abs() <= water_slack or is_against_valve(rig, place, higher_side(step)))
  }

  // It's driven to draw water only as a working siphon may.
  claim if result > 0 and water_at(rig, place, :start) is some(tank) {
    may_siphon(rig, place, :start, tank)
  }

  claim if result < 0 and water_at(rig, place, :end) is some(tank) {
    may_siphon(rig, place, :end, tank)
  }

  // No pump drives water higher than its strength, in the hose or out of it, however little else
  // the hose has in it.
  claim if result > 0 { may_lift(rig, place, :end) }
  claim if result < 0 { may_lift(rig, place, :start) }
  spec span = rig.hoses[place.hose].stretches[place.stretch]
  spec parcels = rig.hoses[place.hose].parcels
  claim if result > 0 and parcels[span.end.joint - 1].is_water() { may_deliver(rig, place, :end) }
  claim if result < 0 and parcels[span.start.joint].is_water() { may_deliver(rig, place, :start) }

  hose = rig.hoses[place.hose]
  stretch = hose.stretches[place.stretch]
  if hose.is_pinched(stretch) { return 0 }
  (start, end) = (hose.mouth(stretch.start, rig.tanks), hose.mouth(stretch.end, rig.tanks))
  (parcels, heights) = (hose.parcels_in(stretch), hose.heights_in(stretch))
  push = push_on(parcels, heights, start, end, grain: hose.grain, boost: hose.boost_in(stretch))
  if push == 0 { return 0 }
  (side, source, outlet) = if push > 0 { (Side.end, start, end) } else { (Side.start, end, start) }
  is_stopped = hose.has_valve_against(stretch, side.opposite())
    or would_overfill(rig.tanks, hose, stretch, side)
    or lifts.stalls(hose, stretch, side, source, outlet)
  if is_stopped { 0 } else { push }
}

// Whether the next parcel out of this side is water, for a jar that has no room. If pumps have
// sucked out all its air, there's none to push back.
fn would_overfill(tanks: [Tank], hose: Hose, stretch: Stretch, side: Side) -> Bool {
  if hose.parcels[stretch.slot(side, 0)].is_air() { return false }
  index = stretch.opening(side).tank else return false
  tanks[index].is_sealed() and tanks[index].air_room() == 1
}

// The push that the pressures leave on a row of parcels, which is above 0 from `start` to `end`.
// `grain` is the farthest that the end of a column rises or falls when it moves by one parcel, and
// `boost` is what a pump adds to the push toward `end`.
fn push_on(
  parcels: [Parcel],
  heights: [Height],
  start: Mouth,
  end: Mouth,
  grain: Size = 25,
  boost: Int = 0,
) -> Int {
  require heights.size == parcels.size + 1

  // A pump counts for just as much as a higher or lower surface would.
  spec start_level = heights[0] + start.depth + boost
  spec end_level = heights[parcels.size] + end.depth
  spec is_unbroken = parcels.all(parcel => parcel.is_water())
  spec is_even = start.air_pressure == end.air_pressure
  spec is_open = is_even and start.stiffness == 0 and end.stiffness == 0

  // An unbroken column runs only toward the lower level, however high it climbs on the way.
  claim if is_unbroken and is_even and result > 0 { end_level < start_level }
  claim if is_unbroken and is_even and result < 0 { start_level < end_level }

  // Between open tanks, it rests exactly when they're level.
  claim if is_unbroken and is_open {
    (result == 0) == (-water_slack <= start_level - end_level <= water_slack)
  }

  // Pressure passes through it undiminished.
  claim if is_unbroken and result != 0 {
    result == (start_level + start.air_pressure) - (end_level + end.air_pressure)
  }

  // No water is drawn in while the first bubble on its way is as high as the source's surface, or
  // as high as trapped air can lift it beyond that.
  spec lift = start.air_pressure - end.air_pressure
  claim if result > 0 and start.depth > 0 {
    if parcels.find_where(parcel => parcel.is_air()) is some(gap) {
      heights[gap] < start_level + max(lift, 0)
    }
  }

  claim if result < 0 and end.depth > 0 {
    if parcels.find_last_where(parcel => parcel.is_air()) is some(gap) {
      heights[gap + 1] < end_level - boost + max(-lift, 0)
    }
  }

  push = start.pressure() - end.pressure() + weight(parcels, heights)
  var forward = push, backward = -push
  var slack = water_slack + (start.stiffness + end.stiffness) / 2
  if parcels.find_where(parcel => parcel.is_air()) is some(gap) {
    forward = past_bubble(forward, start, end, climb: heights[gap] - heights[0])
    slack += grain
  }

  if parcels.find_last_where(parcel => parcel.is_air()) is some(gap) {
    backward = past_bubble(backward, end, start, climb: heights[gap + 1] - heights[parcels.size])
  }

  // A pump drives water and air alike, so a bubble takes nothing from its share.
  (forward, backward) = (forward + boost, backward - boost)
  if forward > slack { forward } else if backward > slack { -backward } else { 0 }
}

// A bubble can push, but it can't pull. So the water behind it has to make its `climb` with no help
// from whatever hangs beyond it.
fn past_bubble(push: Int, source: Mouth, outlet: Mouth, climb: Int = 0) -> Int {
  if not source.is_under_water() { return push }
  min(push, source.pressure() - climb - min(source.air_pressure, outlet.air_pressure))
}

// How hard the water's own weight pushes it toward the end.
fn weight(parcels: [Parcel], heights: [Height]) -> Int {
  require heights.size == parcels.size + 1
  claim if parcels.all(parcel => parcel.is_water()) { result == heights[0] - heights[parcels.size] }

  var total = 0
  for i, parcel in parcels {
    if parcel.is_water() { total += heights[i] - heights[i + 1] }
  }

  total
}
