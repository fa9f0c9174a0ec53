// A pump's limit: it delivers no water more than its strength above its source. Its push alone
// doesn't see to that, since loose water is light and a pump that sucks air could blow it to any
// height. So the pump stalls before any water passes its ceiling, and what leaves the hose is
// slowed to stay below that.
import ./drop { jet_speed }
import ./flow { Mouth, Parcel }
import ./hose { Hose, Side, Stretch }
import ./rig { Place, Rig }
import ./units { Height }

// Whether a pump that points at this side has to stall. `outlet` is what the stretch opens on
// there, and `source` is what it opens on at the other side.
pub fn stalls(hose: Hose, stretch: Stretch, side: Side, source: Mouth, outlet: Mouth) -> Bool {
  if strength_toward(hose, stretch, side) <= 0 { return false }
  ceiling = ceiling_of(hose, stretch, side, source, outlet)
  is_water_next = hose.parcels[stretch.slot(side, 0)].is_water()
  (is_water_next and headroom(hose, stretch, side, outlet, ceiling) is some(room) and room < 0)
    or would_climb_past(hose.parcels_in(stretch), hose.heights_in(stretch), side, ceiling)
}

// Slows what leaves by this side, if it would fly higher than a pump may send it.
pub fn held_down(rig: Rig, place: Place, side: Side, speed: F32) -> F32 {
  hose = rig.hoses[place.hose]
  stretch = hose.stretches[place.stretch]
  if strength_toward(hose, stretch, side) <= 0 { return speed }
  source = hose.mouth(stretch.opening(side.opposite()), rig.tanks)
  outlet = hose.mouth(stretch.opening(side), rig.tanks)
  ceiling = ceiling_of(hose, stretch, side, source, outlet)
  room = headroom(hose, stretch, side, outlet, ceiling) else return speed
  min(speed, jet_speed(max(room, 0)))
}

// It's above 0 only if a running pump points at this side.
fn strength_toward(hose: Hose, stretch: Stretch, side: Side) -> Int {
  hose.boost_in(stretch) * side.sign()
}

// The highest that such a pump may get water. That's counted from the source's surface, or from the
// inlet if it's in the air, and trapped air may add to it.
fn ceiling_of(hose: Hose, stretch: Stretch, side: Side, source: Mouth, outlet: Mouth) -> Int {
  level = hose.heights[stretch.opening(side.opposite()).joint] + source.depth
  level + max(source.air_pressure - outlet.air_pressure, 0) + strength_toward(hose, stretch, side)
}

// How much higher it may send the water that leaves by this side, or none if there's no limit.
// That's counted from any surface over the opening, since the water would raise it.
fn headroom(hose: Hose, stretch: Stretch, side: Side, outlet: Mouth, ceiling: Int) -> Int? {
  // To blow the room's air into a tank, it first has to push that tank's own water out of the hose.
  if stretch.opening(side.opposite()).tank is none and outlet.is_under_water() { return none }
  ceiling - (hose.heights[stretch.opening(side).joint] + outlet.depth)
}

// Whether the front of any water would climb above the ceiling, if it all moved toward this side.
fn would_climb_past(parcels: [Parcel], heights: [Height], toward: Side, ceiling: Int) -> Bool {
  require heights.size == parcels.size + 1

  onward = toward.sign()
  for joint in 1..parcels.size {
    next = heights[joint + onward]
    if next <= ceiling or next <= heights[joint] { continue }
    (behind, ahead) = if onward > 0 { (joint - 1, joint) } else { (joint, joint - 1) }
    if parcels[behind].is_water() and parcels[ahead].is_air() { return true }
  }

  false
}
