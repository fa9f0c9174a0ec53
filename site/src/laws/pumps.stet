// Rule 11: how high a pump may get water.
import ../hose { Side }
import ../rig { Place, Rig }
import ./terms { air_pressure_at, level_at, pumping, water_at }

// Whether a stretch's parcels may move toward this side. If a running pump points there, the front
// of no water can be about to climb more than its strength above the level at the inlet. Trapped
// air adds to that as it does for a siphon.
pub spec fn may_lift(rig: Rig, place: Place, side: Side) -> Bool {
  pumped = pumping(rig, place, side.opposite())
  if pumped <= 0 { return true }
  hose = rig.hoses[place.hose]
  stretch = hose.stretches[place.stretch]
  (parcels, heights) = (hose.parcels_in(stretch), hose.heights_in(stretch))
  (source, outlet) = (stretch.opening(side.opposite()), stretch.opening(side))
  lift = air_pressure_at(rig, source) - air_pressure_at(rig, outlet)
  highest = level_at(rig, hose, source) + max(lift, 0) + pumped
  every joint in 1..parcels.size {
    if side == :end and parcels[joint - 1].is_water() and parcels[joint].is_air() {
      heights[joint + 1] <= max(heights[joint], highest)
    } else if side == :start and parcels[joint].is_water() and parcels[joint - 1].is_air() {
      heights[joint - 1] <= max(heights[joint], highest)
    } else {
      true
    }
  }
}

// Whether water may be pushed out of a stretch on this side. If a running pump points there, the
// level at that opening can be no more than its strength above the level at the inlet. Trapped air
// adds to that as it does for a siphon. An inlet that's in no tank has no source, so its pump may
// clear an end that's under water.
pub spec fn may_deliver(rig: Rig, place: Place, side: Side) -> Bool {
  pumped = pumping(rig, place, side.opposite())
  if pumped <= 0 { return true }
  hose = rig.hoses[place.hose]
  stretch = hose.stretches[place.stretch]
  (source, outlet) = (stretch.opening(side.opposite()), stretch.opening(side))
  lift = air_pressure_at(rig, source) - air_pressure_at(rig, outlet)
  level_at(rig, hose, outlet) <= level_at(rig, hose, source) + max(lift, 0) + pumped
    or (source.tank is none and water_at(rig, place, side) is not none)
}
