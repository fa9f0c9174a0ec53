// Rule 9: nothing gets back through a valve.
import ../flow { Parcel }
import ../hose { Hose, Side, Stretch }
import ../rig { Place, Rig }
import ../slugs { Slide }
import ../tank { Tank }
import ./terms { valve_at }

// The parcels from `first` to `last` of a stretch are all on one side of its valve, if it has one.
pub spec fn is_one_sided(hose: Hose, stretch: Stretch, first: Int, last: Int) -> Bool {
  valve = hose.valve else return true
  not (stretch.start.joint < valve.joint < stretch.end.joint)
    or (first < valve.joint) == (last < valve.joint)
}

// Whether a stretch's parcels may all move on from this side.
pub spec fn may_push(hose: Hose, stretch: Stretch, inlet: Side) -> Bool {
  valve = hose.valve else return true
  not (stretch.start.joint < valve.joint < stretch.end.joint) or valve.toward != inlet
}

// Whether the water and the air that swap places in a slide are on the same side of any valve.
pub spec fn may_slide(hose: Hose, stretch: Stretch, slide: Slide) -> Bool {
  match slide {
    :along(tail, nose) => is_one_sided(hose, stretch, tail, nose)
    :out(tail, :start) => is_one_sided(hose, stretch, stretch.start.joint, tail)
    :out(tail, :end) => is_one_sided(hose, stretch, tail, stretch.end.joint - 1)
  }
}

// Whether the `count` parcels that are nearest to one side all come before any valve.
pub spec fn may_vent(hose: Hose, stretch: Stretch, side: Side, count: Int) -> Bool {
  (start, end) = (stretch.start.joint, stretch.end.joint)
  if side == :start {
    is_one_sided(hose, stretch, start, start + count - 1)
  } else {
    is_one_sided(hose, stretch, end - count, end - 1)
  }
}

// The tank that a stretch opens into on this side.
spec fn tank_on(rig: Rig, stretch: Stretch, side: Side) -> Tank? {
  rig.tanks.get(try stretch.opening(side).tank)
}

// Count each side of a stretch's valve along with the tank there, unless both open into the same
// one. The side behind the valve has gained no water, nor any air if that tank has a lid. The side
// that it points to has lost neither, if that tank has a lid.
pub spec fn nothing_gets_back(rig: Rig, before: Rig, place: Place) -> Bool {
  valve = valve_at(before, place) else return true
  hose = rig.hoses.get(place.hose) else return false
  was = before.hoses[place.hose]
  stretch = was.stretches[place.stretch]
  if stretch.start.tank is not none and stretch.start.tank == stretch.end.tank { return true }

  // Where a hose has gained water, it has lost as much air.
  at_start = hose.water_before(valve.joint) - was.water_before(valve.joint)
  at_end = hose.water() - was.water() - at_start
  (behind, ahead) = if valve.toward == :end { (at_start, at_end) } else { (at_end, at_start) }
  (source, outlet) = (valve.toward.opposite(), valve.toward)
  behind + water_gained(rig, before, stretch, source) <= 0
    and (not has_lid(before, stretch, source) or air_gained(rig, before, stretch, source) <= behind)
    and (not has_lid(before, stretch, outlet)
      or (ahead + water_gained(rig, before, stretch, outlet) >= 0
        and air_gained(rig, before, stretch, outlet) >= ahead))
}

spec fn water_gained(rig: Rig, before: Rig, stretch: Stretch, side: Side) -> Int {
  (tank_on(rig, stretch, side)?.water else 0) - (tank_on(before, stretch, side)?.water else 0)
}

spec fn air_gained(rig: Rig, before: Rig, stretch: Stretch, side: Side) -> Int {
  (tank_on(rig, stretch, side)?.sealed_air() else 0)
    - (tank_on(before, stretch, side)?.sealed_air() else 0)
}

spec fn has_lid(rig: Rig, stretch: Stretch, side: Side) -> Bool {
  tank_on(rig, stretch, side) is some(tank) and tank.is_sealed()
}

// Only the tank at this side has changed, and by no more than this parcel, which a `count` of 1
// gives it and -1 takes from it. Only water that's given to an open tank may go astray.
pub spec fn trades_by(
  rig: Rig,
  before: Rig,
  place: Place,
  side: Side,
  parcel: Parcel,
  count: Int,
) -> Bool {
  hose = before.hoses.get(place.hose) else return false
  stretch = hose.stretches.get(place.stretch) else return false
  (water, air) = (water_gained(rig, before, stretch, side), air_gained(rig, before, stretch, side))
  is_sealed = has_lid(before, stretch, side)
  (water == (if parcel.is_water() { count } else { 0 })
      or (water == 0 and count == 1 and not is_sealed))
    and air == (if parcel.is_air() and is_sealed { count } else { 0 })
    and rig.tanks.size == before.tanks.size
    and every index, tank in rig.tanks {
      stretch.opening(side).tank == some(index) or identical(tank, before.tanks[index])
    }
}
