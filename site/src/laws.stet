// The brief's rules, worded in terms of what a person can see on the bench. They're only for
// claims, and don't call the code in flow.stet that they judge.
import shading { Vec2 }
import ./drop { Drop }
import ./flow { Mouth, Parcel }
import ./hose { Hose, Opening, Side, Stretch }
import ./openings
import ./relays { Leg }
import ./rig { Place, Rig }
import ./slugs { Slide }
import ./tank { Tank }
import ./units { Height }
import ./valve { Valve }

spec fn is_under_lid(rig: Rig, opening: Opening) -> Bool {
  opening.tank is some(index) and index < rig.tanks.size and rig.tanks[index].is_sealed()
}

// How many of a stretch's two openings are under lids.
pub spec fn lids_on(rig: Rig, place: Place) -> Int {
  stretch = rig.hoses[place.hose].stretches[place.stretch]
  (if is_under_lid(rig, stretch.start) { 1 } else { 0 })
    + (if is_under_lid(rig, stretch.end) { 1 } else { 0 })
}

spec fn opens_into(rig: Rig, place: Place, tank: Int) -> Bool {
  stretch = rig.hoses[place.hose].stretches[place.stretch]
  stretch.start.tank == some(tank) or stretch.end.tank == some(tank)
}

// Each opening knows the tank that it's in, or else it's in none. All the other rules go by that.
pub spec fn is_connected(rig: Rig) -> Bool {
  every hose in rig.hoses { knows_its_tanks(hose, rig.tanks) }
}

pub spec fn knows_its_tanks(hose: Hose, tanks: [Tank]) -> Bool {
  every stretch in hose.stretches {
    knows_its_tank(stretch.start, hose.path, tanks)
      and knows_its_tank(stretch.end, hose.path, tanks)
  }
}

spec fn knows_its_tank(opening: Opening, path: [Vec2], tanks: [Tank]) -> Bool {
  at = path.get(opening.joint) else return false
  if opening.tank is some(index) {
    index < tanks.size and tanks[index].contains(at)
  } else {
    every tank in tanks { not tank.contains(at) }
  }
}

// Only what's in the tanks and hoses may differ. Nothing has been moved, opened or shut.
pub spec fn same_apparatus(rig: Rig, before: Rig) -> Bool {
  rig.tanks.size == before.tanks.size
    and rig.hoses.size == before.hoses.size
    and (every index, tank in rig.tanks { same_glass(tank, before.tanks[index]) })
    and (every index, hose in rig.hoses { same_rubber(hose, before.hoses[index]) })
}

spec fn same_glass(tank: Tank, was: Tank) -> Bool {
  tank.is_sealed() == was.is_sealed()
    and identical(tank, Tank { ..was, water: tank.water, tint: tank.tint, air: tank.air })
}

spec fn same_rubber(hose: Hose, was: Hose) -> Bool {
  identical(hose.path, was.path)
    and hose.heights == was.heights
    and hose.clamps == was.clamps
    and hose.pump == was.pump
    and hose.valve == was.valve
    and hose.stretches.size == was.stretches.size
    and every index, stretch in hose.stretches {
      stretch.start == was.stretches[index].start and stretch.end == was.stretches[index].end
    }
}

// A stretch has touched no other hose, and no tank but those that it opens into, and has drained
// nothing. If both of them have lids, it has let nothing in from the room, and nothing out.
pub spec fn keeps_to_itself(rig: Rig, before: Rig, place: Place) -> Bool {
  same_apparatus(rig, before)
    and (every index, hose in rig.hoses {
      index == place.hose or identical(hose, before.hoses[index])
    })
    and rig.room.drained == before.room.drained
    and (every index in 0..rig.tanks.size {
      opens_into(before, place, index) or identical(rig.tanks[index], before.tanks[index])
    })
    and (lids_on(before, place) < 2 or identical(rig.room, before.room))
}

// No hose has changed, nor anything that has a lid, and the room has the same air.
pub spec fn spares_lids(rig: Rig, before: Rig) -> Bool {
  same_apparatus(rig, before)
    and identical(rig.hoses, before.hoses)
    and rig.room.air == before.room.air
    and every index in 0..rig.tanks.size {
      not before.tanks[index].is_sealed() or identical(rig.tanks[index], before.tanks[index])
    }
}

pub spec fn is_shut_in(rig: Rig, at: Vec2) -> Bool {
  rig.tanks.any(tank => tank.is_sealed() and tank.contains(at))
}

pub spec fn has_running_tap(rig: Rig, tank: Size) -> Bool {
  rig.taps.any(tap => tap.is_on and rig.tanks[tank].contains(tap.at))
}

// No tank or hose has changed, except that lidded tanks may have gained water.
pub spec fn is_topped_up(rig: Rig, before: Rig) -> Bool {
  same_apparatus(rig, before)
    and identical(rig.hoses, before.hoses)
    and every index, tank in rig.tanks {
      was = before.tanks[index]
      identical(tank, was) or (was.is_sealed() and tank.air == was.air and tank.water > was.water)
    }
}

// The same, and only a tank with a tap running inside it has gained any.
pub spec fn is_filled_by_taps(rig: Rig, before: Rig) -> Bool {
  is_topped_up(rig, before) and every index, tank in rig.tanks {
    tank.water == before.tanks[index].water or has_running_tap(before, index)
  }
}

// Each tank has gained no more than those of these drops that are under its lid.
pub spec fn takes_in_only(rig: Rig, before: Rig, drops: [Drop]) -> Bool {
  rig.tanks.size == before.tanks.size
    and every index, tank in rig.tanks { has_taken_in(tank, before.tanks[index], drops) }
}

// The same of one tank. It could still take loose water when it got the last of them.
pub spec fn has_taken_in(tank: Tank, was: Tank, drops: [Drop]) -> Bool {
  if tank.water == was.water { return true }
  tank.is_sealed()
    and was.water < tank.water <= was.water + drops.count(drop => was.contains(drop.at))
    and tank.water <= tank.shape.rows.sum()
    and 4 * tank.sealed_air() < 5 * (tank.air_room() + 1)
}

// Nothing has been drained, unless some lidded tank can take no more.
pub spec fn drains_only_excess(rig: Rig, before: Rig) -> Bool {
  rig.room.drained == before.room.drained
    or rig.tanks.any(tank => tank.is_sealed() and not tank.takes_loose_water())
}

// How far the air at an opening is above the room's pressure. That's 0 unless it's under a lid.
spec fn air_pressure_at(rig: Rig, opening: Opening) -> Int {
  if opening.tank is some(index) and index < rig.tanks.size {
    rig.tanks[index].air_pressure()
  } else {
    0
  }
}

// The tank whose water covers the opening on this side, if any does.
pub spec fn water_at(rig: Rig, place: Place, side: Side) -> Size? {
  hose = rig.hoses[place.hose]
  opening = hose.stretches[place.stretch].opening(side)
  index = try opening.tank
  (tank, height) = (try rig.tanks.get(index), try hose.heights.get(opening.joint))
  if tank.surface() > height { index } else { none }
}

// Whether there's water over this side's opening, to take the place of air that leaves by it.
pub spec fn is_fed(rig: Rig, place: Place, side: Side) -> Bool {
  water_at(rig, place, side) is some(index) and rig.tanks[index].water > 0
}

// The strength of a stretch's running pump, in ticks, for water that enters at `inlet`. It's below
// 0 if the pump points at that inlet, and 0 if there's none between the stretch's openings.
pub spec fn pumping(rig: Rig, place: Place, inlet: Side) -> Int {
  hose = rig.hoses.get(place.hose) else return 0
  stretch = hose.stretches.get(place.stretch) else return 0
  pump = hose.pump else return 0
  if not pump.is_on or pump.joint <= stretch.start.joint or pump.joint >= stretch.end.joint {
    return 0
  }

  strength = match pump.strength {
    :low => 2000
    :medium => 5000
    :high => 10_000
  }

  if pump.toward == inlet { -strength } else { strength }
}

// The valve that lies between a stretch's two openings, if one does.
pub spec fn valve_at(rig: Rig, place: Place) -> Valve? {
  hose = try rig.hoses.get(place.hose)
  (stretch, valve) = (try hose.stretches.get(place.stretch), try hose.valve)
  if stretch.start.joint < valve.joint < stretch.end.joint { valve } else { none }
}

// Whether what enters a stretch at `inlet` would meet a valve that points back at it.
pub spec fn is_against_valve(rig: Rig, place: Place, inlet: Side) -> Bool {
  valve_at(rig, place) is some(valve) and valve.toward == inlet
}

// Whether a stretch may take water from this tank at `inlet`. The unbroken column that starts there
// has to end below the tank's surface, whether that's at a bubble or at the outlet. If the outlet
// is under water, that surface has to be lower too. Trapped air can `lift` it higher, by just as
// much as the air at the inlet presses harder than the air at the outlet. A pump lets it draw only
// as it could if the surface were higher by the pump's strength.
pub spec fn may_siphon(rig: Rig, place: Place, inlet: Side, tank: Int) -> Bool {
  opaque
  hose = rig.hoses[place.hose]
  stretch = hose.stretches[place.stretch]
  (parcels, heights) = (hose.parcels_in(stretch), hose.heights_in(stretch))
  (source, outlet) = (stretch.opening(inlet), stretch.opening(inlet.opposite()))
  if water_at(rig, place, inlet) != some(tank) or hose.is_pinched(stretch) { return false }
  surface = rig.tanks[tank].surface()
  lift = air_pressure_at(rig, source) - air_pressure_at(rig, outlet)
  pumped = pumping(rig, place, inlet)
  if inlet == :start and parcels.find_where(parcel => parcel.is_air()) is some(gap) {
    return heights[gap] < surface + max(lift, 0) + max(pumped, 0)
  }

  if inlet == :end and parcels.find_last_where(parcel => parcel.is_air()) is some(gap) {
    return heights[gap + 1] < surface + max(lift, 0) + max(pumped, 0)
  }

  hose.heights[outlet.joint] < surface + lift + pumped
    and (if outlet.tank is some(other) {
      rig.tanks[other].surface() < surface + lift + pumped
    } else {
      true
    })
}

// Whether a stretch's parcels may move toward this side. If a running pump points there, the front
// of no water can be about to climb more than its strength above the level at the inlet. Trapped
// air adds to that as it does for a siphon.
pub spec fn may_lift(rig: Rig, place: Place, side: Side) -> Bool {
  pumped = pumping(rig, place, side.opposite())
  if pumped <= 0 { return true }
  hose = rig.hoses[place.hose]
  stretch = hose.stretches[place.stretch]
  (parcels, heights) = (hose.parcels_in(stretch), hose.heights_in(stretch))
  (source, outlet) = (stretch.opening(side.opposite()), stretch.opening(side))
  lift = air_pressure_at(rig, source) - air_pressure_at(rig, outlet)
  highest = level_at(rig, hose, source) + max(lift, 0) + pumped
  every joint in 1..parcels.size {
    if side == :end and parcels[joint - 1].is_water() and parcels[joint].is_air() {
      heights[joint + 1] <= max(heights[joint], highest)
    } else if side == :start and parcels[joint].is_water() and parcels[joint - 1].is_air() {
      heights[joint - 1] <= max(heights[joint], highest)
    } else {
      true
    }
  }
}

// Whether water may be pushed out of a stretch on this side. If a running pump points there, the
// level at that opening can be no more than its strength above the level at the inlet. Trapped air
// adds to that as it does for a siphon. An inlet that's in no tank has no source, so its pump may
// clear an end that's under water.
pub spec fn may_deliver(rig: Rig, place: Place, side: Side) -> Bool {
  pumped = pumping(rig, place, side.opposite())
  if pumped <= 0 { return true }
  hose = rig.hoses[place.hose]
  stretch = hose.stretches[place.stretch]
  (source, outlet) = (stretch.opening(side.opposite()), stretch.opening(side))
  lift = air_pressure_at(rig, source) - air_pressure_at(rig, outlet)
  level_at(rig, hose, outlet) <= level_at(rig, hose, source) + max(lift, 0) + pumped
    or (source.tank is none and water_at(rig, place, side) is not none)
}

// The height of an opening, or of the surface if there's one over it.
spec fn level_at(rig: Rig, hose: Hose, opening: Opening) -> Int {
  height = hose.heights[opening.joint]
  if opening.tank is some(index) { max(height, rig.tanks[index].surface()) } else { height }
}

// Whether water may be relayed along this way: from an open tank, by full hoses and through any
// lidded tanks, to an open one whose surface is lower. The pumps on the way count, each of them
// once, as if the first surface were higher by what they add up to.
pub spec fn may_relay(rig: Rig, way: [Leg]) -> Bool {
  way.first() is some(first)
    and rig.tanks.get(first.from) is some(source)
    and not source.is_sealed()
    and leads_down(rig, way, first.from, source.surface())
}

pub spec fn leads_down(rig: Rig, way: [Leg], from: Size, level: Int) -> Bool {
  last = way.last() else return false
  way[0].from == from
    and (every leg in way { is_full_leg(rig, leg) })
    and (every k in 1..way.size { way[k].from == way[k - 1].to })
    and (every k, leg in way {
      every earlier in 0..k { way[earlier].to != leg.to }
    })
    and rig.tanks.get(last.to) is some(outlet)
    and not outlet.is_sealed()
    and outlet.surface() < level + way.sum(leg => pumping(rig, leg.place, leg.inlet))
}

// It's full, no pin or valve stops it, and its ends are under the water of the tanks that it names.
pub spec fn is_full_leg(rig: Rig, leg: Leg) -> Bool {
  opaque
  hose = rig.hoses.get(leg.place.hose) else return false
  stretch = hose.stretches.get(leg.place.stretch) else return false
  water_at(rig, leg.place, leg.inlet) == some(leg.from)
    and water_at(rig, leg.place, leg.inlet.opposite()) == some(leg.to)
    and not hose.is_pinched(stretch)
    and not is_against_valve(rig, leg.place, leg.inlet)
    and hose.parcels_in(stretch).all(parcel => parcel.is_water())
}

// Colors may have moved, but every tank and hose has as much water and air as it had.
pub spec fn same_amounts(rig: Rig, before: Rig) -> Bool {
  same_apparatus(rig, before)
    and rig.conserves(before)
    and (every index, tank in rig.tanks {
      tank.water == before.tanks[index].water and tank.air == before.tanks[index].air
    })
    and every index, hose in rig.hoses {
      hose.water() == before.hoses[index].water() and hose.air() == before.hoses[index].air()
    }
}

// Nothing may pass through a stretch that's pinched.
pub spec fn is_shut(rig: Rig, place: Place) -> Bool {
  rig.hoses.get(place.hose) is some(hose)
    and hose.stretches.get(place.stretch) is some(stretch)
    and hose.is_pinched(stretch)
}

// Whether a tank still has all the water that it had `before`, but for the units that hoses have
// drawn since then. `physics.step` claims that each of those was a working siphon's or relay's.
spec fn has_its_water(rig: Rig, before: Rig, index: Size) -> Bool {
  drawn = openings.siphon_from(tank: index).calls.size + relays.hand_over(source: index).calls.size
  rig.tanks[index].water + drawn >= before.tanks[index].water
}

spec fn has_its_air(rig: Rig, before: Rig, index: Size) -> Bool {
  drawn = openings.draw_from_lid(tank: index).calls.size
  rig.tanks[index].sealed_air() + drawn >= before.tanks[index].sealed_air()
}

pub spec fn loses_only_to_hoses(rig: Rig, before: Rig) -> Bool {
  rig.tanks.size == before.tanks.size and every index in 0..rig.tanks.size {
    has_its_air(rig, before, index) and has_its_water(rig, before, index)
  }
}

// The same, except that an open tank may have overflowed, and then it's still full to the rim.
pub spec fn loses_only_to_hoses_and_rims(rig: Rig, before: Rig) -> Bool {
  rig.tanks.size == before.tanks.size and every index in 0..rig.tanks.size {
    has_its_air(rig, before, index)
      and (has_its_water(rig, before, index) or is_brimming(rig.tanks[index]))
  }
}

// A tank has lost water only if it's still full to the rim.
pub spec fn only_overflows(rig: Rig, before: Rig) -> Bool {
  rig.tanks.size == before.tanks.size and every index, tank in rig.tanks {
    was = before.tanks[index]
    is_brimming(tank) or (tank.water >= was.water and not is_brimming(was))
  }
}

// Only a lid can hold in more water than there's room for below the rim.
pub spec fn fits_its_water(tank: Tank) -> Bool {
  tank.is_sealed() or tank.water <= tank.shape.rows.sum()
}

spec fn is_brimming(tank: Tank) -> Bool {
  not tank.is_sealed() and tank.water >= tank.shape.rows.sum()
}

// Whether all the empty hose that a slide takes water through is level or downhill. Then it gets
// past no high point that the water hasn't already climbed to.
pub spec fn skips_no_climb(hose: Hose, stretch: Stretch, slide: Slide) -> Bool {
  (from, to): (Int, Int) = match slide {
    :along(tail, nose) => (tail, nose)
    :out(tail, :start) => (tail, stretch.start.joint - 1)
    :out(tail, :end) => (tail, stretch.end.joint)
  }

  every k, parcel in hose.parcels {
    rise = hose.heights[k + 1] - hose.heights[k]
    parcel.is_water() or not ((from < k < to and rise > 0) or (to < k < from and rise < 0))
  }
}

// Whether air in this parcel of a stretch can bubble out of its start. That has to be under water,
// the way there can't go downhill or through a valve, and the air has to be shut in by water on its
// other side too. `valve` is how many parcels there are before one.
pub spec fn can_reach_start(
  parcels: [Parcel],
  heights: [Height],
  start: Mouth,
  end: Mouth,
  valve: Int?,
  slot: Int,
) -> Bool {
  start.depth > 0
    and (valve is not some(joint) or slot < joint)
    and (every k in 0..=slot { heights[k] >= heights[k + 1] })
    and (end.depth > 0 or parcels[slot + 1..].any(parcel => parcel.is_water()))
}

pub spec fn can_reach_end(
  parcels: [Parcel],
  heights: [Height],
  start: Mouth,
  end: Mouth,
  valve: Int?,
  slot: Int,
) -> Bool {
  end.depth > 0
    and (valve is not some(joint) or slot >= joint)
    and (every k in slot..parcels.size { heights[k] <= heights[k + 1] })
    and (start.depth > 0 or parcels[..slot].any(parcel => parcel.is_water()))
}

// The same, of a stretch in a rig. All that matters about an opening is whether it's under water.
pub spec fn can_bubble_out(rig: Rig, place: Place, side: Side, slot: Int) -> Bool {
  hose = rig.hoses[place.hose]
  stretch = hose.stretches[place.stretch]
  (parcels, heights) = (hose.parcels_in(stretch), hose.heights_in(stretch))
  start = Mouth { depth: if water_at(rig, place, :start) is none { 0 } else { 1 } }
  end = Mouth { depth: if water_at(rig, place, :end) is none { 0 } else { 1 } }
  valve: Int? = if valve_at(rig, place) is some(it) { it.joint - stretch.start.joint } else { none }
  match side {
    :start => can_reach_start(parcels, heights, start, end, valve, slot)
    :end => can_reach_end(parcels, heights, start, end, valve, slot)
  }
}

// If a full, open stretch has both ends under water in open tanks, this is how much higher the
// surface is at its start than at its end, plus the strength of any pump.
pub spec fn step_between(rig: Rig, place: Place) -> Int? {
  hose = rig.hoses[place.hose]
  stretch = hose.stretches[place.stretch]
  if hose.is_pinched(stretch) { return none }
  (first, second) = (rig.tanks[try stretch.start.tank], rig.tanks[try stretch.end.tank])
  is_joined = hose.parcels_in(stretch).all(parcel => parcel.is_water())
    and first.surface() > hose.heights[stretch.start.joint]
    and second.surface() > hose.heights[stretch.end.joint]
  if not is_joined or lids_on(rig, place) != 0 { return none }
  first.surface() - second.surface() + pumping(rig, place, :start)
}

pub spec fn higher_side(step: Int) -> Side {
  if step > 0 { :start } else { :end }
}

// Whether the tank at `inlet` has given one unit of water, if it had any, to the tank at the other
// end. A pump can also send water round and back into the same tank.
pub spec fn passes_a_unit(rig: Rig, before: Rig, place: Place, inlet: Side) -> Bool {
  from = water_at(before, place, inlet) else return false
  to = water_at(before, place, inlet.opposite()) else return false
  before.tanks[from].water == 0
    or from == to
    or (rig.tanks[from].water == before.tanks[from].water - 1
      and rig.tanks[to].water == before.tanks[to].water + 1)
}
