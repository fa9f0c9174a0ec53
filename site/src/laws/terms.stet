// The terms that the rules are worded in, which are things that a person can see on the bench.
//
// All the files in this folder are only for claims. Keep them apart from the code that they judge,
// however alike the two look, or one slip would change both. The rules' numbers are README.md's.
import ../hose { Hose, Opening, Side }
import ../rig { Place, Rig }
import ../valve { Valve }

spec fn is_under_lid(rig: Rig, opening: Opening) -> Bool {
  opening.tank is some(index) and index < rig.tanks.size and rig.tanks[index].is_sealed()
}

// How many of a stretch's two openings are under lids.
pub spec fn lids_on(rig: Rig, place: Place) -> Int {
  stretch = rig.hoses[place.hose].stretches[place.stretch]
  (if is_under_lid(rig, stretch.start) { 1 } else { 0 })
    + (if is_under_lid(rig, stretch.end) { 1 } else { 0 })
}

// How far the air at an opening is above the room's pressure. That's 0 unless it's under a lid.
pub spec fn air_pressure_at(rig: Rig, opening: Opening) -> Int {
  if opening.tank is some(index) and index < rig.tanks.size {
    rig.tanks[index].air_pressure()
  } else {
    0
  }
}

// The tank whose water covers the opening on this side, if any does.
pub spec fn water_at(rig: Rig, place: Place, side: Side) -> Size? {
  hose = rig.hoses[place.hose]
  opening = hose.stretches[place.stretch].opening(side)
  index = try opening.tank
  (tank, height) = (try rig.tanks.get(index), try hose.heights.get(opening.joint))
  if tank.surface() > height { index } else { none }
}

// The height of an opening, or of the surface if there's one over it.
pub spec fn level_at(rig: Rig, hose: Hose, opening: Opening) -> Int {
  height = hose.heights[opening.joint]
  if opening.tank is some(index) { max(height, rig.tanks[index].surface()) } else { height }
}

// Nothing may pass through a stretch that's pinched.
pub spec fn is_shut(rig: Rig, place: Place) -> Bool {
  rig.hoses.get(place.hose) is some(hose)
    and hose.stretches.get(place.stretch) is some(stretch)
    and hose.is_pinched(stretch)
}

// The strength of a stretch's running pump, in ticks, for water that enters at `inlet`. It's below
// 0 if the pump points at that inlet, and 0 if there's none between the stretch's openings.
pub spec fn pumping(rig: Rig, place: Place, inlet: Side) -> Int {
  hose = rig.hoses.get(place.hose) else return 0
  stretch = hose.stretches.get(place.stretch) else return 0
  pump = hose.pump else return 0
  if not pump.is_on or pump.joint <= stretch.start.joint or pump.joint >= stretch.end.joint {
    return 0
  }

  strength = match pump.strength {
    :low => 2000
    :medium => 5000
    :high => 10_000
  }

  if pump.toward == inlet { -strength } else { strength }
}

// The valve that lies between a stretch's two openings, if one does.
pub spec fn valve_at(rig: Rig, place: Place) -> Valve? {
  hose = try rig.hoses.get(place.hose)
  (stretch, valve) = (try hose.stretches.get(place.stretch), try hose.valve)
  if stretch.start.joint < valve.joint < stretch.end.joint { valve } else { none }
}

// Whether what enters a stretch at `inlet` would meet a valve that points back at it.
pub spec fn is_against_valve(rig: Rig, place: Place, inlet: Side) -> Bool {
  valve_at(rig, place) is some(valve) and valve.toward == inlet
}
