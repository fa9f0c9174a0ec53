// Rule 4: water stands level across a whole bench, but for pumps and valves.
import ../bench { Bench }
import ../flow { drive_in, water_slack }
import ../hose { Side }
import ../rig { Place, Rig, max_tanks }
import ../units { ticks_per_cell }
import ./terms { is_against_valve, lids_on, pumping, water_at }

// ## Two tanks

// If a full, open stretch has both ends under water in open tanks, this is how much higher the
// surface is at its start than at its end, plus the strength of any pump.
pub spec fn step_between(rig: Rig, place: Place) -> Int? {
  hose = rig.hoses[place.hose]
  stretch = hose.stretches[place.stretch]
  if hose.is_pinched(stretch) { return none }
  (first, second) = (rig.tanks[try stretch.start.tank], rig.tanks[try stretch.end.tank])
  is_joined = hose.parcels_in(stretch).all(parcel => parcel.is_water())
    and first.surface() > hose.heights[stretch.start.joint]
    and second.surface() > hose.heights[stretch.end.joint]
  if not is_joined or lids_on(rig, place) != 0 { return none }
  first.surface() - second.surface() + pumping(rig, place, :start)
}

pub spec fn higher_side(step: Int) -> Side {
  if step > 0 { :start } else { :end }
}

// Whether the tank at `inlet` has given one unit of water, if it had any, to the tank at the other
// end. A pump can also send water round and back into the same tank.
pub spec fn passes_a_unit(rig: Rig, before: Rig, place: Place, inlet: Side) -> Bool {
  from = water_at(before, place, inlet) else return false
  to = water_at(before, place, inlet.opposite()) else return false
  before.tanks[from].water == 0
    or from == to
    or (rig.tanks[from].water == before.tanks[from].water - 1
      and rig.tanks[to].water == before.tanks[to].water + 1)
}

// ## A chain of tanks

// One stretch of a chain, and the side by which the chain enters it.
pub data Link { place: Place, inlet: Side }

// Whether this link is full and has no drive, and leads from under the water of one open tank to
// under that of the other. If it has a valve, that points the same way.
spec fn rests_between(rig: Rig, link: Link, one: Size, other: Size) -> Bool {
  hose = rig.hoses.get(link.place.hose) else return false
  stretch = hose.stretches.get(link.place.stretch) else return false
  stretch.opening(link.inlet).tank == some(one)
    and stretch.opening(link.inlet.opposite()).tank == some(other)
    and not is_against_valve(rig, link.place, link.inlet)
    and drive_in(rig, link.place) returns _
    and drive_in(rig, link.place) == 0
    and step_between(rig, link.place) is not none
}

// `links` lead from each tank of the `chain` to the next. They may run either way, and the chain
// may be any length, and double back or go round in loops.
pub proof fn joined_tanks_rest_as_pumped(bench: Bench, chain: [Size], links: [Link]) {
  spec rig = bench.rig
  spec tanks = rig.tanks

  require chain.size == links.size + 1 and chain.all(index => index < tanks.size)
  require every k, link in links { rests_between(rig, link, chain[k], chain[k + 1]) }

  spec lifts = links.map(link => pumping(rig, link.place, link.inlet))
  spec rise = tanks[chain[links.size]].surface() - tanks[chain[0]].surface()

  // The last tank is no lower than the pumps would hold it. Only a valve can hold it higher.
  claim rise > lifts.sum() - ticks_per_cell
  spec has_valve = links.any(link => is_against_valve(rig, link.place, link.inlet.opposite()))
  claim has_valve or rise < lifts.sum() + ticks_per_cell

  a_walk_keeps_up(tanks.map(tank => Int(tank.surface())), chain, lifts, 1)
  if not has_valve {
    a_walk_keeps_up(tanks.map(tank => Int(tank.surface())), chain, lifts, -1)
  }
}

// ## Lemmas

// Each pump's strength is a multiple of this, which is more than all the slack round any loop.
const ten_cells = 10 * ticks_per_cell

// Whether a walk rises by each of its `lifts`, but for the slack. With a `sign` of -1, whether it
// rises by no more.
spec fn keeps_up(surfaces: [Int], walk: [Size], lifts: [Int], sign: Int) -> Bool {
  (sign == 1 or sign == -1)
    and walk.size == lifts.size + 1
    and walk.all(index => index < surfaces.size)
    and every k, lift in lifts {
      lift % ten_cells == 0
        and signed(surfaces[walk[k + 1]] - surfaces[walk[k]] - lift, sign) >= -water_slack
    }
}

spec fn signed(amount: Int, sign: Int) -> Int {
  if sign == 1 { amount } else { -amount }
}

// How far the end of a walk is above where its lifts would bring it.
spec fn surplus(surfaces: [Int], walk: [Size], lifts: [Int]) -> Int {
  surfaces[walk[lifts.size]] - surfaces[walk[0]] - lifts.sum()
}

// A walk that's longer than there are tanks has a loop, which can be cut out.
proof fn a_walk_keeps_up(surfaces: [Int], walk: [Size], lifts: [Int], sign: Int) {
  require surfaces.size <= max_tanks and keeps_up(surfaces, walk, lifts, sign)
  claim signed(surplus(surfaces, walk, lifts), sign) > -ticks_per_cell

  if range_list(0, walk.size).first_where(k => walk[..k].has(walk[k])) is some(again) {
    first = walk[..again].find(walk[again]) else 0

    // The first loop has at most 15 links, so its pumps can't add up to anything but a loss.
    pigeonhole_in_range(walk[..again], index => Int(index), 0, surfaces.size)
    slack_adds_up(surfaces, walk[first..again + 1], lifts[first..again], sign)
    prove signed(lifts[first..again].sum(), sign) <= 0
    a_walk_keeps_up(surfaces, walk[..first] + walk[again..], lifts[..first] + lifts[again..], sign)
  } else {
    // With no loop, it's a chain of at most 15 tanks, whose slack comes to less than one cell.
    pigeonhole_in_range(walk, index => Int(index), 0, surfaces.size)
    slack_adds_up(surfaces, walk, lifts, sign)
  }
}

proof fn slack_adds_up(surfaces: [Int], walk: [Size], lifts: [Int], sign: Int) {
  require keeps_up(surfaces, walk, lifts, sign)
  claim signed(surplus(surfaces, walk, lifts), sign) >= -water_slack * lifts.size
  claim lifts.sum() % ten_cells == 0

  if lifts.size > 0 {
    slack_adds_up(surfaces, walk[..lifts.size], lifts[..lifts.size - 1], sign)
  }
}
