// Why water stands level across a whole bench. Like laws.stet, this is only for claims.
import ./bench { Bench }
import ./current { Place, drive_in }
import ./flow { water_slack }
import ./laws { step_between }
import ./rig { Rig, max_tanks }
import ./units { ticks_per_cell }

// Whether this stretch is full and has no drive, with its two ends under water in these open tanks.
spec fn rests_between(rig: Rig, place: Place, one: Size, other: Size) -> Bool {
  hose = rig.hoses.get(place.hose) else return false
  stretch = hose.stretches.get(place.stretch) else return false
  ends = (stretch.start.tank, stretch.end.tank)
  if ends != (some(one), some(other)) and ends != (some(other), some(one)) { return false }
  drive_in(rig, place) returns _
    and drive_in(rig, place) == 0
    and step_between(rig, place) is not none
}

// `links` lead from each tank of the `chain` to the next. They may run either way, and the chain
// may be any length, and double back or go round in loops.
pub proof fn joined_tanks_rest_level(bench: Bench, chain: [Size], links: [Place]) {
  spec tanks = bench.rig.tanks

  require chain.size == links.size + 1 and chain.all(index => index < tanks.size)
  require every k, link in links { rests_between(bench.rig, link, chain[k], chain[k + 1]) }

  claim (tanks[chain[links.size]].surface() - tanks[chain[0]].surface()).abs() < ticks_per_cell

  a_walk_is_level(tanks.map(tank => Int(tank.surface())), chain)
}

// A walk that's longer than there are tanks has a loop, which can be cut out.
proof fn a_walk_is_level(surfaces: [Int], walk: [Size]) {
  require surfaces.size <= max_tanks and walk.size >= 1 and walk.all(index => index < surfaces.size)
  require every k in 1..walk.size {
    (surfaces[walk[k]] - surfaces[walk[k - 1]]).abs() <= water_slack
  }

  claim (surfaces[walk[walk.size - 1]] - surfaces[walk[0]]).abs() < ticks_per_cell

  if range_list(0, walk.size).first_where(k => walk[..k].has(walk[k])) is some(again) {
    first = walk[..again].find(walk[again]) else 0
    a_walk_is_level(surfaces, walk[..first] + walk[again..])
  } else {
    pigeonhole_in_range(walk, index => Int(index), 0, surfaces.size)

    // With no loop, it's a chain of at most 15 tanks.
    a_chain_is_level(walk.map(index => surfaces[index]))
  }
}

// The slack in each hose adds up along a chain of tanks. With as many as the bench allows, it still
// comes to less than one cell.
proof fn a_chain_is_level(surfaces: [Int]) {
  require 1 <= surfaces.size <= max_tanks
  require every k in 1..surfaces.size { (surfaces[k] - surfaces[k - 1]).abs() <= water_slack }
  claim (surfaces[surfaces.size - 1] - surfaces[0]).abs() <= water_slack * (surfaces.size - 1)
  claim (surfaces[surfaces.size - 1] - surfaces[0]).abs() < ticks_per_cell

  if surfaces.size > 1 { a_chain_is_level(surfaces[..surfaces.size - 1]) }
}
