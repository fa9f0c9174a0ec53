// Rules 7 and 8: what becomes of water that's let go under a lid.
import shading { Vec2 }
import ../drop { Drop }
import ../rig { Rig }
import ../tank { Tank }
import ./apparatus { same_apparatus }

pub spec fn is_shut_in(rig: Rig, at: Vec2) -> Bool {
  rig.tanks.any(tank => tank.is_sealed() and tank.contains(at))
}

pub spec fn has_running_tap(rig: Rig, tank: Size) -> Bool {
  rig.taps.any(tap => tap.is_on and rig.tanks[tank].contains(tap.at))
}

// No tank or hose has changed, except that lidded tanks may have gained water.
pub spec fn is_topped_up(rig: Rig, before: Rig) -> Bool {
  same_apparatus(rig, before)
    and identical(rig.hoses, before.hoses)
    and every index, tank in rig.tanks {
      was = before.tanks[index]
      identical(tank, was) or (was.is_sealed() and tank.air == was.air and tank.water > was.water)
    }
}

// The same, and only a tank with a tap running inside it has gained any.
pub spec fn is_filled_by_taps(rig: Rig, before: Rig) -> Bool {
  is_topped_up(rig, before) and every index, tank in rig.tanks {
    tank.water == before.tanks[index].water or has_running_tap(before, index)
  }
}

// Each tank has gained no more than those of these drops that are under its lid.
pub spec fn takes_in_only(rig: Rig, before: Rig, drops: [Drop]) -> Bool {
  rig.tanks.size == before.tanks.size
    and every index, tank in rig.tanks { has_taken_in(tank, before.tanks[index], drops) }
}

// The same of one tank. It could still take loose water when it got the last of them.
pub spec fn has_taken_in(tank: Tank, was: Tank, drops: [Drop]) -> Bool {
  if tank.water == was.water { return true }
  tank.is_sealed()
    and was.water < tank.water <= was.water + drops.count(drop => was.contains(drop.at))
    and tank.water <= tank.shape.rows.sum()
    and 4 * tank.sealed_air() < 5 * (tank.air_room() + 1)
}

// Nothing has been drained, unless some lidded tank can take no more.
pub spec fn drains_only_excess(rig: Rig, before: Rig) -> Bool {
  rig.room.drained == before.room.drained
    or rig.tanks.any(tank => tank.is_sealed() and not tank.takes_loose_water())
}
