// Each opening is in the tank that it seems to be in, and running water moves no glass or rubber.
import shading { Vec2 }
import ../hose { Hose, Opening }
import ../rig { Rig }
import ../tank { Tank }

// Each opening knows the tank that it's in, or else it's in none. All the other rules go by that.
pub spec fn is_connected(rig: Rig) -> Bool {
  every hose in rig.hoses { knows_its_tanks(hose, rig.tanks) }
}

pub spec fn knows_its_tanks(hose: Hose, tanks: [Tank]) -> Bool {
  every stretch in hose.stretches {
    knows_its_tank(stretch.start, hose.path, tanks)
      and knows_its_tank(stretch.end, hose.path, tanks)
  }
}

spec fn knows_its_tank(opening: Opening, path: [Vec2], tanks: [Tank]) -> Bool {
  at = path.get(opening.joint) else return false
  if opening.tank is some(index) {
    index < tanks.size and tanks[index].contains(at)
  } else {
    every tank in tanks { not tank.contains(at) }
  }
}

// Only what's in the tanks and hoses may differ. Nothing has been moved, opened or shut.
pub spec fn same_apparatus(rig: Rig, before: Rig) -> Bool {
  rig.tanks.size == before.tanks.size
    and rig.hoses.size == before.hoses.size
    and (every index, tank in rig.tanks { same_glass(tank, before.tanks[index]) })
    and (every index, hose in rig.hoses { same_rubber(hose, before.hoses[index]) })
}

spec fn same_glass(tank: Tank, was: Tank) -> Bool {
  tank.is_sealed() == was.is_sealed()
    and identical(tank, Tank { ..was, water: tank.water, tint: tank.tint, air: tank.air })
}

spec fn same_rubber(hose: Hose, was: Hose) -> Bool {
  identical(hose.path, was.path)
    and hose.heights == was.heights
    and hose.pinches == was.pinches
    and hose.pump == was.pump
    and hose.valve == was.valve
    and hose.stretches.size == was.stretches.size
    and every index, stretch in hose.stretches {
      stretch.start == was.stretches[index].start and stretch.end == was.stretches[index].end
    }
}
