// Rules 1 and 2: a tank loses water or air only to its own hoses, or over its rim.
import ../openings
import ../relays
import ../rig { Place, Rig }
import ../tank { Tank }
import ./apparatus { same_apparatus }
import ./terms { lids_on }

// ## What each part of a step leaves alone

spec fn opens_into(rig: Rig, place: Place, tank: Int) -> Bool {
  stretch = rig.hoses[place.hose].stretches[place.stretch]
  stretch.start.tank == some(tank) or stretch.end.tank == some(tank)
}

// A stretch has touched no other hose, and no tank but those that it opens into, and has drained
// nothing. If both of them have lids, it has let nothing in from the room, and nothing out.
pub spec fn keeps_to_itself(rig: Rig, before: Rig, place: Place) -> Bool {
  same_apparatus(rig, before)
    and (every index, hose in rig.hoses {
      index == place.hose or identical(hose, before.hoses[index])
    })
    and rig.room.drained == before.room.drained
    and (every index in 0..rig.tanks.size {
      opens_into(before, place, index) or identical(rig.tanks[index], before.tanks[index])
    })
    and (lids_on(before, place) < 2 or identical(rig.room, before.room))
}

// No hose has changed, nor anything that has a lid, and the room has the same air.
pub spec fn spares_lids(rig: Rig, before: Rig) -> Bool {
  same_apparatus(rig, before)
    and identical(rig.hoses, before.hoses)
    and rig.room.air == before.room.air
    and every index in 0..rig.tanks.size {
      not before.tanks[index].is_sealed() or identical(rig.tanks[index], before.tanks[index])
    }
}

// Colors may have moved, but every tank and hose has as much water and air as it had.
pub spec fn same_amounts(rig: Rig, before: Rig) -> Bool {
  same_apparatus(rig, before)
    and rig.conserves(before)
    and (every index, tank in rig.tanks {
      tank.water == before.tanks[index].water and tank.air == before.tanks[index].air
    })
    and every index, hose in rig.hoses {
      hose.water() == before.hoses[index].water() and hose.air() == before.hoses[index].air()
    }
}

// ## What hoses draw

// Whether a tank still has all the water that it had `before`, but for the units that hoses have
// drawn since then. `physics.step` claims that each of those was a working siphon's or relay's.
spec fn has_its_water(rig: Rig, before: Rig, index: Size) -> Bool {
  drawn = openings.siphon_from(tank: index).calls.size + relays.hand_over(source: index).calls.size
  rig.tanks[index].water + drawn >= before.tanks[index].water
}

spec fn has_its_air(rig: Rig, before: Rig, index: Size) -> Bool {
  drawn = openings.draw_from_lid(tank: index).calls.size
  rig.tanks[index].sealed_air() + drawn >= before.tanks[index].sealed_air()
}

pub spec fn loses_only_to_hoses(rig: Rig, before: Rig) -> Bool {
  rig.tanks.size == before.tanks.size and every index in 0..rig.tanks.size {
    has_its_air(rig, before, index) and has_its_water(rig, before, index)
  }
}

// ## What overflows

// The same, except that an open tank may have overflowed, and then it's still full to the rim.
pub spec fn loses_only_to_hoses_and_rims(rig: Rig, before: Rig) -> Bool {
  rig.tanks.size == before.tanks.size and every index in 0..rig.tanks.size {
    has_its_air(rig, before, index)
      and (has_its_water(rig, before, index) or is_brimming(rig.tanks[index]))
  }
}

// A tank has lost water only if it's still full to the rim.
pub spec fn only_overflows(rig: Rig, before: Rig) -> Bool {
  rig.tanks.size == before.tanks.size and every index, tank in rig.tanks {
    was = before.tanks[index]
    is_brimming(tank) or (tank.water >= was.water and not is_brimming(was))
  }
}

// Only a lid can hold in more water than there's room for below the rim.
pub spec fn fits_its_water(tank: Tank) -> Bool {
  tank.is_sealed() or tank.water <= tank.shape.rows.sum()
}

spec fn is_brimming(tank: Tank) -> Bool {
  not tank.is_sealed() and tank.water >= tank.shape.rows.sum()
}
