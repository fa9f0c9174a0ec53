// What goes into a stretch at one of its openings, and what becomes of a parcel that comes out.
import ./arrival { Arrival }
import ./drop { Drop }
import ./flow { Parcel }
import ./hose { Side }
import ./laws/backflow { trades_by }
import ./laws/losses { keeps_to_itself, loses_only_to_hoses }
import ./laws/terms { is_shut, water_at }
import ./rig { Place, Rig }

// Takes a unit of whatever is at this side's opening: a tank's water or air, or the room's air.
pub fn draw(edit rig: Rig, place: Place, inlet: Side) -> Parcel? {
  proved require not is_shut(rig, place)
  claim if result is some(parcel) {
    rig.water() == (old rig).water() - parcel.water_units()
      and rig.air() == (old rig).air() - parcel.air_units()
  } else {
    identical(rig, old rig)
  }

  claim keeps_to_itself(rig, old rig, place) and identical(rig.hoses, (old rig).hoses)
  claim loses_only_to_hoses(rig, old rig)
  claim every index, tank in rig.tanks {
    tank.water == (old rig).tanks[index].water or water_at(old rig, place, inlet) == some(index)
  }

  claim if result is some(parcel) { trades_by(rig, old rig, place, inlet, parcel, -1) }

  hose = rig.hoses[place.hose]
  source = hose.stretches[place.stretch].opening(inlet)
  if source.tank is some(index) and rig.tanks[index].surface() > hose.heights[source.joint] {
    if rig.tanks[index].water == 0 { return none }
    return siphon_from(edit rig, place, inlet, index)
  }

  draw_air(edit rig, place, inlet)
}

// Water gets from a tank into a hose only here, or in a relay. A step's claims count these calls,
// so any other way would break them.
fn siphon_from(edit rig: Rig, place: Place, inlet: Side, tank: Size) -> Parcel {
  require rig.hoses[place.hose].stretches[place.stretch].opening(inlet).tank == tank

  rig.tanks[tank].water -= 1
  :water(rig.tanks[tank].tint)
}

pub fn draw_air(edit rig: Rig, place: Place, inlet: Side) -> Parcel? {
  proved require not is_shut(rig, place)

  source = rig.hoses[place.hose].stretches[place.stretch].opening(inlet)
  if source.tank is some(index) and rig.tanks[index].air is some(air) {
    if air == 0 { return none }
    draw_from_lid(edit rig, place, inlet, index)
  } else {
    rig.room.air -= 1
  }

  :air
}

// Likewise, air gets out from under a lid only here.
fn draw_from_lid(edit rig: Rig, place: Place, inlet: Side, tank: Size) {
  proved require not is_shut(rig, place)
  require rig.hoses[place.hose].stretches[place.stretch].opening(inlet).tank == tank

  rig.tanks[tank].air = rig.tanks[tank].sealed_air() - 1
}

// Water that comes out under a surface or a lid joins that tank at once. Elsewhere it flies.
pub fn deliver(
  edit rig: Rig,
  place: Place,
  side: Side,
  parcel: Parcel,
  speed: F32,
  edit arrivals: List<Arrival>,
) {
  claim rig.water() == (old rig).water() + parcel.water_units()
  claim rig.air() == (old rig).air() + parcel.air_units()
  claim keeps_to_itself(rig, old rig, place) and identical(rig.hoses, (old rig).hoses)
  claim if parcel.is_water() and water_at(old rig, place, side) is some(index) {
    rig.tanks[index].water == (old rig).tanks[index].water + 1
  }

  claim every index, tank in rig.tanks {
    was = (old rig).tanks[index]
    tank.water >= was.water and tank.sealed_air() >= was.sealed_air()
  }

  claim trades_by(rig, old rig, place, side, parcel, 1)

  hose = rig.hoses[place.hose]
  outlet = hose.stretches[place.stretch].opening(side)
  (at, velocity) = (hose.path[outlet.joint], hose.aim(outlet.joint) * speed)
  is_under_water = hose.mouth(outlet, rig.tanks).is_under_water()
  match parcel {
    :water(tint) => {
      if outlet.tank is some(index) and (is_under_water or rig.tanks[index].is_sealed()) {
        rig.tanks[index].add_water(tint)
      } else {
        rig.room.release(Drop { at, velocity, tint })
        return
      }
    }
    :air => {
      if outlet.tank is some(index) and rig.tanks[index].air is some(air) {
        rig.tanks[index].air = air + 1
      } else {
        rig.room.air += 1
      }

      if not is_under_water { return }
    }
  }

  arrivals.push(Arrival { parcel, at, velocity, tank: outlet.tank, is_jet: true })
}
