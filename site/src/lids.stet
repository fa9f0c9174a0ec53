// Water that's let go under a lid. It joins that tank at once, as a hose's does. So all water in
// flight is outside the lidded tanks, even when one of them has been dragged over it.
import shading { Vec2 }
import ./arrival { Arrival }
import ./drop { Drop }
import ./laws/pouring { drains_only_excess, has_taken_in, is_shut_in, is_topped_up, takes_in_only }
import ./rig { Rig }

// The index of the lidded tank that a place is in.
fn lid_over(rig: Rig, at: Vec2) -> Size? {
  rig.tanks.find_where(tank => tank.is_sealed() and tank.contains(at))
}

// Whether a tap or the jug has to wait, if its spout is here.
pub fn must_wait(rig: Rig, at: Vec2) -> Bool {
  lid_over(rig, at) is some(index) and not rig.tanks[index].takes_loose_water()
}

// Lets go of a unit of water, from a tap, the jug or an erased hose.
pub fn let_go(edit rig: Rig, drop: Drop, edit arrivals: List<Arrival>) {
  claim rig.gains(old rig, 1) and is_topped_up(rig, old rig)
  claim takes_in_only(rig, old rig, [drop])

  // It flies just if it's outside, and is drained just if the tank that it's in can't take it.
  claim rig.room.drops.size
    == (old rig).room.drops.size + (if is_shut_in(old rig, drop.at) { 0 } else { 1 })
  claim rig.room.drained
    == (old rig).room.drained + (if must_wait(old rig, drop.at) { 1 } else { 0 })

  index = lid_over(rig, drop.at) else return rig.room.release(drop)
  take_in(edit rig, index, drop, edit arrivals)
}

// Takes a hose away, and lets go of its water where it was.
pub fn erase_hose(edit rig: Rig, index: Size, edit arrivals: List<Arrival>) {
  claim rig.conserves(old rig) and index < (old rig).hoses.size
  claim identical(rig.hoses, (old rig).hoses.without(index))
  claim every k, tank in rig.tanks { tank.air == (old rig).tanks[k].air }

  spec loose = (old rig).hoses[index].drops()
  claim takes_in_only(rig, old rig, loose) and drains_only_excess(rig, old rig)
  claim rig.room.drops.size
    == (old rig).room.drops.size + loose.count(drop => not is_shut_in(old rig, drop.at))

  drops = rig.remove_hose(index)
  for done, drop in drops {
    invariant rig.gains(old rig, done - drops.size)
    invariant takes_in_only(rig, old rig, drops[..done])
    invariant rig.room.drops.size
      == (old rig).room.drops.size + drops[..done].count(it => not is_shut_in(old rig, it.at))

    let_go(edit rig, drop, edit arrivals)
  }
}

// The lid traps the air first, and then any drops that it has shut in squeeze that.
pub fn put_on(edit rig: Rig, index: Size, edit arrivals: List<Arrival>) {
  claim rig.conserves(old rig) and identical(rig.hoses, (old rig).hoses)
  claim identical(rig.tanks, (old rig).tanks.with_item_at(index, rig.tanks[index]))
  claim drains_only_excess(rig, old rig)

  spec was = (old rig).tanks[index]
  claim if was.is_sealed() {
    identical(rig, old rig)
  } else {
    rig.tanks[index].air == some(was.air_room())
      and has_taken_in(rig.tanks[index], was, (old rig).room.drops)
      and identical(rig.room.drops, (old rig).room.drops.filter(drop => not was.contains(drop.at)))
  }

  if rig.tanks[index].is_sealed() { return }
  rig.set_lid(index, true)
  drops = replace(edit rig.room.drops, [])
  for done, drop in drops {
    invariant rig.gains(old rig, done - drops.size)
    invariant has_taken_in(rig.tanks[index], was, drops[..done])

    if rig.tanks[index].contains(drop.at) {
      take_in(edit rig, index, drop, edit arrivals)
    } else {
      rig.room.drops.push(drop)
    }
  }
}

fn take_in(edit rig: Rig, index: Size, drop: Drop, edit arrivals: List<Arrival>) {
  if not rig.tanks[index].takes_loose_water() {
    rig.room.drained += 1
    return
  }

  rig.tanks[index].add_water(drop.tint)
  (at, velocity) = (drop.at, drop.velocity)
  arrivals.push(Arrival { parcel: :water(drop.tint), at, velocity, tank: index, is_jet: true })
}
