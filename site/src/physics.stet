// One step of the whole rig.
import shading { vec2 }
import ./arrival { Arrival }
import ./current
import ./drop { Drop }
import ./laws/apparatus { same_apparatus }
import ./laws/losses {
  fits_its_water, loses_only_to_hoses, loses_only_to_hoses_and_rims, only_overflows, spares_lids,
}
import ./laws/seals { keeps_seals }
import ./laws/siphons { may_relay, may_siphon }
import ./openings
import ./relays
import ./rig { Place, Rig }

pub fn step(edit rig: Rig, edit arrivals: List<Arrival>) {
  claim rig.conserves(old rig) and same_apparatus(rig, old rig)
  claim loses_only_to_hoses_and_rims(rig, old rig) and keeps_seals(rig, old rig)

  // Between steps, no open tank has more water than fits, so a lid always traps some air.
  claim if succeeds {
    every tank in rig.tanks { fits_its_water(tank) }
  }

  // Each unit changes the levels, so each is judged by the rig as it is at that moment.
  claim before openings.siphon_from(now, at, inlet, tank) { may_siphon(now, at, inlet, tank) }
  claim before relays.hand_over(now, _, way) { may_relay(now, way) }

  // No stretch misses its turn.
  claim if succeeds {
    every hose in 0..rig.hoses.size { has_run(hose, rig.hoses[hose].stretches.size) }
  }

  for hose in 0..rig.hoses.size {
    invariant every done in 0..hose { has_run(done, rig.hoses[done].stretches.size) }
    invariant loses_only_to_hoses(rig, old rig) and keeps_seals(rig, old rig)

    for stretch in 0..rig.hoses[hose].stretches.size {
      invariant every done in 0..hose { has_run(done, rig.hoses[done].stretches.size) }
      invariant has_run(hose, stretch)
      invariant loses_only_to_hoses(rig, old rig) and keeps_seals(rig, old rig)

      current.run(edit rig, Place { hose, stretch }, edit arrivals)
    }
  }

  relays.step(edit rig, edit arrivals)
  fly_drops(edit rig, edit arrivals)
  for index in 0..rig.tanks.size {
    invariant loses_only_to_hoses_and_rims(rig, old rig) and keeps_seals(rig, old rig)
    invariant every done in 0..index { fits_its_water(rig.tanks[done]) }

    overflow(edit rig, index)
  }
}

// Whether the first `count` stretches of a hose have been run.
spec fn has_run(hose: Size, count: Size) -> Bool {
  every stretch in 0..count { current.run(place: Place { hose, stretch }) called }
}

// What an open tank can't hold goes over its rim, on each side in turn.
pub fn overflow(edit rig: Rig, index: Size) {
  claim rig.conserves(old rig) and spares_lids(rig, old rig)
  claim only_overflows(rig, old rig) and keeps_seals(rig, old rig)
  claim every k, tank in rig.tanks {
    if k == index { fits_its_water(tank) } else { identical(tank, (old rig).tanks[k]) }
  }

  tank = rig.tanks[index]
  if tank.is_sealed() { return }
  (rim, top, tint) = (tank.span_at(tank.top()), tank.top(), tank.tint)
  for _ in 0..tank.water - tank.shape.capacity() {
    is_left = rig.room.released % 2 == 0
    at = vec2(if is_left { rim.left - 0.7 } else { rim.right + 0.7 }, top)
    rig.tanks[index].water -= 1
    rig.room.release(Drop { at, velocity: vec2(if is_left { -1 } else { 1 }, -6), tint })
  }
}

fn fly_drops(edit rig: Rig, edit arrivals: List<Arrival>) {
  claim rig.conserves(old rig) and spares_lids(rig, old rig)
  claim only_overflows(rig, old rig) and keeps_seals(rig, old rig)

  drops = replace(edit rig.room.drops, [])
  for done, before in drops {
    invariant rig.gains(old rig, done - drops.size) and spares_lids(rig, old rig)
    invariant only_overflows(rig, old rig)

    var drop = copy before
    fate = drop.fly(rig.tanks)
    match fate {
      :flying => rig.room.drops.push(drop)
      :landed(index) => {
        rig.tanks[index].add_water(drop.tint)
        arrivals.push(arrival_of(drop, index))
      }
      :drained => {
        rig.room.drained += 1
        arrivals.push(arrival_of(drop, none))
      }
    }
  }
}

fn arrival_of(drop: Drop, tank: Size?) -> Arrival {
  Arrival { parcel: :water(drop.tint), at: drop.at, velocity: drop.velocity, tank }
}
