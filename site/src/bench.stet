// The rig, and the books that account for it. The page can only change a rig through a Bench, so
// these claims hold whatever anyone does.
import ./change { Change }
import ./current { Arrival }
import ./drop { Drop }
import ./laws { is_connected, loses_only_to_hoses_and_rims, spares_lids }
import ./physics
import ./rig { Rig, max_tanks }
import ./seals { keeps_seals }
import ./relays

pub type Bench { pub readonly rig: Rig, pub readonly poured: Int }
  // Each unit of water that was ever poured is in a tank, in a hose, in flight or down the drain.
  claim @rig.water() == @poured
  // Each unit of air under a lid or in a hose is one that the room has lost.
  claim @rig.air() == 0
  // A longer chain of tanks could rest more than a cell out of level.
  claim @rig.tanks.size <= max_tanks
  // No hose goes on drawing from a tank that it has been pulled out of.
  claim is_connected(@rig)
  // What's in the tanks and hoses changes only in a step or by a tool, and those two say how.
  claim every method except [step, apply] {
    identical(@rig.tanks, (old @rig).tanks) and identical(@rig.hoses, (old @rig).hoses)
  }

// Opens the books on a rig, counting all that it has now as poured in or taken from the room.
pub fn Bench.new(take rig: Rig) -> Bench {
  require rig.tanks.size <= max_tanks

  rig.reconnect()
  rig.room.air = -rig.enclosed_air()
  Bench { poured: rig.water_in_play() + rig.room.drained, rig }
}

// `air` is all that's under lids and in hoses.
pub data Books { poured: Int, in_play: Int, drained: Int, air: Int }

pub fn Bench.books(self) -> Books {
  claim result.poured == result.in_play + result.drained

  Books {
    poured: @poured,
    in_play: @rig.water_in_play(),
    drained: @rig.room.drained,
    air: @rig.enclosed_air(),
  }
}

pub fn Bench.step(edit self, edit arrivals: List<Arrival>) {
  // With the taps off, no water is added.
  claim if (old @rig).taps.all(tap => not tap.is_on) { @poured == old @poured }

  // A tank loses only what hoses draw from it, or what goes over its rim. `physics.step` claims
  // that each unit of water which they draw keeps the siphon rule, or is relayed to a lower tank.
  claim loses_only_to_hoses_and_rims(@rig, old @rig)
  claim never uses current.siphon_from except [physics.step]
  claim never uses relays.hand_over except [physics.step]
  claim physics.step called

  // Whatever is sealed off from the room keeps its own air and water, to the unit.
  claim keeps_seals(@rig, old @rig)

  for index in 0..@rig.taps.size {
    count = @rig.taps[index].run()
    @pour(@rig.taps[index].drop(), count)
  }

  prove keeps_seals(@rig, old @rig)
  physics.step(edit @rig, edit arrivals)
}

pub fn Bench.apply(edit self, change: Change) {
  require change is not :add_tank(_) or @rig.tanks.size < max_tanks
  claim @poured == old @poured or change is :prime(..) | :add_tank(_) | :add_hose(_)
  claim change.spares_tanks(@rig, old @rig) and change.spares_hoses(@rig, old @rig)

  @poured += change.water_needed(@rig)
  change.apply(edit @rig)
}

pub fn Bench.pour(edit self, drop: Drop, count: Size) {
  claim @poured == old @poured + count and identical(@rig.taps, (old @rig).taps)
  claim spares_lids(@rig, old @rig) and identical(@rig.tanks, (old @rig).tanks)

  for _ in 0..count {
    @rig.room.release(drop)
    @poured += 1
  }
}
