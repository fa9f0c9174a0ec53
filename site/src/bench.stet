// The rig, and the books that account for it. The page can only change a rig through a Bench, so
// these claims hold whatever anyone does.
import ./arrival { Arrival }
import ./change { Change }
import ./drop { Drop }
import ./laws/apparatus { is_connected }
import ./laws/losses { loses_only_to_hoses_and_rims }
import ./laws/pouring { is_filled_by_taps, is_shut_in, is_topped_up, takes_in_only }
import ./laws/seals { gains_only_from_taps }
import ./lids
import ./openings
import ./physics
import ./relays
import ./rig { Rig, max_tanks }
import ./soundness { is_sound }

pub type Bench { pub readonly rig: Rig, pub readonly poured: Int }
  // Each unit of water that was ever poured is in a tank, in a hose, in flight or down the drain.
  claim @rig.water() == @poured
  // Each unit of air under a lid or in a hose is one that the room has lost.
  claim @rig.air() == 0
  // A longer chain of tanks could rest more than a cell out of level.
  claim @rig.tanks.size <= max_tanks
  // No hose goes on drawing from a tank that it has been pulled out of.
  claim is_connected(@rig)
  // What's in the tanks and hoses changes only in a step or by a tool, and those two say how. The
  // exception is water that's poured under a lid.
  claim every method except [step, apply] { is_topped_up(@rig, old @rig) }

// Opens the books on a rig, counting all that it has now as poured in or taken from the room.
pub fn Bench.new(take rig: Rig) -> Bench {
  require rig.tanks.size <= max_tanks

  rig.reconnect()
  rig.room.air = -rig.enclosed_air()
  Bench { poured: rig.water_in_play() + rig.room.drained, rig }
}

// Takes up the books of a rig that was kept. It's none if they don't balance, or if the rig breaks
// any other rule of the bench.
pub fn Bench.reopen(rig: Rig, poured: Int) -> Bench? {
  claim if result is some(bench) { bench.rig == rig and bench.poured == poured }

  if not is_sound(rig) { return none }
  bench = Bench(rig)
  if bench.rig == rig and bench.poured == poured { bench } else { none }
}

// `air` is all that's under lids and in hoses.
pub data Books { poured: Int, in_play: Int, drained: Int, air: Int }

pub fn Bench.books(self) -> Books {
  claim result.poured == result.in_play + result.drained

  Books {
    poured: @poured,
    in_play: @rig.water_in_play(),
    drained: @rig.room.drained,
    air: @rig.enclosed_air(),
  }
}

pub fn Bench.step(edit self, edit arrivals: List<Arrival>) {
  // With the taps off, no water is added.
  claim if (old @rig).taps.all(tap => not tap.is_on) { @poured == old @poured }

  // A tank loses only what hoses draw from it, or what goes over its rim. `physics.step` claims
  // that each unit of water which they draw keeps the siphon rule, or is relayed to a lower tank.
  claim loses_only_to_hoses_and_rims(@rig, old @rig)
  claim never uses openings.siphon_from except [physics.step]
  claim never uses relays.hand_over except [physics.step]
  claim physics.step called

  // Whatever is sealed off from the room keeps its air to the unit, and loses no water. It gains
  // water only from a tap inside it.
  claim gains_only_from_taps(@rig, old @rig)

  for index in 0..@rig.taps.size {
    invariant is_filled_by_taps(@rig, old @rig)

    count = @rig.taps[index].run()
    @pour(@rig.taps[index].drop(), count, edit arrivals)
  }

  spec filled = @rig
  physics.step(edit @rig, edit arrivals)
  proof seals.taps_break_no_seal(@rig, filled, old @rig)
}

pub fn Bench.apply(edit self, change: Change) -> ignorable List<Arrival> {
  require change is not :add_tank(_) or @rig.tanks.size < max_tanks
  claim @poured == old @poured or change is :prime(..) | :add_tank(_) | :add_hose(_)
  claim change.spares_tanks(@rig, old @rig) and change.spares_hoses(@rig, old @rig)
  claim change.spills_only_outside(@rig, old @rig)

  @poured += change.water_needed(@rig)
  change.apply(edit @rig)
}

// Pours from a tap or the jug, which waits if it's in a lidded tank that can take no more.
pub fn Bench.pour(edit self, drop: Drop, count: Size, edit arrivals: List<Arrival>) {
  claim old @poured <= @poured <= old @poured + count
  claim @poured == old @poured + count or lids.must_wait(@rig, drop.at)
  claim identical(@rig.taps, (old @rig).taps) and @rig.room.drained == (old @rig).room.drained

  // Under a lid, it all joins that tank. Anywhere else, it all flies.
  claim @rig.room.drops.size - (old @rig).room.drops.size
    == (if is_shut_in(old @rig, drop.at) { 0 } else { count })
  claim takes_in_only(@rig, old @rig, List.filled(count, drop))

  for done in 0..count {
    invariant @poured == old @poured + done and is_topped_up(@rig, old @rig)
    invariant takes_in_only(@rig, old @rig, List.filled(done, drop))

    if lids.must_wait(@rig, drop.at) { return }
    lids.let_go(edit @rig, drop, edit arrivals)
    @poured += 1
  }
}
