// Everything that a tinkerer can do to a rig. Tanks, hoses and taps are named by their indexes.
import shading { Vec2 }
import ./arrival { Arrival }
import ./drop { Drop }
import ./dye { Dye }
import ./hose { Hose }
import ./laws/apparatus { is_connected }
import ./laws/pouring { drains_only_excess, has_taken_in, is_shut_in }
import ./laws/resizing { moves_only_rim }
import ./lids
import ./pump { Pump }
import ./rig { Rig, max_tanks, same_parcels }
import ./rims
import ./shape { Shape }
import ./tank { Tank }
import ./tap { Tap }
import ./units { Height }
import ./valve { Valve }

pub type Change =
  | add_tank(Tank)
  | add_hose(Hose)
  | add_tap(Tap)
  | move_tank(index: Size, x: F32, floor: Height)
  | move_rim(tank: Size, height: Size, former: Shape)
  | lay_hose(index: Size, path: List<Vec2>)
  | set_tap(index: Size, tap: Tap)
  | set_lid(tank: Size, is_sealed: Bool)
  | prime(hose: Size, dye: Dye)
  | bubble(hose: Size, joint: Size)
  | prick(hose: Size, joint: Size)
  | patch(hose: Size, joint: Size)
  | pinch(hose: Size, joint: Size)
  | unpinch(hose: Size, joint: Size)
  | set_pump(hose: Size, pump: Pump?)
  | set_valve(hose: Size, valve: Valve?)
  | remove_tank(Size)
  | remove_hose(Size)
  | remove_tap(Size)

// How much new water it takes to make this change.
pub fn Change.water_needed(self, rig: Rig) -> Size {
  match self {
    :add_tank(tank) => tank.water
    :add_hose(hose) => hose.water()
    :prime(index, _) => rig.hoses[index].air()
    else => 0
  }
}

// Whether the wall has room for all the tanks that these changes add.
pub spec fn have_room(changes: [Change], rig: Rig) -> Bool {
  added = changes.count(change => change is :add_tank(_))
  added == 0 or rig.tanks.size + added <= max_tanks
}

// Each tank keeps its water and its air, unless it's erased. Its air may also change if its own lid
// is put on or lifted, and it may gain water that's let go under that lid. It may spill if its rim
// is moved.
pub spec fn Change.spares_tanks(self, rig: Rig, before: Rig) -> Bool {
  if self is :move_rim(index, height, _) { return moves_only_rim(rig, before, index, height) }
  if self is :remove_tank(index) and index >= before.tanks.size { return false }
  kept = if self is :remove_tank(index) { before.tanks.without(index) } else { before.tanks }
  rig.tanks.size == kept.size + (if self is :add_tank(_) { 1 } else { 0 })
    and every index, was in kept {
      moves_lid =
        self is :set_lid(tank, is_sealed) and tank == index and is_sealed != was.is_sealed()
      loose: [Drop] = match self {
        :remove_hose(hose) if hose < before.hoses.size => before.hoses[hose].drops()
        :set_lid(_, true) if moves_lid => before.room.drops
        else => []
      }

      has_taken_in(rig.tanks[index], was, loose) and (moves_lid or rig.tanks[index].air == was.air)
    }
}

// Of the water that a lid shuts in or an erased hose lets go, just what's outside is left to fall.
// The rest isn't drained either, while the lidded tanks can take it.
pub spec fn Change.spills_only_outside(self, rig: Rig, before: Rig) -> Bool {
  drops = before.room.drops
  falling = match self {
    :remove_hose(index) if before.hoses.get(index) is some(hose) =>
      drops.size + hose.drops().count(drop => not is_shut_in(before, drop.at))
    :set_lid(index, true) if before.tanks.get(index) is some(tank) and not tank.is_sealed() =>
      drops.count(drop => not tank.contains(drop.at))
    else => return true
  }

  rig.room.drops.size == falling and drains_only_excess(rig, before)
}

// Each hose keeps its parcels, unless it's the one that's primed, given a bubble or erased. A tank
// that's erased takes just its own pinholes along.
pub spec fn Change.spares_hoses(self, rig: Rig, before: Rig) -> Bool {
  if self is :remove_hose(index) and index >= before.hoses.size { return false }
  kept = match self {
    :remove_hose(index) => before.hoses.without(index)
    :remove_tank(tank) => before.hoses.filter(hose => not is_pinhole_of(hose, tank))
    else => before.hoses
  }

  rig.hoses.size == kept.size + (if self is :add_hose(_) { 1 } else { 0 })
    and every index, was in kept {
      is_refilled = self is :prime(hose, _) | :bubble(hose, _) and hose == index
      is_refilled or identical(rig.hoses[index].parcels, was.parcels)
    }
}

pub spec fn is_pinhole_of(hose: Hose, tank: Size) -> Bool {
  hose.bore == :pinhole
    and hose.stretches.first() is some(stretch)
    and stretch.start.tank == some(tank)
}

// Returns any water that it has let go under a lid, for the scenery to show.
pub fn Change.apply(self, edit rig: Rig) -> ignorable List<Arrival> {
  claim rig.gains(old rig, @water_needed(old rig)) and is_connected(rig)
  claim @spares_tanks(rig, old rig) and @spares_hoses(rig, old rig)
  claim @spills_only_outside(rig, old rig)

  // Fitting, changing or erasing a pump or a valve moves no water or air.
  claim if self is :set_pump(..) | :set_valve(..) {
    identical(rig, Rig { ..old rig, hoses: rig.hoses }) and same_parcels(rig.hoses, (old rig).hoses)
  }

  var arrivals = List<Arrival>()
  match self {
    :add_tank(tank) => rig.add_tank(tank)
    :add_hose(hose) => rig.add_hose(hose)
    :add_tap(tap) => rig.taps.push(tap)
    :move_tank(index, x, floor) => (rig.tanks[index].x, rig.tanks[index].floor) = (x, floor)
    :move_rim(index, height, former) => rims.move(edit rig, index, height, former)
    :lay_hose(index, path) => rig.hoses[index].lay(path)
    :set_tap(index, tap) => rig.taps[index] = tap
    :set_lid(index, true) => lids.put_on(edit rig, index, edit arrivals)
    :set_lid(index, false) => rig.set_lid(index, false)
    :prime(index, dye) => rig.prime(index, dye.tint())
    :bubble(index, joint) => rig.blow_bubble(index, joint)
    :prick(index, joint) => rig.hoses[index].prick(joint)
    :patch(index, joint) => rig.hoses[index].patch(joint)
    :pinch(index, joint) => rig.hoses[index].pinches.push(joint)
    :unpinch(index, joint) => rig.hoses[index].pinches.retain(pinch => pinch != joint)
    :set_pump(index, pump) => rig.hoses[index].pump = pump
    :set_valve(index, valve) => rig.hoses[index].valve = valve
    :remove_hose(index) => lids.erase_hose(edit rig, index, edit arrivals)
    :remove_tank(index) => remove_with_pinholes(edit rig, index)
    :remove_tap(index) => _ = rig.taps.remove(index)
  }

  rig.reconnect()
  arrivals
}

fn remove_with_pinholes(edit rig: Rig, tank: Size) {
  claim rig.conserves(old rig)
  claim Change.remove_tank(tank).spares_tanks(rig, old rig)
  claim Change.remove_tank(tank).spares_hoses(rig, old rig)

  for index in reverse 0..rig.hoses.size {
    invariant identical(
      rig.hoses,
      (old rig).hoses[..index]
        + (old rig).hoses[index..].filter(hose => not is_pinhole_of(hose, tank)),
    )

    if rig.hoses[index].is_pinhole_in(tank) {
      for drop in rig.remove_hose(index) { rig.room.release(drop) }
    }
  }

  rig.remove_tank(tank)
}
