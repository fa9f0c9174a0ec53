// Making a tank taller or shorter. `former` is always the shape that it had when its rim was picked
// up, so that glass which has been cut since then can come back.
import ./laws/resizing { may_reach, moves_only_rim }
import ./physics
import ./rig { Rig }
import ./shape { Shape, max_height, min_height }
import ./tank { Tank }
import ./units { ticks_per_cell }

// The water spills now and not in the next step, or a lid that's put on during Pause would shut in
// more than the tank can hold.
pub fn move(edit rig: Rig, index: Size, height: Size, former: Shape) {
  claim rig.conserves(old rig) and moves_only_rim(rig, old rig, index, height)

  // At a height that it may have, its glass goes through no other's, and its lid through no water.
  claim if may_reach(old rig, index, height, former) {
    tank = rig.tanks[index]
    (every other in rig.tanks { other.id == tank.id or not other.touches(tank) })
      and (tank.water <= tank.shape.rows.sum() or height >= (old rig).tanks[index].shape.rows.size)
  }

  rig.tanks[index].shape = rig.tanks[index].shape.with_height(height, former)
  physics.overflow(edit rig, index)
}

// How high a tank gets when its rim is dragged toward `wanted`. The search runs back from there,
// since a flask's mouth may be too near another tank at one height, and clear of it lower down.
pub fn reach(rig: Rig, index: Size, wanted: Int, former: Shape) -> Size {
  require rig.tanks[index].shape.rows.size >= min_height
  spec was = rig.tanks[index].shape.rows.size
  claim result == was or may_reach(rig, index, result, former)

  // It goes no farther than it's asked to, and as far as it may.
  claim min(was, wanted) <= result <= max(was, wanted)
  claim every height: Size {
    if (was <= result < height <= wanted) or (wanted <= height < result <= was) {
      not may_reach(rig, index, height, former)
    }
  }

  tank = rig.tanks[index]
  now = tank.shape.rows.size
  var height = wanted.clamp(min_height, max_height), obstacle: Size? = none
  spec first = height
  while height != now {
    invariant min(now, first) <= height <= max(now, first)
    invariant every passed: Size {
      if height < passed <= first or first <= passed < height {
        not may_reach(rig, index, passed, former)
      }
    }

    moved = Tank { ..tank, shape: tank.shape.with_height(height, former) }

    // Water can't be squeezed, and can't spill past a lid.
    meets_water = tank.is_sealed() and height < now and moved.shape.capacity() < tank.water

    // Moving a tank can lift a hole by a hair, which mustn't keep the rim from going back.
    meets_hole = height < former.rows.size and not clears_holes(rig, index, height)
    if not meets_water and not meets_hole {
      obstacle = obstacle_to(moved, rig.tanks, obstacle)
      if obstacle is none { break }
    }

    height += if height < now { 1 } else { -1 }
  }

  height
}

// Another tank that this one is too near. Trying them all at every height would take longer than a
// frame, so the `likely` one is tried first.
fn obstacle_to(tank: Tank, tanks: [Tank], likely: Size?) -> Size? {
  if likely is some(index) and is_in_way(tanks[index], tank) { return index }
  tanks.find_where(other => is_in_way(other, tank))
}

fn is_in_way(other: Tank, tank: Tank) -> Bool { other.id != tank.id and other.touches(tank) }

fn clears_holes(rig: Rig, index: Size, height: Size) -> Bool {
  highest = rig.tanks[index].floor + (height - 1) * ticks_per_cell
  rig.hoses.all(hose => not hose.is_pinhole_in(index) or hose.heights[0] <= highest)
}
