// Making a tank taller or shorter. `former` is always the shape that it had when its rim was picked
// up, so that glass which has been cut since then can come back.
import ./physics
import ./rig { Rig }
import ./shape { Shape, max_height, min_height }
import ./tank { Tank }
import ./units { ticks_per_cell }

// The water spills now and not in the next step, or a lid that's put on during Pause would shut in
// more than the tank can hold.
pub fn move(edit rig: Rig, index: Size, height: Size, former: Shape) {
  rig.tanks[index].shape = rig.tanks[index].shape.with_height(height, former)
  physics.overflow(edit rig, index)
}

// How high a tank gets when its rim is dragged toward `wanted`. The search runs back from there,
// since a flask's mouth may be too near another tank at one height, and clear of it lower down.
pub fn reach(rig: Rig, index: Size, wanted: Int, former: Shape) -> Size {
  now = rig.tanks[index].shape.rows.size
  var height = wanted.clamp(min_height, max_height)
  while height != now and not is_free(rig, index, height, former) {
    height += if height < now { 1 } else { -1 }
  }

  height
}

fn is_free(rig: Rig, index: Size, height: Size, former: Shape) -> Bool {
  tank = rig.tanks[index]
  moved = Tank { ..tank, shape: tank.shape.with_height(height, former) }

  // Water can't be squeezed, and can't spill past a lid.
  if tank.is_sealed() and height < tank.shape.rows.size and moved.shape.capacity() < tank.water {
    return false
  }

  // Moving a tank can lift a hole by a hair, which mustn't keep the rim from going back.
  if height < former.rows.size and not clears_holes(rig, index, height) { return false }
  rig.tanks.all(other => other.id == tank.id or not other.touches(moved))
}

fn clears_holes(rig: Rig, index: Size, height: Size) -> Bool {
  highest = rig.tanks[index].floor + (height - 1) * ticks_per_cell
  rig.hoses.all(hose => not hose.is_pinhole_in(index) or hose.heights[0] <= highest)
}
