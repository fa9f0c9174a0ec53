// Making a tank taller or shorter. `former` is always the shape that it had when its rim was picked
// up, so that glass which has been cut since then can come back.
import ./physics
import ./rig { Rig }
import ./shape { Shape, max_height, min_height }
import ./tank { Tank }
import ./units { ticks_per_cell }

// The water spills now and not in the next step, or a lid that's put on during Pause would shut in
// more than the tank can hold.
pub fn move(edit rig: Rig, index: Size, height: Size, former: Shape) {
  rig.tanks[index].shape = rig.tanks[index].shape.with_height(height, former)
  physics.overflow(edit rig, index)
}

// How high a tank gets when its rim is dragged toward `wanted`. The search runs back from there,
// since a flask's mouth may be too near another tank at one height, and clear of it lower down.
pub fn reach(rig: Rig, index: Size, wanted: Int, former: Shape) -> Size {
  tank = rig.tanks[index]
  now = tank.shape.rows.size
  var height = wanted.clamp(min_height, max_height), obstacle: Size? = none
  while height != now {
    moved = Tank { ..tank, shape: tank.shape.with_height(height, former) }

    // Water can't be squeezed, and can't spill past a lid.
    meets_water = tank.is_sealed() and height < now and moved.shape.capacity() < tank.water

    // Moving a tank can lift a hole by a hair, which mustn't keep the rim from going back.
    meets_hole = height < former.rows.size and not clears_holes(rig, index, height)
    if not meets_water and not meets_hole {
      obstacle = obstacle_to(moved, rig.tanks, obstacle)
      if obstacle is none { break }
    }

    height += if height < now { 1 } else { -1 }
  }

  height
}

// Another tank that this one is too near. Trying them all at every height would take longer than a
// frame, so the `likely` one is tried first.
fn obstacle_to(tank: Tank, tanks: [Tank], likely: Size?) -> Size? {
  if likely is some(index) and tanks[index].touches(tank) { return index }
  tanks.find_where(other => other.id != tank.id and other.touches(tank))
}

fn clears_holes(rig: Rig, index: Size, height: Size) -> Bool {
  highest = rig.tanks[index].floor + (height - 1) * ticks_per_cell
  rig.hoses.all(hose => not hose.is_pinhole_in(index) or hose.heights[0] <= highest)
}
