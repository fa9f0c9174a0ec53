// How far a tank's rim may be moved, and what that leaves alone. `former` is the shape that the
// tank had when its rim was picked up.
import ../change { is_pinhole_of }
import ../hose { Hose }
import ../rig { Rig }
import ../shape { Shape }
import ../tank { Tank }

// One tank is now this high, and all else is where it was. That tank has all its air, and all its
// water too unless it's open and that doesn't fit. The rest is in flight.
pub spec fn moves_only_rim(rig: Rig, before: Rig, index: Size, height: Size) -> Bool {
  tank = rig.tanks.get(index) else return false
  was = before.tanks.get(index) else return false
  identical(rig.tanks, before.tanks.with_item_at(index, Tank {
    ..was,
    shape: tank.shape,
    water: tank.water,
  }))
    and tank.shape.rows.size == height
    and tank.shape.keeps_glass_of(was.shape)
    and tank.water
      == (if was.is_sealed() { was.water } else { min(was.water, tank.shape.rows.sum()) })
    and rig.room.drops.size == before.room.drops.size + was.water - tank.water
    and identical(rig.taps, before.taps)
    and rig.hoses.size == before.hoses.size
    and every k, hose in rig.hoses {
      identical(hose, Hose { ..before.hoses[k], stretches: hose.stretches })
    }
}

// Whether a tank may be given this height.
pub spec fn may_reach(rig: Rig, index: Size, height: Size, former: Shape) -> Bool {
  tank = rig.tanks.get(index) else return false
  if not (4 <= height <= 160) { return false }
  moved = Tank { ..tank, shape: tank.shape.with_height(height, former) }
  is_over_holes = every hose in rig.hoses {
    if is_pinhole_of(hose, index) { hose.heights[0] + 100 <= tank.floor + height * 100 }
  }

  (every other in rig.tanks { other.id == tank.id or not other.touches(moved) })
    and (is_over_holes or height >= former.rows.size)
    and (not tank.is_sealed()
      or tank.water <= moved.shape.rows.sum()
      or height >= tank.shape.rows.size)
}
