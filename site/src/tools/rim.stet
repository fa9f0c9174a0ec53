// Dragging a tank's rim up or down, by one of its two corners.
import shading { Vec2, vec2 }
import ../change { Change }
import ../laws/resizing { may_reach }
import ../rig { Rig, tank_at }
import ../rims
import ../shape { Shape, max_height }
import ../tank { Tank }
import ./tool { Aim }

type Corner = left | right

// `former` is the tank's shape when the rim was picked up, and `start` is how high the pointer was.
pub type Rim { tank: Size, corner: Corner, former: Shape, start: F32 }

// It's by the nearest corner that's under the pointer, unless a tap or a hose is there too.
pub fn Rim.pick_up(rig: Rig, aim: Aim) -> Rim? {
  var found = List<Rim>()
  around = tank_at(rig.tanks, aim.at)
  for index, tank in rig.tanks {
    if around is some(other) and other != index { continue }
    for corner in Corner.all {
      if corner.is_under(aim, tank) {
        found.push(Rim { tank: index, corner, former: tank.shape, start: aim.at.y })
      }
    }
  }

  nearest = try found.min_by(rim => (rim.handle(rig) - aim.at).length())
  if aim.tap(rig) is none and aim.hose(rig) is none { nearest } else { none }
}

// It takes up no more than a third of the mouth and of the height, since the pointer's reach may
// cover the whole of a small tank.
fn Corner.is_under(self, aim: Aim, tank: Tank) -> Bool {
  offset = aim.at - @place_on(tank)
  inward = if self == :left { offset.x } else { -offset.x }
  offset.length() <= aim.reach
    and inward <= tank.span_at(tank.top()).width() / 3
    and -offset.y <= tank.shape.height() / 3
}

fn Corner.place_on(self, tank: Tank) -> Vec2 {
  mouth = tank.span_at(tank.top())
  vec2(if self == :left { mouth.left } else { mouth.right }, tank.top())
}

// Where the corner that it's held by is now.
pub fn Rim.handle(self, rig: Rig) -> Vec2 { @corner.place_on(rig.tanks[@tank]) }

pub fn Rim.move_to(self, at: Vec2, rig: Rig) -> List<Change> {
  claim result.size <= 1 and result.all(change => is_allowed(change, rig))

  wanted = (@former.height() + at.y - @start).round().to_int_clamped(0, max_height)
  height = rims.reach(rig, @tank, wanted, @former)
  if height == rig.tanks[@tank].shape.rows.size { return [] }
  [:move_rim(@tank, height, @former)]
}

// Whether this change moves a rim, and to a height that its tank may have.
pub spec fn is_allowed(change: Change, rig: Rig) -> Bool {
  change is :move_rim(index, height, former) and may_reach(rig, index, height, former)
}
