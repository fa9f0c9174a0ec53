// Water in flight. Each drop is one unit.
import shading { Vec2, random, vec2 }
import ./dye { Tint }
import ./tank { Tank }
import ./units { step_seconds }

// In cells per second, each second. It's gentler than the real thing, so that a jet can be watched.
pub const gravity: F32 = 170

pub data Drop { at: Vec2, velocity: Vec2, tint: Tint }

// Drops that leave together are spread out along their way, and a little to each side. A jet that
// climbs breaks up more than one that falls.
pub fn Drop.scattered(self, seed: Int) -> Drop {
  wobble = vec2(random(seed *% 2), random(seed *% 2 +% 1)) - 0.5
  head_start = F32(seed.floor_mod(8) * 3 % 8) / 8 * step_seconds
  Drop {
    ..self,
    at: @at + @velocity * head_start,
    velocity: @velocity
      + wobble * (0.5 + @velocity.length() * (if @velocity.y > 0 { 0.07 } else { 0.015 })),
  }
}

// A landing names the tank by its index.
pub type Fate = flying | landed(Size) | drained

// Moves a drop on by one step. It runs down any glass that it meets.
pub fn Drop.fly(edit self, tanks: [Tank]) -> Fate {
  // No water gets through a lid.
  claim if result is :landed(index) { index < tanks.size and not tanks[index].is_sealed() }

  // Nor does any go down the drain before it has fallen to the bench.
  claim if result is :drained { @at.y <= 0 }

  from = @at
  @fall()
  for index, tank in tanks {
    is_over_mouth = from.y >= tank.top() and tank.contains(@at)
    if not tank.is_sealed() and (tank.contains(from) or is_over_mouth) {
      @keep_inside(tank)
      if @has_reached_water(tank) { return :landed(index) }
    } else if tank.contains(@at, margin: 0.3) {
      @keep_outside(tank, from)
    }
  }

  if @at.y <= 0 { :drained } else { :flying }
}

pub fn Drop.fall(edit self) {
  @velocity.y -= gravity * step_seconds
  @at += @velocity * step_seconds
}

pub fn Drop.has_reached_water(self, tank: Tank) -> Bool { @at.y <= units.to_cells(tank.surface()) }

pub fn Drop.keep_inside(edit self, tank: Tank) {
  span = tank.span_at(@at.y)
  inside = @at.x.clamp(span.left + 0.3, span.right - 0.3)
  if @at.y < tank.top() and inside != @at.x {
    @at.x = inside
    @velocity = vec2(@velocity.x * -0.1, @velocity.y * 0.96)
  }
}

fn Drop.keep_outside(edit self, tank: Tank, from: Vec2) {
  span = tank.span_at(@at.y)
  outward: F32 = if @at.x < span.middle() { -1 } else { 1 }
  if from.y >= tank.top() and span.left <= @at.x <= span.right {
    // It runs off a lid toward the nearer edge. Over an open mouth, there's nothing to hit.
    if tank.is_sealed() {
      (@at.y, @velocity) = (tank.top() + 0.3, vec2(outward * 22, 0))
    }
  } else if from.y < tank.bottom() {
    (@at.y, @velocity.y) = (min(@at.y, tank.bottom() - 0.31), min(@velocity.y, 0))
  } else {
    @at.x = if outward < 0 { span.left - 0.31 } else { span.right + 0.31 }
    @velocity = vec2(outward * 1.5, @velocity.y * 0.96)
  }
}
