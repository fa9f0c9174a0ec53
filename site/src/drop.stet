// Water in flight. Each drop is one unit.
import shading { Vec2, random, sqrt, vec2 }
import ./dye { Tint }
import ./tank { Tank }
import ./units { step_seconds }

// In cells per second, each second. It's gentler than the real thing, so that a jet can be watched.
pub const gravity: F32 = 170

// A jet is fast enough to rise four fifths as high as the water that drives it.
pub fn jet_speed(head: Int) -> F32 { sqrt(1.6 * gravity * units.to_cells(head)) }

// `head_start` is how many seconds longer than a step its next move takes.
pub data Drop { at: Vec2, velocity: Vec2, tint: Tint, head_start: F32 = 0 }

// Drops that leave together are spread out along their way, and a little to each side. A jet that
// climbs breaks up more than one that falls.
pub fn Drop.scattered(self, seed: Int) -> Drop {
  // Only flight moves it, since only flight looks out for glass.
  claim identical(result.at, @at)

  wobble = vec2(random(seed *% 2), random(seed *% 2 +% 1)) - 0.5
  Drop {
    ..self,
    head_start: F32(seed.floor_mod(8) * 3 % 8) / 8 * step_seconds,
    velocity: @velocity
      + wobble * (0.5 + @velocity.length() * (if @velocity.y > 0 { 0.07 } else { 0.015 })),
  }
}

// A landing names the tank by its index.
pub type Fate = flying | landed(Size) | drained

// A drop flies in hops that are shorter than the gap between tanks, so it meets one at a time.
const longest_hop: F32 = 1.5

// A drop keeps this far from the glass that it runs along.
const clearance: F32 = 0.3

// Moves a drop on by one step. It runs down any glass that it meets.
pub fn Drop.fly(edit self, tanks: [Tank]) -> Fate {
  // No water gets through a lid.
  claim if result is :landed(index) { index < tanks.size and not tanks[index].is_sealed() }

  // Nor does any go down the drain before it has fallen to the bench.
  claim if result is :drained { @at.y <= 0 }

  seconds = @begin_step()
  hops = (@velocity.length() * seconds / longest_hop).ceil().to_int_clamped(1, 100)
  for _ in 0..hops {
    from = @at
    @at += @velocity * (seconds / F32(hops))
    for index, tank in tanks {
      if @meet(tank, from) and @has_reached_water(tank) { return :landed(index) }
    }
  }

  if @at.y <= 0 { :drained } else { :flying }
}

// Moves it on by one step, through anything.
pub fn Drop.fall(edit self) {
  seconds = @begin_step()
  @at += @velocity * seconds
}

// Gives it a step's worth of gravity, and returns how many seconds it's to move for.
fn Drop.begin_step(edit self) -> F32 {
  @velocity.y -= gravity * step_seconds
  step_seconds + replace(edit @head_start, 0)
}

pub fn Drop.has_reached_water(self, tank: Tank) -> Bool { @at.y <= units.to_cells(tank.surface()) }

// Keeps a drop on the side of the glass that it has hopped `from`, however that glass slopes.
// Returns whether it's in the tank or over its open mouth.
fn Drop.meet(edit self, tank: Tank, from: Vec2) -> Bool {
  (floor, rim) = (tank.bottom(), tank.top())
  if max(from.y, @at.y) < floor - clearance or min(from.y, @at.y) >= rim + clearance {
    return false
  }

  was = tank.span_at(from.y)
  if not was.has(from.x) {
    @keep_beside(tank, from, is_left: from.x < was.left)
  } else if from.y < floor {
    (@at.y, @velocity.y) = (min(@at.y, floor - clearance), min(@velocity.y, 0))
  } else if not tank.is_sealed() {
    if @at.y < rim or not tank.span_at(rim).has(from.x) { @keep_inside(tank) }
    return true
  } else if from.y < rim {
    // The tank has been dragged over it. It's still outside water, so it goes by the nearer wall.
    @keep_beside(tank, from, is_left: from.x < was.middle())
  } else if @at.y < rim + clearance {
    // It runs off a lid toward the nearer edge.
    (@at.y, @velocity) = (rim + clearance, vec2(if @at.x < was.middle() { -22 } else { 22 }, 0))
  }

  false
}

pub fn Drop.keep_inside(edit self, tank: Tank) {
  span = tank.span_at(@at.y)
  inside = @at.x.clamp(span.left + clearance, span.right - clearance)
  if inside != @at.x {
    @at.x = inside
    @velocity = vec2(@velocity.x * -0.1, @velocity.y * 0.96)
  }
}

fn Drop.keep_beside(edit self, tank: Tank, from: Vec2, is_left: Bool = false) {
  span = tank.span_at(@at.y)

  // It may pass over the rim or under the floor, so long as no glass slopes across its way there.
  is_clear = if is_left { from.x < span.left } else { from.x > span.right }
  if is_clear and not (tank.bottom() <= @at.y < tank.top()) { return }
  beside = if is_left {
    min(@at.x, span.left - clearance)
  } else {
    max(@at.x, span.right + clearance)
  }

  if beside != @at.x {
    @at.x = beside
    @velocity = vec2(if is_left { -1.5 } else { 1.5 }, @velocity.y * 0.96)
  }
}
