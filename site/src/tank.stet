// A glass tank, with the water in it, and the air too if it has a lid.
import shading { Vec2, black, random, vec2 }
import ./dye { Tint }
import ./flow { Mouth }
import ./shape { Shape, Span }
import ./units { Height, Ticks, atmosphere, ticks_per_cell, to_cells }

// A lid's gauge holds this many units, so a jar that's full to the top still has some air to
// squeeze.
const gauge_room = 240

// A tank can't stand any lower, since its shelf is then on the bench.
pub const lowest_floor: F32 = 2.2

// Of its glass, in cells.
pub const thickness: F32 = 0.75

const most_pressure = 500_000

// `air` is none while the tank is open to the room.
pub data Tank {
  id: Int = 0,
  shape: Shape,
  x: F32,
  floor: Height,
  water: Size = 0,
  tint: Tint = black,
  air: Size? = none,
}

// ## Where it is

pub fn Tank.origin(self) -> Vec2 { vec2(@x, to_cells(@floor)) }
pub fn Tank.bottom(self) -> F32 { to_cells(@floor) }
pub fn Tank.top(self) -> F32 { @bottom() + @shape.height() }

pub fn Tank.span_at(self, y: F32) -> Span {
  span = @shape.span_at(y - @bottom())
  Span { left: @x + span.left, right: @x + span.right }
}

// With a `margin`, this also counts places that are that near to the glass.
pub fn Tank.contains(self, at: Vec2, margin: F32 = 0) -> Bool {
  if at.y < @bottom() - margin or at.y >= @top() + margin { return false }
  span = @span_at(at.y)
  span.left - margin <= at.x <= span.right + margin
}

// Whether there's too little room between two tanks for their glass, a shelf and a lid.
pub fn Tank.touches(self, other: Tank) -> Bool {
  (low, high) = (max(@bottom(), other.bottom()) - 1.7, min(@top(), other.top()) + 1.7)
  if low >= high { return false }

  // Walls are straight from one bend to the next, so they're nearest at a bend.
  heights = (@bends() + other.bends()).map(y => y.clamp(low, high))
  not @is_left_of(other, heights) and not other.is_left_of(self, heights)
}

// The heights at which its walls may bend.
fn Tank.bends(self) -> List<F32> {
  List.filled_by(@shape.spans.size, row => @bottom() + F32(row))
}

fn Tank.is_left_of(self, other: Tank, heights: [F32]) -> Bool {
  heights.all(y => @span_at(y).right + 2 <= other.span_at(y).left)
}

// The nearest place that's no closer than `margin` to the floor or the walls.
pub fn Tank.nearest_inside(self, at: Vec2, margin: F32 = 0) -> Vec2 {
  span = @span_at(at.y)
  reach = max(span.width() / 2 - margin, 0)
  vec2(at.x.clamp(span.middle() - reach, span.middle() + reach), max(at.y, @bottom() + margin))
}

// ## What it holds

pub fn Tank.is_sealed(self) -> Bool { @air is not none }
pub fn Tank.sealed_air(self) -> Size { @air else 0 }
pub fn Tank.surface(self) -> Ticks { @floor + @shape.depth_of(@water) }

// One of `count` places that are spread through the water.
pub fn Tank.spot_in_water(self, number: Size, count: Size) -> Vec2 {
  y = to_cells(@floor + @shape.depth_of(@water * number / count))
  span = @span_at(y)
  vec2(span.left + span.width() * random(number), y)
}

// The space that's left for air under a lid.
pub fn Tank.air_room(self) -> Size {
  // Each unit of water takes the room of one unit of air, until there's just one left.
  claim if result > 1 { result + @water == @shape.rows.sum() + gauge_room }
  claim (result == 1) == (@water + 1 >= @shape.rows.sum() + gauge_room)

  max(@shape.capacity() + gauge_room - @water, 1)
}

// Boyle's law: the same air in half the room presses twice as hard.
pub fn Tank.air_pressure(self) -> Ticks {
  claim -atmosphere <= result <= most_pressure
  claim if not @is_sealed() { result == 0 }
  claim if @is_sealed() and @sealed_air() <= @air_room() { result <= 0 }
  claim if @is_sealed() and @sealed_air() >= @air_room() { result >= 0 }

  // Pressure times room is the amount of air, to the tick, until the pressure is at its limit.
  spec absolute = atmosphere + result
  claim if @air is some(air) { absolute * @air_room() <= air * atmosphere }
  claim if @air is some(air) and result < most_pressure {
    air * atmosphere < (absolute + 1) * @air_room()
  }

  air = @air else return 0
  min(air * atmosphere / @air_room() - atmosphere, most_pressure)
}

// Trapped air always pushes back: more water or more air under a lid never lowers its pressure.
pub proof fn squeezed_air_pushes_back(tank: Tank, fuller: Tank) {
  require tank.is_sealed() and fuller.is_sealed() and identical(fuller.shape, tank.shape)
  require fuller.water >= tank.water and fuller.sealed_air() >= tank.sealed_air()
  claim fuller.air_pressure() >= tank.air_pressure()
}

// What a hose finds here if it opens at this height.
pub fn Tank.mouth_at(self, height: Height) -> Mouth {
  // A hose's slack is set from the stiffness, so if that fell short, the last unit could overshoot.
  claim if Size.of(@water + 1) is some(water) {
    Tank { ..self, water }.air_pressure() - @air_pressure() <= result.stiffness
  }

  air_pressure = @air_pressure()
  room_left = max(@air_room() - 1, 1)
  stiffness = if @is_sealed() { (atmosphere + air_pressure + 1).ceil_div(room_left) } else { 0 }
  Mouth { depth: max(@surface() - height, 0), air_pressure, stiffness }
}

// Under a lid, a tap or the jug can't pour against this much pressure.
const pouring_limit = 100 * ticks_per_cell

// Whether one more unit that's let go under its lid would join it.
pub fn Tank.takes_loose_water(self) -> Bool {
  // That limit is a quarter more than the room's pressure.
  claim result == (@water < @shape.rows.sum() and 4 * @sealed_air() < 5 * @air_room())

  @water < @shape.capacity() and @air_pressure() < pouring_limit
}

pub fn Tank.add_water(edit self, tint: Tint) {
  @water += 1
  @stir_in(tint)
}

// Gives one unit of its water this color.
pub fn Tank.stir_in(edit self, tint: Tint) { @tint = @tint.mix(tint, 1 / F32(@water)) }
