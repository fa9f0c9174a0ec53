import random
import shading { black }
import ./arrival { Arrival }
import ./physics
import ./rig { Rig }
import ./shape { Shape }
import ./testing/fixtures { box, rig_of }
import ./testing/samples { Bottle, neighbors, shot_near }
import ./testing/stepping { run_for }

// Follows a drop until it lands or drains.
fn follow(from: Vec2, tank: Tank, velocity: Vec2 = Vec2.zero()) -> (Fate, Vec2) {
  var drop = Drop { at: from, velocity, tint: black }
  for _ in 0..600 {
    fate = drop.fly([tank])
    if fate != :flying { return (fate, drop.at) }
  }

  (:flying, drop.at)
}

test "a drop lands on the water in an open tank, and drains if it misses" {
  (fate, at) = follow(vec2(5, 60), box(0, 10, depth: 10))
  expect fate == :landed(0) and 17 < at.y <= 20
  expect follow(vec2(11, 60), box(0, 10)).0 == :drained
}

test "a drop runs off a lid" {
  (fate, at) = follow(vec2(-5, 60), Tank { ..box(0, 10), air: 100 })
  expect fate == :drained and at.x < -10
}

test "glass stops a jet from either side" {
  expect follow(vec2(0, 30), box(0, 10), velocity: vec2(200, 0)).0 == :landed(0)
  (fate, at) = follow(vec2(-20, 30), box(0, 10), velocity: vec2(200, 0))
  expect fate == :drained and at.x < -10
}

test "a funnel gathers drops, and a flask's shoulder sheds them" {
  funnel = Tank { ..box(0, 10), shape: Shape.turned([(0, 4), (20, 40)]) }
  expect follow(vec2(18, 60), funnel).0 == :landed(0)
  flask = Tank { ..box(0, 10), shape: Shape.turned([(0, 40), (20, 4)]) }
  expect follow(vec2(6, 60), flask).0 == :drained
}

test "a drop from any height runs off a bottle's flat shoulder" {
  bottle = Tank { ..box(0, 10), shape: Shape.turned([(0, 40), (19, 40), (20, 4)]) }
  expect follow(vec2(6, F32(each(40..90))), bottle).0 == :drained
}

// ## Any glass, and any drop

// A drop that was at `from` a step ago is still on the same side of the glass, unless it has just
// passed through an open mouth. On its way, it may have been as far as `detour` to either side.
fn expect_glass_holds(tank: Tank, from: Vec2, to: Vec2, detour: F32) {
  (low, high, rim) = (from.min(to), from.max(to), tank.span_at(tank.top()))
  if low.y < tank.top() <= high.y and not tank.is_sealed() {
    if low.x - detour <= rim.right and rim.left <= high.x + detour { return }
  }

  expect tank.contains(to) == tank.contains(from)
  if tank.bottom() <= low.y and high.y < tank.top() {
    expect (to.x < tank.span_at(to.y).left) == (from.x < tank.span_at(from.y).left)
  }
}

// Lets go of a drop, and checks each step until it lands or drains.
fn expect_no_leak(take rig: Rig, drop: Drop) {
  rig.room.release(drop)
  var arrivals = List<Arrival>(), from = drop.at
  for _ in 0..20 * 60 {
    velocity = rig.room.drops[0].velocity
    physics.step(edit rig, edit arrivals)
    at = if arrivals.first() is some(arrival) {
      place_of(arrival, rig)
    } else {
      rig.room.drops[0].at
    }

    // Glass may turn it back within a step, and a neighbor's slope may take it any distance.
    detour = if rig.tanks.size > 1 { 1000 } else { 0.3 + velocity.x.abs() * 2 * step_seconds }
    for tank in rig.tanks { expect_glass_holds(tank, from, at, detour) }
    if not arrivals.is_empty() { return }
    from = at
  }

  panic("the drop is stuck")
}

// A drop that lands in an empty tank may have gone past its floor.
fn place_of(arrival: Arrival, rig: Rig) -> Vec2 {
  index = arrival.tank else return arrival.at
  rig.tanks[index].nearest_inside(arrival.at, margin: 0.01)
}

test "water gets into a tank, or out of it, only by an open mouth" (
  bottles: [Bottle; 2],
  turn: u8,
  seed: u32,
) {
  pair = neighbors(bottles, turn)
  var dice = random.new(seed)
  for shot in 0..40 {
    tank = pair.tanks[shot % 2]
    drop = shot_near(tank, edit dice)
    if pair.tanks.any(it => it.is_sealed() and it.contains(drop.at)) { continue }
    expect_no_leak(rig_of([tank], []), drop)
    expect_no_leak(pair, drop)
  }
}

test "what a tank of any shape can't hold goes over its rim, and doesn't get back in" (
  bottle: Bottle,
) {
  var rig = rig_of([bottle.tank()], [])
  rig.tanks[0].water = rig.tanks[0].shape.capacity() + 16
  run_for(edit rig, 10)
  expect rig.room.released == 16 and rig.room.drained == 16
}
