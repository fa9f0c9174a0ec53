import shading { black }
import ./rig { box }
import ./shape { Shape }

// Follows a drop until it lands or drains.
fn follow(from: Vec2, tank: Tank, velocity: Vec2 = Vec2.zero()) -> (Fate, Vec2) {
  var drop = Drop { at: from, velocity, tint: black }
  for _ in 0..600 {
    fate = drop.fly([tank])
    if fate != :flying { return (fate, drop.at) }
  }

  (:flying, drop.at)
}

test "a drop lands on the water in an open tank, and drains if it misses" {
  (fate, at) = follow(vec2(5, 60), box(0, 10, depth: 10))
  expect fate == :landed(0) and 17 < at.y <= 20
  expect follow(vec2(11, 60), box(0, 10)).0 == :drained
}

test "a drop runs off a lid" {
  (fate, at) = follow(vec2(-5, 60), Tank { ..box(0, 10), air: 100 })
  expect fate == :drained and at.x < -10
}

test "glass stops a jet from either side" {
  expect follow(vec2(0, 30), box(0, 10), velocity: vec2(200, 0)).0 == :landed(0)
  (fate, at) = follow(vec2(-20, 30), box(0, 10), velocity: vec2(200, 0))
  expect fate == :drained and at.x < -10
}

test "a funnel gathers drops, and a flask's shoulder sheds them" {
  funnel = Tank { ..box(0, 10), shape: Shape.turned([(0, 4), (20, 40)]) }
  expect follow(vec2(18, 60), funnel).0 == :landed(0)
  flask = Tank { ..box(0, 10), shape: Shape.turned([(0, 40), (20, 4)]) }
  expect follow(vec2(6, 60), flask).0 == :drained
}

test "a drop from any height runs off a bottle's flat shoulder" {
  bottle = Tank { ..box(0, 10), shape: Shape.turned([(0, 40), (19, 40), (20, 4)]) }
  expect follow(vec2(6, F32(each(40..90))), bottle).0 == :drained
}
