import ../testing/fixtures { box }

fn after_a_while(take creature: Creature, tank: Tank, seconds: Size) -> Creature {
  for step in 0..seconds * 60 { creature.step(tank, Ripples(), F32(step) / 60) }
  creature
}

test "fish swim about, and stay in the water as it drops" {
  for fish in aquarium(box(50, 10, depth: 25)).filter(creature => creature.kind == :fish) {
    later = after_a_while(fish, box(50, 10, depth: 6), each(1, 20))
    expect later.at != fish.at and 0 < later.at.y < 5 and later.at.x.abs() < 9
  }
}

test "a duck floats at the surface, or sits on the floor of an empty tank" {
  afloat = duck(box(50, 10, depth: 5))
  expect 20 < after_a_while(afloat, box(50, 10, depth: 20), 2).at.y < 21
  expect 0 < after_a_while(afloat, box(50, 10), 2).at.y < 2
}
