// Water that's let go under a lid.
import random
import shading { vec2 }
import ./change { Change }
import ./dye { Dye }
import ./hose { Hose }
import ./route
import ./tank { Tank }
import ./tap { Tap }
import ./testing/fixtures { hose_through, jar, world_with }
import ./testing/samples { Bottle, shot_near }
import ./testing/stepping { run_for }
import ./tools/hand { Hand }
import ./tools/tool { Aim }
import ./units
import ./world { World }

// It runs from -12 to 12, and from 10 up to 40. Its lid isn't on yet.
fn low_jar(water: Size = 500) -> Tank { jar(0, floor: 10, water: water) }

const put_lid_on = Change.set_lid(0, true)

fn tap_at(x: F32, y: F32) -> Change { :add_tap(Tap { at: vec2(x, y), dye: :pink }) }

fn jug_at(at: Vec2, world: World) -> Hand {
  var hand = Hand()
  hand.pick_up(:pour)
  _ = hand.press(world.bench.rig, Aim { at })
  hand
}

fn hold_jug(edit world: World, at: Vec2, seconds: Size) {
  hand = jug_at(at, world)
  for _ in 0..seconds * 60 { world.step(hand) }
}

// The jar's water and air, and what has gone down the drain.
fn amounts(world: World) -> (Int, Int, Int) {
  rig = world.bench.rig
  (rig.tanks[0].water, rig.tanks[0].sealed_air(), rig.room.drained)
}

test "a tap fills a lidded jar until its air presses 100 cells, and waits for the lid to be lifted" {
  var world = world_with(low_jar())
  world.apply([tap_at(0, 30), put_lid_on])
  run_for(edit world, 30)
  expect amounts(world) == (1024, 2620, 0) and world.bench.poured == 1024
  expect world.bench.rig.tanks[0].air_pressure() == 10_000 and world.bench.rig.room.drops.is_empty()
  mixed = Dye.blue.tint().mix(Dye.pink.tint(), 524.0 / 1024.0)
  expect (world.bench.rig.tanks[0].tint.g - mixed.g).abs() < 0.01

  hold_jug(edit world, vec2(5, 25), 2)
  expect amounts(world) == (1024, 2620, 0) and world.bench.poured == 1024

  world.apply([:set_lid(0, false)])
  run_for(edit world, 2)
  expect 83 <= world.bench.poured - 1024 <= 85 and world.bench.rig.tanks[0].water > 1080
}

test "the jug fills a lidded jar, from over its water or under it" {
  var world = world_with(low_jar())
  world.apply([put_lid_on])
  hold_jug(edit world, vec2(0, each(F32(12), 35)), 1)
  expect amounts(world) == (740, 2620, 0)
}

test "a tap under a lid drives a fountain from a straw" {
  var world = world_with(low_jar())
  straw = Hose(route.through([vec2(6, 11), vec2(6, 60)]), bore: :straw)
  world.apply([put_lid_on, :add_hose(straw), tap_at(0, 30)])
  run_for(edit world, 120)
  expect world.bench.rig.room.drops.any(drop => drop.at.y > 62 and drop.velocity.y > 0)
  expect world.bench.rig.tanks[0].air == 2620
}

// A full hose of 236 units, which is all inside the jar and has both ends under its water.
fn add_coil(edit world: World) {
  arch = route.through([vec2(-8, 12), vec2(-8, 35), vec2(8, 35), vec2(8, 12)])
  world.apply([:add_hose(Hose(route.divided(arch, 236))), :prime(0, :pink)])
}

test "a hose that's erased inside a lidded jar leaves its water there" {
  var world = world_with(low_jar())
  add_coil(edit world)
  world.apply([put_lid_on, :remove_hose(0)])
  run_for(edit world, 3)
  expect amounts(world) == (736, 2620, 0)
}

test "the half of an erased hose that's outside a lidded jar spills outside" {
  var world = world_with(low_jar())
  hose = hose_through([(2.1, 30), (22.1, 30)])
  world.apply([put_lid_on, :add_hose(hose), :prime(0, :pink), :pinch(0, 40), :remove_hose(0)])
  run_for(edit world, 3)
  expect amounts(world) == (540, 2620, 40)
}

test "what a lidded jar has no room for is drained, and isn't seen outside it" {
  var world = world_with(low_jar(water: 2870))
  add_coil(edit world)
  world.apply([put_lid_on, :remove_hose(0)])
  expect amounts(world) == (2880, 250, 226) and world.bench.rig.room.drops.is_empty()
}

test "drops that are inside a jar when its lid goes on join it, and those above run off" {
  var world = world_with(low_jar())
  world.apply([tap_at(0, 60)])
  run_for(edit world, 1)
  (held, drops) = (world.bench.rig.tanks[0].water, copy world.bench.rig.room.drops)
  inside = drops.count(drop => drop.at.y < 40)
  expect 5 < inside < drops.size - 5
  world.apply([put_lid_on, :remove_tap(0)])
  run_for(edit world, 3)
  expect amounts(world) == (held + inside, 3120 - held, drops.size - inside)
}

test "a lidded jar that's dragged through a stream takes none of it" {
  var world = world_with(low_jar())
  world.apply([put_lid_on, tap_at(0, 60)])
  speed = each(1, 7, 30)
  for step in 0..600 {
    world.apply([:move_tank(0, F32((step * speed % 120 - 60).abs() - 30), 1000)])
    world.step(Hand())
  }

  expect amounts(world).0 == 500 and amounts(world).1 == 2620 and amounts(world).2 > 350
}

// ## Any glass, and any way to let water go

type Deed = tap | jug | erase_hose | lift_and_shut | drag

// How many more units a lidded tank takes, worked out from rule 8 in README.md. The room's air is
// worth 400 cells of water, so 100 more is five fourths of that, and the gauge has room for 240
// units.
fn appetite(tank: Tank) -> Int {
  capacity = tank.shape.capacity()
  var water = tank.water
  while water < capacity and 4 * tank.sealed_air() < 5 * (capacity + 240 - water) { water += 1 }
  water - tank.water
}

// Does a deed near the first tank, which has a lid before and after. Returns the tank as it should
// be by then, and how many units it should have sent down the drain.
fn carry_out(edit world: World, deed: Deed, edit dice: random.Rng) -> (Tank, Int) {
  var tank = copy world.bench.rig.tanks[0]
  (at, far) = (shot_near(tank, edit dice).at, shot_near(tank, edit dice).at)
  poured = world.bench.poured
  var inside = 0
  match deed {
    :tap | :jug => {
      hand = if deed == :jug { jug_at(at, world) } else { Hand() }
      if deed == :tap { world.apply([:add_tap(Tap { at, dye: :pink, rate: 4 })]) }
      for _ in 0..10 { world.step(hand) }
      if deed == :tap { world.apply([:remove_tap(0)]) }
      if tank.contains(at) { inside = min(40, appetite(tank)) }
      expect world.bench.poured - poured == (if tank.contains(at) { inside } else { 40 })
    }
    :erase_hose => {
      hose = Hose(route.through([at, far]))
      world.apply([:add_hose(hose), :prime(0, :green)])
      flying = world.bench.rig.room.drops.size
      world.apply([:remove_hose(0)])
      inside = hose.path[..hose.parcels.size].count(place => tank.contains(place))
      expect world.bench.rig.room.drops.size == flying + hose.parcels.size - inside
    }
    :lift_and_shut => {
      world.apply([:set_lid(0, false)])
      for _ in 0..3 { world.step(jug_at(at, world)) }
      tank = copy world.bench.rig.tanks[0]
      tank.air = tank.shape.capacity() + 240 - tank.water
      drops = copy world.bench.rig.room.drops
      world.apply([put_lid_on])
      inside = drops.count(drop => tank.contains(drop.at))
      expect world.bench.rig.room.drops == drops.filter(drop => not tank.contains(drop.at))
    }
    :drag => world.apply([:move_tank(0, at.x, units.to_height(max(at.y - 5, 30)))])
  }

  joined = min(inside, appetite(tank))
  (Tank { ..tank, water: tank.water + joined }, inside - joined)
}

test "a lidded tank gets the water that's let go inside it, while it can, and no other" (
  bottle: Bottle,
  deeds: [Deed; 12],
  seed: u32,
) {
  set_time_limit(120s)
  var world = World(:blank), dice = random.new(seed)
  world.apply([:add_tank(bottle.tank()), put_lid_on])
  for deed in deeds {
    drained = world.bench.rig.room.drained
    (wanted, spilled) = carry_out(edit world, deed, edit dice)
    expect amounts(world).0 == wanted.water and amounts(world).1 == wanted.air
    expect amounts(world).2 >= drained + spilled
  }

  // Whatever is still in flight is outside, wherever the tank has been dragged to.
  held = world.bench.rig.tanks[0].water
  run_for(edit world, 1)
  expect amounts(world).0 == held
}
