import shading { vec2 }
import ./physics
import ./testing/fixtures { box, rig_of, siphon }
import ./testing/stepping { run_for }

// In this siphon, the hose leaves the tank's water at joint 72, and is at its highest at joint 215.
const crest = 215

// A siphon that has been running for a second.
fn running() -> Rig {
  var rig = siphon()
  run_for(edit rig, 1)
  rig
}

test "a prick at the top lets air in, and both legs fall" {
  var rig = running()
  Change.prick(0, crest).apply(edit rig)
  run_for(edit rig, 10)
  stopped = rig.tanks[0].water
  run_for(edit rig, 5)
  expect rig.tanks[0].water == stopped and stopped > 1400
  expect rig.hoses[0].parcels[100..500].all(parcel => parcel.is_air())
}

test "a patched hose needs priming again, and then runs" {
  var rig = running()
  Change.prick(0, crest).apply(edit rig)
  run_for(edit rig, 10)
  Change.patch(0, crest).apply(edit rig)
  run_for(edit rig, 5)
  expect rig.tanks[0].water > 1400 and rig.hoses[0].stretches.size == 1
  Change.prime(0, :pink).apply(edit rig)
  run_for(edit rig, 5)
  expect rig.tanks[0].water < 1200
}

test "a prick below the source's surface leaks" {
  var rig = running()
  Change.prick(0, 420).apply(edit rig)
  run_for(edit rig, 5)
  expect rig.tanks[0].water < 1300 and rig.room.drained > 50
}

test "a bubble above the surface breaks the siphon, and an open leg runs dry" {
  var rig = running()
  rig.tanks[1].x = 80
  Change.bubble(0, each(110, crest, 320)).apply(edit rig)
  least = rig.tanks[0].water
  for _ in 0..15 {
    run_for(edit rig, 1)
    expect rig.tanks[0].water >= least
  }

  expect rig.hoses[0].parcels[100..500].all(parcel => parcel.is_air())
}

test "a bubble or a prick anywhere above the surface stops a siphon, wherever it empties" {
  var rig = running()
  run_for(edit rig, each(0, 3))
  joint = 90 + each(0..=25) * 10
  expect rig.hoses[0].heights[joint] > rig.tanks[0].surface() + 200
  each(Change.bubble(0, joint), Change.prick(0, joint)).apply(edit rig)
  least = rig.tanks[0].water
  for _ in 0..10 {
    run_for(edit rig, 1)
    expect rig.tanks[0].water >= least
  }
}

test "a pinch holds only its own side of a prick" {
  var rig = running()
  Change.prick(0, crest).apply(edit rig)
  Change.pinch(0, 100).apply(edit rig)
  (held, leg) = (rig.tanks[0].water, copy rig.hoses[0].parcels[..crest])
  run_for(edit rig, 10)
  expect rig.tanks[0].water == held and rig.hoses[0].parcels[..crest] == leg
  expect rig.hoses[0].parcels[crest..500].all(parcel => parcel.is_air())
}

test "patching one of several pricks leaves the others" {
  var rig = siphon()
  for joint in [300, 100, 200, 200, 0] { Change.prick(0, joint).apply(edit rig) }
  patched = each(100, 200, 300)
  Change.patch(0, patched).apply(edit rig)
  joints = [0, 100, 200, 300, rig.hoses[0].parcels.size].filter(joint => joint != patched)
  expect rig.hoses[0].stretches.map(it => it.start.joint) == joints[..3]
  expect rig.hoses[0].stretches.map(it => it.end.joint) == joints[1..]
}

test "with both ends under water, a bubble rises to the top and locks the siphon" {
  var rig = running()
  run_for(edit rig, 3)
  Change.bubble(0, each(110, 320)).apply(edit rig)
  held = rig.tanks.map(tank => tank.water)
  run_for(edit rig, 10)
  expect rig.tanks.map(tank => tank.water) == held
  expect rig.hoses[0].parcels[130..300].count(parcel => parcel.is_air()) == 14
}

test "a bubble that's already below the surface on the way down is swept out" {
  var rig = running()
  Change.bubble(0, 480).apply(edit rig)
  run_for(edit rig, 4)
  expect rig.hoses[0].air() == 0 and rig.tanks[0].water < 1300
}

test "a siphon waits while it's pinched, and goes on when it's let go" {
  var rig = running()
  Change.pinch(0, crest).apply(edit rig)
  held = rig.tanks[0].water
  run_for(edit rig, 5)
  expect rig.tanks[0].water == held
  Change.unpinch(0, crest).apply(edit rig)
  run_for(edit rig, 2)
  expect rig.tanks[0].water < held - 100
}

test "a sealed bottle holds its water behind one pinhole, but not two" {
  var rig = rig_of([box(0, 10, depth: 25)], [])
  Change.set_lid(0, true).apply(edit rig)
  Change.add_hose(Hose.pinhole(rig.tanks[0], vec2(8, 13))).apply(edit rig)
  run_for(edit rig, 10)
  held = rig.tanks[0].water
  run_for(edit rig, 5)
  expect rig.tanks[0].water == held and 1950 < held < 2000
  Change.add_hose(Hose.pinhole(rig.tanks[0], vec2(-8, 24))).apply(edit rig)
  run_for(edit rig, 10)
  expect rig.tanks[0].water < held - 100 and rig.tanks[0].sealed_air() > 740
}

test "a basin that's given a lid in the middle of a flood still leaks from two pinholes" {
  basin = Tank { ..box(0, 5), shape: Shape.box(50, 20), water: 3900 }
  cistern = Tank { ..box(0, 55), shape: Shape.box(40, 30), water: 4000 }
  var rig = rig_of([basin, cistern], []), arrivals = List<Arrival>()
  Change.remove_tank(1).apply(edit rig)
  for _ in 0..each(30..55) { physics.step(edit rig, edit arrivals) }
  Change.set_lid(0, true).apply(edit rig)
  for y in [7, 22] {
    Change.add_hose(Hose.pinhole(basin, vec2(25, F32(y)))).apply(edit rig)
  }

  held = rig.tanks[0].water
  run_for(edit rig, 10)
  expect rig.tanks[0].water < held - 100
}

test "a hose that's taken away spills its water" {
  var rig = siphon()
  (water, inside) = (rig.water_in_play(), rig.hoses[0].water())
  Change.remove_hose(0).apply(edit rig)
  expect rig.room.drops.size == inside and rig.water_in_play() == water and rig.room.air == 0
}

test "a tank that's taken away drops its water, and takes its pinholes along" {
  var rig = siphon()
  Change.add_hose(Hose.pinhole(rig.tanks[0], vec2(-8, 45))).apply(edit rig)
  Change.remove_tank(0).apply(edit rig)
  expect rig.room.drops.size == 1600 and rig.room.drops.all(drop => 39.9 < drop.at.y < 60)
  expect rig.hoses.size == 1
  expect (rig.hoses[0].stretches[0].start.tank, rig.hoses[0].stretches[0].end.tank) == (none, 0)
}
