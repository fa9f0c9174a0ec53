import shading { vec2 }
import ./physics
import ./testing/fixtures { box, click, draw, rig_of, siphon }
import ./testing/stepping { run_for }

test "patching one of several pricks leaves the others" {
  var rig = siphon()
  for joint in [300, 100, 200, 200, 0] { Change.prick(0, joint).apply(edit rig) }
  patched = each(100, 200, 300)
  Change.patch(0, patched).apply(edit rig)
  joints = [0, 100, 200, 300, rig.hoses[0].parcels.size].filter(joint => joint != patched)
  expect rig.hoses[0].stretches.map(it => it.start.joint) == joints[..3]
  expect rig.hoses[0].stretches.map(it => it.end.joint) == joints[1..]
}

test "a sealed bottle holds its water behind one pinhole, but not two" {
  var rig = rig_of([box(0, 10, depth: 25)], [])
  Change.set_lid(0, true).apply(edit rig)
  Change.add_hose(Hose.pinhole(rig.tanks[0], vec2(8, 13))).apply(edit rig)
  run_for(edit rig, 10)
  held = rig.tanks[0].water
  run_for(edit rig, 5)
  expect rig.tanks[0].water == held and 1950 < held < 2000
  Change.add_hose(Hose.pinhole(rig.tanks[0], vec2(-8, 24))).apply(edit rig)
  run_for(edit rig, 10)
  expect rig.tanks[0].water < held - 100 and rig.tanks[0].sealed_air() > 740
}

test "a basin that's given a lid in the middle of a flood still leaks from two pinholes" {
  basin = Tank { ..box(0, 5), shape: Shape.box(50, 20), water: 3900 }
  cistern = Tank { ..box(0, 55), shape: Shape.box(40, 30), water: 4000 }
  var rig = rig_of([basin, cistern], []), arrivals = List<Arrival>()
  Change.remove_tank(1).apply(edit rig)
  for _ in 0..each(30..55) { physics.step(edit rig, edit arrivals) }
  Change.set_lid(0, true).apply(edit rig)
  for y in [7, 22] {
    Change.add_hose(Hose.pinhole(basin, vec2(25, F32(y)))).apply(edit rig)
  }

  held = rig.tanks[0].water
  run_for(edit rig, 10)
  expect rig.tanks[0].water < held - 100
}

test "a hose that's taken away spills its water" {
  var rig = siphon()
  (water, inside) = (rig.water_in_play(), rig.hoses[0].water())
  Change.remove_hose(0).apply(edit rig)
  expect rig.room.drops.size == inside and rig.water_in_play() == water and rig.room.air == 0
}

test "a tank that's taken away drops its water, and takes its pinholes along" {
  var rig = siphon()
  Change.add_hose(Hose.pinhole(rig.tanks[0], vec2(-8, 45))).apply(edit rig)
  Change.remove_tank(0).apply(edit rig)
  expect rig.room.drops.size == 1600 and rig.room.drops.all(drop => 39.9 < drop.at.y < 60)
  expect rig.hoses.size == 1
  expect (rig.hoses[0].stretches[0].start.tank, rig.hoses[0].stretches[0].end.tank) == (none, 0)
}

test "only 4,000 units of an erased tank fall, though the tank below has room for more" {
  var rig = Rig {}
  draw(edit rig, :tank, [(-30, 50), (30, 80)])
  draw(edit rig, :tank, [(-40, 3), (40, 43)])
  rig.tanks[0].water = 7200
  click(edit rig, :erase, 0, 65)
  expect rig.room.drops.size == 4000 and rig.room.drained == 3200
  run_for(edit rig, 10)
  expect rig.tanks.map(tank => tank.water) == [4000]
}
