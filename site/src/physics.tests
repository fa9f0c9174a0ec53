import ./dye { Dye }
import ./shape { Shape }
import ./tank { Tank }
import ./testing/fixtures { box, hose_through, rig_of, siphon }
import ./testing/stepping { is_still, run_for }

test "a bucket that's too small overflows, and the rest goes down the drain" {
  var rig = rig_of([box(0, 10, depth: 31)], [])
  run_for(edit rig, 3)
  expect rig.tanks[0].water == 2400 and rig.room.drained == 80
}

// A full hose runs from a high tank through these points, for ten seconds. There's an empty bucket
// with its floor at 3, and its walls at 30 and 50.
fn squirted(points: [(F32, F32)]) -> Rig {
  hose = hose_through([(F32(0), F32(57))] + points)
  var rig = rig_of([box(0, 55, depth: 28), box(40, 3)], [hose])
  rig.prime(0, Dye.blue.tint())
  run_for(edit rig, 10)
  rig
}

test "a jet stays in a bucket, however near it starts to the wall or the floor" {
  gap: F32 = each(0.5, 1, 1.5, 2)
  rig = each(
    squirted([(0, 45), (25, 28), (50 - gap, 28)]),
    squirted([(0, 45), (40, 45), (40, 3 + gap)]),
  )
  expect rig.room.drained == 0 and rig.tanks[1].water > 1300
}

test "a jet that's aimed at a bucket's wall from outside doesn't fill it" {
  rig = squirted([(0, 20), (30 - each(F32(0.5), 1, 1.5, 2), 20)])
  expect rig.tanks[1].water == 0 and rig.room.drained > 1300
}

test "a lid holds the water back, by thinning the air over it" {
  var rig = siphon()
  rig.set_lid(0, true)
  run_for(edit rig, 20)
  (source, bucket) = (rig.tanks[0], rig.tanks[1])
  expect source.air == 1040 and 1400 < source.water < 1500
  expect (source.surface() + source.air_pressure() - max(bucket.surface(), 200)).abs() < 40
}

test "a lid loses just the air that a hose carries to the room, a parcel at a time" {
  var rig = rig_of([Tank { ..box(0, 10), air: 4000 }], [hose_through([(0, 30), (40, 30)])])
  room_air = rig.room.air
  run_for(edit rig, 20)
  traveled = rig.hoses[0].stretches[0].traveled
  expect 1350 < traveled <= 1360
  expect rig.tanks[0].air == 4000 - traveled and rig.room.air == room_air + traveled
}

test "trapped air pushes back on water that's forced in" {
  var rig = rig_of(
    [box(0, 60, depth: 25), box(40, 0, depth: 5)],
    [hose_through([(0, 61), (0, 2), (40, 2)])],
  )
  rig.prime(0, Dye.blue.tint())
  rig.set_lid(1, true)
  run_for(edit rig, 30)
  (source, jar) = (rig.tanks[0], rig.tanks[1])
  expect jar.air == 2240 and 700 < jar.water < 780
  expect (jar.surface() + jar.air_pressure() - source.surface()).abs() < 25
}

test "a jar with very little air comes to rest, and doesn't chatter" {
  var rig = rig_of(
    [box(0, 50, depth: each(20, 21, 22)), box(40, 10, depth: 30)],
    [hose_through([(0, 51), (0, 12), (40, 12)])],
  )
  rig.prime(0, Dye.blue.tint())
  rig.set_lid(1, true)
  run_for(edit rig, 10)
  expect is_still(edit rig)
}

test "two narrow jars with lids come to rest, and don't chatter" {
  narrow = Tank { ..box(0, 20), shape: Shape.box(4, 100) }
  var rig = rig_of(
    [Tank { ..narrow, water: 713, air: 1125 }, Tank { ..narrow, x: 30, water: 684, air: 1158 }],
    [hose_through([(0, 22), (30, 22)])],
  )
  rig.prime(0, Dye.blue.tint())
  run_for(edit rig, 10)
  expect is_still(edit rig)
}
