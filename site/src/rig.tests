import ./dye { Dye }
import ./testing/fixtures { box, hose_through }

test "a hose's ends are in the tanks round them, whichever was there first" {
  var rig = Rig {}
  rig.add_tank(box(0, 10))
  rig.add_hose(hose_through([(0, 15), (40, 15)]))
  expect (rig.hoses[0].stretches[0].start.tank, rig.hoses[0].stretches[0].end.tank) == (0, none)
  rig.add_tank(box(40, 10))
  expect rig.hoses[0].stretches[0].end.tank == 1
}

test "a lid traps the air that's over the water" {
  var rig = Rig {}
  rig.add_tank(box(0, 10, depth: 10))
  rig.set_lid(0, true)
  expect rig.tanks[0].air == 1840 and rig.room.air == -1840
  rig.set_lid(0, false)
  expect rig.tanks[0].air is none and rig.room.air == 0
}

test "priming pours just what the hose lacked" {
  var rig = Rig {}
  rig.add_hose(hose_through([(0, 15), (40, 15)]))
  rig.prime(0, Dye.pink.tint())
  rig.prime(0, Dye.pink.tint())
  expect rig.water_in_play() == 160 and rig.hoses[0].water() == 160
}
