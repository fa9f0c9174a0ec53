import shading { vec2 }
import ./dye { Dye }
import ./route
import ./shape { Shape }

// A box that's 20 cells wide and 30 high, so it holds 80 units in each row.
pub fn box(x: F32, floor: Int, depth: Size = 0) -> Tank {
  Tank { shape: Shape.box(20, 30), x, floor: floor * 100, water: depth * 80, tint: Dye.blue.tint() }
}

pub fn hose_through(points: [(F32, F32)]) -> Hose {
  Hose(route.through(points.map(((x, y)) => vec2(x, y))))
}

test "a hose's ends are in the tanks round them, whichever was there first" {
  var rig = Rig {}
  rig.add_tank(box(0, 10))
  rig.add_hose(hose_through([(0, 15), (40, 15)]))
  expect (rig.hoses[0].stretches[0].start.tank, rig.hoses[0].stretches[0].end.tank) == (0, none)
  rig.add_tank(box(40, 10))
  expect rig.hoses[0].stretches[0].end.tank == 1
}

test "a lid traps the air that's over the water" {
  var rig = Rig {}
  rig.add_tank(box(0, 10, depth: 10))
  rig.set_lid(0, true)
  expect rig.tanks[0].air == 1840 and rig.room.air == -1840
  rig.set_lid(0, false)
  expect rig.tanks[0].air is none and rig.room.air == 0
}

test "priming pours just what the hose lacked" {
  var rig = Rig {}
  rig.add_hose(hose_through([(0, 15), (40, 15)]))
  rig.prime(0, Dye.pink.tint())
  rig.prime(0, Dye.pink.tint())
  expect rig.water_in_play() == 160 and rig.hoses[0].water() == 160
}
