import shading { vec2 }
import ./change { Change }
import ./current { Arrival }
import ./drop { Jar }
import ./physics { rig_of, run_for }
import ./pump { air_line, jar }
import ./rig { box, hose_through }
import ./soundness { is_sound }
import ./tank { Tank }
import ./units { atmosphere }

// An open box from -12 to 12, and from 20 up to 50. Each cell of its height holds 96 units.
pub fn with_box(water: Size = 0) -> Rig {
  rig_of([Tank { ..box(0, 20), shape: Shape.box(24, 30), water }], [])
}

fn set_height(edit rig: Rig, height: Size) {
  Change.move_rim(0, height, rig.tanks[0].shape).apply(edit rig)
}

test "new walls are upright and as far apart as the mouth, and cut glass comes back" (
  flask: Jar,
  heights: List<u8>,
) {
  var rig = rig_of([Tank { ..flask.tank(), water: 0 }], [])
  former = copy rig.tanks[0].shape
  for height in heights.map(it => 4 + Int(it) % 60) {
    Change.move_rim(0, height, former).apply(edit rig)
    var walls = copy former.spans
    while walls.size <= height { walls.push(former.spans[flask.height]) }
    expect rig.tanks[0].shape.spans == walls[..height + 1] and is_sound(rig)
  }

  Change.move_rim(0, flask.height, former).apply(edit rig)
  expect rig.tanks[0].shape == former
}

test "water that no longer fits goes over both sides of the rim, and into any tank below" {
  var rig = with_box(water: 1920)
  rig.add_tank(Tank { ..box(20, 3), shape: Shape.box(30, 10) })
  set_height(edit rig, 15)
  expect rig.tanks[0].water == 1440 and rig.room.drops.size == 480
  expect rig.room.drops.all(drop => drop.at.y == 35 and 12 < drop.at.x.abs() < 13)
  run_for(edit rig, 2)
  expect rig.tanks.map(tank => tank.water) == [1440, 240] and rig.room.drained == 240
}

test "a lid that's put on straight after a cut shuts in only what fits" {
  var rig = with_box(water: 2880)
  set_height(edit rig, 10)
  Change.set_lid(0, true).apply(edit rig)
  run_for(edit rig, 2)
  expect (rig.tanks[0].water, rig.tanks[0].air, rig.room.drained) == (960, 240, 1920)
}

test "a lid rides on the rim, and squeezes or stretches the same air" {
  var rig = rig_of([Tank { ..jar(0), water: 240, air: 2880 }], [])
  (height, pressure) = each((15, atmosphere), (60, -atmosphere / 2))
  set_height(edit rig, height)
  run_for(edit rig, 1)
  expect (rig.tanks[0].water, rig.tanks[0].air) == (240, 2880)
  expect rig.tanks[0].air_pressure() == pressure
}

test "a hose's end that the rim passes is in the room, and then in the tank again" {
  var rig = air_line()
  hose = copy rig.hoses[0]
  set_height(edit rig, 20)
  expect rig.hoses[0].path == hose.path and rig.hoses[0].stretches[0].end.tank is none
  set_height(edit rig, 30)
  expect rig.hoses[0] == hose
}
