import shading { vec2 }
import ./change { Change }
import ./hose { Hose }
import ./shape { Span }
import ./soundness { is_sound }
import ./testing/fixtures { air_line, box, jar, join, lidded_jar, lone_jar, rig_of, twin }
import ./testing/samples { Bottle, neighbors }
import ./testing/stepping { run_for }
import ./units { atmosphere, to_cells, to_height }

fn set_height(edit rig: Rig, height: Size) {
  Change.move_rim(0, height, rig.tanks[0].shape).apply(edit rig)
}

test "new walls are upright and as far apart as the mouth, and cut glass comes back" (
  bottle: Bottle,
  heights: List<u8>,
) {
  var rig = rig_of([Tank { ..bottle.tank(), water: 0 }], [])
  former = copy rig.tanks[0].shape
  for height in heights.map(it => 4 + Int(it) % 60) {
    Change.move_rim(0, height, former).apply(edit rig)
    var walls = copy former.spans
    while walls.size <= height { walls.push(former.spans[bottle.height]) }
    expect rig.tanks[0].shape.spans == walls[..height + 1] and is_sound(rig)
  }

  Change.move_rim(0, bottle.height, former).apply(edit rig)
  expect rig.tanks[0].shape == former
}

test "water that no longer fits goes over both sides of the rim, and into any tank below" {
  var rig = lone_jar(water: 1920)
  rig.add_tank(Tank { ..box(20, 3), shape: Shape.box(30, 10) })
  set_height(edit rig, 15)
  expect rig.tanks[0].water == 1440 and rig.room.drops.size == 480
  expect rig.room.drops.all(drop => drop.at.y == 35 and 12 < drop.at.x.abs() < 13)
  run_for(edit rig, 2)
  expect rig.tanks.map(tank => tank.water) == [1440, 240] and rig.room.drained == 240
}

test "a lid that's put on straight after a cut shuts in only what fits" {
  var rig = lone_jar(water: 2880)
  set_height(edit rig, 10)
  Change.set_lid(0, true).apply(edit rig)
  run_for(edit rig, 2)
  expect (rig.tanks[0].water, rig.tanks[0].air, rig.room.drained) == (960, 240, 1920)
}

test "a lid rides on the rim, and squeezes or stretches the same air" {
  var rig = rig_of([Tank { ..lidded_jar(0), water: 240, air: 2880 }], [])
  (height, pressure) = each((15, atmosphere), (60, -atmosphere / 2))
  set_height(edit rig, height)
  run_for(edit rig, 1)
  expect (rig.tanks[0].water, rig.tanks[0].air) == (240, 2880)
  expect rig.tanks[0].air_pressure() == pressure
}

test "a hose's end that the rim passes is in the room, and then in the tank again" {
  var rig = air_line()
  hose = copy rig.hoses[0]
  set_height(edit rig, 20)
  expect rig.hoses[0].path == hose.path and rig.hoses[0].stretches[0].end.tank is none
  set_height(edit rig, 30)
  expect rig.hoses[0] == hose
}

// ## How far it goes

fn reach_of(rig: Rig, wanted: Int) -> Size { reach(rig, 0, wanted, rig.tanks[0].shape) }

test "a tank stays from 4 to 160 cells high" {
  expect [-50, 3, 4, 29, 30, 31, 160, 161, 900].map(
    wanted => reach_of(lone_jar(water: 2000), wanted)
  ) == [4, 4, 4, 29, 30, 31, 160, 160, 160]
}

test "a rim stops short of a tank above it, whether that's wider, narrower or off to one side" {
  var rig = lone_jar()
  (width, x) = each((F32(24), F32(0)), (4, 0), (100, 0), (24, 25.9))
  rig.add_tank(Tank { ..box(x, 70), shape: Shape.box(width, 10) })
  expect [45, 46, 47, 70, 160].map(wanted => reach_of(rig, wanted)) == [45, 46, 46, 46, 46]
}

test "a rim goes past a tank that's two cells to the side" {
  var rig = lone_jar()
  rig.add_tank(twin(26, 0))
  expect reach_of(rig, 160) == 160
}

test "a rim stays a cell above its own highest hole, and takes no notice of another tank's" {
  var rig = lone_jar()
  rig.add_tank(twin(40, 0))
  (y, lowest) = each((F32(19.5), 21), (20, 21), (20.02, 22), (1, 4), (29, 30))
  for (tank, up) in [(0, F32(1)), (0, y), (1, 50)] {
    rig.add_hose(Hose.pinhole(rig.tanks[tank], vec2(0, 20 + up)))
  }

  expect reach_of(rig, 0) == lowest and reach_of(rig, 31) == 31
}

test "a hole that has crept up by a hair doesn't keep the rim from going back" {
  var rig = lone_jar()
  rig.add_hose(Hose.pinhole(Tank { ..rig.tanks[0], floor: 2001 }, vec2(0, 50)))
  former = copy rig.tanks[0].shape
  expect reach_of(rig, 0) == 30
  set_height(edit rig, 40)
  expect reach(rig, 0, 0, former) == 30
}

test "a lid stops at the water, and one with water in its gauge can still be raised" {
  (water, lowest) = each((0, 4), (960, 10), (961, 11), (2880, 30), (3100, 30))
  rig = rig_of([Tank { ..lidded_jar(0), water }], [])
  expect reach_of(rig, 0) == lowest and reach_of(rig, 31) == 31
}

test "a bottle's rim skips the heights at which its shoulder would be too near a tank over it" {
  var rig = lone_jar()
  rig.tanks[0].shape = Shape(List.filled_by(41, row => {
    if row <= 20 { Span { left: -20, right: 20 } } else { Span { left: -3, right: 3 } }
  }))

  rig.add_tank(Tank { ..box(14, 43), shape: Shape.box(10, 10) })
  expect is_sound(rig)
  expect [22, 21, 20, 19].map(wanted => reach_of(rig, wanted)) == [22, 21, 21, 19]
}

test "no rim comes within two cells of a neighbor of any shape, or keeps a rig from being reloaded" (
  bottles: [Bottle; 2],
  turn: u8,
  heights: [u8; 6],
) {
  var rig = neighbors(bottles, turn)
  (former, other) = (copy rig.tanks[0].shape, copy rig.tanks[1])
  for wanted in heights {
    Change.move_rim(0, reach(rig, 0, wanted % 70, former), former).apply(edit rig)
    expect is_sound(rig) and rig.tanks[1] == other
    tank = rig.tanks[0]
    for ticks in max(tank.floor, other.floor)..=to_height(min(tank.top(), other.top())) by 10 {
      (mine, theirs) = (tank.span_at(to_cells(ticks)), other.span_at(to_cells(ticks)))
      expect max(theirs.left - mine.right, mine.left - theirs.right) > 1.999
    }
  }
}

test "the largest tank can be cut to the shortest, and all that it spills comes down" {
  set_time_limit(120s)
  var rig = lone_jar()
  (rig.tanks[0].shape, rig.tanks[0].water) = (Shape.box(200, 160), 128_000)
  set_height(edit rig, reach_of(rig, 0))
  expect rig.room.drops.size == 124_800 and is_sound(rig)
  run_for(edit rig, 1)
  expect (rig.tanks[0].water, rig.room.drained) == (3200, 124_800)
}

test "the most air that a lid can squeeze or stretch is all kept, and drives a hose" {
  (from, to) = each((160, 4), (4, 160))
  var rig = rig_of([Tank { ..jar(0, water: 500), shape: Shape.box(200, from) }, twin(130, 50)], [])
  rig.set_lid(0, true)
  join(edit rig, 0, 130)
  rig.hoses[0].lay(rig.hoses[0].path.map(at => at - vec2(0, 0.9)))
  (water, air) = (rig.water_in_play(), rig.enclosed_air())
  set_height(edit rig, reach_of(rig, to))
  expect rig.tanks[0].shape.rows.size == to and rig.enclosed_air() == air
  run_for(edit rig, 5)
  expect is_sound(rig) and rig.water_in_play() + rig.room.drained == water
  expect if to == 4 { rig.tanks[0].water < 100 } else { rig.tanks[0].water > 1000 }
}
