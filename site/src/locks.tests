// When air may lock a hose, and when it has to come out.
import ./arrival { Arrival }
import ./change { Change }
import ./examples { Example }
import ./hose { Hose }
import ./physics
import ./rig { Rig }
import ./shape { Shape }
import ./tank { Tank }
import ./testing/fixtures { box, hose_through, rig_of }
import ./testing/samples { Flask, Link, Vessel, row_of_vessels, shelves_of, top_up }
import ./testing/stepping { is_still, run_for, settle, spread }

// An open box that's 30 cells high.
fn open_box(x: F32, width: Size, floor: Size, surface: Size) -> Tank {
  shape = Shape.box(F32(width), 30)
  Tank { ..box(x, floor), shape, water: shape.volume_to(surface - floor) }
}

// Two tanks that are 20 wide, with their floors at 20, and a dry hose. The first is filled to 45.
fn pair(second_surface: Size, points: [(F32, F32)]) -> Rig {
  rig_of([open_box(0, 20, 20, 45), open_box(40, 20, 20, second_surface)], [hose_through(points)])
}

const shallow_u: List<(F32, F32)> = [(0, 22), (0, 10), (40, 10), (40, 22)]

// After two minutes the hose is full of water, and the surfaces rest within 0.1 cell of `level`.
fn expect_fills(take rig: Rig, holds: Size, level: Int) {
  expect rig.hoses[0].air() == holds
  run_for(edit rig, 120)
  expect rig.hoses[0].water() == holds
  for tank in rig.tanks { expect (tank.surface() - level).abs() <= 10 }
  expect is_still(edit rig)
}

test "a deep, dry U leaves no plug of air in its end" {
  hose = hose_through([(0, 52), (0, 5), (40, 5), (40, 52)])
  expect_fills(rig_of([open_box(0, 10, 50, 75), open_box(40, 10, 50, 74)], [hose]), 524, 6795)
}

test "a dry U fills between tanks that are already level" {
  expect_fills(pair(45, shallow_u), 244, 4348)
}

test "a straight, sloping hose fills" { expect_fills(pair(44, [(0, 28), (40, 22)]), 162, 4349) }

test "a level hose fills, and so does a straw" {
  var rig = pair(44, [(0, 22), (40, 22)])
  rig.hoses[0].bore = each(:hose, :straw)
  expect_fills(rig, 160, 4350)
}

test "a bubble in One level comes out into a tank, and the five surfaces stay level" {
  var rig = Example.levels.rig(), arrivals = List<Arrival>()
  run_for(edit rig, 120)
  Change.bubble(3, 60).apply(edit rig)
  expect rig.enclosed_air() == 14
  for _ in 0..120 * 60 { physics.step(edit rig, edit arrivals) }
  expect arrivals.count(it => it.parcel.is_air() and it.tank is some(3 | 4)) == 14
  expect rig.enclosed_air() == 0 and spread(rig) < 100
  expect is_still(edit rig)
}

test "air that leaves a hose under a lid joins the air that's trapped there" {
  var rig = pair(45, shallow_u), arrivals = List<Arrival>()
  rig.set_lid(1, true)
  expect rig.tanks[1].air == 640
  room_air = rig.room.air
  for _ in 0..120 * 60 {
    physics.step(edit rig, edit arrivals)
    expect rig.tanks[1].sealed_air() >= 640
  }

  bubbled = [0, 1].map(tank => arrivals.count(it => it.parcel.is_air() and it.tank == tank))
  expect rig.hoses[0].air() == 0 and bubbled.sum() == 244
  expect [rig.room.air - room_air, rig.tanks[1].sealed_air() - 640] == bubbled
  expect is_still(edit rig)
}

test "a dry hose over both rims stays locked until it's primed" {
  var rig = pair(44, [(0, 22), (0, 56), (40, 56), (40, 22)])
  run_for(edit rig, 120)
  expect rig.tanks[1].surface() == 4400 and rig.hoses[0].parcels[4..].all(it => it.is_air())
  expect is_still(edit rig)
  Change.prime(0, :blue).apply(edit rig)
  run_for(edit rig, 10)
  expect spread(rig) < 10 and rig.tanks[1].surface() > 4440
}

test "a pinched hose keeps its air until it's let go" {
  var rig = pair(45, shallow_u)
  Change.pinch(0, 122).apply(edit rig)
  expect is_still(edit rig)
  Change.unpinch(0, 122).apply(edit rig)
  expect_fills(rig, 244, 4348)
}

test "tanks come level even if filling the hose uncovers one of its ends" {
  hose = hose_through([(0, 23), (0, 5), (40, 26), (40, 29)])
  var rig = rig_of([open_box(0, 4, 20, 32), open_box(40, 17, 20, 36)], [hose])
  run_for(edit rig, 120)
  expect spread(rig) < 100 and rig.enclosed_air() == 0
}

test "a bubble in a U doesn't keep a tank from draining down to its spout" {
  var rig =
    rig_of([open_box(0, 20, 20, 45)], [hose_through([(0, 22), (0, 10), (40, 10), (40, 43)])])
  Change.prime(0, :blue).apply(edit rig)
  Change.bubble(0, 20).apply(edit rig)
  run_for(edit rig, 120)
  expect 4300 <= rig.tanks[0].surface() <= 4335
}

test "a lid still holds water up in a hose that hangs open" {
  var rig = rig_of([open_box(0, 20, 50, 78)], [hose_through([(0, 52), (0, 5)])])
  rig.set_lid(0, true)
  run_for(edit rig, 120)
  expect rig.tanks[0].air == 400 and rig.hoses[0].air() > 100 and rig.room.drained == 0
  expect is_still(edit rig)
}

// ## Any tanks, any hose and any air

// Whether air in this parcel would have to go downhill to reach either end.
fn is_caught(hose: Hose, slot: Size) -> Bool {
  not hose.heights[..slot + 2].reversed().is_sorted() and not hose.heights[slot..].is_sorted()
}

test "at rest, a hose of any shape holds only air that would have to go downhill to get out" (
  vessels: [Vessel; 2],
  link: Link,
  lids: [Bool; 2],
) {
  set_time_limit(120s)
  var rig = row_of_vessels(vessels, [link])
  top_up(edit rig)
  for index, is_sealed in lids { rig.set_lid(index, is_sealed) }
  settle(edit rig)
  hose = rig.hoses[0]
  for slot, parcel in hose.parcels { expect parcel.is_water() or is_caught(hose, slot) }
}

test "between flasks at any heights, with or without lids, only caught air stays in a hose" (
  flasks: [Flask; 2],
  link: Link,
  lids: [Bool; 2],
) {
  set_time_limit(120s)
  var rig = shelves_of(flasks, [link], is_deep: true)
  for index, is_sealed in lids { rig.set_lid(index, is_sealed) }
  settle(edit rig)
  hose = rig.hoses[0]
  for slot, parcel in hose.parcels { expect parcel.is_water() or is_caught(hose, slot) }
}
