// When air may lock a hose, and when it has to come out.
import shading { vec2 }
import ./change { Change }
import ./current { Arrival }
import ./dye { Dye }
import ./examples { Example }
import ./hose { Hose }
import ./physics
import ./rig { Rig, max_tanks }
import ./shape { Shape }
import ./tank { Tank }
import ./testing/fixtures { box, carry_to, hose_through, rig_of }
import ./testing/samples { Flask, FlaskWidth, Link, Vessel, row_of_vessels, shelves_of, top_up }
import ./testing/stepping { is_still, run_for, settle, spread }

// An open box that's 30 cells high.
fn open_box(x: F32, width: Size, floor: Size, surface: Size) -> Tank {
  shape = Shape.box(F32(width), 30)
  Tank { ..box(x, floor), shape, water: shape.volume_to(surface - floor) }
}

// Two tanks that are 20 wide, with their floors at 20, and a dry hose. The first is filled to 45.
fn pair(second_surface: Size, points: [(F32, F32)]) -> Rig {
  rig_of([open_box(0, 20, 20, 45), open_box(40, 20, 20, second_surface)], [hose_through(points)])
}

const shallow_u: List<(F32, F32)> = [(0, 22), (0, 10), (40, 10), (40, 22)]

// After two minutes the hose is full of water, and the surfaces rest within 0.1 cell of `level`.
fn expect_fills(take rig: Rig, holds: Size, level: Int) {
  expect rig.hoses[0].air() == holds
  run_for(edit rig, 120)
  expect rig.hoses[0].water() == holds
  for tank in rig.tanks { expect (tank.surface() - level).abs() <= 10 }
  expect is_still(edit rig)
}

test "a deep, dry U leaves no plug of air in its end" {
  hose = hose_through([(0, 52), (0, 5), (40, 5), (40, 52)])
  expect_fills(rig_of([open_box(0, 10, 50, 75), open_box(40, 10, 50, 74)], [hose]), 524, 6795)
}

test "a dry U fills between tanks that are already level" {
  expect_fills(pair(45, shallow_u), 244, 4348)
}

test "a straight, sloping hose fills" { expect_fills(pair(44, [(0, 28), (40, 22)]), 162, 4349) }

test "a level hose fills, and so does a straw" {
  var rig = pair(44, [(0, 22), (40, 22)])
  rig.hoses[0].bore = each(:hose, :straw)
  expect_fills(rig, 160, 4350)
}

test "a bubble in One level comes out into a tank, and the five surfaces stay level" {
  var rig = Example.levels.rig(), arrivals = List<Arrival>()
  run_for(edit rig, 120)
  Change.bubble(3, 60).apply(edit rig)
  expect rig.enclosed_air() == 14
  for _ in 0..120 * 60 { physics.step(edit rig, edit arrivals) }
  expect arrivals.count(it => it.parcel.is_air() and it.tank is some(3 | 4)) == 14
  expect rig.enclosed_air() == 0 and spread(rig) < 100
  expect is_still(edit rig)
}

test "air that leaves a hose under a lid joins the air that's trapped there" {
  var rig = pair(45, shallow_u), arrivals = List<Arrival>()
  rig.set_lid(1, true)
  expect rig.tanks[1].air == 640
  room_air = rig.room.air
  for _ in 0..120 * 60 {
    physics.step(edit rig, edit arrivals)
    expect rig.tanks[1].sealed_air() >= 640
  }

  bubbled = [0, 1].map(tank => arrivals.count(it => it.parcel.is_air() and it.tank == tank))
  expect rig.hoses[0].air() == 0 and bubbled.sum() == 244
  expect [rig.room.air - room_air, rig.tanks[1].sealed_air() - 640] == bubbled
  expect is_still(edit rig)
}

test "a dry hose over both rims stays locked until it's primed" {
  var rig = pair(44, [(0, 22), (0, 56), (40, 56), (40, 22)])
  run_for(edit rig, 120)
  expect rig.tanks[1].surface() == 4400 and rig.hoses[0].parcels[4..].all(it => it.is_air())
  expect is_still(edit rig)
  Change.prime(0, :blue).apply(edit rig)
  run_for(edit rig, 10)
  expect spread(rig) < 10 and rig.tanks[1].surface() > 4440
}

test "a pinched hose keeps its air until it's let go" {
  var rig = pair(45, shallow_u)
  Change.pinch(0, 122).apply(edit rig)
  expect is_still(edit rig)
  Change.unpinch(0, 122).apply(edit rig)
  expect_fills(rig, 244, 4348)
}

test "tanks come level even if filling the hose uncovers one of its ends" {
  hose = hose_through([(0, 23), (0, 5), (40, 26), (40, 29)])
  var rig = rig_of([open_box(0, 4, 20, 32), open_box(40, 17, 20, 36)], [hose])
  run_for(edit rig, 120)
  expect spread(rig) < 100 and rig.enclosed_air() == 0
}

test "a bubble in a U doesn't keep a tank from draining down to its spout" {
  var rig =
    rig_of([open_box(0, 20, 20, 45)], [hose_through([(0, 22), (0, 10), (40, 10), (40, 43)])])
  Change.prime(0, :blue).apply(edit rig)
  Change.bubble(0, 20).apply(edit rig)
  run_for(edit rig, 120)
  expect 4300 <= rig.tanks[0].surface() <= 4335
}

test "a lid still holds water up in a hose that hangs open" {
  var rig = rig_of([open_box(0, 20, 50, 78)], [hose_through([(0, 52), (0, 5)])])
  rig.set_lid(0, true)
  run_for(edit rig, 120)
  expect rig.tanks[0].air == 400 and rig.hoses[0].air() > 100 and rig.room.drained == 0
  expect is_still(edit rig)
}

// Open tanks that are filled to 48 and 28, with a row of full, lidded jars between them.
pub fn through_jars(jars: Size) -> Rig {
  var rig = rig_of([box(0, 20, depth: 28)], [])
  for k in 1..=jars {
    rig.add_tank(box(F32(k) * 25, 5, depth: 30))
    rig.set_lid(k, true)
  }

  rig.add_tank(box(F32(jars + 1) * 25, 20, depth: 8))
  for k in 0..=jars {
    rig.add_hose(hose_through([(F32(k) * 25 + 8, 22), (F32(k) * 25 + 17, 22)]))
    rig.prime(k, Dye.blue.tint())
  }

  rig
}

test "open tanks come level through full jars with lids" {
  jars = each(1, 4, max_tanks - 2)
  var rig = through_jars(jars)
  settle(edit rig)
  expect (rig.tanks[0].surface() - rig.tanks[jars + 1].surface()).abs() < 100
}

// ## Any tanks, any hoses and any air

test "open tanks joined by hoses with no high point come to rest level" (
  vessels: [Vessel; 3],
  links: [Link; 2],
) {
  set_time_limit(120s)
  var rig = row_of_vessels(vessels, links.map(link => link.without_high_point()))
  top_up(edit rig)
  settle(edit rig)
  expect spread(rig) < 100 and rig.enclosed_air() == 0
}

test "as many tanks as the wall takes come level through dry hoses" {
  set_time_limit(120s)
  vessels = List.filled_by(max_tanks, k => Vessel { width: 4 + k % 3, mouth: k % 5, depth: 24 - k })
  link = Link { sags: [12, 12], is_straw: false, runs: [] }
  var rig = row_of_vessels(vessels, List.filled(max_tanks - 1, link))
  top_up(edit rig)
  settle(edit rig)
  expect spread(rig) < 100 and rig.enclosed_air() == 0
}

// Each hose joins a tank to the next.
fn expect_level_above_sills(rig: Rig) {
  for k, hose in rig.hoses {
    // Water below the higher end has no way across.
    sill = max(hose.heights[0], hose.heights[hose.parcels.size])
    (left, right) = (max(rig.tanks[k].surface(), sill), max(rig.tanks[k + 1].surface(), sill))
    expect (left - right).abs() < 100
  }
}

test "however little water there is, a hose with no high point holds none back" (
  vessels: [Vessel; 3],
  links: [Link; 2],
) {
  set_time_limit(120s)
  var rig = row_of_vessels(vessels, links.map(link => link.without_high_point()))
  settle(edit rig)
  expect_level_above_sills(rig)
}

// Whether air in this parcel would have to go downhill to reach either end.
fn is_caught(hose: Hose, slot: Size) -> Bool {
  not hose.heights[..slot + 2].reversed().is_sorted() and not hose.heights[slot..].is_sorted()
}

test "at rest, a hose of any shape holds only air that would have to go downhill to get out" (
  vessels: [Vessel; 2],
  link: Link,
  lids: [Bool; 2],
) {
  set_time_limit(120s)
  var rig = row_of_vessels(vessels, [link])
  top_up(edit rig)
  for index, is_sealed in lids { rig.set_lid(index, is_sealed) }
  settle(edit rig)
  hose = rig.hoses[0]
  for slot, parcel in hose.parcels { expect parcel.is_water() or is_caught(hose, slot) }
}

// A tank that may have a lid, which is `headroom` cells over its water. `joins` picks one of the
// tanks before it, for a hose.
pub data Station { width: FlaskWidth, depth: Size, has_lid: Bool, headroom: Size, joins: u8 }
  where 12 <= depth <= 40 and headroom <= 6

// The first and the last are open. They're all joined in a tree, and one more hose makes a loop.
pub fn network_of(stations: [Station], shortcut: (u8, u8)) -> Rig {
  var rig = Rig {}, pairs = List<(Int, Int)>()
  pairs.push((Int(shortcut.0) % stations.size, Int(shortcut.1) % stations.size))
  for k, station in stations {
    has_lid = station.has_lid and 0 < k < stations.size - 1
    shape =
      Shape.box(F32(station.width), if has_lid { station.depth + station.headroom } else { 100 })
    rig.add_tank(Tank { ..box(F32(k) * 30, 20), shape, water: shape.volume_to(station.depth) })
    rig.set_lid(k, has_lid)
    if k > 0 { pairs.push((k, k - 1 - Int(station.joins) % k)) }
  }

  for k, (one, other) in pairs {
    (from, to) = (F32(one) * 30 - 1, F32(other) * 30 + 1)
    rig.add_hose(hose_through([(from, 21), (from, 10), (to, 10), (to, 21)]))
    rig.prime(k, Dye.blue.tint())
  }

  rig
}

test "open tanks rest level, whatever lidded tanks the water between them goes through" (
  stations: [Station; 6],
  shortcut: (u8, u8),
) {
  set_time_limit(120s)
  var rig = network_of(stations, shortcut)
  settle(edit rig)
  expect spread(Rig { tanks: rig.tanks.filter(tank => not tank.is_sealed()) }) < 100
}

// ## Flasks of any shape, at any heights

// How many units there's room for below this height, measured between the walls as they're drawn,
// in slices a tenth of a cell thick. It doesn't use the sizes of the rows, as the tanks do.
fn room_below(tanks: [Tank], ticks: Int) -> F32 {
  var area: F32 = 0
  for tank in tanks {
    for y in tank.floor + 5..ticks by 10 { area += tank.span_at(F32(y) / 100).width() / 10 }
  }

  area * 4
}

fn expect_level_of_walls(flasks: [Flask], links: [Link]) {
  var rig = shelves_of(flasks, links.map(link => link.without_high_point()), is_deep: true)
  left_for_tanks = F32(rig.water_in_play() - rig.hoses.sum(hose => hose.parcels.size))
  settle(edit rig)
  expect spread(rig) < 100 and rig.enclosed_air() == 0 and rig.room.drained == 0
  level = rig.tanks[0].surface()

  // A row holds a whole number of units, so each may be half a unit off the room between its walls.
  rounding = F32(rig.tanks.sum(tank => (level - tank.floor) / 100)) / 2
  expect room_below(rig.tanks, level - 100) - rounding < left_for_tanks
  expect left_for_tanks < room_below(rig.tanks, level + 100) + rounding
}

test "flasks at any heights come to the level that their walls and their water call for" (
  flasks: [Flask; 3],
  links: [Link; 2],
) {
  set_time_limit(120s)
  expect_level_of_walls(flasks, links)
}

test "so do narrow flasks whose rows are all rounded up by half a unit" {
  flask = Flask { widths: [16, 5, 4, 4], lean: 0, floor: 16, height: 12, mouth: 0, tenths: 0 }
  link = Link { sags: [0, 0], is_straw: false, runs: [] }
  expect_level_of_walls([flask, flask, flask], [link, link])
}

test "flasks at any heights come as level as they can, even if some overflow or run dry" (
  flasks: [Flask; 3],
  links: [Link; 2],
) {
  set_time_limit(120s)
  var rig = shelves_of(flasks, links.map(link => link.without_high_point()))
  settle(edit rig)
  expect_level_above_sills(rig)
}

test "a primed hose levels two flasks, however high it climbs between them" (
  flasks: [Flask; 2],
  climb: u8,
) {
  set_time_limit(120s)
  var rig = shelves_of(flasks, [Link { sags: [0, 0], is_straw: false, runs: [] }], is_deep: true)
  (path, crest) = (copy rig.hoses[0].path, 152 + F32(climb % 40))
  (from, to) = (path[0], path[path.size - 1])
  _ = rig.remove_hose(0)
  rig.add_hose(hose_through([(from.x, from.y), (from.x, crest), (to.x, crest), (to.x, to.y)]))
  rig.prime(0, Dye.blue.tint())
  settle(edit rig)
  expect spread(rig) < 10 and rig.enclosed_air() == 0
}

test "between flasks at any heights, with or without lids, only caught air stays in a hose" (
  flasks: [Flask; 2],
  link: Link,
  lids: [Bool; 2],
) {
  set_time_limit(120s)
  var rig = shelves_of(flasks, [link], is_deep: true)
  for index, is_sealed in lids { rig.set_lid(index, is_sealed) }
  settle(edit rig)
  hose = rig.hoses[0]
  for slot, parcel in hose.parcels { expect parcel.is_water() or is_caught(hose, slot) }
}

test "One level comes level again after any of its tanks is lifted or lowered" {
  set_time_limit(120s)
  var rig = Example.levels.rig()
  settle(edit rig)
  (index, lift) = (each(0..5), each(-9, 12))
  grip = rig.tanks[index].origin() + vec2(0, 12)
  carry_to(edit rig, grip, grip + vec2(0, F32(lift)))
  expect rig.tanks[index].floor == 1800 + lift * 100
  settle(edit rig)
  expect spread(rig) < 100
}
