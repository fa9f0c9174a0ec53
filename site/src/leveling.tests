// Open tanks that are joined by hoses come to rest level.
import shading { vec2 }
import ./dye { Dye }
import ./examples { Example }
import ./rig { Rig, max_tanks }
import ./tank { Tank }
import ./testing/fixtures { box, carry_to, hose_through }
import ./testing/samples { Flask, Link, Vessel, row_of_vessels, shelves_of, top_up }
import ./testing/stepping { run_for, settle, spread }

test "a row of open tanks comes to rest, level within one cell" (depths: [u8; 4], floors: [u8; 4]) {
  var rig = Rig {}
  for k in 0..4 {
    rig.add_tank(box(F32(k) * 25, 5 + Int(floors[k] % 4), depth: 8 + Int(depths[k] % 18)))
  }

  for k in 0..3 {
    rig.add_hose(hose_through([(F32(k) * 25 + 8, 10), (F32(k) * 25 + 17, 10)]))
    rig.prime(k, Dye.blue.tint())
  }

  run_for(edit rig, 45)
  rested = rig.tanks.map(tank => tank.surface())
  expect (rested.max() else 0) - (rested.min() else 0) < 100
  run_for(edit rig, 1)
  expect rig.tanks.map(tank => tank.surface()) == rested
}

test "One level comes level again after any of its tanks is lifted or lowered" {
  set_time_limit(120s)
  var rig = Example.levels.rig()
  settle(edit rig)
  (index, lift) = (each(0..5), each(-9, 12))
  grip = rig.tanks[index].origin() + vec2(0, 12)
  carry_to(edit rig, grip, grip + vec2(0, F32(lift)))
  expect rig.tanks[index].floor == 1800 + lift * 100
  settle(edit rig)
  expect spread(rig) < 100
}

// ## Any boxes, any hoses and any air

test "open tanks joined by hoses with no high point come to rest level" (
  vessels: [Vessel; 3],
  links: [Link; 2],
) {
  set_time_limit(120s)
  var rig = row_of_vessels(vessels, links.map(link => link.without_high_point()))
  top_up(edit rig)
  settle(edit rig)
  expect spread(rig) < 100 and rig.enclosed_air() == 0
}

test "as many tanks as the wall takes come level through dry hoses" {
  set_time_limit(120s)
  vessels = List.filled_by(max_tanks, k => Vessel { width: 4 + k % 3, mouth: k % 5, depth: 24 - k })
  link = Link { sags: [12, 12], is_straw: false, runs: [] }
  var rig = row_of_vessels(vessels, List.filled(max_tanks - 1, link))
  top_up(edit rig)
  settle(edit rig)
  expect spread(rig) < 100 and rig.enclosed_air() == 0
}

// Each hose joins a tank to the next.
fn expect_level_above_sills(rig: Rig) {
  for k, hose in rig.hoses {
    // Water below the higher end has no way across.
    sill = max(hose.heights[0], hose.heights[hose.parcels.size])
    (left, right) = (max(rig.tanks[k].surface(), sill), max(rig.tanks[k + 1].surface(), sill))
    expect (left - right).abs() < 100
  }
}

test "however little water there is, a hose with no high point holds none back" (
  vessels: [Vessel; 3],
  links: [Link; 2],
) {
  set_time_limit(120s)
  var rig = row_of_vessels(vessels, links.map(link => link.without_high_point()))
  settle(edit rig)
  expect_level_above_sills(rig)
}

// ## Flasks of any shape, at any heights

// How many units there's room for below this height, measured between the walls as they're drawn,
// in slices a tenth of a cell thick. It doesn't use the sizes of the rows, as the tanks do.
fn room_below(tanks: [Tank], ticks: Int) -> F32 {
  var area: F32 = 0
  for tank in tanks {
    for y in tank.floor + 5..ticks by 10 { area += tank.span_at(F32(y) / 100).width() / 10 }
  }

  area * 4
}

fn expect_level_of_walls(flasks: [Flask], links: [Link]) {
  var rig = shelves_of(flasks, links.map(link => link.without_high_point()), is_deep: true)
  left_for_tanks = F32(rig.water_in_play() - rig.hoses.sum(hose => hose.parcels.size))
  settle(edit rig)
  expect spread(rig) < 100 and rig.enclosed_air() == 0 and rig.room.drained == 0
  level = rig.tanks[0].surface()

  // A row holds a whole number of units, so each may be half a unit off the room between its walls.
  rounding = F32(rig.tanks.sum(tank => (level - tank.floor) / 100)) / 2
  expect room_below(rig.tanks, level - 100) - rounding < left_for_tanks
  expect left_for_tanks < room_below(rig.tanks, level + 100) + rounding
}

test "flasks at any heights come to the level that their walls and their water call for" (
  flasks: [Flask; 3],
  links: [Link; 2],
) {
  set_time_limit(120s)
  expect_level_of_walls(flasks, links)
}

test "so do narrow flasks whose rows are all rounded up by half a unit" {
  flask = Flask { widths: [16, 5, 4, 4], lean: 0, floor: 16, height: 12, mouth: 0, tenths: 0 }
  link = Link { sags: [0, 0], is_straw: false, runs: [] }
  expect_level_of_walls([flask, flask, flask], [link, link])
}

test "flasks at any heights come as level as they can, even if some overflow or run dry" (
  flasks: [Flask; 3],
  links: [Link; 2],
) {
  set_time_limit(120s)
  var rig = shelves_of(flasks, links.map(link => link.without_high_point()))
  settle(edit rig)
  expect_level_above_sills(rig)
}

test "a primed hose levels two flasks, however high it climbs between them" (
  flasks: [Flask; 2],
  climb: u8,
) {
  set_time_limit(120s)
  var rig = shelves_of(flasks, [Link { sags: [0, 0], is_straw: false, runs: [] }], is_deep: true)
  (path, crest) = (copy rig.hoses[0].path, 152 + F32(climb % 40))
  (from, to) = (path[0], path[path.size - 1])
  _ = rig.remove_hose(0)
  rig.add_hose(hose_through([(from.x, from.y), (from.x, crest), (to.x, crest), (to.x, to.y)]))
  rig.prime(0, Dye.blue.tint())
  settle(edit rig)
  expect spread(rig) < 10 and rig.enclosed_air() == 0
}
