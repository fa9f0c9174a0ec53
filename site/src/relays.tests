import ./change { Change }
import ./dye { Dye }
import ./pump { Pump }
import ./rig { max_tanks }
import ./shape { Shape }
import ./tank { Tank }
import ./testing/fixtures { box, hose_through, rig_of, set_pump, twins_through_box }
import ./testing/samples { FlaskWidth }
import ./testing/stepping { rise, run_for, settle, spread }
import ./valve { Valve }

// Open tanks that are filled to 48 and 28, with a row of full, lidded jars between them.
fn through_jars(jars: Size) -> Rig {
  var rig = rig_of([box(0, 20, depth: 28)], [])
  for k in 1..=jars {
    rig.add_tank(box(F32(k) * 25, 5, depth: 30))
    rig.set_lid(k, true)
  }

  rig.add_tank(box(F32(jars + 1) * 25, 20, depth: 8))
  for k in 0..=jars {
    rig.add_hose(hose_through([(F32(k) * 25 + 8, 22), (F32(k) * 25 + 17, 22)]))
    rig.prime(k, Dye.blue.tint())
  }

  rig
}

test "open tanks come level through full jars with lids" {
  jars = each(1, 4, max_tanks - 2)
  var rig = through_jars(jars)
  settle(edit rig)
  expect (rig.tanks[0].surface() - rig.tanks[jars + 1].surface()).abs() < 100
}

// The hoses rest, with the open tanks a cell apart, and the pressure in the jar halfway between.
fn balanced() -> Rig {
  var rig = through_jars(1)
  (rig.tanks[0].water, rig.tanks[2].water) = (1240, 1160)
  rig.tanks[0].tint = Dye.pink.tint()
  expect every_drive(rig) == [0, 0]
  rig
}

fn every_drive(rig: Rig) -> List<Int> {
  List.filled_by(rig.hoses.size, hose => drive_in(rig, Place { hose, stretch: 0 }))
}

test "a relay leaves the jar's amounts alone, and takes the dye along the hoses" {
  var rig = balanced()
  run_for(edit rig, 10)
  expect rig.tanks.map(tank => tank.water) == [1203, 2400, 1197] and rig.tanks[1].air == 240
  expect rig.hoses.map(hose => hose.stretches[0].traveled) == [37, 37]
  expect rig.hoses[0].parcels.all(parcel => parcel == :water(Dye.pink.tint()))
  expect rig.tanks[1].tint != Dye.blue.tint()
}

test "a pinch on either side of the jar stops a relay" {
  var rig = balanced()
  Change.pinch(each(0, 1), 18).apply(edit rig)
  run_for(edit rig, 10)
  expect rig.tanks.map(tank => tank.water) == [1240, 2400, 1160]
}

test "a pump holds the twins as far apart as its strength, through a full box with a lid" {
  var rig = twins_through_box()
  set_pump(edit rig, Pump { joint: 80, strength: :low }, hose: each(0, 1))
  settle(edit rig)
  expect (rise(rig) - 2000).abs() <= 10
}

// ## Any network of tanks

// A tank that may have a lid, which is `headroom` cells over its water. `joins` picks one of the
// tanks before it, for a hose.
data Station { width: FlaskWidth, depth: Size, has_lid: Bool, headroom: Size, joins: u8 }
  where 12 <= depth <= 40 and headroom <= 6

// The first and the last are open. They're all joined in a tree, and one more hose makes a loop.
fn network_of(stations: [Station], shortcut: (u8, u8)) -> Rig {
  var rig = Rig {}, pairs = List<(Int, Int)>()
  pairs.push((Int(shortcut.0) % stations.size, Int(shortcut.1) % stations.size))
  for k, station in stations {
    has_lid = station.has_lid and 0 < k < stations.size - 1
    shape =
      Shape.box(F32(station.width), if has_lid { station.depth + station.headroom } else { 100 })
    rig.add_tank(Tank { ..box(F32(k) * 30, 20), shape, water: shape.volume_to(station.depth) })
    rig.set_lid(k, has_lid)
    if k > 0 { pairs.push((k, k - 1 - Int(station.joins) % k)) }
  }

  for k, (one, other) in pairs {
    (from, to) = (F32(one) * 30 - 1, F32(other) * 30 + 1)
    rig.add_hose(hose_through([(from, 21), (from, 10), (to, 10), (to, 21)]))
    rig.prime(k, Dye.blue.tint())
  }

  rig
}

test "open tanks rest level, whatever lidded tanks the water between them goes through" (
  stations: [Station; 6],
  shortcut: (u8, u8),
) {
  set_time_limit(120s)
  var rig = network_of(stations, shortcut)
  settle(edit rig)
  expect spread(Rig { tanks: rig.tanks.filter(tank => not tank.is_sealed()) }) < 100
}

// Gives each open tank enough water, and enough glass, for pumps to move its level a long way.
fn deepen(edit rig: Rig) {
  for edit tank in rig.tanks {
    if not tank.is_sealed() {
      tank.shape = Shape.box(tank.shape.spans[0].width(), 160)
      tank.water += tank.shape.volume_to(55)
    }
  }
}

// Each tank is to stand 20 cells higher or not, and each hose has the pump that this calls for.
test "open tanks rest as far apart as the pumps between them add up to" (
  stations: [Station; 5],
  is_raised: [Bool; 5],
  shortcut: (u8, u8),
) {
  set_time_limit(120s)
  var rig = network_of(stations, shortcut)
  lifts = is_raised.map(it => if it { 20 } else { 0 })
  deepen(edit rig)
  for edit hose in rig.hoses {
    (from, to) = (hose.stretches[0].start.tank else 0, hose.stretches[0].end.tank else 0)
    toward: Side = if lifts[to] > lifts[from] { :end } else { :start }
    hose.pump = Pump { joint: 30, toward, strength: :low, is_on: lifts[to] != lifts[from] }
  }

  settle(edit rig)
  for k, tank in rig.tanks {
    apart = tank.surface() - rig.tanks[0].surface()
    expect tank.is_sealed() or (apart - (lifts[k] - lifts[0]) * 100).abs() < 100
  }
}

// The tanks are in a row, and each hose is drawn from one of them to the one before it.
test "valves hold the tank that they point to no lower than the pumps would, through any lids" (
  stations: [Station; 4],
  outfits: [(Bool, Side?); 3],
) {
  set_time_limit(120s)
  var rig = network_of(stations.map(it => Station { ..it, joins: 0 }), (0, 0)), lift = 0
  _ = rig.remove_hose(0)
  deepen(edit rig)
  for k, (has_valve, pumps_toward) in outfits {
    if has_valve { rig.hoses[k].valve = Valve { joint: 90 } }
    toward = pumps_toward else continue
    rig.hoses[k].pump = Pump { joint: 30, toward, strength: :low }
    lift += if toward == :end { 2000 } else { -2000 }
  }

  settle(edit rig)
  expect rig.tanks[0].surface() - rig.tanks[3].surface() > lift - 100
}
