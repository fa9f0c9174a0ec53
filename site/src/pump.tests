import ./change { Change }
import ./rig { Rig }
import ./shape { Shape }
import ./testing/fixtures {
  air_line, hose_through, join, lidded_jar, rig_of, running_pump, set_pump, siphon, stopped_pump,
  twin, twins,
}
import ./testing/samples { Link, Vessel, row_of_vessels }
import ./testing/stepping { expect_rests_at, is_still, run_for, settle }

test "a pump holds the twins as far apart as its strength, until it's switched off" {
  var rig = twins()
  set_pump(edit rig, running_pump)
  expect_rests_at(edit rig, [5, 55])
  set_pump(edit rig, stopped_pump)
  expect_rests_at(edit rig, [30, 30])
  set_pump(edit rig, Pump { ..running_pump, toward: :start, strength: :low })
  expect_rests_at(edit rig, [40, 20])
}

test "a push that's greater than a pump's strength drives its hose backward" {
  var rig = twins()
  (rig.tanks[0].water, rig.tanks[1].water) = (5 * 96, 55 * 96)
  set_pump(edit rig, Pump { ..running_pump, strength: :low })
  expect_rests_at(edit rig, [20, 40])
}

test "a pump that's off is plain hose" {
  var plain = siphon()
  plain.blow_bubble(0, each(110, 480))
  var rig = copy plain
  set_pump(edit rig, stopped_pump)
  run_for(edit plain, 10)
  run_for(edit rig, 10)
  set_pump(edit rig, none)
  expect rig == plain
}

test "a pinch stops a pumped hose" {
  var rig = twins()
  set_pump(edit rig, running_pump)
  Change.pinch(0, each(20, 200)).apply(edit rig)
  expect is_still(edit rig) and rig.tanks[0].water == 2880
}

test "no bubble stops a pump, wherever each of them is" {
  var rig = rig_of([twin(0, 55)], [hose_through([(0, 21), (0, 85), (30, 85), (30, 78)])])
  set_pump(edit rig, Pump { joint: each(20, 300, 380), strength: :low })
  run_for(edit rig, 6)
  expect rig.hoses[0].air() == 0
  Change.bubble(0, each(100, 240, 310, 385)).apply(edit rig)
  settle(edit rig)
  expect rig.hoses[0].air() == 0 and (rig.tanks[0].surface() - 5800).abs() <= 100
}

test "a pump squeezes a jar's air, or sucks it out" {
  var rig = air_line()
  set_pump(edit rig, running_pump)
  settle(edit rig)
  expect 2940 <= rig.tanks[0].sealed_air() <= 2950
  set_pump(edit rig, stopped_pump)
  settle(edit rig)
  expect (rig.tanks[0].sealed_air() - 2620).abs() <= 5
  set_pump(edit rig, Pump { ..running_pump, toward: :start })
  settle(edit rig)
  expect 2290 <= rig.tanks[0].sealed_air() <= 2300 and rig.tanks[0].water == 500
}

test "a pump between two jars moves their water, and none of their air" {
  var rig = rig_of([lidded_jar(-20), lidded_jar(20)], [])
  join(edit rig, -20, 20)
  set_pump(edit rig, running_pump)
  settle(edit rig)
  (left, right) = (rig.tanks[0], rig.tanks[1])
  expect (left.water - 347).abs() <= 3 and left.water + right.water == 1000
  expect left.air == 2620 and right.air == 2620
}

test "a jar that pumps have sucked all the air from takes no more water than it has room for" {
  var rig = Rig {}
  for k in 0..5 {
    x = F32(k) * 30
    rig.add_tank(lidded_jar(x))
    rig.add_hose(hose_through([(x + 3, 49), (x + 27, 49)]))
    set_pump(edit rig, Pump { joint: 40, strength: :high }, hose: k)
  }

  run_for(edit rig, 60)
  expect rig.tanks[0].air == 0
  Change.pinch(0, 3).apply(edit rig)
  rig.add_tank(twin(-40, 59))
  join(edit rig, -40, 0)
  run_for(edit rig, 60)

  // That's all but one unit of the jar and its gauge.
  expect rig.tanks[0].water == 2880 + 239
}

test "a pumped hose with no high point loses all its air, and holds its tanks its strength apart" (
  vessels: [Vessel; 2],
  link: Link,
  toward: Side,
  strength: Strength,
) {
  set_time_limit(120s)
  var rig = row_of_vessels(vessels, [link.without_high_point()])
  for edit tank in rig.tanks {
    (tank.shape, tank.water) = (Shape.box(12, 160), tank.water / 4 + 72 * 48)
  }

  set_pump(edit rig, Pump { joint: 60, toward, strength })
  settle(edit rig)
  apart = (rig.tanks[1].surface() - rig.tanks[0].surface()) * (if toward == :end { 1 } else { -1 })
  expect rig.hoses[0].air() == 0 and (apart - strength.cells * 100).abs() < 100
}
