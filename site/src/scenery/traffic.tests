import ../arrival { Arrival }
import ../change { Change }
import ../physics
import ../pump { Pump }
import ../testing/fixtures { air_line, hose_through, rig_of, twin, twins, twins_through_box }
import ../valve { Valve }

// The least and the most that the first hose's valve is lifted in this many seconds.
fn watch(edit traffic: Traffic, edit rig: Rig, seconds: Size) -> (F32?, F32?) {
  var lifts = List<F32>(), arrivals = List<Arrival>()
  for _ in 0..seconds * 60 {
    physics.step(edit rig, edit arrivals)
    traffic.step(rig)
    lifts.push(traffic.valve_lift(0))
  }

  (lifts.min(), lifts.max())
}

test "a valve stays open while water goes through, and is shut once it stops" {
  var rig = twins()
  (rig.hoses[0].pump, rig.hoses[0].valve) = (Pump { joint: 80 }, Valve { joint: 120 })
  rig.hoses[0].bore = each(:hose, :straw)
  var traffic = Traffic(rig)
  expect traffic.valve_lift(0) == 1 and (watch(edit traffic, edit rig, 10).0 else 0) > 0.9
  _ = watch(edit traffic, edit rig, 120)
  expect watch(edit traffic, edit rig, 2).1 == 0
}

test "a valve that's pushed against its arrow never lifts" {
  var rig = twins()
  (rig.hoses[0].pump, rig.hoses[0].valve) =
    (Pump { joint: 80 }, Valve { joint: 120, toward: :start })
  var traffic = Traffic(rig)
  expect traffic.valve_lift(0) == 0 and watch(edit traffic, edit rig, 2).1 == 0
}

// In how many steps of this many seconds the first hose's pump spins.
fn spins(edit traffic: Traffic, edit rig: Rig, seconds: Size) -> Size {
  var count = 0, arrivals = List<Arrival>()
  for _ in 0..seconds * 60 {
    physics.step(edit rig, edit arrivals)
    traffic.step(rig)
    if traffic.is_pumping(0) { count += 1 }
  }

  count
}

test "a pump spins while water goes through it, and is still once it has stalled" {
  var rig = each(twins(), twins_through_box())
  rig.hoses[0].pump = Pump { joint: 40, strength: :low }
  var traffic = Traffic(rig)
  expect spins(edit traffic, edit rig, 3) == 180
  _ = spins(edit traffic, edit rig, 120)
  expect spins(edit traffic, edit rig, 2) == 0 and not Traffic(rig).is_pumping(0)
  rig.tanks[0].water += 300
  expect spins(edit traffic, edit rig, 2) > 100
}

test "a pump spins while it moves air, until a jar's pressure or a column of water stalls it" {
  (rising, diving) = (hose_through([(0, 21), (50, 90)]), hose_through([(-50, 90), (0, 21)]))
  var rig = each(air_line(), rig_of([twin(0, 30)], [rising]), rig_of([twin(0, 30)], [diving]))
  rig.hoses[0].pump = Pump { joint: 80, strength: :low }
  var traffic = Traffic(rig)
  expect spins(edit traffic, edit rig, 1) > 30
  _ = spins(edit traffic, edit rig, 60)
  expect spins(edit traffic, edit rig, 2) == 0
}

test "a pump is still if it's off, pinched or against a valve" {
  var rig = twins()
  (rig.tanks[0].water, rig.hoses[0].pump) = (5000, Pump { joint: 80 })
  each(
    Change.set_pump(0, Pump { joint: 80, is_on: false }),
    Change.pinch(0, 20),
    Change.set_valve(0, Valve { joint: 120, toward: :start }),
  ).apply(edit rig)
  var traffic = Traffic(rig)
  expect not traffic.is_pumping(0) and spins(edit traffic, edit rig, 2) == 0
}

test "a pump and a valve each go by their own side of a prick" {
  var rig = twins()
  (rig.hoses[0].pump, rig.hoses[0].valve) =
    (Pump { joint: 80 }, Valve { joint: 160, toward: :start })
  is_pump_pinched = each(true, false)
  Change.pinch(0, if is_pump_pinched { 20 } else { 200 }).apply(edit rig)
  Change.prick(0, 120).apply(edit rig)
  var traffic = Traffic(rig)
  expect spins(edit traffic, edit rig, 2) == (if is_pump_pinched { 0 } else { 120 })
  expect (traffic.valve_lift(0) > 0) == is_pump_pinched
}
