import ../physics
import ../current { Arrival }
import ../pump { Pump, twins }
import ../valve { Valve }

// The least and the most that the first hose's flap is lifted in this many seconds.
fn watch(edit flaps: Flaps, edit rig: Rig, seconds: Size) -> (F32?, F32?) {
  var lifts = List<F32>(), arrivals = List<Arrival>()
  for _ in 0..seconds * 60 {
    physics.step(edit rig, edit arrivals)
    flaps.step(rig)
    lifts.push(flaps.lift(0))
  }

  (lifts.min(), lifts.max())
}

test "a flap stays open while water goes through, and is shut once it stops" {
  var rig = twins()
  (rig.hoses[0].pump, rig.hoses[0].valve) = (Pump { joint: 80 }, Valve { joint: 120 })
  rig.hoses[0].bore = each(:hose, :straw)
  var flaps = Flaps(rig)
  expect flaps.lift(0) == 1 and (watch(edit flaps, edit rig, 10).0 else 0) > 0.9
  _ = watch(edit flaps, edit rig, 120)
  expect watch(edit flaps, edit rig, 2).1 == 0
}

test "a flap that's pushed against its arrow never lifts" {
  var rig = twins()
  (rig.hoses[0].pump, rig.hoses[0].valve) =
    (Pump { joint: 80 }, Valve { joint: 120, toward: :start })
  var flaps = Flaps(rig)
  expect flaps.lift(0) == 0 and watch(edit flaps, edit rig, 2).1 == 0
}
