// No water gets past a hose's high point without first climbing to it.
import shading { vec2 }
import ./bench { Bench }
import ./current { Arrival }
import ./examples { run_for }
import ./rig { Rig }
import ./tap { Tap }
import ./tools/sketch { draw }

// An empty upper tank, a lower one with 1,200 units, and a dry hose whose top is this high.
fn bend(top: F32, is_drawn_backward: Bool) -> Rig {
  var rig = Rig {}
  draw(edit rig, :tank, [(-55, 40), (10, 60)])
  draw(edit rig, :tank, [(28, 3), (58, 33)])
  rig.tanks[1].water = 1200
  points: List<(F32, F32)> = [(-30, 45), (15, 45), (15, top), (45, top), (45, 6)]
  draw(edit rig, :hose, if is_drawn_backward { points.reversed() } else { points })
  rig
}

const inflow = Tap { at: vec2(-45, 70), dye: :pink }

test "no water crosses a dry bend in five minutes, at any of the tap's flows" {
  set_time_limit(120s)
  var bench = Bench(bend(85, each(false, true)))
  bench.apply(:add_tap(Tap { ..inflow, rate: each(0.3, 0.7, 1.5) }))
  for _ in 0..5 * 60 * 60 {
    var arrivals = List<Arrival>()
    bench.step(edit arrivals)
    hose = bench.rig.hoses[0]
    var held = bench.rig.tanks[1].water
    for slot, parcel in hose.parcels {
      if parcel.is_water() and hose.path[slot].x > 30 { held += 1 }
    }

    expect held == 1200
  }
}

// It has no more water over the hose's mouth, at 45, than it takes to start a flow.
fn expect_drains_to_mouth(edit bench: Bench) {
  run_for(edit bench, 120)
  expect (bench.rig.tanks[0].surface() - 4500).abs() <= 50
}

test "once that bend is primed, the full upper tank drains to the hose's mouth" {
  set_time_limit(120s)
  var bench = Bench(bend(85, each(false, true)))
  bench.apply(:add_tap(inflow))
  while bench.rig.tanks[0].surface() < 6000 { run_for(edit bench, 1) }
  bench.apply(:set_tap(0, Tap { ..inflow, is_on: false }))
  bench.apply(:prime(0, :pink))
  expect_drains_to_mouth(edit bench)
}

test "a bend that's below the upper tank's surface needs no priming" {
  var rig = bend(50, each(false, true))
  rig.tanks[0].water = rig.tanks[0].shape.capacity()
  var bench = Bench(rig)
  expect_drains_to_mouth(edit bench)
}
