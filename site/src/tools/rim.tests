import ../bench { Bench }
import ../examples { Example }
import ../hose { Hose }
import ../pump { Pump }
import ../tap { Tap }
import ../testing/fixtures { box, hose_through, lone_jar, rig_of }
import ../testing/stepping { run_for }
import ../valve { Valve }
import ./hand { Hand }

// Presses with Move at the first of these places, drags through the rest, and lets go.
fn drag(edit bench: Bench, points: [(F32, F32)], reach: F32 = 2.5) {
  var hand = Hand()
  aims = points.map(((x, y)) => Aim { at: vec2(x, y), reach })
  for change in hand.press(bench.rig, aims[0]) { bench.apply(change) }
  for aim in aims[1..] {
    for change in hand.move(bench.rig, aim) { bench.apply(change) }
  }

  for change in hand.release(bench.rig) { bench.apply(change) }
}

fn heights(bench: Bench) -> List<Int> { bench.rig.tanks.map(tank => tank.shape.rows.size) }

test "a corner that's dragged up and to the side makes a box taller, and no wider" {
  var bench = Bench(lone_jar(water: 1920))
  was = copy bench.rig.tanks[0]
  drag(edit bench, [(12, 50), (27, 60)])
  expect bench.rig.tanks[0] == Tank { ..was, shape: Shape.box(24, 40) }
  bench.apply(:add_tap(Tap { at: vec2(0, 70), dye: :pink, rate: 1.5 }))
  run_for(edit bench, 30)
  expect bench.rig.tanks[0].water == 3840 and bench.rig.room.drained > 0
}

test "the rim goes by the nearest whole cell to how far the pointer has gone" {
  var bench = Bench(lone_jar())
  (rise, height) = each((F32(0), 30), (0.4, 30), (0.6, 31), (-0.4, 30), (-1, 29), (7.3, 37))
  (x, y) = each((F32(-13), F32(51.7)), (11, 48.2))
  drag(edit bench, [(x, y), (x, y + rise)])
  expect heights(bench) == [height]
}

test "a rim stops at 4 and at 160" {
  var bench = Bench(lone_jar())
  drag(edit bench, [(-12, 50), (-12, 5)])
  expect heights(bench) == [4]
  drag(edit bench, [(-12, 24), (-12, 500)])
  expect heights(bench) == [160]
}

test "a press elsewhere moves the smallest tank, however far the pointer reaches" {
  small = Tank { ..box(0, 20), shape: Shape.box(4, 4) }
  var bench = Bench(rig_of([small], []))
  (x, y) = each((F32(0), F32(22)), (0, 23.9), (0, 24.5), (-2.3, 22), (1.9, 20.1))
  drag(edit bench, [(x, y), (x + 10, y + 10)], reach: each(F32(2), 5, 30))
  expect bench.rig.tanks == [Tank { ..small, x: 10, floor: 3000 }]
}

test "the smallest tank still has both its corners" {
  var bench = Bench(rig_of([Tank { ..box(0, 20), shape: Shape.box(4, 4) }], []))
  x = each(F32(-2.5), -1.5, 1.5, 2.5)
  drag(edit bench, [(x, 23.5), (x, 33.5)], reach: each(F32(2), 5, 30))
  expect heights(bench) == [14] and bench.rig.tanks[0].origin() == vec2(0, 20)
}

test "the nearer of two corners is picked up, but none from inside another tank" {
  var bench = Bench(rig_of([box(-11, 20), box(11, 20), box(33, 30)], []))
  drag(edit bench, [(-0.2, 50), (-0.2, 55)])
  drag(edit bench, [(0.2, 50), (0.2, 52)], reach: 8)
  expect heights(bench) == [35, 32, 30]
  drag(edit bench, [(23.2, 52), (33.2, 52)])
  expect heights(bench) == [35, 32, 30] and bench.rig.tanks[2].x == 43
}

type Cover = tap | hose | pump | valve

test "a tap, a hose, a pump or a valve at a corner is picked up first" {
  var rig = lone_jar()
  match each(Cover.all) {
    :tap => rig.taps.push(Tap { at: vec2(14, 47), dye: :pink })
    :hose => rig.add_hose(hose_through([(-8, 52), (32, 52)]))
    :pump => rig.add_hose(Hose { ..hose_through([(-8, 54), (32, 54)]), pump: Pump { joint: 80 } })
    :valve =>
      rig.add_hose(Hose { ..hose_through([(-8, 53), (32, 53)]), valve: Valve { joint: 80 } })
  }

  var bench = Bench(rig)
  before = copy bench.rig
  drag(edit bench, [(12, 50), (12, 60)])
  expect bench.rig != before and bench.rig.tanks == before.tanks
}

test "only Move picks up a rim" {
  var hand = Hand()
  hand.pick_up(each(tool.Tool.all))
  _ = hand.move(lone_jar(), Aim { at: vec2(12, 50) })
  expect hand.rim(lone_jar())?.handle(lone_jar())
    == (if hand.tool == :move { some(vec2(12, 50)) } else { none })
}

test "one quick stroke doesn't take a rim through the tank above" {
  var rig = lone_jar()
  rig.add_tank(Tank { ..rig.tanks[0], floor: 7000 })
  var bench = Bench(rig)
  drag(edit bench, [(12, 50), (12, 120)])
  expect heights(bench) == [46, 30] and bench.rig.tanks[1] == rig.tanks[1]
}

// The width of the funnel's top ten cells, which have to be upright.
fn collar_width(bench: Bench) -> F32 {
  spans = bench.rig.tanks[3].shape.spans
  collar = spans[spans.size - 11..]
  expect collar.all(span => span == collar[0])
  collar[0].width()
}

test "One level's funnel gets its glass back until it's let go, and no level changes" {
  var bench = Bench(Example.levels.rig())
  run_for(edit bench, 120)
  settled = copy bench
  drag(edit bench, [(40, 68), (40, 58), (40, 68)])
  expect bench == settled

  var widths = List<F32>()
  for (x, from, to) in [(F32(40), 50, 60), (40, 60, 40), (37, 40, 50)] {
    drag(edit bench, [(x, F32(18 + from)), (x, F32(18 + to))])
    run_for(edit bench, 1)
    expect heights(bench)[3] == to
    expect bench.rig.tanks.map(tank => tank.surface())
      == settled.rig.tanks.map(tank => tank.surface())
    if to > from { widths.push(collar_width(bench)) }
  }

  expect widths[0] == 26 and 20 < widths[1] < 21
}

test "a rim stops above a hole, and leaves a hose where it was, with its end in the room" {
  var rig = lone_jar()
  rig.add_hose(Hose.pinhole(rig.tanks[0], vec2(12, 39.5)))
  rig.add_hose(hose_through([(30, 45), (5, 45)]))
  var bench = Bench(rig)
  drag(edit bench, [(-12, 50), (-12, 20)])
  expect heights(bench) == [21] and bench.rig.hoses[0] == rig.hoses[0]
  expect bench.rig.hoses[1].path == rig.hoses[1].path
  expect [rig, bench.rig].map(it => it.hoses[1].stretches[0].end.tank) == [some(0), none]
}
