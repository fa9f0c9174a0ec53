import ../bench { Bench }
import ../current { Arrival }
import ../examples { Example }
import ../hose { Hose }

// A press, two drags and a release, and then a short wait.
pub data Stroke { tool: Tool, points: [(i8, u8); 3], steps: u8 }

fn aim_at(point: (i8, u8)) -> Aim {
  Aim { at: vec2(F32(point.0) * 0.6, F32(point.1) * 0.4 - 5), reach: 6 }
}

fn make(edit bench: Bench, changes: [Change]) {
  for change in changes { bench.apply(change) }
}

pub fn tinker(edit bench: Bench, stroke: Stroke) {
  var hand = Hand(), arrivals = List<Arrival>()
  hand.pick_up(stroke.tool)
  make(edit bench, hand.press(bench.rig, aim_at(stroke.points[0])))
  for point in stroke.points[1..] {
    make(edit bench, hand.move(bench.rig, aim_at(point)))
    if hand.stream() is some(drop) { bench.pour(drop, 40, edit arrivals) }
    bench.step(edit arrivals)
  }

  changes = hand.release(bench.rig) catch _ { [] }
  make(edit bench, changes)
  for _ in 0..stroke.steps / 8 { bench.step(edit arrivals) }
}

// Its stretches cover it from end to end, and the heights that the rules go by are where it's
// drawn.
fn expect_whole(hose: Hose) {
  var reached = 0
  for stretch in hose.stretches {
    expect stretch.start.joint == reached
    reached = stretch.end.joint
  }

  expect reached == hose.parcels.size
  for joint, at in hose.path {
    expect at.is_finite() and (F32(hose.heights[joint]) - at.y * 100).abs() < 1
  }
}

test "no tinkering breaks the rig" (example: Example, strokes: [Stroke; 10]) {
  set_time_limit(120s)
  var bench = Bench(example.rig())
  for stroke in strokes {
    tinker(edit bench, stroke)
    rig = bench.rig
    expect rig.water_in_play() + rig.room.drained == bench.poured
    expect rig.enclosed_air() == -rig.room.air
    expect rig.room.drops.all(drop => drop.at.is_finite())
    for hose in rig.hoses { expect_whole(hose) }
    for tank in rig.tanks {
      expect rig.tanks.all(other => other.id == tank.id or not other.touches(tank))
    }
  }
}

test "a fifteenth tank can be drawn, but not a sixteenth" {
  tool = each(Tool.tank, :flask)
  var bench = Bench(Example.blank.rig())
  for count in 1..=17 {
    x = i8(count * 14 - 127)
    tinker(edit bench, Stroke { tool, points: [(x, 150), (x + 2, 50), (x + 8, 130)], steps: 0 })
    expect bench.rig.tanks.size == min(count, 15)
  }
}
