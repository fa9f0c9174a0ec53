import ../bench { Bench }
import ../examples { Example }
import ../hose { Hose }
import ../testing/samples { Stroke, tinker }

// Its stretches cover it from end to end, and the heights that the rules go by are where it's
// drawn.
fn expect_whole(hose: Hose) {
  var reached = 0
  for stretch in hose.stretches {
    expect stretch.start.joint == reached
    reached = stretch.end.joint
  }

  expect reached == hose.parcels.size
  for joint, at in hose.path {
    expect at.is_finite() and (F32(hose.heights[joint]) - at.y * 100).abs() < 1
  }
}

test "no tinkering breaks the rig" (example: Example, strokes: [Stroke; 10]) {
  set_time_limit(120s)
  var bench = Bench(example.rig())
  for stroke in strokes {
    tinker(edit bench, stroke)
    rig = bench.rig
    expect rig.water_in_play() + rig.room.drained == bench.poured
    expect rig.enclosed_air() == -rig.room.air
    expect rig.room.drops.all(drop => drop.at.is_finite())
    for hose in rig.hoses { expect_whole(hose) }
    for tank in rig.tanks {
      expect rig.tanks.all(other => other.id == tank.id or not other.touches(tank))
    }
  }
}

test "a fifteenth tank can be drawn, but not a sixteenth" {
  tool = each(Tool.tank, :flask)
  var bench = Bench(Example.blank.rig())
  for count in 1..=17 {
    x = i8(count * 14 - 127)
    tinker(edit bench, Stroke { tool, points: [(x, 150), (x + 2, 50), (x + 8, 130)], steps: 0 })
    expect bench.rig.tanks.size == min(count, 15)
  }
}
