// No water gets past a hose's high point without first climbing to it.
import shading { vec2 }
import ./arrival { Arrival }
import ./bench { Bench }
import ./physics
import ./rig { Rig }
import ./tap { Tap }
import ./testing/fixtures { draw }
import ./testing/samples { fill_by_turns }
import ./testing/stepping { run_for }

// An empty upper tank, a lower one with 1,200 units, and a dry hose whose top is this high.
fn bend(top: F32, is_drawn_backward: Bool) -> Rig {
  var rig = Rig {}
  draw(edit rig, :tank, [(-55, 40), (10, 60)])
  draw(edit rig, :tank, [(28, 3), (58, 33)])
  rig.tanks[1].water = 1200
  points: List<(F32, F32)> = [(-30, 45), (15, 45), (15, top), (45, top), (45, 6)]
  draw(edit rig, :hose, if is_drawn_backward { points.reversed() } else { points })
  rig
}

const inflow = Tap { at: vec2(-45, 70), dye: :pink }

test "no water crosses a dry bend in five minutes, at any of the tap's flows" {
  set_time_limit(120s)
  var bench = Bench(bend(85, each(false, true)))
  bench.apply(:add_tap(Tap { ..inflow, rate: each(0.3, 0.7, 1.5) }))
  for _ in 0..5 * 60 * 60 {
    var arrivals = List<Arrival>()
    bench.step(edit arrivals)
    hose = bench.rig.hoses[0]
    var held = bench.rig.tanks[1].water
    for slot, parcel in hose.parcels {
      if parcel.is_water() and hose.path[slot].x > 30 { held += 1 }
    }

    expect held == 1200
  }
}

// It has no more water over the hose's mouth, at 45, than it takes to start a flow.
fn expect_drains_to_mouth(edit bench: Bench) {
  run_for(edit bench, 120)
  expect (bench.rig.tanks[0].surface() - 4500).abs() <= 50
}

test "once that bend is primed, the full upper tank drains to the hose's mouth" {
  set_time_limit(120s)
  var bench = Bench(bend(85, each(false, true)))
  bench.apply(:add_tap(inflow))
  while bench.rig.tanks[0].surface() < 6000 { run_for(edit bench, 1) }
  bench.apply(:set_tap(0, Tap { ..inflow, is_on: false }))
  bench.apply(:prime(0, :pink))
  expect_drains_to_mouth(edit bench)
}

test "a bend that's below the upper tank's surface needs no priming" {
  var rig = bend(50, each(false, true))
  rig.tanks[0].water = rig.tanks[0].shape.capacity()
  var bench = Bench(rig)
  expect_drains_to_mouth(edit bench)
}

// ## Any hose, with any water in it

// One of nine heights, which are few enough that a hose often runs level between two of them.
type Rung = Int where 0 <= it <= 8

// A tank's hose ends at `mouth`, and it's filled to `level`.
data Well { mouth: Rung, level: Rung }

fn height_of(rung: Rung) -> F32 { F32(6 + rung * 8) }

// Two tanks that are too tall to spill, on each side of x = 0, and a hose between them. That's
// filled by turns, as `runs` says.
fn between_wells(wells: [Well; 2], bends: [Rung; 4], runs: [u8]) -> Rig {
  var rig = Rig {}
  for k, x in [F32(-60), 60] {
    draw(edit rig, :tank, [(x - 15, 3), (x + 15, 160)])
    rig.tanks[k].water = rig.tanks[k].shape.volume_to(6 + wells[k].level * 8)
  }

  rungs = [wells[0].mouth] + bends[..] + [wells[1].mouth]
  draw(edit rig, :hose, List.filled_by(6, k => (F32(k * 24 - 60), height_of(rungs[k]))))
  fill_by_turns(edit rig.hoses[0], runs)
  rig
}

// The joints at which a hose turns down, having last gone up.
fn high_points(heights: [Int]) -> List<Size> {
  var joints = List<Size>(), has_climbed = false
  for k in 1..heights.size {
    if has_climbed and heights[k] < heights[k - 1] { joints.push(k - 1) }
    if heights[k] != heights[k - 1] { has_climbed = heights[k] > heights[k - 1] }
  }

  joints
}

// All the water between the first tank and this joint.
fn held_before(rig: Rig, joint: Size) -> Int {
  rig.tanks[0].water
    + rig.room.drops.count(drop => drop.at.x < 0)
    + rig.hoses[0].parcels[..joint].count(parcel => parcel.is_water())
}

// In one step, water is pushed along by up to 16 parcels, slides by 2, and makes way for air by 1.
const farthest_move = 19

test "in no step does water get past a high point that none had come near" (
  wells: [Well; 2],
  bends: [Rung; 4],
  runs: [u8; 4],
) {
  set_time_limit(120s)
  var rig = between_wells(wells, bends, runs[..each(0, 4)]), arrivals = List<Arrival>()
  crests = high_points(rig.hoses[0].heights.map(height => Int(height)))
  for _ in 0..600 {
    dry = crests.filter(joint => {
      parcels = rig.hoses[0].parcels
      parcels[joint - farthest_move..joint + farthest_move].all(parcel => parcel.is_air())
    })

    before = dry.map(joint => held_before(rig, joint))
    physics.step(edit rig, edit arrivals)
    expect dry.map(joint => held_before(rig, joint)) == before
  }
}
