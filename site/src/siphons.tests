// When a siphon runs, and what stops it.
import ./change { Change }
import ./flow
import ./rig { Rig }
import ./testing/fixtures { box, click, draw, hose_through, rig_of, siphon }
import ./testing/stepping { run_for, spread }

test "a siphon drains its tank down to its mouth, and then empties itself" {
  var rig = siphon()
  total = rig.water_in_play()
  run_for(edit rig, 30)
  expect rig.tanks[0].surface() == 4200
  expect rig.water_in_play() == total

  // All that's left in the hose is what stands level with the bucket, at 25 ticks to a parcel.
  expect (rig.hoses[0].water() - (rig.tanks[1].surface() - 200) / 25).abs() <= 2
}

test "an empty hose doesn't start by itself" {
  hose = hose_through([(0, 42), (0, 76), (40, 76), (40, 2)])
  var rig = rig_of([box(0, 40, depth: 20), box(40, 0)], [hose])
  run_for(edit rig, 10)
  expect rig.tanks[1].water == 0

  // Water has only risen in the hose to the tank's own level, 17 cells above the mouth.
  expect 64 <= rig.hoses[0].water() <= 68
}

test "a siphon stops when the two surfaces meet, and stays full" {
  var rig = siphon(bucket_floor: 36)
  run_for(edit rig, 40)
  expect (rig.tanks[0].surface() - rig.tanks[1].surface()).abs() <= flow.water_slack
  expect 4790 <= rig.tanks[0].surface() <= 4810 and rig.hoses[0].air() == 0
}

test "a pinched siphon holds its column" {
  var rig = siphon()
  rig.hoses[0].pinches.push(200)
  run_for(edit rig, 5)
  expect rig.tanks[0].water == 1600 and rig.hoses[0].air() == 0
}

// ## Pricks, bubbles and pinches

// In this siphon, the hose leaves the tank's water at joint 72, and is at its highest at joint 215.
const crest = 215

// A siphon that has been running for a second.
fn running() -> Rig {
  var rig = siphon()
  run_for(edit rig, 1)
  rig
}

test "a prick at the top lets air in, and both legs fall" {
  var rig = running()
  Change.prick(0, crest).apply(edit rig)
  run_for(edit rig, 10)
  stopped = rig.tanks[0].water
  run_for(edit rig, 5)
  expect rig.tanks[0].water == stopped and stopped > 1400
  expect rig.hoses[0].parcels[100..500].all(parcel => parcel.is_air())
}

test "a patched hose needs priming again, and then runs" {
  var rig = running()
  Change.prick(0, crest).apply(edit rig)
  run_for(edit rig, 10)
  Change.patch(0, crest).apply(edit rig)
  run_for(edit rig, 5)
  expect rig.tanks[0].water > 1400 and rig.hoses[0].stretches.size == 1
  Change.prime(0, :pink).apply(edit rig)
  run_for(edit rig, 5)
  expect rig.tanks[0].water < 1200
}

test "a prick below the source's surface leaks" {
  var rig = running()
  Change.prick(0, 420).apply(edit rig)
  run_for(edit rig, 5)
  expect rig.tanks[0].water < 1300 and rig.room.drained > 50
}

test "a bubble above the surface breaks the siphon, and an open leg runs dry" {
  var rig = running()
  rig.tanks[1].x = 80
  Change.bubble(0, each(110, crest, 320)).apply(edit rig)
  least = rig.tanks[0].water
  for _ in 0..15 {
    run_for(edit rig, 1)
    expect rig.tanks[0].water >= least
  }

  expect rig.hoses[0].parcels[100..500].all(parcel => parcel.is_air())
}

test "a bubble or a prick anywhere above the surface stops a siphon, wherever it empties" {
  var rig = running()
  run_for(edit rig, each(0, 3))
  joint = 90 + each(0..=25) * 10
  expect rig.hoses[0].heights[joint] > rig.tanks[0].surface() + 200
  each(Change.bubble(0, joint), Change.prick(0, joint)).apply(edit rig)
  least = rig.tanks[0].water
  for _ in 0..10 {
    run_for(edit rig, 1)
    expect rig.tanks[0].water >= least
  }
}

test "a pinch holds only its own side of a prick" {
  var rig = running()
  Change.prick(0, crest).apply(edit rig)
  Change.pinch(0, 100).apply(edit rig)
  (held, leg) = (rig.tanks[0].water, copy rig.hoses[0].parcels[..crest])
  run_for(edit rig, 10)
  expect rig.tanks[0].water == held and rig.hoses[0].parcels[..crest] == leg
  expect rig.hoses[0].parcels[crest..500].all(parcel => parcel.is_air())
}

test "with both ends under water, a bubble rises to the top and locks the siphon" {
  var rig = running()
  run_for(edit rig, 3)
  Change.bubble(0, each(110, 320)).apply(edit rig)
  held = rig.tanks.map(tank => tank.water)
  run_for(edit rig, 10)
  expect rig.tanks.map(tank => tank.water) == held
  expect rig.hoses[0].parcels[130..300].count(parcel => parcel.is_air()) == 14
}

test "a bubble that's already below the surface on the way down is swept out" {
  var rig = running()
  Change.bubble(0, 480).apply(edit rig)
  run_for(edit rig, 4)
  expect rig.hoses[0].air() == 0 and rig.tanks[0].water < 1300
}

test "a weak siphon doesn't sweep out a low bubble, which locks it until it's primed again" {
  var rig = Rig {}
  draw(edit rig, :tank, [(-55, 10), (-25, 50)])
  draw(edit rig, :tank, [(5, 10), (35, 50)])
  (rig.tanks[0].water, rig.tanks[1].water) = (3600, 3240)
  draw(edit rig, :hose, [(-40, 13), (-40, 65), (20, 65), (20, 13)])
  click(edit rig, :prime, -10, 65)
  click(edit rig, :bubble, 20, 20)
  run_for(edit rig, 60)
  expect rig.tanks.map(tank => tank.water) == [3611, 3229] and rig.hoses[0].air() == 14
  click(edit rig, :prime, -10, 65)
  run_for(edit rig, 120)
  expect spread(rig) <= 10
}

test "a siphon waits while it's pinched, and goes on when it's let go" {
  var rig = running()
  Change.pinch(0, crest).apply(edit rig)
  held = rig.tanks[0].water
  run_for(edit rig, 5)
  expect rig.tanks[0].water == held
  Change.unpinch(0, crest).apply(edit rig)
  run_for(edit rig, 2)
  expect rig.tanks[0].water < held - 100
}
