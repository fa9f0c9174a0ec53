import ../testing/fixtures { box, carry_to, hose_through, rig_of, siphon }
import ../testing/stepping { is_still, run_for }
import ../valve { Valve }

test "lifting the bucket above the tank turns the siphon round" {
  var rig = siphon()
  run_for(edit rig, 6)
  carry_to(edit rig, vec2(34, 10), vec2(34, 72))
  expect rig.tanks[1].floor == 6200 and rig.hoses[0].stretches[0].end.tank == 1
  expect rig.hoses[0].path[0] == vec2(0, 42)
  before = rig.tanks[0].water
  run_for(edit rig, 3)
  expect rig.tanks[0].water > before + 100
}

test "a tank can't be pushed into another, or under the bench" {
  var rig = siphon()
  carry_to(edit rig, vec2(34, 10), vec2(-6, 50))
  expect not rig.tanks[1].touches(rig.tanks[0])
  carry_to(edit rig, vec2(-6, 50), vec2(-46, -30))
  expect rig.tanks[0].origin() == vec2(-40, 2.2)
}

test "a hose's end can be lifted out of its tank, and the other end stays" {
  var rig = siphon()
  carry_to(edit rig, vec2(40, 2), vec2(70, 30))
  stretch = rig.hoses[0].stretches[0]
  expect (stretch.start.tank, stretch.end.tank) == (0, none)
  expect rig.hoses[0].path.last() == vec2(70, 30) and rig.hoses[0].air() == 0
}

test "a hose that's stretched upright still comes to rest" {
  var rig = rig_of([box(0, 10, depth: each(17, 18, 19))], [hose_through([(0, 12), (0, 35)])])
  carry_to(edit rig, vec2(0, 35), vec2(0, 150))
  run_for(edit rig, 10)
  expect is_still(edit rig)
}

test "a stretched hose still comes to rest" {
  var rig = siphon()
  rig.blow_bubble(0, 215)
  carry_to(edit rig, vec2(40, 2), vec2(400, 30))
  run_for(edit rig, 40)
  for _ in 0..7 {
    traveled = rig.hoses[0].stretches[0].traveled
    run_for(edit rig, 1)
    expect rig.hoses[0].stretches[0].traveled == traveled
  }
}

test "a click turns a tap off, and a drag only moves it" {
  var rig = Rig { taps: [Tap { at: vec2(0, 50), dye: :blue }] }
  carry_to(edit rig, vec2(-2, 53), vec2(8, 53))
  expect rig.taps[0].at == vec2(10, 50) and rig.taps[0].is_on
  carry_to(edit rig, vec2(8, 53), vec2(8.2, 53))
  expect rig.taps[0].at == vec2(10, 50) and not rig.taps[0].is_on
}

test "a click switches a pump, and a drag takes it and the valve along with their hose" {
  var rig = rig_of([], [hose_through([(0, 50), (40, 50)])])
  (rig.hoses[0].pump, rig.hoses[0].valve) = (Pump { joint: 80 }, Valve { joint: 112 })
  before = copy rig
  carry_to(edit rig, vec2(28, 50), vec2(28, 50))
  expect rig == before
  carry_to(edit rig, vec2(20, 53), vec2(20.2, 53))
  expect rig.hoses[0].pump == Pump { joint: 80, is_on: false }
  carry_to(edit rig, vec2(20, 53), vec2(20, 73))
  hose = rig.hoses[0]
  expect hose.pump == Pump { joint: 80, is_on: false } and hose.valve == Valve { joint: 112 }
  expect (hose.path[80] - vec2(20, 70)).length() < 0.5 and hose.path[112].y > 60
  carry_to(edit rig, hose.path[80], hose.path[80])
  expect rig.hoses[0].pump == Pump { joint: 80 }
}
