import ../soundness
import ../testing/fixtures { click, hose_through, rig_of, siphon }

test "a second click undoes a prick, a pinch or a lid" {
  var rig = siphon()
  for count in [1, 0] {
    click(edit rig, :prick, 20, 77)
    click(edit rig, :prick, -10, 50)
    click(edit rig, :pinch, 41, 50)
    click(edit rig, :lid, 35, 10)
    expect rig.hoses[0].pricks().size == count and rig.hoses[0].pinches.size == count
    expect rig.hoses.size == 1 + count and rig.tanks[1].is_sealed() == (count == 1)
  }
}

test "a pinhole goes through the nearer wall, at the pointer's height" {
  var rig = siphon()
  click(edit rig, :prick, -6, 50)
  hole = rig.hoses[1]
  expect (hole.middle() - vec2(-10.4, 50)).length() < 0.3
  expect (hole.stretches[0].start.tank, hole.stretches[0].end.tank) == (0, none)
}

test "a click on the bare wall does nothing" {
  var rig = siphon()
  expect not click(edit rig, each(Tool.prime, :bubble, :prick, :pinch, :lid), -40, 20)
}

test "clicking a tap gives it the chosen color, and then turns it up" {
  var rig = Rig {}
  click(edit rig, :tap, 0, 50)
  click(edit rig, :tap, -2, 53, dye: :green)
  expect rig.taps == [Tap { at: vec2(0, 50), dye: :green, rate: 0.7 }]
  click(edit rig, :tap, -2, 53, dye: :green)
  expect rig.taps[0].rate == 1.5
}

// A dry hose along y = 50, from x = 0 to 40, so that joint 4 * x is at x.
fn level_hose() -> Rig { rig_of([], [hose_through([(0, 50), (40, 50)])]) }

test "each click gives a pump the next strength, and after 100 it turns round" {
  var rig = level_hose(), settings = List<Int>()
  rig.hoses[0].bore = each(:hose, :straw)
  click(edit rig, :pump, 10, 51)
  expect rig.hoses[0].pump == Pump { joint: 40, toward: :end, strength: :medium, is_on: true }
  for _ in 0..6 {
    click(edit rig, :pump, 11, 53)
    settings.push(rig.hoses[0].pump?.boost() else 0)
  }

  expect settings == [10_000, -2000, -5000, -10_000, 2000, 5000]
}

test "a valve points the way that its hose was drawn, and a click turns it round" {
  var rig = level_hose()
  for toward in [hose.Side.end, :start, :end] {
    click(edit rig, :valve, 10, 51)
    expect rig.hoses[0].valve == Valve { joint: 40, toward }
  }
}

test "a hose takes one pump and one valve, and refuses a second" {
  var rig = level_hose()
  click(edit rig, :pump, 10, 50)
  click(edit rig, :valve, 20, 50)
  expect click(edit rig, :pump, each(20, 30), 50) fails Refusal.has_pump
  expect click(edit rig, :valve, each(10, 30), 50) fails Refusal.has_valve
}

test "a pump or a valve shares no spot with the other, an end or a prick, whichever came first" {
  var rig = level_hose()
  tools = [Tool.pump, :valve, :prick]
  (first, second) = (each(tools), each(tools))
  if first == second { return }
  click(edit rig, first, 20, 50)
  expect click(edit rig, second, each(13.5, 20, 26.5), 50) fails Refusal.spot_taken
  if first != :prick {
    expect click(edit rig, second, 20, 52.7) fails Refusal.spot_taken
  }

  if second != :prick {
    expect click(edit rig, second, each(-1, 1, 40), 50) fails Refusal.spot_taken
  }

  expect click(edit rig, second, 27.5, 50)
}

test "the shortest hose takes a pump or a valve" {
  var rig = rig_of([], [hose_through([(0, 50), (4, 50)])])
  expect click(edit rig, each(Tool.pump, :valve), 2, 50) and rig.hoses[0].fitted_joints() == [8]
}

test "Erase on a pump or a valve takes off just that" {
  var rig = level_hose()
  click(edit rig, :prime, 10, 50)
  plain = copy rig
  click(edit rig, :pump, 10, 50)
  click(edit rig, :valve, 22, 50)

  // The pump's arrowhead reaches to 16.7, and the valve's collar to 18.5.
  (first, second) = each((F32(16.5), F32(22)), (18.6, 5.5))
  click(edit rig, :erase, first, 50)
  expect rig.hoses[0].fitted_joints() == [if second == 22 { 88 } else { 40 }]
  click(edit rig, :erase, second, 50)
  expect rig == plain
}

type Fitter = pump | valve | prick | erase

test "no clicks put a pump or a valve where a reload would refuse it" (clicks: List<(Fitter, u8)>) {
  var rig = level_hose()
  for (fitter, along) in clicks {
    tool = Tool.from_name(fitter.name) else panic("each is a tool")
    _ = click(edit rig, tool, F32(along) / 6, 50) catch _ { false }
    expect soundness.is_sound(rig)
  }
}
