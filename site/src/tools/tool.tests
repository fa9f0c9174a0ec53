import ../physics { siphon }

// Clicks in the rig, and says whether the tool had anything to offer there.
fn click(edit rig: Rig, tool: Tool, x: F32, y: F32, dye: Dye = :pink) -> ignorable Bool {
  offer = tool.offer(rig, Aim { at: vec2(x, y) }, dye) else return false
  offer.change.apply(edit rig)
  true
}

test "a second click undoes a prick, a pinch or a lid" {
  var rig = siphon()
  for count in [1, 0] {
    click(edit rig, :prick, 20, 77)
    click(edit rig, :prick, -10, 50)
    click(edit rig, :pinch, 41, 50)
    click(edit rig, :lid, 35, 10)
    expect rig.hoses[0].pricks().size == count and rig.hoses[0].clamps.size == count
    expect rig.hoses.size == 1 + count and rig.tanks[1].is_sealed() == (count == 1)
  }
}

test "a pinhole goes through the nearer wall, at the pointer's height" {
  var rig = siphon()
  click(edit rig, :prick, -6, 50)
  hole = rig.hoses[1]
  expect (hole.middle() - vec2(-10.4, 50)).length() < 0.3
  expect (hole.stretches[0].start.tank, hole.stretches[0].end.tank) == (0, none)
}

test "a click on the bare wall does nothing" {
  var rig = siphon()
  expect not click(edit rig, each(Tool.prime, :bubble, :prick, :pinch, :lid), -40, 20)
}

test "clicking a tap gives it the chosen color, and then turns it up" {
  var rig = Rig {}
  click(edit rig, :tap, 0, 50)
  click(edit rig, :tap, -2, 53, dye: :green)
  expect rig.taps == [Tap { at: vec2(0, 50), dye: :green, rate: 0.7 }]
  click(edit rig, :tap, -2, 53, dye: :green)
  expect rig.taps[0].rate == 1.5
}
