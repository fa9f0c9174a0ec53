// What's in view.
import shading { Vec2, vec2 }
import test_tabs { css, wait }
import ./change { Change }
import ./examples { Example }
import ./hose { Hose }
import ./look/paint { View }
import ./rig { Rig }
import ./route
import ./tank { Tank }
import ./tap { Tap }
import ./testing/samples { Bottle }
import ./tools/hand { Hand }
import ./tools/tool { Aim, Tool }
import ./units { to_height }
import ./testing/visits { Visit, visit }
import ./world { World }

// Where the picture is pink, along a row that's this far down the canvas. Places run from 0 to 1.
fn pink_across(page: Visit, down: F64) -> List<F64> {
  page.draw()
  box = page.tab.bounding_box(css("canvas"))
  List
    .filled_by(50, k => (F64(k) + 0.5) / 50.0)
    .filter(across => page.hue_of(across * box.width, down * box.height) == :pink)
}

fn point_into(page: Visit, across: F64, down: F64) {
  box = page.tab.bounding_box(css("canvas"))
  page.tab.point_at(css("canvas"), across * box.width, down * box.height)
}

test "a tank that's drawn at the edge of a wide window is in reach in a narrow one" with test_tabs {
  set_time_limit(5m)
  page = visit(:blank)
  page.tab.resize(1800, 700)
  page.drag_with("Tank", [(75, 60), (110, 20)])
  page.tab.resize(900, 700)
  page.tab.click("Pour")
  point_into(page, 0.88, 0.7)
  page.tab.pointer_down()
  wait(6s)
  page.tab.pointer_up()
  wait(2s)
  expect page.books()[0] == "Water: 1,440 poured = 1,440 here + 0 drained"

  // There's wall on both sides of its water.
  water = pink_across(page, 0.79)
  expect water.size >= 6 and water.all(across => 0.78 < across < 0.98)

  page.tab.click("Erase")
  point_into(page, 0.88, 0.7)
  page.tab.pointer_down()
  page.tab.pointer_up()
  wait(3s)
  expect page.books()[0] == "Water: 1,440 poured = 0 here + 1,440 drained"

  // A tank that's drawn by the usual view's cells has the size that it should.
  page.drag_with("Tank", [(0, 20), (10, 40)])
  page.click_with("Lid", 5, 30)
  expect page.books()[1] == "Air under lids and in hoses: 1,040"
}

test "a tank that's dragged to the edge stays under the pointer, and then comes into sight"
    with test_tabs {
  set_time_limit(5m)
  page = visit(:blank)
  page.drag_with("Tank", [(-20, 10), (20, 40)])
  page.hold_with("Pour", 0, 35, 6s)
  page.tab.click("Move")
  page.point_at(0, 20)
  page.tab.pointer_down()
  for x in [F32(40), 80, 81, 80] { page.point_at(x, 20) }
  page.draw()
  expect page.hues_along(14, [57, 63, 82]) == [:pale, :pink, :pink]
  page.tab.pointer_up()
  water = pink_across(page, 0.86)
  expect water.size >= 7 and water.all(across => 0.75 < across < 0.97)
}

// ## Any rig, in any window

type Pixels = Int where 50 <= it <= 4000
type Part = tank(Bottle) | hose(i8, u8) | tap
data Placing { part: Part, x: i8, y: u8, is_far: Bool }

fn Placing.change(self) -> Change {
  at = vec2(F32(@x), F32(@y) / 2 + 3) * (if @is_far { 7 } else { 1 })
  match @part {
    :tank(bottle) => :add_tank(Tank { ..bottle.tank(), x: at.x, floor: to_height(at.y) })
    :hose(x, y) => :add_hose(Hose(route.through([at, at + vec2(F32(x) / 4, F32(y) / 4 + 4)])))
    :tap => :add_tap(Tap { at, dye: :blue })
  }
}

// The walls of the tanks, the joints of the hoses, and each tap's spout, handle and plate.
fn outlines(rig: Rig) -> List<Vec2> {
  var places = rig.hoses.flat_map(hose => copy hose.path)
  for tap in rig.taps {
    places.extend([tap.at, tap.at + vec2(-3.2, 7.4), tap.at + vec2(-8.4, 3.4)])
  }

  for tank in rig.tanks {
    for row, span in tank.shape.spans {
      places.extend([span.left, span.right].map(x => tank.origin() + vec2(x, F32(row))))
    }
  }

  places
}

fn shows(view: View, at: Vec2) -> Bool {
  uv = view.uv_of(at)
  0 <= uv.x <= 1 and 0 <= uv.y <= 1
}

test "the view takes in every tank, hose and tap, and stays as it is if they're in sight" (
  placings: [Placing; 4],
  width: Pixels,
  height: Pixels,
) {
  var world = World(:blank)
  usual = View(F32(width), F32(height), Example.blank.half_width)
  for placing in placings {
    world.apply([placing.change()])
    (view, places) = (world.view(Hand(), F32(width), F32(height)), outlines(world.bench.rig))
    expect places.all(at => shows(view, at)) and shows(view, vec2(0, -4.9))

    // Glass and rubber are up to this thick.
    if places.all(at => shows(usual, at.abs() + 1.4)) { expect view == usual }

    // Nothing is stretched, and it's no farther off than it has to be, but for a margin.
    expect (view.camera.size / vec2(F32(width), -F32(height)) / view.pixel - 1).length() < 0.001
    expect view == usual or places.any(at => not shows(view, (at.abs() + 1.4) * 1.15))
  }
}

test "an example that's untouched has its usual view" (width: Pixels, height: Pixels) {
  for example in Example.all {
    expect World(example).view(Hand(), F32(width), F32(height))
      == View(F32(width), F32(height), example.half_width)
  }
}

test "the view holds still from a press to its release, with any tool" {
  var world = World(:blank), hand = Hand()
  world.apply([Placing { part: :hose(0, 80), x: 100, y: 40, is_far: false }.change()])
  before = world.view(hand, 900, 600)
  hand.pick_up(each(Tool.all))
  world.apply(hand.press(world.bench.rig, Aim { at: vec2(100, 45) }))
  for at in [vec2(100, 45), vec2(104, 80), vec2(110, 140), vec2(112, 60)] {
    world.apply(hand.move(world.bench.rig, Aim { at }))
    expect world.view(hand, 900, 600) == before
  }

  world.apply(hand.release(world.bench.rig))
  expect world.view(hand, 900, 600) == world.view(Hand(), 900, 600)
  is_resized = hand.tool.sketches() or hand.tool is :move | :tap | :pump | :valve | :erase
  expect (world.view(hand, 900, 600) != before) == is_resized
}
