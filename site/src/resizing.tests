// Dragging a rim on the page. The box runs from -12 to 12, and from 20 up to 50.
import shading { vec2 }
import test_tabs { css, wait }
import ./hose { Hose }
import ./shape { Shape }
import ./tank { Tank }
import ./testing/fixtures { lone_jar, twins }
import ./testing/visits { Visit, arrowheads, depths_after, is_spinning, kept, visit_rig }
import ./tools/hand { Hand }
import ./world { World }

with test_tabs

fn kept_box(page: Visit) -> Tank { copy kept(page).rig.tanks[0] }

fn height_and_water(page: Visit) -> (Int, Int) {
  tank = kept_box(page)
  (tank.shape.rows.size, tank.water)
}

test "a box that's made taller shows its new glass, holds more, and is as tall after a reload" {
  set_time_limit(5m)
  page = visit_rig(lone_jar(water: 1920))
  page.drag_with("Move", [(12, 50), (20, 54), (27, 60)])
  page.tab.reload()
  expect kept_box(page) == Tank { ..lone_jar(water: 1920).tanks[0], shape: Shape.box(24, 40) }
  page.hold_with("Pour", 0, 70, 10s)
  wait(2s)
  page.point_at(50, 50)
  page.draw()
  expect height_and_water(page) == (40, 3840)
  expect [page.hue_at(-4, 57), page.hue_at(-4, 63)].map(hue => hue == :pale) == [false, true]
}

test "a box that's cut below its water spills, and each drag is one step of Undo" {
  set_time_limit(5m)
  page = visit_rig(lone_jar(water: 1920))
  page.drag_with("Move", [(-12, 50), (-12, 47), (-12, 45)])
  wait(2s)
  expect page.books()[0] == "Water: 1,920 poured = 1,920 here + 0 drained"
  page.drag_with("Move", [(-12, 45), (-12, 42), (-12, 38), (-12, 35)])
  wait(3s)
  expect height_and_water(page) == (15, 1440)
  expect page.books()[0] == "Water: 1,920 poured = 1,440 here + 480 drained"
  page.tab.click("Undo")
  expect height_and_water(page) == (25, 1920)

  // A click on a corner changes nothing, so it's no step.
  page.click_with("Move", 12, 45)
  expect not page.tab.is_disabled("Redo")
  page.tab.click("Undo")
  expect height_and_water(page) == (30, 1920) and page.tab.is_disabled("Undo")
}

// Whether the top of a ring shows, round a corner that's here.
fn is_marked(page: Visit, x: F32, y: F32) -> Bool {
  page.draw()
  [F32(2.6), 2.7, 2.8, 2.9, 3].any(up => page.is_white_at(x, y + up))
}

test "a corner is marked while the pointer is over it or holds it, and the hint tells of it" {
  set_time_limit(5m)
  page = visit_rig(lone_jar())
  page.tab.resize(900, 600, pixel_ratio: 2.0)
  expect page.tab.has_text(css(".hint"), "Drag a tank's top corner up or down.")
  expect not page.tab.overflows_horizontally(css(".hint"))
  page.point_at(0, 49)
  expect not is_marked(page, 12, 50)
  page.point_at(11, 49)
  expect is_marked(page, 12, 50)
  page.tab.pointer_down()
  page.point_at(30, 59)
  expect is_marked(page, 12, 60)
}

test "a rim that's dragged to the top again and again stops at 160, and is in view each time" {
  set_time_limit(5m)
  page = visit_rig(lone_jar())
  box = page.tab.bounding_box(css("canvas"))
  for _ in 0..14 {
    snapshot = kept(page)
    world = World.restore(snapshot) else panic("it should come back")
    view = world.view(Hand(), F32(box.width), F32(box.height))
    corner = view.uv_of(vec2(12, snapshot.rig.tanks[0].top()))
    expect 0 < corner.y < 1
    page.tab.point_at(css("canvas"), F64(corner.x) * box.width, F64(corner.y) * box.height)
    page.tab.pointer_down()
    page.tab.point_at(css("canvas"), F64(corner.x) * box.width, 0.0)
    page.tab.pointer_up()
  }

  expect kept_box(page) == Tank { ..lone_jar().tanks[0], shape: Shape.box(24, 160) }
}

test "a lid that's held down follows the water as it's driven out of a hole, and is drawn there" {
  set_time_limit(5m)
  var rig = lone_jar(water: 1920)
  rig.set_lid(0, true)
  rig.add_hose(Hose.pinhole(rig.tanks[0], vec2(12, 22)))
  page = visit_rig(rig)
  page.tab.click("Pause")
  page.point_at(-12, 50)
  page.tab.pointer_down()
  page.point_at(-12, 37)
  page.draw()
  expect [page.hue_at(0, 50.3), page.hue_at(0, 40.3)] == [:pale, :gold]
  page.tab.press(".")
  wait(8s)
  page.tab.pointer_up()
  expect kept_box(page).shape.rows.size == 17 and kept_box(page).air == 1200
}

test "a box that's made taller holds what a pump sends it, and the pump spins again for more" {
  set_time_limit(5m)
  var rig = twins()
  rig.tanks[1].shape = Shape.box(24, 40)
  page = visit_rig(rig)
  page.drag_with("Move", [(32, 60), (32, 80)])
  page.click_with("Pump", -8, 10)
  page.point_at(50, 50)
  expect depths_after(page, 12s) == [5, 55] and kept(page).rig.room.drained == 0
  page.tab.click("Pause")
  expect not is_spinning(page) and arrowheads(page)[1] == :green
  page.hold_with("Pour", -20, 35, 1s)
  expect is_spinning(page)
}
