// What's in view.
import test_tabs { css, wait }
import ./visits { Visit, visit }

// Where the picture is pink, along a row that's this far down the canvas. Places run from 0 to 1.
fn pink_across(page: Visit, down: F64) -> List<F64> {
  page.draw()
  box = page.tab.bounding_box(css("canvas"))
  List
    .filled_by(50, k => (F64(k) + 0.5) / 50.0)
    .filter(across => page.hue_of(across * box.width, down * box.height) == :pink)
}

fn point_into(page: Visit, across: F64, down: F64) {
  box = page.tab.bounding_box(css("canvas"))
  page.tab.point_at(css("canvas"), across * box.width, down * box.height)
}

test "a tank that's drawn at the edge of a wide window is in reach in a narrow one" with test_tabs {
  set_time_limit(5m)
  page = visit(:blank)
  page.tab.resize(1800, 700)
  page.drag_with("Tank", [(75, 60), (110, 20)])
  page.tab.resize(900, 700)
  page.tab.click("Pour")
  point_into(page, 0.88, 0.7)
  page.tab.pointer_down()
  wait(6s)
  page.tab.pointer_up()
  wait(2s)
  expect page.books()[0] == "Water: 1,440 poured = 1,440 here + 0 drained"

  // There's wall on both sides of its water.
  water = pink_across(page, 0.79)
  expect water.size >= 6 and water.all(across => 0.78 < across < 0.98)

  page.tab.click("Erase")
  point_into(page, 0.88, 0.7)
  page.tab.pointer_down()
  page.tab.pointer_up()
  wait(3s)
  expect page.books()[0] == "Water: 1,440 poured = 0 here + 1,440 drained"

  // A tank that's drawn by the usual view's cells has the size that it should.
  page.drag_with("Tank", [(0, 20), (10, 40)])
  page.click_with("Lid", 5, 30)
  expect page.books()[1] == "Air under lids and in hoses: 1,040"
}
