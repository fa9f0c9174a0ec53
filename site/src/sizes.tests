// The page in small windows.
import test_tabs { BoundingBox, BrowserTab, css, wait }
import ./examples { Example }
import ./visits { Visit, visit }

with test_tabs

fn lies_in(box: BoundingBox, frame: BoundingBox) -> Bool {
  frame.x <= box.x + 1
    and frame.y <= box.y + 1
    and box.x + box.width <= frame.x + frame.width + 1
    and box.y + box.height <= frame.y + frame.height + 1
}

fn window_of(width: Int, height: Int) -> BoundingBox {
  BoundingBox { x: 0, y: 0, width: F64(width), height: F64(height) }
}

// The view fits the whole rig to a canvas of any size, as sight.tests shows.
fn expect_bench_in_sight(tab: BrowserTab, window: BoundingBox) {
  canvas = tab.bounding_box(css("canvas"))
  expect canvas.height >= 150 and canvas.width >= 150 and lies_in(canvas, window)
}

test "on a small phone, every example's bench is in sight, and a tank can be drawn and filled" {
  set_time_limit(5m)
  (width, height) = each((640, 360), (667, 375), (683, 330), (320, 320))
  page = visit(:blank)
  page.tab.resize(width, height)
  for example in Example.all {
    page.tab.click(example.title)
    expect_bench_in_sight(page.tab, window_of(width, height))
  }

  page.tab.click("Violet")
  page.drag_with("Tank", [(-20, 10), (20, 40)])
  page.hold_with("Pour", 0, 35, 1s)
  wait(1s)
  expect page.books()[0] == "Water: 240 poured = 240 here + 0 drained"
  page.tab.click("Undo")
  expect page.poured() == 0
  expect_bench_in_sight(page.tab, window_of(width, height))
}
