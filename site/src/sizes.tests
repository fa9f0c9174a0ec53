// The page in windows of each size.
import test_tabs { BoundingBox, BrowserTab, css, open_tab, wait }
import ./bench { Bench }
import ./dye { Dye }
import ./examples { Example }
import ./snapshot { Snapshot }
import ./testing/visits { visit }
import ./tools/tool { Tool }

with test_tabs

test "every tool and dye is in sight, at 900 by 600 and in other windows" {
  set_time_limit(5m)
  tab = open_tab("/")
  for (width, height) in [(900, 600), (900, 741), (1366, 650), (390, 800)] {
    tab.resize(width, height)
    (toolbox, buttons) =
      (tab.bounding_box(css(".toolbox")), tab.bounding_boxes(css(".toolbox button")))
    expect buttons.size == Tool.all.size + Dye.all.size
    for box in buttons {
      expect toolbox.x <= box.x and box.x + box.width <= toolbox.x + toolbox.width
      expect toolbox.y <= box.y and box.y + box.height + 4 <= toolbox.y + toolbox.height
      expect box.x + box.width <= F64(width) and box.y + box.height <= F64(height)
    }
  }
}

test "the page fits a phone" {
  set_time_limit(5m)
  page = visit(:heron)
  page.tab.resize(390, 800)
  canvas = page.tab.bounding_box(css("canvas"))
  expect canvas.width == 390 and canvas.height > 400
  expect not page.tab.overflows_horizontally(css(".workshop"))
}

fn lies_in(box: BoundingBox, frame: BoundingBox) -> Bool {
  frame.x <= box.x + 1
    and frame.y <= box.y + 1
    and box.x + box.width <= frame.x + frame.width + 1
    and box.y + box.height <= frame.y + frame.height + 1
}

fn window_of(width: Int, height: Int) -> BoundingBox {
  BoundingBox { x: 0, y: 0, width: F64(width), height: F64(height) }
}

// The view fits the whole rig to a canvas of any size, as sight.tests shows.
fn expect_bench_in_sight(tab: BrowserTab, window: BoundingBox) {
  canvas = tab.bounding_box(css("canvas"))
  expect canvas.height >= 150 and canvas.width >= 150 and lies_in(canvas, window)
}

test "on a small phone, every example's bench is in sight, and a tank can be drawn and filled" {
  set_time_limit(5m)
  (width, height) = each((640, 360), (667, 375), (683, 330), (320, 320))
  page = visit(:blank)
  page.tab.resize(width, height)
  for example in Example.all {
    page.tab.click(example.title)
    expect_bench_in_sight(page.tab, window_of(width, height))
  }

  page.tab.click("Violet")
  page.drag_with("Tank", [(-20, 10), (20, 40)])
  page.hold_with("Pour", 0, 35, 1s)
  wait(1s)
  expect page.books()[0] == "Water: 240 poured = 240 here + 0 drained"
  page.tab.click("Undo")
  expect page.poured() == 0
  expect_bench_in_sight(page.tab, window_of(width, height))
}

// Turning the wheel over this pane brings each of these things wholly into sight.
fn expect_within_reach(tab: BrowserTab, window: BoundingBox, pane: Str, things: Str) {
  frame = tab.bounding_box(pane)
  expect lies_in(frame, window)
  var seen = tab.bounding_boxes(things).map(box => lies_in(box, frame))
  expect seen.size == tab.count(things) > 0
  if seen.has(false) { tab.scroll_by(pane, -2000.0, -2000.0) }
  for _ in 0..40 {
    if not seen.has(false) { break }
    for k, box in tab.bounding_boxes(things) { seen[k] = seen[k] or lies_in(box, frame) }
    tab.scroll_by(pane, frame.width / 4.0, frame.height / 4.0)
  }

  expect not seen.has(false)
}

// These are the least size, and each side of every size at which style.css changes the layout.
const widths = [320, 480, 481, 700, 701, 1250, 1251]
const heights = [320, 360, 361, 599, 600, 740, 741]

test "in any window from 320 by 320, the bench is in sight and all else is within reach" {
  set_time_limit(10m)

  // It has the longest story, and very long totals.
  var rig = Example.heron.rig()
  rig.room.drained = 999_000_000
  bench = Bench(rig)
  kept = Snapshot { example: :heron, pace: :paused, rig: bench.rig, poured: bench.poured }
  tab = open_tab("/")
  tab.store(:local, "rig", kept.text())
  tab.reload()
  for width in widths {
    for height in heights {
      tab.resize(width, height)
      window = window_of(width, height)
      expect_within_reach(tab, window, css("[role=tablist]"), css("[role=tab]"))
      expect_within_reach(tab, window, css(".controls"), css(".controls button"))
      expect_within_reach(tab, window, css(".toolbox"), css(".toolbox button"))
      expect_within_reach(tab, window, css("footer"), css(".books span"))
      expect not tab.overflows_horizontally(css(".books"))
      expect_bench_in_sight(tab, window)
    }
  }
}
