// What the page is like after a reload.
import shading { vec2 }
import test_tabs { css, open_tab, wait }
import ./arrival { Arrival }
import ./hose { Hose }
import ./physics
import ./tap { Tap }
import ./testing/fixtures { largest, row_of_boxes, text_of, twins }
import ./testing/visits { Visit, kept, open_window, visit, visit_rig }

with test_tabs

const empty_books: List<Text> = [
  "Water: 0 poured = 0 here + 0 drained",
  "Air under lids and in hoses: 0",
]

// Its two lids, the pinch, and the water in the basin and the two jars, away from clouds of dye.
fn heron_hues(page: Visit) -> List<visits.Hue> {
  page.draw()
  spots: List<(F32, F32)> = [(25, 45.2), (-25, 24.2), (-0.5, 49.8), (-21, 55.5), (25, 30), (-25, 5)]
  spots.map(((x, y)) => page.hue_at(x, y))
}

test "Heron's fountain comes back paused and pinched, with the same lids, colors and totals" {
  set_time_limit(5m)
  page = visit(:heron)
  wait(20s)
  page.click_with("Pinch", 3, 49)
  page.tab.click("Pause")
  page.tab.click("Move")
  (books, hues) = (page.books(), heron_hues(page))
  expect hues[..2] == [:gold, :gold] and not hues.has(:pale)
  page.tab.reload()
  expect page.chosen() == ["Heron's fountain"] and page.is_paused()
  wait(1s)
  expect page.books() == books and heron_hues(page) == hues
}

test "a tank that was drawn just before a reload is there, and Start again is kept too" {
  set_time_limit(5m)
  page = visit(:blank)
  page.click_with("Tap", -30, 50)
  wait(2500ms)
  page.drag_with("Tank", [(0, 20), (10, 40)])
  poured = page.poured()
  page.tab.reload()
  expect page.chosen() == ["Bare wall"] and page.poured() == poured
  wait(1s)
  page.click_with("Lid", 5, 30)
  expect page.books()[1] == "Air under lids and in hoses: 1,040"
  figures = page.books()[0].words().list().filter_map(word => word.to_int())
  expect figures[0] > poured + 30 and figures[0] == figures[1] + figures[2]

  page.tab.click("Start again")
  expect page.books() == empty_books
  page.tab.reload()
  wait(1s)
  expect page.chosen() == ["Bare wall"] and page.books() == empty_books
}

test "a reload keeps a pump and a valve as they were set, and the twins run on the same" {
  set_time_limit(5m)
  page = visit_rig(twins())
  page.click_with("Pump", -8, 10)
  page.click_with("Valve", 8, 10)
  wait(3s)
  page.tab.click("Pause")
  paused = kept(page)
  page.tab.reload()
  page.click_with("Erase", -8, 10)
  hose = kept(page).rig.hoses[0]
  expect hose == Hose { ..paused.rig.hoses[0], pump: none } and hose.valve is not none
  page.tab.click("Undo")
  expect kept(page) == paused and paused.rig.hoses[0].pump is not none

  page.tab.click("Pause")
  wait(2s)
  page.tab.click("Pause")
  later = kept(page).rig
  var rig = copy paused.rig, arrivals = List<Arrival>()
  while rig.hoses[0].stretches[0].traveled < later.hoses[0].stretches[0].traveled {
    physics.step(edit rig, edit arrivals)
  }

  expect rig.tanks.map(tank => tank.water) == later.tanks.map(tank => tank.water)
  expect later.tanks[1].water > paused.rig.tanks[1].water + 200
}

// Each of these changes how the rig will run. A button has no points.
const deeds: List<List<(Str, List<(F32, F32)>)>> = [
  [("Tank", [(-40, 70), (-20, 50)])],
  [("Flask", [(5, 40), (8, 10), (22, 10), (25, 40)])],
  [("Move", [(15, 25), (18, 25), (20, 25)])],
  [("Hose", [(-25, 52), (-25, 78), (20, 78), (20, 13)])],
  [("Straw", [(24, 14), (50, 14)])],
  [("Prime", [(0, 78)])],
  [("Bubble", [(20, 30)])],
  [("Tap", [(-35, 65)])],
  [("Lid", [(-35, 55)])],
  [("Prick", [(20, 45)])],
  [("Pinch", [(40, 14)])],
  [("Pump", [(-10, 78)])],
  [("Valve", [(5, 78)])],
  [("Tap", [(45, 70)]), ("Undo", [])],
  [("Tap", [(-55, 30)]), ("Undo", []), ("Redo", [])],
  [("Erase", [(45, 14)])],
]

// The books after each deed, and after the rig has then run for a while.
fn books_along(browser: Str, reloads: Bool) -> List<Text> {
  page = visit(:blank, browser: browser)
  page.tab.click("Pause")
  var books = List<Text>()
  for deed in deeds {
    for (label, points) in deed {
      if points.is_empty() { page.tab.click(label) } else { page.drag_with(label, points) }
    }

    if reloads { page.tab.reload() }
    expect page.is_paused()
    books += page.books()
  }

  wait(1s)
  page.tab.click("Pause")
  wait(3s)
  books += page.books()
  page.tab.close()
  books
}

test "a reload straight after any kind of change makes no difference" {
  set_time_limit(40m)
  expect books_along("reloaded", true) == books_along("left open", false)
}

const lost = "Your rig couldn't be brought back, so here's the fish tank."

// The page kept this before there were pumps and valves, 20 seconds into Heron's fountain.
const old_heron: [u8] = embed "golden/heron-before-pumps.txt"

test "a paused Heron's fountain that an older page kept opens as it was, with no message" {
  set_time_limit(5m)
  page = visit(:heron)
  wait(20s)
  page.tab.click("Pause")
  hues = heron_hues(page)
  page.tab.click("Bare wall")
  page.tab.store(:local, "rig", old_heron.utf8_lossy())
  page.tab.reload()
  expect page.chosen() == ["Heron's fountain"] and page.is_paused()
  expect not page.tab.is_visible(lost) and heron_hues(page) == hues
  expect page.books()
    == ["Water: 4,842 poured = 4,842 here + 0 drained", "Air under lids and in hoses: 4,734"]
}

// A paused bare wall with one tap, after the mark of the change that it came from.
const marked_tap = "507366498957235 hLkiU7W73iTzwNKdwK5zhYcFCSpJMws8ubSE90QlefOG+rIAAGAAYKEF5DL6Qa1CToVnreEzMzM/wDMhgout+LLhAAAAAOEAAEhC4QAAAAAAAGAA"

test "a text that the page kept with a mark opens as it was, with no message" {
  set_time_limit(5m)
  page = visit(:heron)
  page.tab.store(:local, "rig", marked_tap)
  page.tab.reload()
  expect page.chosen() == ["Bare wall"] and page.is_paused() and page.messages().is_empty()

  // This has the page write out the rig that it has.
  page.tab.click("Fast forward")
  expect kept(page).pace == :fast
  expect kept(page).rig.taps == [Tap { at: vec2(0, 50), dye: :pink, is_on: false }]
}

test "if what was kept is cut in half, the fish tank opens and runs, and the page says so" {
  set_time_limit(5m)
  page = visit(:heron)
  page.tab.click("Pause")
  keys = page.tab.stored_keys(:local)
  expect keys.size == 1
  text = page.tab.stored(:local, keys[0]) else panic("it's listed")
  page.tab.store(:local, keys[0], text.first_bytes(text.size / 2))
  page.tab.reload()
  expect page.chosen() == ["Fish tank"] and page.tab.is_visible(lost)
  books = page.books()
  wait(1s)
  expect page.books() != books
}

test "if what was kept has sixteen tanks, the fish tank opens, and the page says so" {
  tab = open_tab("/")
  expect not tab.is_visible(lost)
  tab.store(:local, "rig", text_of(row_of_boxes(15), 0))
  tab.reload()
  expect tab.has_text(css(".story"), "Draw a tank") and not tab.is_visible(lost)
  tab.store(:local, "rig", text_of(row_of_boxes(16), 0))
  tab.reload()
  expect tab.has_text(css(".story"), "the long leg") and tab.is_visible(lost)
}

test "the largest rig is brought back, and is kept again" {
  set_time_limit(5m)
  (page, bench) = (visit(:blank), largest())
  page.tab.store(:local, "rig", text_of(bench.rig, bench.poured))
  page.tab.reload()
  expect page.poured() == 15 * 128_000 + 40 * 2000 and not page.is_paused()
  wait(1500ms)
  page.tab.click("Pause")
  books = page.books()
  page.tab.reload()
  expect page.is_paused() and page.books() == books and page.poured() > bench.poured
}

test "running water comes back as it was up to two seconds earlier, and doesn't flow meanwhile" {
  set_time_limit(5m)
  page = visit(:blank)
  page.click_with("Tap", 0, 50)
  wait(5900ms)
  poured = page.poured()
  page.tab.close()
  wait(1m)
  later = open_window()
  expect poured - 2 * 42 <= later.poured() <= poured
}

test "a browser that won't keep the rig is told of once, and the page carries on" {
  set_time_limit(5m)
  unkept = css(".toasts *", text: "This browser won't keep your rig, so a reload may lose it.")
  page = visit(:blank)
  page.tab.set_storage_full(true)
  page.click_with("Tap", 0, 50)
  wait(3s)
  expect page.tab.count(unkept) == 1
  wait(15s)
  page.click_with("Tap", 20, 50)
  wait(2s)
  expect page.tab.count(unkept) == 0 and page.poured() > 800

  // It goes on trying.
  page.tab.set_storage_full(false)
  wait(2s)
  page.tab.reload()
  expect page.poured() > 800
}
