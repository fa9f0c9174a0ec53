// Pumps and valves on the page. The twins' hose runs along y = 10, from x = -20 to 20.
import test_tabs { wait }
import ./rig { Rig }
import ./testing/fixtures { air_line, twins }
import ./testing/visits {
  Hue, Visit, arrowheads, depths_after, is_spinning, kept, visit, visit_rig,
}

with test_tabs

// Which of the places on that pump's dial are inked: the 2's slant, the 5's stem, and the 1.
fn inked(page: Visit) -> List<Bool> {
  [(F32(-1.2), F32(-0.75)), (-1.25, 0.5), (-1.5, -0.4)].map(
    ((x, y)) => page.hue_at(x - 8, y + 10) == :dark
  )
}

// The hues at each end of the window of a valve at x = 8, a little off its axis.
fn cone(page: Visit) -> List<Hue> {
  page.point_at(50, 50)
  page.draw()
  page.hues_along(9.3, [7.2, 8.8])
}

test "a pump is fitted, switched and turned by clicks, and the twins follow it" {
  set_time_limit(5m)
  page = visit_rig(twins())
  books = page.books()
  page.click_with("Pump", -8, 10)
  expect depths_after(page, 12s) == [5, 55]
  page.click_with("Move", -8, 10)
  expect depths_after(page, 12s) == [30, 30]
  page.click_with("Move", -8, 10)
  page.click_with("Pump", -8, 10)
  page.click_with("Pump", -8, 10)
  expect depths_after(page, 12s) == [40, 20] and page.books() == books
}

test "a pump shows its strength, which way it points and whether it's running" {
  set_time_limit(20m)
  page = visit_rig(twins())
  page.tab.resize(900, 600, pixel_ratio: 2.0)
  page.tab.click("Pause")
  var dials = List<List<Bool>>(), arrows = List<List<Hue>>()
  for tool in ["Pump", "Pump", "Pump", "Move"] {
    page.click_with(tool, -8, 10)
    page.point_at(50, 50)
    page.draw()
    dials.push(inked(page))
    arrows.push(arrowheads(page))
  }

  expect dials.map(dial => dial.find(true)) == [some(1), some(2), some(0), some(0)]
  expect arrows.map(hues => hues.find(:green)) == [some(1), some(1), some(0), none]
}

test "a pump that has stalled stays green, and stops spinning" {
  set_time_limit(5m)
  page = visit_rig(twins())
  page.click_with("Pump", -8, 10)
  page.point_at(50, 50)
  expect is_spinning(page) and arrowheads(page)[1] == :green
  expect depths_after(page, 12s) == [5, 55]
  page.tab.click("Pause")
  expect not is_spinning(page) and arrowheads(page)[1] == :green
}

test "a valve shows which way it points, and whether it's letting anything through" {
  set_time_limit(5m)
  page = visit_rig(twins())
  page.click_with("Valve", 8, 10)
  expect cone(page) == [:orange, :pale]
  page.click_with("Pump", -8, 10)
  wait(1s)
  expect cone(page).has(:green)
  page.click_with("Valve", 8, 10)
  expect cone(page) == [:pale, :orange]
}

test "a second pump, or a valve on the pump's spot, is refused with a message and is no step of Undo" {
  set_time_limit(5m)
  page = visit_rig(twins())
  page.tab.click("Pause")
  page.click_with("Pump", -8, 10)
  page.click_with("Pump", 8, 10)
  expect page.tab.is_visible("That hose has a pump already. Click the pump to change it.")
  page.click_with("Valve", -7, 10)
  expect page.tab.is_visible(
    "That spot is taken. A pump or a valve can't share one with the other, an end or a prick."
  )
  page.tab.click("Undo")
  expect page.tab.is_disabled("Undo") and kept(page).rig.hoses[0].fitted_joints() == []
}

test "fitting, changing and erasing are each a step of Undo, and move no water" {
  set_time_limit(5m)
  page = visit_rig(twins())
  page.tab.click("Pause")
  var rigs: List<Rig> = [kept(page).rig]
  for (tool, x) in [
    ("Pump", -8), ("Valve", 8), ("Pump", -8), ("Move", -8), ("Valve", 8), ("Erase", -8),
    ("Erase", 8),
  ] {
    page.click_with(tool, F32(x), 10)
    rig = kept(page).rig
    expect rig != rigs[rigs.size - 1] and rig.tanks == rigs[0].tanks
    expect rig.hoses[0].parcels == rigs[0].hoses[0].parcels
    rigs.push(rig)
  }

  expect rigs.pop() == rigs[0]
  for rig in rigs.reversed() {
    page.tab.click("Undo")
    expect kept(page).rig == rig
  }
}

test "a pump swings a jar's gauge to the right" {
  set_time_limit(5m)
  page = visit_rig(air_line())
  page.draw()
  expect page.has_speck(:dark, 9.5, 56.2)
  page.click_with("Pump", -30, 45)
  wait(3s)
  page.draw()
  expect page.hue_at(9.5, 56.4) != :dark and page.has_speck(:dark, 10.7, 54.8)
}

test "Water garden shows its pump and valve at work, and water standing above the valve once it's off" {
  set_time_limit(5m)
  page = visit(:garden)
  wait(12s)
  page.draw()
  expect [page.hue_at(-45.3, 31), page.hue_at(-44, 49), page.hue_at(-44, 65)]
    == [:green, :green, :blue]
  page.click_with("Move", -44, 27)
  wait(3s)
  page.draw()
  expect [page.hue_at(-44, 49), page.hue_at(-44, 65)] == [:orange, :blue]
}
