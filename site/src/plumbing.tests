// Pumps and valves on the page. The twins' hose runs along y = 10, from x = -20 to 20.
import shading { direction, vec2 }
import test_tabs { wait }
import ./current { Arrival }
import ./hose { Hose }
import ./physics
import ./rig { Rig }
import ./snapshot { Snapshot }
import ./testing/fixtures { air_line, twins }
import ./visits { Hue, Visit, visit, visit_rig }

with test_tabs

// The hues of an arrowhead on each side of a pump at x = -8, beside the hose.
pub fn arrowheads(page: Visit) -> List<Hue> { page.hues_along(8.7, [-12.3, -3.8]) }

// Which of the places on that pump's dial are inked: the 2's slant, the 5's stem, and the 1.
fn inked(page: Visit) -> List<Bool> {
  [(F32(-1.2), F32(-0.75)), (-1.25, 0.5), (-1.5, -0.4)].map(
    ((x, y)) => page.hue_at(x - 8, y + 10) == :dark
  )
}

// The hues at each end of the window of a valve at x = 8, a little off its axis.
fn cone(page: Visit) -> List<Hue> {
  page.point_at(50, 50)
  page.draw()
  page.hues_along(9.3, [7.2, 8.8])
}

// Pausing keeps the rig, to the step.
pub fn kept(page: Visit) -> Snapshot {
  Snapshot.read(page.tab.stored(:local, "rig") else "") else panic("it should read back")
}

// Runs for this long on Fast forward, and gives the twins' depths to the nearest cell.
pub fn depths_after(page: Visit, time: Duration) -> List<Int> {
  page.tab.click("Fast forward")
  wait(time)
  page.tab.click("Pause")
  kept(page).rig.tanks.map(tank => (tank.water + 48) / 96)
}

test "a pump is fitted, switched and turned by clicks, and the twins follow it" {
  set_time_limit(5m)
  page = visit_rig(twins())
  books = page.books()
  page.click_with("Pump", -8, 10)
  expect depths_after(page, 12s) == [5, 55]
  page.click_with("Move", -8, 10)
  expect depths_after(page, 12s) == [30, 30]
  page.click_with("Move", -8, 10)
  page.click_with("Pump", -8, 10)
  page.click_with("Pump", -8, 10)
  expect depths_after(page, 12s) == [40, 20] and page.books() == books
}

test "a pump shows its strength, which way it points and whether it's running" {
  set_time_limit(20m)
  page = visit_rig(twins())
  page.tab.resize(900, 600, pixel_ratio: 2.0)
  page.tab.click("Pause")
  var dials = List<List<Bool>>(), arrows = List<List<Hue>>()
  for tool in ["Pump", "Pump", "Pump", "Move"] {
    page.click_with(tool, -8, 10)
    page.point_at(50, 50)
    page.draw()
    dials.push(inked(page))
    arrows.push(arrowheads(page))
  }

  expect dials.map(dial => dial.find(true)) == [some(1), some(2), some(0), some(0)]
  expect arrows.map(hues => hues.find(:green)) == [some(1), some(1), some(0), none]
}

// Whether the vanes of a pump at x = -8 look any different from one picture to the next.
pub fn is_spinning(page: Visit) -> Bool {
  var looks = List<List<Int>>()
  for _ in 0..2 {
    page.draw()
    looks.push(List.filled_by(5, k => {
      at = vec2(-8, 10) + direction(1.1 + F32(k) * 0.25) * 2.95
      page.warmth_at(at.x, at.y)
    }))
  }

  looks[0] != looks[1]
}

test "a pump that has stalled stays green, and stops spinning" {
  set_time_limit(5m)
  page = visit_rig(twins())
  page.click_with("Pump", -8, 10)
  page.point_at(50, 50)
  expect is_spinning(page) and arrowheads(page)[1] == :green
  expect depths_after(page, 12s) == [5, 55]
  page.tab.click("Pause")
  expect not is_spinning(page) and arrowheads(page)[1] == :green
}

test "a valve shows which way it points, and whether it's letting anything through" {
  set_time_limit(5m)
  page = visit_rig(twins())
  page.click_with("Valve", 8, 10)
  expect cone(page) == [:orange, :pale]
  page.click_with("Pump", -8, 10)
  wait(1s)
  expect cone(page).has(:green)
  page.click_with("Valve", 8, 10)
  expect cone(page) == [:pale, :orange]
}

test "a second pump, or a valve on the pump's spot, is refused with a message and is no step of Undo" {
  set_time_limit(5m)
  page = visit_rig(twins())
  page.tab.click("Pause")
  page.click_with("Pump", -8, 10)
  page.click_with("Pump", 8, 10)
  expect page.tab.is_visible("That hose has a pump already. Click the pump to change it.")
  page.click_with("Valve", -7, 10)
  expect page.tab.is_visible(
    "That spot is taken. A pump or a valve can't share one with the other, an end or a prick."
  )
  page.tab.click("Undo")
  expect page.tab.is_disabled("Undo") and kept(page).rig.hoses[0].fitted_joints() == []
}

test "fitting, changing and erasing are each a step of Undo, and move no water" {
  set_time_limit(5m)
  page = visit_rig(twins())
  page.tab.click("Pause")
  var rigs: List<Rig> = [kept(page).rig]
  for (tool, x) in [
    ("Pump", -8), ("Valve", 8), ("Pump", -8), ("Move", -8), ("Valve", 8), ("Erase", -8),
    ("Erase", 8),
  ] {
    page.click_with(tool, F32(x), 10)
    rig = kept(page).rig
    expect rig != rigs[rigs.size - 1] and rig.tanks == rigs[0].tanks
    expect rig.hoses[0].parcels == rigs[0].hoses[0].parcels
    rigs.push(rig)
  }

  expect rigs.pop() == rigs[0]
  for rig in rigs.reversed() {
    page.tab.click("Undo")
    expect kept(page).rig == rig
  }
}

test "a reload keeps a pump and a valve as they were set, and the twins run on the same" {
  set_time_limit(5m)
  page = visit_rig(twins())
  page.click_with("Pump", -8, 10)
  page.click_with("Valve", 8, 10)
  wait(3s)
  page.tab.click("Pause")
  paused = kept(page)
  page.tab.reload()
  page.click_with("Erase", -8, 10)
  hose = kept(page).rig.hoses[0]
  expect hose == Hose { ..paused.rig.hoses[0], pump: none } and hose.valve is not none
  page.tab.click("Undo")
  expect kept(page) == paused and paused.rig.hoses[0].pump is not none

  page.tab.click("Pause")
  wait(2s)
  page.tab.click("Pause")
  later = kept(page).rig
  var rig = copy paused.rig, arrivals = List<Arrival>()
  while rig.hoses[0].stretches[0].traveled < later.hoses[0].stretches[0].traveled {
    physics.step(edit rig, edit arrivals)
  }

  expect rig.tanks.map(tank => tank.water) == later.tanks.map(tank => tank.water)
  expect later.tanks[1].water > paused.rig.tanks[1].water + 200
}

test "a pump swings a jar's gauge to the right" {
  set_time_limit(5m)
  page = visit_rig(air_line())
  page.draw()
  expect page.has_speck(:dark, 9.5, 56.2)
  page.click_with("Pump", -30, 45)
  wait(3s)
  page.draw()
  expect page.hue_at(9.5, 56.4) != :dark and page.has_speck(:dark, 10.7, 54.8)
}

test "Water garden shows its pump and valve at work, and water standing above the valve once it's off" {
  set_time_limit(5m)
  page = visit(:garden)
  wait(12s)
  page.draw()
  expect [page.hue_at(-45.3, 31), page.hue_at(-44, 49), page.hue_at(-44, 65)]
    == [:green, :green, :blue]
  page.click_with("Move", -44, 27)
  wait(3s)
  page.draw()
  expect [page.hue_at(-44, 49), page.hue_at(-44, 65)] == [:orange, :blue]
}
