// What the page does when the wall can take no more.
import test_tabs
import ./testing/visits { kept, visit_paused_wall }

with test_tabs

test "a thirteenth tap does nothing, and a new tap's clicks go round its flows" {
  set_time_limit(10m)
  page = visit_paused_wall()
  for k in 0..13 {
    page.click_with("Tap", F32(k % 7) * 16 - 48, F32(k / 7) * 20 + 40)
  }

  expect kept(page).rig.taps.size == 12 and page.messages().is_empty()
  page.tab.click("Undo")
  expect kept(page).rig.taps.size == 11

  page.click_with("Tap", 0, 20)
  clicks: List<(Str, F32, Bool)> = [
    ("Tap", 1.5, true), ("Tap", 0.3, true), ("Tap", 0.7, true), ("Move", 0.7, false),
    ("Tap", 0.7, true),
  ]

  expect kept(page).rig.taps[11].rate == 0.7
  for (tool, rate, is_on) in clicks {
    page.click_with(tool, -2, 23.5)
    tap = kept(page).rig.taps[11]
    expect (tap.rate, tap.is_on) == (rate, is_on)
  }
}

test "a hose that's too long is refused, with a reason" {
  set_time_limit(5m)
  page = visit_paused_wall()
  page.drag_with("Hose", [(-55, 10), (55, 20), (-55, 30), (55, 40), (-55, 50), (55, 60)])
  expect page.messages() == ["There isn't that much hose. Draw a shorter one."]
  expect kept(page).rig.hoses.is_empty()
}

test "a forty-first hose is refused with a reason, and then a tank can't be pricked" {
  set_time_limit(20m)
  page = visit_paused_wall()
  page.drag_with("Tank", [(30, 10), (50, 30)])
  for k in 0..41 {
    expect page.messages().is_empty()
    (x, y) = (F32(k % 7) * 10 - 55, F32(k / 7) * 10 + 20)
    page.drag_with("Hose", [(x, y), (x + 6, y)])
  }

  expect page.messages() == ["The wall is full. Erase something first."]
  full = kept(page).rig
  page.click_with("Prick", 45, 20)
  expect full.hoses.size == 40 and kept(page).rig == full
}
