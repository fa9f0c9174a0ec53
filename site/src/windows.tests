// What's changed in one window stays kept until something is changed in another.
import test_tabs { css, wait }
import ./examples { Example }
import ./testing/visits { Visit, kept, open_window, visit }

with test_tabs

// Under its lid, this tank has 3,840 units of air.
fn draw_big_tank(page: Visit) { page.drag_with("Tank", [(0, 10), (30, 40)]) }

fn has_big_tank(page: Visit) -> Bool {
  before = page.air()
  page.click_with("Lid", 15, 25)
  page.air() - before == 3840
}

test "the last window to be changed wins, and one in which nothing happens doesn't save" {
  set_time_limit(5m)
  first = visit(:blank)
  second = visit(:heron)
  second.tab.click("Pause")
  first.click_with("Move", 0, 50)
  wait(3s)
  second.tab.reload()
  expect second.chosen() == ["Heron's fountain"] and first.chosen() == ["Bare wall"]
  first.tab.click("Start again")
  wait(3s)
  second.tab.reload()
  expect second.chosen() == ["Bare wall"] and not second.is_paused()
}

test "a window whose tap is waiting doesn't save over a tank that was drawn in another" {
  set_time_limit(5m)
  first = visit(:blank)
  first.drag_with("Tank", [(-50, 10), (-40, 20)])
  first.click_with("Lid", -45, 15)
  first.click_with("Tap", -45, 17)
  wait(15s)
  second = open_window()
  draw_big_tank(second)
  second.tab.close()
  wait(10s)
  first.tab.reload()
  expect first.poured() == 128 and first.air() == 640 and has_big_tank(first)
}

test "a window whose water is running saves over another's work only once it's changed itself" {
  set_time_limit(5m)
  first = visit(:fish_tank)
  second = visit(:blank)
  draw_big_tank(second)
  second.tab.close()
  wait(10s)
  third = open_window()
  expect third.chosen() == ["Bare wall"] and has_big_tank(third)
  third.tab.close()

  first.click_with("Pinch", 27, 50)
  first.tab.reload()
  expect first.chosen() == ["Fish tank"] and kept(first).rig.hoses[0].pinches.size == 1
  first.click_with("Pinch", 27, 50)
  wait(10s)
  poured = first.poured()
  first.tab.reload()

  // Its taps pour 99 units in a second.
  expect poured - 99 <= first.poured() <= poured and kept(first).rig.hoses[0].pinches.is_empty()
}

// ## Anything that's done in the other window

// They're done in this order, so that there's nothing to undo at first.
table Deed       | is_change: Bool {
  nothing        | false
  empty_undo     | false
  empty_redo     | false
  tool_and_dye   | false
  drawn_tank     | true
  passing_over   | false
  idle_click     | false
  refused_stroke | false
  moved_tank     | true
  fitted_tap     | true
  poured_jug     | true
  unfinished     | true
  undo           | true
  redo           | true
  hiding         | false
  fast_forward   | true
  start_again    | true
}

fn Deed.do_in(self, page: Visit) {
  match self {
    :nothing => {}
    :empty_undo | :undo => page.tab.press("ctrl+z")
    :empty_redo | :redo => page.tab.press("ctrl+shift+z")
    :tool_and_dye => for label in ["Erase", "Violet"] { page.tab.click(label) }
    :drawn_tank => page.drag_with("Tank", [(-60, 5), (-50, 15)])
    :passing_over => {
      page.point_at(0, 30)
      page.tab.hover(css("h1"))
    }
    :idle_click => page.click_with("Move", -55, 10)
    :refused_stroke => page.click_with("Tank", 0, 30)
    :moved_tank => page.drag_with("Move", [(-55, 10), (-45, 10)])
    :fitted_tap => page.click_with("Tap", -20, 25)
    :poured_jug => page.hold_with("Pour", -45, 20, 300ms)
    :unfinished => {
      page.tab.click("Move")
      page.touch(-45, 10)
      page.slide_to(-35, 10)
      page.tab.cancel_touch()
    }
    :hiding => {
      page.tab.hide()
      page.tab.show()
    }
    :fast_forward => page.tab.click("Fast forward")
    :start_again => page.tab.click("Start again")
  }
}

test "what's kept is from the window that was changed last, while water runs in both" {
  set_time_limit(10m)
  first = visit(:fish_tank)
  first.tab.reload()
  second = visit(:greedy_cup)
  for deed in Deed.all {
    second.tab.click("Start again")
    deed.do_in(first)
    expected: Example = if deed.is_change { :fish_tank } else { :greedy_cup }
    for _ in 0..4 {
      expect (deed, kept(first).example) == (deed, expected)
      wait(300ms)
    }
  }
}

test "a window goes on being kept after another has been opened and closed with no change" {
  set_time_limit(5m)
  first = visit(:fish_tank)
  first.tab.hide()
  second = open_window()
  wait(2s)
  second.tab.close()
  first.tab.show()
  wait(5s)
  expect first.poured() - 99 <= kept(first).poured <= first.poured()
}

test "a change that couldn't be kept is tried again, but not over a later one in another window" {
  set_time_limit(5m)
  (first, second) = (visit(:fish_tank), visit(:greedy_cup))
  for is_overtaken in [false, true] {
    second.tab.click("Start again")
    first.tab.set_storage_full(true)
    first.tab.click("Start again")
    expect kept(first).example == :greedy_cup
    first.tab.set_storage_full(false)
    if is_overtaken { second.tab.click("Start again") }
    wait(1500ms)
    for _ in 0..4 {
      expect kept(first).example == (if is_overtaken { :greedy_cup } else { :fish_tank })
      wait(300ms)
    }
  }
}

// A browser has no lock on what it keeps, so another window may not yet have seen the change.
test "a change is kept again if another window's water is saved over it in the same instant" {
  set_time_limit(5m)
  page = visit(:greedy_cup)
  earlier = page.tab.stored(:local, "rig")
  page.tab.click("Bare wall")
  page.tab.store(:local, "rig", earlier)
  wait(1500ms)
  expect kept(page).example == :blank
}
