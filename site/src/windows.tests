// What's changed in one window stays kept until something is changed in another.
import test_tabs { wait }
import ./visits { Visit, open_page, visit }

with test_tabs

fn open_window() -> Visit { Visit { tab: open_page(), example: :blank } }

// Under its lid, this tank has 3,840 units of air.
fn draw_big_tank(page: Visit) { page.drag_with("Tank", [(0, 10), (30, 40)]) }

fn has_big_tank(page: Visit) -> Bool {
  before = page.air()
  page.click_with("Lid", 15, 25)
  page.air() - before == 3840
}

test "a window whose tap is waiting doesn't save over a tank that was drawn in another" {
  set_time_limit(5m)
  first = visit(:blank)
  first.drag_with("Tank", [(-50, 10), (-40, 20)])
  first.click_with("Lid", -45, 15)
  first.click_with("Tap", -45, 17)
  wait(15s)
  second = open_window()
  draw_big_tank(second)
  second.tab.close()
  wait(10s)
  first.tab.reload()
  expect first.poured() == 128 and first.air() == 640 and has_big_tank(first)
}

test "a window whose water is running saves over another's work only once it's changed itself" {
  set_time_limit(5m)
  first = visit(:fish_tank)
  second = visit(:blank)
  draw_big_tank(second)
  second.tab.close()
  wait(10s)
  third = open_window()
  expect third.chosen() == ["Bare wall"] and has_big_tank(third)
  third.tab.close()

  first.click_with("Pinch", 27, 50)
  first.tab.reload()
  expect first.chosen() == ["Fish tank"] and first.kept().rig.hoses[0].clamps.size == 1
  first.click_with("Pinch", 27, 50)
  wait(10s)
  poured = first.poured()
  first.tab.reload()

  // Its taps pour 99 units in a second.
  expect poured - 99 <= first.poured() <= poured and first.kept().rig.hoses[0].clamps.is_empty()
}
