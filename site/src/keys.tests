// However long a key is held, it adds one step to Undo at most.
import test_tabs { BrowserTab, css, wait }
import ./visits { Visit, visit }

with test_tabs

fn hold(tab: BrowserTab, key: Str, repeats: Size) {
  tab.key_down(key)
  for _ in 0..repeats { tab.key_repeat(key) }
  tab.key_up(key)
}

fn has_the_tank(page: Visit) -> Bool {
  page.chosen() == ["Bare wall"] and page.books()[0] == "Water: 240 poured = 240 here + 0 drained"
}

test "one Undo brings a tank back after A or an arrow is held, but each short press is a step" {
  set_time_limit(5m)
  page = visit(:blank)
  page.drag_with("Tank", [(-20, 10), (20, 40)])
  page.hold_with("Pour", 0, 35, 1s)
  wait(1s)
  expect has_the_tank(page)
  hold(page.tab, "a", 60)
  expect page.poured() == 0
  page.tab.click("Undo")
  expect has_the_tank(page)

  // The arrow goes round the nine examples six times, and on to the seventh.
  page.tab.focus("Bare wall")
  hold(page.tab, "right", 60)
  expect page.chosen() == ["Color mill"]
  page.tab.click("Undo")
  expect has_the_tank(page)

  page.tab.focus("Bare wall")
  for _ in 0..3 { page.tab.press("right") }
  for title in ["Heron's fountain", "Greedy cup", "Fish tank"] {
    expect page.chosen() == [title]
    page.tab.click("Undo")
  }

  expect has_the_tank(page)
}
