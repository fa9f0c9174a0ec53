// However long a key is held, it adds one step to Undo at most.
import test_tabs { BrowserTab, css, open_tab, wait }
import ./tools/tool { Tool }
import ./visits { Visit, visit }

with test_tabs

fn hold(tab: BrowserTab, key: Str, repeats: Size) {
  tab.key_down(key)
  for _ in 0..repeats { tab.key_repeat(key) }
  tab.key_up(key)
}

fn has_the_tank(page: Visit) -> Bool {
  page.chosen() == ["Bare wall"] and page.books()[0] == "Water: 240 poured = 240 here + 0 drained"
}

test "one Undo brings a tank back after A or an arrow is held, but each short press is a step" {
  set_time_limit(5m)
  page = visit(:blank)
  page.drag_with("Tank", [(-20, 10), (20, 40)])
  page.hold_with("Pour", 0, 35, 1s)
  wait(1s)
  expect has_the_tank(page)
  hold(page.tab, "a", 60)
  expect page.poured() == 0
  page.tab.click("Undo")
  expect has_the_tank(page)

  // The arrow goes round the nine examples six times, and on to the seventh.
  page.tab.focus("Bare wall")
  hold(page.tab, "right", 60)
  expect page.chosen() == ["Color mill"]
  page.tab.click("Undo")
  expect has_the_tank(page)

  page.tab.focus("Bare wall")
  for _ in 0..3 { page.tab.press("right") }
  for title in ["Heron's fountain", "Greedy cup", "Fish tank"] {
    expect page.chosen() == [title]
    page.tab.click("Undo")
  }

  expect has_the_tank(page)
}

// Undoes all that can be, and returns how many steps that took.
fn undo_all(tab: BrowserTab) -> Size {
  var steps = 0
  while not tab.is_disabled("Undo") {
    tab.click("Undo")
    steps += 1
  }

  steps
}

test "a held key is as many steps of Undo as one press, whatever it is and whatever has the focus" {
  set_time_limit(5m)
  focused = each("Fish tank", "Pause", "Fast forward", "Start again", "Tank", "Violet")
  keys = ["a", ".", ",", "enter", "space", "left", "right", "up", "down", "home", "end"]
  tab = open_tab("/")
  for key in keys[..] + Tool.all.map(tool => tool.key) {
    steps = [0, 3].map(repeats => {
      tab.focus(focused)
      hold(tab, key, repeats)
      undo_all(tab)
    })

    expect (key, steps[1]) == (key, steps[0]) and steps[0] <= 1
    expect tab.texts(css("[role=tab][aria-selected=true]")) == ["Fish tank"]
  }
}

test "a held key still makes its step if it only begins to act as it repeats" {
  tab = open_tab("/")
  tab.click("Greedy cup")
  tab.key_down("shift")
  tab.key_down("a")
  tab.key_up("shift")
  for _ in 0..3 { tab.key_repeat("a") }
  tab.key_up("a")
  expect undo_all(tab) == 2
}

test "what's clicked during or after a held key isn't taken for one of its repeats" {
  tab = open_tab("/")
  tab.click("Greedy cup")
  tab.key_down("a")
  tab.key_repeat("a")
  tab.click("Undo")
  for _ in 0..3 { tab.key_repeat("a") }
  tab.click("One level")
  tab.key_repeat("a")
  tab.key_up("a")
  tab.click("Start again")
  expect undo_all(tab) == 4
}
