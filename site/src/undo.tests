// A press is one step of Undo at most, whether it's of the pointer or of a key.
import test_tabs { BrowserTab, css, open_tab, wait }
import ./testing/fixtures { lone_jar }
import ./testing/visits { Visit, kept, visit, visit_jar, visit_paused_wall, visit_rig }
import ./tools/tool { Tool }

with test_tabs

// Undoes all that can be, and returns how many steps that took.
fn undo_all(tab: BrowserTab) -> Size {
  var steps = 0
  while not tab.is_disabled("Undo") {
    tab.click("Undo")
    steps += 1
  }

  steps
}

test "Undo takes back a change or a new example, and Redo and Start again work too" {
  set_time_limit(5m)
  page = visit(:blank)
  page.tab.click("Pause")
  page.drag_with("Hose", [(-30, 50), (-5, 50)])
  page.click_with("Prime", -20, 50)
  page.tab.click("Undo")
  expect page.books()
    == ["Water: 0 poured = 0 here + 0 drained", "Air under lids and in hoses: 100"]
  page.tab.click("Redo")
  expect page.poured() == 100
  page.tab.click("Start again")
  expect page.poured() == 0
  page.tab.press("ctrl+z")
  expect page.poured() == 100
}

test "Undo goes back 50 steps, and no more" {
  set_time_limit(20m)
  page = visit_paused_wall()
  page.drag_with("Tank", [(0, 10), (20, 30)])
  for _ in 0..55 { page.click_with("Lid", 10, 20) }
  expect undo_all(page.tab) == 50
  expect kept(page).rig.tanks.map(tank => tank.air) == [some(1840)]
}

// ## The pointer

test "a click on a tank that doesn't move it leaves Redo alone" {
  set_time_limit(5m)
  page = visit(:blank)
  page.drag_with("Tank", [(0, 20), (20, 40)])
  page.drag_with("Hose", [(-30, 50), (-5, 50)])
  page.tab.click("Undo")
  page.click_with("Move", 10, 30)
  expect not page.tab.is_disabled("Redo")
  page.tab.click("Redo")
  expect page.books()[1] == "Air under lids and in hoses: 100"
}

test "a gesture is one step of Undo if it changes anything, and otherwise none" {
  set_time_limit(20m)
  page = visit(:blank)
  page.tab.click("Pause")
  steps: List<(Str, List<(F32, F32)>)> = [
    ("Tank", [(0, 20), (20, 40)]),
    ("Move", [(10, 30), (15, 30), (20, 30)]),
    ("Hose", [(-30, 50), (-5, 50)]),
    ("Prime", [(-20, 50)]),
    ("Straw", [(-30, 70), (-5, 70)]),
    ("Tap", [(40, 70)]),
    ("Move", [(38, 73.5)]),
    ("Lid", [(20, 30)]),
  ]

  for (tool, points) in steps { page.drag_with(tool, points) }
  page.tab.click("Undo")

  // Each tool on the bare wall, and then on things that it has nothing to do to.
  for tool in Tool.all {
    if tool != :tap { page.click_with(tool.label, -40, 15) }
  }

  page.click_with("Move", 20, 30)
  page.click_with("Move", -20, 50)
  page.click_with("Prime", -20, 50)
  page.click_with("Bubble", -20, 70)
  page.click_with("Prick", -31, 50)
  expect not page.tab.is_disabled("Redo")

  // One step has been undone, but choosing the bare wall was a step too.
  expect undo_all(page.tab) == steps.size
}

test "a drag is still one step of Undo if a key is pressed on the way" {
  set_time_limit(5m)
  page = visit_rig(lone_jar())
  page.point_at(0, 30)
  page.tab.pointer_down()
  page.point_at(10, 30)
  page.tab.press(".")
  page.point_at(20, 30)
  page.tab.pointer_up()
  expect page.is_paused() and kept(page).rig.tanks[0].x > 19 and undo_all(page.tab) == 1
}

test "Undo takes back what the jug poured" {
  set_time_limit(5m)
  page = visit(:blank)
  page.tab.click("Pour")
  page.point_at(0, 50)
  page.tab.pointer_down()
  wait(1s)
  page.tab.pointer_up()
  expect 200 < page.poured() < 280
  page.tab.click("Undo")
  expect page.poured() == 0 and page.tab.has_text(css(".story"), "Draw a tank")
}

test "a jug that has to wait under a lid is no step of Undo" {
  set_time_limit(5m)
  page = visit_jar()
  page.hold_with("Pour", 0, 30, 3s)
  page.drag_with("Hose", [(-50, 50), (-25, 50)])
  page.tab.click("Undo")
  page.hold_with("Pour", 0, 30, 1s)
  expect page.poured() == 624 and not page.tab.is_disabled("Redo")
}

// ## Held keys

fn hold(tab: BrowserTab, key: Str, repeats: Size) {
  tab.key_down(key)
  for _ in 0..repeats { tab.key_repeat(key) }
  tab.key_up(key)
}

fn has_the_tank(page: Visit) -> Bool {
  page.chosen() == ["Bare wall"] and page.books()[0] == "Water: 240 poured = 240 here + 0 drained"
}

test "one Undo brings a tank back after A or an arrow is held, but each short press is a step" {
  set_time_limit(5m)
  page = visit(:blank)
  page.drag_with("Tank", [(-20, 10), (20, 40)])
  page.hold_with("Pour", 0, 35, 1s)
  wait(1s)
  expect has_the_tank(page)
  hold(page.tab, "a", 60)
  expect page.poured() == 0
  page.tab.click("Undo")
  expect has_the_tank(page)

  // The arrow goes round the nine examples six times, and on to the seventh.
  page.tab.focus("Bare wall")
  hold(page.tab, "right", 60)
  expect page.chosen() == ["Color mill"]
  page.tab.click("Undo")
  expect has_the_tank(page)

  page.tab.focus("Bare wall")
  for _ in 0..3 { page.tab.press("right") }
  for title in ["Heron's fountain", "Greedy cup", "Fish tank"] {
    expect page.chosen() == [title]
    page.tab.click("Undo")
  }

  expect has_the_tank(page)
}

test "a held key is as many steps of Undo as one press, whatever it is and whatever has the focus" {
  set_time_limit(5m)
  focused = each("Fish tank", "Pause", "Fast forward", "Start again", "Tank", "Violet")
  keys = ["a", ".", ",", "enter", "space", "left", "right", "up", "down", "home", "end"]
  tab = open_tab("/")
  for key in keys[..] + Tool.all.map(tool => tool.key) {
    steps = [0, 3].map(repeats => {
      tab.focus(focused)
      hold(tab, key, repeats)
      undo_all(tab)
    })

    expect (key, steps[1]) == (key, steps[0]) and steps[0] <= 1
    expect tab.texts(css("[role=tab][aria-selected=true]")) == ["Fish tank"]
  }
}

test "a held key still makes its step if it only begins to act as it repeats" {
  tab = open_tab("/")
  tab.click("Greedy cup")
  tab.key_down("shift")
  tab.key_down("a")
  tab.key_up("shift")
  for _ in 0..3 { tab.key_repeat("a") }
  tab.key_up("a")
  expect undo_all(tab) == 2
}

test "a held key is still one step if another key is let go meanwhile" {
  tab = open_tab("/")
  tab.key_down("x")
  tab.key_down("a")
  tab.key_repeat("a")
  tab.key_up("x")
  for _ in 0..3 { tab.key_repeat("a") }
  tab.key_up("a")
  expect undo_all(tab) == 1
}

test "what's clicked during or after a held key isn't taken for one of its repeats" {
  tab = open_tab("/")
  tab.click("Greedy cup")
  tab.key_down("a")
  tab.key_repeat("a")
  tab.click("Undo")
  for _ in 0..3 { tab.key_repeat("a") }
  tab.click("One level")
  tab.key_repeat("a")
  tab.key_up("a")
  tab.click("Start again")
  expect undo_all(tab) == 4
}
