import test_tabs { css, open_tab, wait }
import ./testing/visits { kept, visit, visit_jar }

with test_tabs

test "tanks are drawn with their water up to its level, in its color" {
  set_time_limit(5m)
  page = visit(:fish_tank)
  page.draw()
  expect [page.hue_at(-25, 65), page.hue_at(-25, 69), page.hue_at(-65, 60)] == [:blue, :pale, :pale]
  expect [page.hue_at(36, 21), page.hue_at(36, 26)] == [:gold, :pale]
}

test "a hose shows water where it has some, and a tap's stream falls below it" {
  set_time_limit(5m)
  page = visit(:greedy_cup)
  wait(1s)
  page.draw()
  expect [page.hue_at(3, 35), page.hue_at(-9, 72), page.hue_at(-12, 72)] == [:pale, :pink, :pale]
  wait(14s)
  page.draw()
  expect [page.hue_at(3, 35), page.hue_at(3, 22), page.hue_at(6, 35)] == [:pink, :pink, :pale]
}

test "taps, shelves and seals are drawn where they belong" {
  set_time_limit(5m)
  page = visit(:greedy_cup)
  page.draw()
  expect [page.hue_at(-11, 84.4), page.hue_at(-13.5, 87.5), page.hue_at(-5, 85)]
    == [:gold, :pink, :pale]
  expect [page.hue_at(-4, 44.5), page.hue_at(3, 45.6)] == [:orange, :orange]
}

test "Heron's fountain shows its jet, its lids and gauges, and its squeezed air" {
  set_time_limit(5m)
  page = visit(:heron)
  page.draw()
  (calm, needle_at_rest) = (page.warmth_at(-25, 20), page.hue_at(-10.85, 30.2))
  wait(12s)
  page.draw()
  expect [page.hue_at(2.3, 65), page.hue_at(25, 45.2)] == [:pink, :gold]
  expect page.warmth_at(-25, 20) > calm + 12
  expect needle_at_rest == :dark
  expect page.hue_at(-10.85, 30.2) == :pale and page.has_speck(:dark, -10, 28.9)
}

test "a pricked siphon shows its hole and runs dry, and a pinched one shows its pinch" {
  set_time_limit(5m)
  page = visit(:fish_tank)
  page.click_with("Pinch", 27, 50)
  page.draw()
  expect [page.hue_at(-13, 74), page.hue_at(27, 41)] == [:blue, :pale]
  expect page.has_speck(:orange, 30.5, 51.2) and not page.has_speck(:dark, 0, 83.7)
  page.click_with("Prick", 0, 84)
  wait(3s)
  page.draw()
  expect [page.hue_at(-13, 74), page.hue_at(-13, 60)] == [:pale, :blue]
  expect page.has_speck(:dark, 0, 83.7)
}

test "the jug pours the chosen color" {
  set_time_limit(5m)
  page = visit(:greedy_cup)
  page.tab.click("Pour")
  page.tab.click("Green")
  page.point_at(-18, 36)
  page.tab.pointer_down()
  wait(2s)
  page.draw()
  expect [page.hue_at(-18.5, 28), page.hue_at(-12, 37), page.hue_at(-17, 8)]
    == [:green, :green, :green]
}

test "a siphon can be built from nothing" {
  set_time_limit(5m)
  page = visit(:blank)
  page.drag_with("Tank", [(-30, 70), (-10, 50)])
  page.drag_with("Flask", [(5, 40), (8, 10), (22, 10), (25, 40)])
  page.drag_with("Hose", [(-15, 52), (-15, 78), (15, 78), (15, 13)])
  page.click_with("Tap", -25, 76)
  wait(6s)
  page.draw()
  expect [page.hue_at(-20, 51.5), page.hue_at(0, 77.8), page.hue_at(12, 12)]
    == [:pink, :pale, :pale]
  page.click_with("Prime", 0, 78)
  wait(2s)
  page.draw()
  expect [page.hue_at(0, 77.8), page.hue_at(12, 12)] == [:pink, :pink]
}

test "the siphon in README.md runs just as that says" {
  set_time_limit(10m)
  page = visit(:blank)
  page.drag_with("Tank", [(-50, 75), (-20, 50)])
  page.drag_with("Tank", [(10, 35), (45, 5)])
  page.hold_with("Pour", -40, 80, 10s)
  page.drag_with("Hose", [(-30, 53), (-30, 82), (25, 82), (25, 25)])
  wait(5s)
  dry = kept(page).rig
  expect dry.tanks[1].water == 0
    and (dry.hoses[0].water() * 25 + 5300 - dry.tanks[0].surface()).abs() < 100

  page.click_with("Prime", 0, 82)
  wait(40s)
  drained = kept(page).rig
  expect drained.tanks[0].surface() == 5300 and drained.tanks[1].water > 2000

  page.hold_with("Pour", -40, 80, 8s)
  page.click_with("Prime", 0, 82)
  page.click_with("Prick", 0, 82)
  wait(10s)
  expect kept(page).rig.tanks[0].surface() > 6500 and kept(page).rig.hoses[0].pricks().size == 1
}

test "fish, weeds, pebbles and the duck are drawn where the scenery has them" {
  set_time_limit(5m)
  page = visit(:fish_tank)
  page.tab.click("Pause")
  page.tab.click("Start again")
  page.draw()
  rig = Example.fish_tank.rig()
  creatures = Example.fish_tank.creatures(rig)
  for creature in creatures.filter(it => it.kind == :fish) {
    at = rig.tanks[0].origin() + creature.at
    expect page.hue_at(at.x, at.y) is :orange | :gold
  }

  pebble = rig.tanks[0].origin() + creatures.filter(it => it.kind == :pebble)[45].at
  expect [page.hue_at(-39, 43), page.hue_at(pebble.x, pebble.y), page.hue_at(-30, 43)]
    == [:green, :pale, :blue]
  page.tab.click("One level")
  page.draw()
  expect [page.hue_at(-61, 76.8), page.hue_at(-52, 76.8)] == [:gold, :pale]
}

test "a tank that's dragged takes its water and its hose along" {
  set_time_limit(5m)
  page = visit(:greedy_cup)
  page.drag_with("Move", [(9, 58), (30, 58), (39, 58)])
  page.draw()
  expect [page.hue_at(9, 58), page.hue_at(38, 58)] == [:pale, :pink]
  expect page.has_speck(:gold, 33.5, 26) and not page.has_speck(:gold, 3.5, 26)
}

test "a tank that's drawn over another is refused, with a reason" {
  set_time_limit(5m)
  page = visit(:fish_tank)
  page.drag_with("Tank", [(-30, 80), (-10, 50)])
  expect page.tab.is_visible("Glass can't go through glass. Leave a gap between tanks.")
}

test "the flask shows its thin air and its jet" {
  set_time_limit(5m)
  page = visit(:flask)
  page.draw()
  calm = page.warmth_at(-8, 74)
  wait(7s)
  page.draw()
  expect page.warmth_at(-8, 74) < calm - 15
  expect page.hues_along(64, [-1.1, -0.7, -0.3]).has(:blue) and page.hue_at(-6, 64) == :pale
}

test "air that's blown into water rises as bubbles" {
  set_time_limit(5m)
  page = visit(:bottles)
  page.draw()
  column: List<F32> = [42.2, 42.6, 43, 43.4]
  clear = column.map(x => page.warmth_at(x, 47))
  page.click_with("Prick", 41, 44)
  page.point_at(0, 80)
  wait(2s)
  page.draw()
  expect List.filled_by(4, k => clear[k] - page.warmth_at(column[k], 47)).any(paler => paler > 60)
}

test "a bubble that's put in One level shows in its hose, and then comes out" {
  set_time_limit(5m)
  page = visit(:levels)
  page.tab.click("Fast forward")
  wait(15s)
  page.tab.click("Pause")
  page.click_with("Bubble", 35, 7)
  page.point_at(0, 85)
  page.draw()
  expect page.hue_at(35, 6.8) == :pale and page.books()[1] == "Air under lids and in hoses: 14"
  page.tab.click("Pause")
  wait(5s)
  page.draw()
  expect page.hue_at(35, 6.8) != :pale and page.books()[1] == "Air under lids and in hoses: 0"
}

test "dye hangs in a cloud before it mixes in" {
  set_time_limit(5m)
  page = visit(:fish_tank)
  page.tab.click("Pour")
  page.point_at(-30, 80)
  page.tab.pointer_down()
  wait(2s)
  page.draw()
  expect page.hues_along(61, [-30, -7]) == [:pink, :blue]
}

test "water casts a colored shadow" {
  set_time_limit(5m)
  page = visit(:levels)
  page.draw()
  expect page.warmth_at(-41, 60) < page.warmth_at(-34, 60) - 15
}

test "a tank shows while it's being drawn" {
  set_time_limit(5m)
  page = visit(:blank)
  page.tab.click("Tank")
  page.point_at(-20, 60)
  page.tab.pointer_down()
  page.point_at(20, 30)
  page.draw()
  expect page.hues_along(28.2, [0, 30]) == [:orange, :pale]
}

test "the world carries on after the GPU is lost" {
  set_time_limit(5m)
  page = visit(:blank)
  page.click_with("Tap", 0, 50)
  page.tab.lose_gpu(missing_for: 1s)
  wait(4s)
  page.draw()
  expect page.hue_at(0, 47) == :pink
}

test "the books count what's poured, trapped and drained" {
  set_time_limit(5m)
  page = visit(:blank)
  page.tab.click("Pause")
  page.drag_with("Tank", [(0, 20), (10, 40)])
  page.click_with("Lid", 5, 30)
  page.drag_with("Hose", [(-30, 50), (-20, 50), (-5, 50)])
  expect page.books()[1] == "Air under lids and in hoses: 1,140"
  page.click_with("Prime", -20, 50)
  expect page.books()
    == ["Water: 100 poured = 100 here + 0 drained", "Air under lids and in hoses: 1,040"]
  page.click_with("Erase", -20, 50)
  page.tab.click("Pause")
  wait(2s)
  expect page.books()[0] == "Water: 100 poured = 0 here + 100 drained"
}

test "the clock can be stopped and hurried" {
  set_time_limit(5m)
  page = visit(:blank)
  page.click_with("Tap", 0, 50)
  for (button, per_second) in [("Pause", 0), ("Pause", 42), ("Fast forward", 168)] {
    page.tab.click(button)
    wait(200ms)
    before = page.poured()
    wait(1s)
    expect (page.poured() - before - per_second).abs() <= 1
  }
}

test "a tap under a lid shows its stream inside the glass, until the gauge has swung right" {
  set_time_limit(5m)
  page = visit_jar()
  page.click_with("Tap", 0, 30)
  page.point_at(40, 80)
  wait(4s)
  page.draw()
  expect page.hues_along(26, [-13.5, 0, 13.5]) == [:pale, :pink, :pale]
  wait(13s)
  page.draw()
  expect page.hue_at(0, 26) != :pink and page.hues_along(14, [-5, 5]) == [:pink, :pink]
  expect page.hue_at(9.5, 46.2) != :dark and page.has_speck(:dark, 10.2, 44.4)

  // A fifth of 3,120 units of air gives way.
  expect page.books()
    == ["Water: 624 poured = 624 here + 0 drained", "Air under lids and in hoses: 3,120"]
}

test "a hose that's being drawn outlasts the touch of a second finger" {
  set_time_limit(5m)
  page = visit(:blank)
  page.tab.click("Hose")
  page.touch(-30, 50)
  page.slide_to(-20, 50)
  page.touch(40, 10, finger: 2)
  page.tab.finger_up(finger: 2)
  page.slide_to(-5, 50)
  page.tab.finger_up()
  expect page.books()[1] == "Air under lids and in hoses: 100"
}

// The books after a drag with this tool. The click with a lid shows any tank that it left there.
fn books_after_drag(tool: Str, has_second_finger: Bool) -> List<Text> {
  page = visit(:blank, browser: if has_second_finger { "two fingers" } else { "one finger" })
  page.drag_with("Tank", [(-40, 20), (-20, 40)])
  page.tab.click(tool)
  page.touch(if tool == "Move" { -25 } else { 0 }, 35)
  page.slide_to(5, 50)
  if has_second_finger {
    page.touch(45, 10, finger: 2)
    page.slide_to(50, 30, finger: 2)
    page.tab.finger_up(finger: 2)
  }

  page.slide_to(30, 60)
  wait(1s)
  page.tab.finger_up()
  wait(2s)
  page.click_with("Lid", 25, 55)
  page.books()
}

test "a second finger makes no difference to any kind of drag" {
  set_time_limit(5m)
  tool = each("Move", "Tank", "Hose", "Pour")
  alone = books_after_drag(tool, false)
  expect alone != ["Water: 0 poured = 0 here + 0 drained", "Air under lids and in hoses: 0"]
  expect books_after_drag(tool, true) == alone
}

test "a dye's button has that dye's color" {
  (label, color) = each(("Blue", "rgb(26, 167, 236)"), ("Violet", "rgb(145, 97, 255)"))
  expect open_tab("/").attribute(label, "style")?.contains(color) == true
}

test "a key picks up a tool, and the page says how to use it" {
  tab = open_tab("/")
  tab.press("n")
  expect tab.attribute("Pinch", "aria-pressed") == "true"
  expect tab.texts(css(".hint")) == ["Click a hose to pin it shut. Click the pin to take it off."]
}

test "U and V pick up the pump and the valve" {
  tab = open_tab("/")
  (key, label) = each(("u", "Pump"), ("v", "Valve"))
  tab.press(key)
  expect tab.attribute(label, "aria-pressed") == "true"
}

test "choosing an example tells its story" {
  set_time_limit(5m)
  page = visit(:greedy_cup)
  expect page.tab.has_text(css(".story"), "it drains itself")
}

test "a browser with no GPU is told so" {
  expect open_tab("/").is_visible("This page needs WebGPU.")
}
