import shading { vec2 }
import test_tabs { BrowserTab, css, open_blank_tab, open_tab, wait }
import ./look/paint { View }

with test_tabs

// The page in a tab that has a GPU. Places are given in the bench's cells.
type Visit { tab: BrowserTab, example: Example }

fn visit(example: Example) -> Visit {
  tab = open_blank_tab()
  tab.add_gpu()
  tab.resize(900, 600)
  tab.set_frame_rate(10)
  tab.set_gpu_drawing(false)
  tab.visit("/")
  tab.click(example.title)
  Visit { tab, example }
}

fn Visit.pixel_of(self, x: F32, y: F32) -> (F64, F64) {
  box = @tab.bounding_box(css("canvas"))
  uv = View(F32(box.width), F32(box.height), @example.half_width).uv_of(vec2(x, y))
  (F64(uv.x) * box.width, F64(uv.y) * box.height)
}

// Drawing in software is slow, so it's only done just before a look at the picture.
fn Visit.draw(self) {
  @tab.set_gpu_drawing(true)
  wait(200ms)
  @tab.set_gpu_drawing(false)
}

fn Visit.point_at(self, x: F32, y: F32) {
  (left, top) = @pixel_of(x, y)
  @tab.point_at(css("canvas"), left, top)
}

fn Visit.click_with(self, tool: Str, x: F32, y: F32) { @drag_with(tool, [(x, y)]) }

fn Visit.drag_with(self, tool: Str, points: [(F32, F32)]) {
  @tab.click(tool)
  @point_at(points[0].0, points[0].1)
  @tab.pointer_down()
  for (x, y) in points[1..] { @point_at(x, y) }
  @tab.pointer_up()
}

type Hue = pale | dark | blue | green | gold | orange | pink

fn Visit.hue_at(self, x: F32, y: F32) -> Hue {
  (left, top) = @pixel_of(x, y)
  color = @tab.color_at(css("canvas"), left, top)
  (r, g, b) = (Int(color.r), Int(color.g), Int(color.b))
  (most, least) = (max(r, max(g, b)), min(r, min(g, b)))
  if most < 110 { return :dark }
  if most - least < 60 { return :pale }
  if most == b { return :blue }
  if most == g { return :green }
  if b > g { return :pink }
  if g * 4 > r * 3 { :gold } else { :orange }
}

// A thing that's two pixels thick may fall between them, so this looks at the rows on each side
// too.
fn Visit.has_speck(self, hue: Hue, x: F32, y: F32) -> Bool {
  [y, y - 0.2, y + 0.2].any(near => @hue_at(x, near) == hue)
}

// How much redder than blue the picture is.
fn Visit.warmth_at(self, x: F32, y: F32) -> Int {
  (left, top) = @pixel_of(x, y)
  color = @tab.color_at(css("canvas"), left, top)
  Int(color.r) - Int(color.b)
}

test "tanks are drawn with their water up to its level, in its color" {
  set_time_limit(120s)
  page = visit(:fish_tank)
  page.draw()
  expect [page.hue_at(-25, 65), page.hue_at(-25, 69), page.hue_at(-65, 60)] == [:blue, :pale, :pale]
  expect [page.hue_at(36, 21), page.hue_at(36, 26)] == [:gold, :pale]
}

test "a hose shows water where it has some, and a tap's stream falls below it" {
  set_time_limit(120s)
  page = visit(:greedy_cup)
  wait(1s)
  page.draw()
  expect [page.hue_at(3, 35), page.hue_at(-9, 72), page.hue_at(-12, 72)] == [:pale, :pink, :pale]
  wait(14s)
  page.draw()
  expect [page.hue_at(3, 35), page.hue_at(3, 22), page.hue_at(6, 35)] == [:pink, :pink, :pale]
}

test "taps, shelves and seals are drawn where they belong" {
  set_time_limit(120s)
  page = visit(:greedy_cup)
  page.draw()
  expect [page.hue_at(-11, 84.4), page.hue_at(-13.5, 87.5), page.hue_at(-5, 85)]
    == [:gold, :pink, :pale]
  expect [page.hue_at(-4, 44.5), page.hue_at(3, 45.6)] == [:orange, :orange]
}

test "Heron's fountain shows its jet, its lids and gauges, and its squeezed air" {
  set_time_limit(120s)
  page = visit(:heron)
  page.draw()
  (calm, needle_at_rest) = (page.warmth_at(-25, 20), page.hue_at(-10.85, 30.2))
  wait(12s)
  page.draw()
  expect [page.hue_at(2.3, 65), page.hue_at(25, 45.2)] == [:pink, :gold]
  expect page.warmth_at(-25, 20) > calm + 12
  expect needle_at_rest == :dark
  expect page.hue_at(-10.85, 30.2) == :pale and page.has_speck(:dark, -10, 28.9)
}

test "a pricked siphon shows its hole and runs dry, and a pinched one shows its pin" {
  set_time_limit(120s)
  page = visit(:fish_tank)
  page.click_with("Pinch", 27, 50)
  page.draw()
  expect [page.hue_at(-13, 74), page.hue_at(27, 41)] == [:blue, :pale]
  expect page.has_speck(:orange, 30.5, 51.2) and not page.has_speck(:dark, 0, 83.7)
  page.click_with("Prick", 0, 84)
  wait(3s)
  page.draw()
  expect [page.hue_at(-13, 74), page.hue_at(-13, 60)] == [:pale, :blue]
  expect page.has_speck(:dark, 0, 83.7)
}

test "the jug pours the chosen color, which clouds the water" {
  set_time_limit(120s)
  page = visit(:greedy_cup)
  page.tab.click("Pour")
  page.tab.click("Green")
  page.point_at(-18, 36)
  page.tab.pointer_down()
  wait(2s)
  page.draw()
  expect [page.hue_at(-18.5, 28), page.hue_at(-12, 37), page.hue_at(-17, 8)]
    == [:green, :green, :green]
}

test "a siphon can be built from nothing" {
  set_time_limit(120s)
  page = visit(:blank)
  page.drag_with("Tank", [(-30, 70), (-10, 50)])
  page.drag_with("Flask", [(5, 40), (8, 10), (22, 10), (25, 40)])
  page.drag_with("Hose", [(-15, 52), (-15, 78), (15, 78), (15, 13)])
  page.click_with("Tap", -25, 76)
  wait(6s)
  page.draw()
  expect [page.hue_at(-20, 51.5), page.hue_at(0, 77.8), page.hue_at(12, 12)]
    == [:pink, :pale, :pale]
  page.click_with("Prime", 0, 78)
  wait(2s)
  page.draw()
  expect [page.hue_at(0, 77.8), page.hue_at(12, 12)] == [:pink, :pink]
}

test "fish, weeds, pebbles and the duck are drawn where the scenery has them" {
  set_time_limit(120s)
  page = visit(:fish_tank)
  page.tab.click("Pause")
  page.tab.click("Start again")
  page.draw()
  rig = Example.fish_tank.rig()
  creatures = Example.fish_tank.creatures(rig)
  for creature in creatures.filter(it => it.kind == :fish) {
    at = rig.tanks[0].origin() + creature.at
    expect page.hue_at(at.x, at.y) is :orange | :gold
  }

  pebble = rig.tanks[0].origin() + creatures.filter(it => it.kind == :pebble)[45].at
  expect [page.hue_at(-39, 43), page.hue_at(pebble.x, pebble.y), page.hue_at(-30, 43)]
    == [:green, :pale, :blue]
  page.tab.click("One level")
  page.draw()
  expect [page.hue_at(-61, 76.8), page.hue_at(-52, 76.8)] == [:gold, :pale]
}

test "a tank that's dragged takes its water and its hose along" {
  set_time_limit(120s)
  page = visit(:greedy_cup)
  page.drag_with("Move", [(9, 58), (30, 58), (39, 58)])
  page.draw()
  expect [page.hue_at(9, 58), page.hue_at(38, 58)] == [:pale, :pink]
  expect page.has_speck(:gold, 33.5, 26) and not page.has_speck(:gold, 3.5, 26)
}

test "a tank that's drawn over another is refused, with a reason" {
  page = visit(:fish_tank)
  page.drag_with("Tank", [(-30, 80), (-10, 50)])
  expect page.tab.is_visible("Glass can't go through glass. Leave a gap between tanks.")
}

fn Visit.books(self) -> List<Text> { @tab.texts(css(".books span")) }

test "the books count what's poured, trapped and drained" {
  page = visit(:blank)
  page.tab.click("Pause")
  page.drag_with("Tank", [(0, 20), (10, 40)])
  page.click_with("Lid", 5, 30)
  page.drag_with("Hose", [(-30, 50), (-20, 50), (-5, 50)])
  expect page.books()[1] == "Air under lids and in hoses: 1,140"
  page.click_with("Prime", -20, 50)
  expect page.books()
    == ["Water: 100 poured = 100 here + 0 drained", "Air under lids and in hoses: 1,040"]
  page.click_with("Erase", -20, 50)
  page.tab.click("Pause")
  wait(2s)
  expect page.books()[0] == "Water: 100 poured = 0 here + 100 drained"
}

test "the clock can be stopped and hurried" {
  page = visit(:blank)
  page.click_with("Tap", 0, 50)
  for (button, per_second) in [("Pause", 0), ("Pause", 42), ("Fast forward", 168)] {
    page.tab.click(button)
    wait(200ms)
    before = page.poured()
    wait(1s)
    expect (page.poured() - before - per_second).abs() <= 1
  }
}

fn Visit.poured(self) -> Int {
  @books()[0].words().list()[1].to_int() else panic("it isn't a number")
}

test "Undo takes back a change or a new example, and Redo and Start again work too" {
  page = visit(:blank)
  page.tab.click("Pause")
  page.drag_with("Hose", [(-30, 50), (-5, 50)])
  page.click_with("Prime", -20, 50)
  page.tab.click("Undo")
  expect page.books()
    == ["Water: 0 poured = 0 here + 0 drained", "Air under lids and in hoses: 100"]
  page.tab.click("Redo")
  expect page.poured() == 100
  page.tab.click("Start again")
  expect page.poured() == 0
  page.tab.press("ctrl+z")
  expect page.poured() == 100
}

test "a key picks up a tool, and the page says how to use it" {
  tab = open_tab("/")
  tab.press("n")
  expect tab.attribute("Pinch", "aria-pressed") == "true"
  expect tab.texts(css(".hint")) == ["Click a hose to pin it shut. Click the pin to take it off."]
}

test "the page fits a phone" {
  page = visit(:heron)
  page.tab.resize(390, 800)
  canvas = page.tab.bounding_box(css("canvas"))
  expect canvas.width == 390 and canvas.height > 400
  expect not page.tab.overflows_horizontally(css(".workshop"))
}

test "choosing an example tells its story" {
  page = visit(:greedy_cup)
  expect page.tab.has_text(css(".story"), "it drains itself")
}

test "a browser with no GPU is told so" {
  expect open_tab("/").is_visible("This page needs WebGPU.")
}
