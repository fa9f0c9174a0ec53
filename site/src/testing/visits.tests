// Helpers for the page's tests, which work it with the pointer and look at its picture.
import shading { direction, vec2 }
import test_tabs { BrowserTab, css, open_blank_tab, wait }
import ../bench { Bench }
import ../examples { Example }
import ../look/paint { View }
import ../rig { Rig }
import ../snapshot { Snapshot }
import ./fixtures { text_of }

// The page in a window that has a GPU, which test_tabs calls a `tab`. Places are given in the
// bench's cells.
pub data Visit { tab: BrowserTab, example: Example }

// Windows of the same browser share the rig that it keeps.
pub fn visit(example: Example, browser: Str = "tab") -> Visit {
  tab = open_page(browser: browser)
  tab.click(example.title)
  Visit { tab, example }
}

pub fn visit_paused_wall() -> Visit {
  page = visit(:blank)
  page.tab.click("Pause")
  page
}

// The bare wall, with this rig on it.
pub fn visit_rig(rig: Rig, browser: Str = "tab") -> Visit {
  (page, bench) = (visit(:blank, browser: browser), Bench(rig))
  page.tab.store(:local, "rig", text_of(bench.rig, bench.poured))
  page.tab.reload()
  page
}

// An empty jar from -12 to 12 and from 10 up to 40, with its lid on.
pub fn visit_jar() -> Visit {
  page = visit(:blank)
  page.drag_with("Tank", [(-12, 10), (12, 40)])
  page.click_with("Lid", 0, 20)
  page
}

pub fn open_page(browser: Str = "tab") -> BrowserTab {
  tab = open_blank_tab(browser: browser)
  tab.add_gpu()
  tab.resize(900, 600)
  tab.set_frame_rate(10)
  tab.set_gpu_drawing(false)
  tab.visit("/")
  tab
}

// Another window of the same browser, with whatever rig that has kept.
pub fn open_window() -> Visit { Visit { tab: open_page(), example: :blank } }

// ## Working it

fn Visit.pixel_of(self, x: F32, y: F32) -> (F64, F64) {
  box = @tab.bounding_box(css("canvas"))
  uv = View(F32(box.width), F32(box.height), @example.half_width).uv_of(vec2(x, y))
  (F64(uv.x) * box.width, F64(uv.y) * box.height)
}

// Drawing in software is slow, so it's only done just before a look at the picture.
pub fn Visit.draw(self) {
  @tab.set_gpu_drawing(true)
  wait(200ms)
  @tab.set_gpu_drawing(false)
}

pub fn Visit.point_at(self, x: F32, y: F32) {
  (left, top) = @pixel_of(x, y)
  @tab.point_at(css("canvas"), left, top)
}

pub fn Visit.click_with(self, tool: Str, x: F32, y: F32) { @drag_with(tool, [(x, y)]) }

pub fn Visit.drag_with(self, tool: Str, points: [(F32, F32)]) {
  @tab.click(tool)
  @point_at(points[0].0, points[0].1)
  @tab.pointer_down()
  for (x, y) in points[1..] { @point_at(x, y) }
  @tab.pointer_up()
}

pub fn Visit.hold_with(self, tool: Str, x: F32, y: F32, time: Duration) {
  @tab.click(tool)
  @point_at(x, y)
  @tab.pointer_down()
  wait(time)
  @tab.pointer_up()
}

pub fn Visit.touch(self, x: F32, y: F32, finger: Int = 1) {
  (left, top) = @pixel_of(x, y)
  @tab.finger_down(css("canvas"), left, top, finger: finger)
}

pub fn Visit.slide_to(self, x: F32, y: F32, finger: Int = 1) {
  (left, top) = @pixel_of(x, y)
  @tab.finger_move(css("canvas"), left, top, finger: finger)
}

// ## Looking at the picture

pub type Hue = pale | dark | blue | green | gold | orange | pink

pub fn Visit.hue_at(self, x: F32, y: F32) -> Hue {
  (left, top) = @pixel_of(x, y)
  @hue_of(left, top)
}

// The same, of a pixel in the canvas.
pub fn Visit.hue_of(self, left: F64, top: F64) -> Hue {
  color = @tab.color_at(css("canvas"), left, top)
  (r, g, b) = (Int(color.r), Int(color.g), Int(color.b))
  (most, least) = (max(r, max(g, b)), min(r, min(g, b)))
  if most < 110 { return :dark }
  if most - least < 60 { return :pale }
  if most == b { return :blue }
  if most == g { return :green }
  if b > g { return :pink }
  if g * 4 > r * 3 { :gold } else { :orange }
}

// A thing that's two pixels thick may fall between them, so this looks at the rows on each side
// too.
pub fn Visit.has_speck(self, hue: Hue, x: F32, y: F32) -> Bool {
  [y, y - 0.2, y + 0.2].any(near => @hue_at(x, near) == hue)
}

// The hues at points along a level line.
pub fn Visit.hues_along(self, y: F32, xs: [F32]) -> List<Hue> { xs.map(x => @hue_at(x, y)) }

// How much redder than blue the picture is.
pub fn Visit.warmth_at(self, x: F32, y: F32) -> Int {
  (left, top) = @pixel_of(x, y)
  color = @tab.color_at(css("canvas"), left, top)
  Int(color.r) - Int(color.b)
}

pub fn Visit.is_white_at(self, x: F32, y: F32) -> Bool {
  (left, top) = @pixel_of(x, y)
  color = @tab.color_at(css("canvas"), left, top)
  min(color.r, min(color.g, color.b)) > 240
}

// The hues of an arrowhead on each side of a pump at x = -8, beside the hose.
pub fn arrowheads(page: Visit) -> List<Hue> { page.hues_along(8.7, [-12.3, -3.8]) }

// Whether the vanes of a pump at x = -8 look any different from one picture to the next.
pub fn is_spinning(page: Visit) -> Bool {
  var looks = List<List<Int>>()
  for _ in 0..2 {
    page.draw()
    looks.push(List.filled_by(5, k => {
      at = vec2(-8, 10) + direction(1.1 + F32(k) * 0.25) * 2.95
      page.warmth_at(at.x, at.y)
    }))
  }

  looks[0] != looks[1]
}

// ## Reading the page

pub fn Visit.chosen(self) -> List<Text> { @tab.texts(css("[role=tab][aria-selected=true]")) }

pub fn Visit.is_paused(self) -> Bool { @tab.attribute("Pause", "aria-pressed") == "true" }

// The text of each toast, without its button.
pub fn Visit.messages(self) -> List<Text> {
  @tab.texts(css(".toasts [data-kind]")).map(text => text.replace(" ×", ""))
}

pub fn Visit.books(self) -> List<Text> { @tab.texts(css(".books span")) }

pub fn Visit.poured(self) -> Int {
  @books()[0].words().list()[1].replace(",", "").to_int() else panic("it isn't a number")
}

pub fn Visit.air(self) -> Int {
  @books()[1].cut(':').1?.trim().replace(",", "").to_int() else panic("it isn't a number")
}

// What the browser has kept. Pausing keeps the rig, to the step.
pub fn kept(page: Visit) -> Snapshot {
  Snapshot.read(page.tab.stored(:local, "rig") else "") else panic("it should read back")
}

// Runs for this long on Fast forward, and gives the twins' depths to the nearest cell.
pub fn depths_after(page: Visit, time: Duration) -> List<Int> {
  page.tab.click("Fast forward")
  wait(time)
  page.tab.click("Pause")
  kept(page).rig.tanks.map(tank => (tank.water + 48) / 96)
}
