// The tanks, hoses and rigs that tests start from.
import shading { Vec2, vec2 }
import ../bench { Bench }
import ../change { Change }
import ../dye { Dye }
import ../flow { Mouth, Parcel }
import ../hose { Hose }
import ../pump { Pump }
import ../rig { Rig }
import ../route
import ../shape { Shape }
import ../snapshot { Snapshot }
import ../tank { Tank }
import ../tap { Tap }
import ../tools/carry { Carry }
import ../tools/sketch
import ../tools/tool { Aim, Tool }
import ../valve { Valve }
import ../world { World }

// ## Tanks

// A box that's 20 cells wide and 30 high, so it holds 80 units in each row.
pub fn box(x: F32, floor: Int, depth: Size = 0) -> Tank {
  Tank { shape: Shape.box(20, 30), x, floor: floor * 100, water: depth * 80, tint: Dye.blue.tint() }
}

// An open box that's 24 cells wide and 60 high, with its floor at 20.
pub fn twin(x: F32, depth: Size) -> Tank {
  Tank { ..box(x, 20), shape: Shape.box(24, 60), water: depth * 96 }
}

// An open box that's 24 cells wide and 30 high, so it holds 96 units in each row.
pub fn jar(x: F32, floor: Int = 20, water: Size = 0) -> Tank {
  Tank { ..box(x, floor), shape: Shape.box(24, 30), water }
}

// Its air is at the room's pressure.
pub fn lidded_jar(x: F32) -> Tank { Tank { ..jar(x, water: 500), air: 2620 } }

// ## Hoses

pub fn stroke_of(points: [(F32, F32)]) -> List<Vec2> { points.map(((x, y)) => vec2(x, y)) }

pub fn hose_through(points: [(F32, F32)]) -> Hose { Hose(route.through(stroke_of(points))) }

// In a picture of a hose, `~` is water and `.` is air.
pub fn pictured(picture: Str) -> List<Parcel> {
  picture.bytes.map(mark => if mark == '~' { Parcel.water(Dye.blue.tint()) } else { Parcel.air })
}

// A hose with a joint at each of these heights.
pub fn hose_of(heights: [F32], picture: Str) -> Hose {
  path = List.filled_by(heights.size, k => vec2(F32(k), heights[k]))
  Hose { ..Hose(path), parcels: pictured(picture) }
}

pub const in_air = Mouth {}
pub const under_water = Mouth { depth: 300 }

// ## Building

pub fn rig_of(tanks: [Tank], hoses: [Hose]) -> Rig {
  var rig = Rig {}
  for tank in tanks { rig.add_tank(tank) }
  for hose in hoses { rig.add_hose(hose) }
  rig
}

// The bare wall, with this tank on it.
pub fn world_with(tank: Tank) -> World {
  var world = World(:blank)
  world.apply([:add_tank(tank)])
  world
}

// Adds what a stroke through these points makes with this tool.
pub fn draw(edit rig: Rig, tool: Tool, points: [(F32, F32)]) {
  change = sketch.design(tool, stroke_of(points)) catch _ { panic("the stroke was refused") }
  change.apply(edit rig)
}

// Clicks in the rig, and says whether the tool had anything to offer there.
pub fn click(edit rig: Rig, tool: Tool, x: F32, y: F32, dye: Dye = :pink) -> ignorable Bool {
  offer = tool.offer(rig, Aim { at: vec2(x, y) }, dye) else return false
  offer.change.apply(edit rig)
  true
}

// Picks up what's at one place with Move, and puts it down at another.
pub fn carry_to(edit rig: Rig, from: Vec2, to: Vec2) {
  var carry = Carry.pick_up(rig, Aim { at: from }) else panic("there's nothing there")
  for change in carry.move_to(to, rig) { change.apply(edit rig) }
  for change in carry.put_down(rig) { change.apply(edit rig) }
}

// Adds a primed hose that hangs between two places, each one cell above a floor at 20.
pub fn join(edit rig: Rig, from: F32, to: F32) {
  rig.add_hose(hose_through([(from, 21), (from, 10), (to, 10), (to, 21)]))
  rig.prime(rig.hoses.size - 1, Dye.blue.tint())
}

pub fn set_pump(edit rig: Rig, pump: Pump?, hose: Size = 0) {
  Change.set_pump(hose, pump).apply(edit rig)
}

pub fn set_valve(edit rig: Rig, valve: Valve?, hose: Size = 0) {
  Change.set_valve(hose, valve).apply(edit rig)
}

// These suit the hoses of `twins` and `air_line`.
pub const running_pump = Pump { joint: 80 }
pub const stopped_pump = Pump { joint: 80, is_on: false }

// ## Rigs

// An open jar from -12 to 12, and from 20 up to 50.
pub fn lone_jar(water: Size = 0) -> Rig { rig_of([jar(0, water: water)], []) }

// A full hose from 2 cells above the floor of a tank at 40, over its rim, and into a bucket.
pub fn siphon(bucket_floor: Int = 0) -> Rig {
  hose = hose_through([(0, 42), (0, 76), (40, 76), (40, F32(bucket_floor + 2))])
  var rig = rig_of([box(0, 40, depth: 20), box(40, bucket_floor)], [hose])
  rig.prime(0, Dye.blue.tint())
  rig
}

// Two twins that are 30 deep. Their hose runs along y = 10, from x = -20 to 20.
pub fn twins() -> Rig {
  var rig = rig_of([twin(-20, 30), twin(20, 30)], [])
  join(edit rig, -20, 20)
  rig
}

// Twins that are 40 and 20 deep, joined through a small, full box with a lid.
pub fn twins_through_box() -> Rig {
  small = Tank { ..box(0, 20), shape: Shape.box(10, 10), water: 400, air: 240 }
  var rig = rig_of([twin(-30, 40), twin(30, 20), small], [])
  join(edit rig, -30, -2)
  join(edit rig, 2, 30)
  rig
}

// A dry hose from the room to the air under a jar's lid.
pub fn air_line() -> Rig {
  rig_of([lidded_jar(0)], [hose_through([(-50, 45), (0, 45)])])
}

// A row of tanks, with nothing wrong but perhaps their number.
pub fn row_of_boxes(count: Size) -> Rig {
  var rig = Rig {}
  for k in 0..count { rig.add_tank(box(F32(k) * 25, 10)) }
  rig
}

// As many tanks, hoses and taps as the wall takes. Each is as large as it can be, and is full,
// and each hose has a pump and a valve.
pub fn largest() -> Bench {
  var bench = Bench(Rig {})
  for k in 0..15 {
    shape = Shape.box(200, 160)
    bench.apply(:add_tank(Tank { ..box(F32(k - 7) * 205, 10), shape, water: shape.capacity() }))
  }

  for k in 0..40 {
    x = F32(k) * 60 - 1400
    bench.apply(:add_hose(Hose(route.through([vec2(x, 20), vec2(x + 500, 20)]))))
    bench.apply(:prime(k, :pink))
    bench.apply(:set_pump(k, Pump { joint: 500, strength: :high }))
    bench.apply(:set_valve(k, Valve { joint: 1500 }))
  }

  for k in 0..12 {
    bench.apply(:add_tap(Tap { at: vec2(F32(k) * 20, 180), dye: :blue }))
  }

  bench
}

// What the browser would keep of this rig, on the bare wall.
pub fn text_of(rig: Rig, poured: Int) -> Text {
  Snapshot { example: :blank, pace: :steady, rig, poured }.text()
}
