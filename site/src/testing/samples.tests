// What the random tests draw, and how each is made into a tank, a hose or a deed.
import random
import shading { Vec2, black, vec2 }
import ../arrival { Arrival }
import ../bench { Bench }
import ../change { Change }
import ../drop { Drop }
import ../dye { Dye }
import ../hose { Hose }
import ../rig { Rig }
import ../shape { Shape, Span }
import ../tank { Tank }
import ../tools/hand { Hand }
import ../tools/tool { Aim, Tool }
import ../units
import ./fixtures { box, hose_through, rig_of }

// ## Hoses with any water in them

// From the hose's start, `runs` gives the lengths of air and of water by turns.
pub fn fill_by_turns(edit hose: Hose, runs: [u8]) {
  var slot = 0
  for turn, length in runs {
    next = min(slot + length, hose.parcels.size)
    if turn % 2 == 1 { hose.parcels[slot..next].fill(:water(Dye.pink.tint())) }
    slot = next
  }
}

// A hose goes straight down from each end by one of its `sags`, or up if that's below 0, and
// straight between those two bends. It's filled by turns, as its `runs` say.
pub data Link { sags: [Sag; 2], is_straw: Bool, runs: List<u8> } where runs.size <= 8
pub type Sag = Int where -20 <= it <= 20

pub fn Link.without_high_point(self) -> Link {
  Link { ..self, sags: [@sags[0].abs(), @sags[1].abs()] }
}

fn Link.hose(self, from: (F32, F32), to: (F32, F32)) -> Hose {
  bends = [(from.0, from.1 - F32(@sags[0])), (to.0, to.1 - F32(@sags[1]))]
  var hose = hose_through([from, bends[0], bends[1], to])
  if @is_straw { hose.bore = :straw }
  fill_by_turns(edit hose, @runs)
  hose
}

// ## Boxes in a row

// A tall box with its floor at 20. Its hoses end at 21 + `mouth`.
pub data Vessel { width: Size, mouth: Size, depth: Size }
  where 4 <= width <= 24 and mouth <= 8 and depth <= 24

// Each tank is joined to the next.
pub fn row_of_vessels(vessels: [Vessel], links: [Link]) -> Rig {
  var rig = Rig {}
  ends = List.filled_by(vessels.size, k => (F32(k) * 30, F32(21 + vessels[k].mouth)))
  for k, vessel in vessels {
    shape = Shape.box(F32(vessel.width), 100)
    rig.add_tank(Tank { ..box(ends[k].0, 20), shape, water: shape.volume_to(vessel.depth) })
  }

  for k, link in links { rig.add_hose(link.hose(ends[k], ends[k + 1])) }
  rig
}

// Gives each tank enough more water to cover the highest mouth, and to fill its hoses by itself.
pub fn top_up(edit rig: Rig) {
  for edit tank in rig.tanks { tank.water += tank.shape.volume_to(9) + 600 }
}

// ## Glass that leans

// It has these `widths` at these `heights`, and its rim is `lean` cells to the right of its floor.
fn leaning(heights: [Size], widths: [F32], lean: Int) -> Shape {
  upright = Shape.turned(List.filled_by(heights.size, k => (heights[k], widths[k])))
  Shape(List.filled_by(upright.spans.size, row => {
    (span, shift) = (upright.spans[row], F32(row * lean) / upright.height())
    Span { left: span.left + shift, right: span.right + shift }
  }))
}

// `widths` are at its floor, at its rim and at two heights between, and its rim is `lean` cells to
// the right of its floor. Its hoses end 1 + `mouth` above its floor, and it's filled to `tenths` of
// its height.
pub data Flask {
  widths: [FlaskWidth; 4],
  lean: FlaskLean,
  floor: Size,
  height: Size,
  mouth: Size,
  tenths: Size,
} where 3 <= floor <= 50 and 12 <= height <= 60 and mouth <= 8 and tenths <= 10

pub type FlaskWidth = Int where 4 <= it <= 24
pub type FlaskLean = Int where -18 <= it <= 18

fn Flask.tank(self, x: F32, rows: Size) -> Tank {
  heights: List<Size> = List.filled_by(4, k => rows * k / 3)
  shape = leaning(heights, @widths.map(width => F32(width)), @lean)
  Tank { ..box(x, @floor), shape, water: shape.volume_to(@height * @tenths / 10) }
}

// Each flask is joined to the next. With `is_deep`, they all reach up to 150, and each has enough
// more water to cover the highest mouth, and to fill its hoses by itself.
pub fn shelves_of(flasks: [Flask], links: [Link], is_deep: Bool = false) -> Rig {
  var rig = Rig {}, ends = List<(F32, F32)>()
  for k, flask in flasks {
    var tank = flask.tank(F32(k) * 64, if is_deep { 150 - flask.floor } else { flask.height })
    if is_deep {
      tank.water = tank.shape.volume_to(60 - flask.floor + flask.tenths * 4) + 700
    }

    y = F32(flask.floor + 1 + flask.mouth)
    ends.push((tank.span_at(y).middle(), y))
    rig.add_tank(tank)
  }

  for k, link in links { rig.add_hose(link.hose(ends[k], ends[k + 1])) }
  rig
}

// `widths` are at its floor, a cell above that, a cell below its rim and at its rim, so it may have
// a flat shoulder or lip. Its rim is `lean` cells to the right of its floor.
pub data Bottle {
  widths: [BottleWidth; 4],
  lean: BottleLean,
  height: Size,
  tenths: Size,
  has_lid: Bool,
} where 4 <= height <= 30 and tenths <= 10

pub type BottleWidth = Int where 4 <= it <= 100
pub type BottleLean = Int where -30 <= it <= 30

pub fn Bottle.tank(self) -> Tank {
  shape = leaning([0, 1, @height - 1, @height], @widths.map(width => F32(width)), @lean)
  Tank { ..box(0, 50), shape, water: shape.capacity() * @tenths / 10 }
}

// The second stands as near to the first as it may, in the direction of `turn`.
pub fn neighbors(bottles: [Bottle; 2], turn: u8) -> Rig {
  var tanks = bottles.map(bottle => bottle.tank()), shift = Vec2.zero()
  while tanks[1].touches(tanks[0]) {
    shift += shading.direction(F32(turn) * 0.7) * 0.1
    (tanks[1].x, tanks[1].floor) = (shift.x, units.to_height(50 + shift.y))
  }

  var rig = rig_of(tanks, [])
  for index, bottle in bottles { rig.set_lid(index, bottle.has_lid) }
  rig
}

// A drop that starts near one of a tank's walls, or its floor or rim, at any speed.
pub fn shot_near(tank: Tank, edit dice: random.Rng) -> Drop {
  [up, side, aside, speed, angle] = List.filled_by(5, _ => F32(dice.float())) else panic("five")
  y = tank.bottom() - 3 + up * (tank.shape.height() + 6)
  span = tank.span_at(y)
  x = shading.mix(span.left, span.right, shading.saturate(side * 3 - 1)) + aside * 6 - 3
  Drop { at: vec2(x, y), velocity: shading.direction(angle * 6.3) * speed * 250, tint: black }
}

// ## Strokes of any tool

// A press, two drags and a release, and then a short wait.
pub data Stroke { tool: Tool, points: [(i8, u8); 3], steps: u8 }

fn aim_at(point: (i8, u8)) -> Aim {
  Aim { at: vec2(F32(point.0) * 0.6, F32(point.1) * 0.4 - 5), reach: 6 }
}

fn make(edit bench: Bench, changes: [Change]) {
  for change in changes { bench.apply(change) }
}

pub fn tinker(edit bench: Bench, stroke: Stroke) {
  var hand = Hand(), arrivals = List<Arrival>()
  hand.pick_up(stroke.tool)
  make(edit bench, hand.press(bench.rig, aim_at(stroke.points[0])))
  for point in stroke.points[1..] {
    make(edit bench, hand.move(bench.rig, aim_at(point)))
    if hand.stream() is some(drop) { bench.pour(drop, 40, edit arrivals) }
    bench.step(edit arrivals)
  }

  changes = hand.release(bench.rig) catch _ { [] }
  make(edit bench, changes)
  for _ in 0..stroke.steps / 8 { bench.step(edit arrivals) }
}
