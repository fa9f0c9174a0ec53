// The rigs that are ready to play with. The bench runs from about -75 to 75, and is 90 cells high.
import shading { vec2 }
import ./dye { Dye }
import ./hose { Bore, Hose }
import ./pump { Pump }
import ./rig { Rig }
import ./route
import ./scenery/life { Creature }
import ./shape { Shape }
import ./tank { Tank }
import ./tap { Tap }
import ./units { to_height }
import ./valve { Valve }

pub table Example | title: Str         | half_width: F32 | story: Str {
  fish_tank       | "Fish tank"        | 68              | "The water going down the long leg pulls more up over the rim. Prick the top of the hose, or drag its end higher than the tank."
  greedy_cup      | "Greedy cup"       | 40              | "It holds a modest drink. Fill it past the bend inside, and it drains itself. Turn the taps off, and try it with the jug."
  heron           | "Heron's fountain" | 58              | "Water falling into the low jar squeezes its air, and that air throws the other jar's water higher than it all began, for about a minute."
  flask           | "Flask fountain"   | 58              | "Water leaving the flask stretches the air inside, which sucks up a jet. Prick the flask to let the room in."
  levels          | "One level"        | 72              | "Whatever their shapes, joined tanks settle to one level. Lift one, pour into one, or put a lid on one."
  bottles         | "Leaky bottles"    | 70              | "Deeper holes squirt harder. The sealed bottle has a hole too, but can't leak until you lift its lid or prick it again."
  mill            | "Color mill"       | 80              | "Six greedy cups tip their colors into three greedy bowls, each in its own time."
  garden          | "Water garden"     | 56              | "A pump lifts the pond's water to a greedy cup, which tips it all back. Click the pump to stop it, and the valve holds the water up."
  blank           | "Bare wall"        | 60              | "Draw a tank or two, run a hose between them, pour in some water and prime the hose."
}

pub fn Example.rig(self) -> Rig {
  match self {
    :fish_tank => fish_tank()
    :greedy_cup => greedy_cup()
    :heron => herons_fountain()
    :flask => flask_fountain()
    :levels => one_level()
    :bottles => leaky_bottles()
    :mill => color_mill()
    :garden => water_garden()
    :blank => Rig {}
  }
}

// They live in one of the example's own tanks, unless that has since been erased.
pub fn Example.creatures(self, rig: Rig) -> List<Creature> {
  id = match self {
    :fish_tank | :levels | :garden => 0
    :greedy_cup => 1
    :flask | :bottles => 2
    :heron | :mill | :blank => return []
  }

  home = rig.tank_with(id) else return []
  match self {
    :fish_tank => life.aquarium(home)
    :garden => life.aquarium(home) + [life.duck(home)]
    else => [life.duck(home)]
  }
}

fn fish_tank() -> Rig {
  var rig = Rig { taps: [Tap { at: vec2(-52, 80), dye: :blue, rate: 1.35 }] }
  rig.taps.push(Tap { at: vec2(40, 50), dye: :yellow, rate: 0.3 })
  rig.add_tank(tank(Shape.box(60, 33), -32, 39, depth: 28, dye: :blue))
  rig.add_tank(tank(Shape.turned([(0, 22), (23, 30)]), 30, 15, depth: 9, dye: :yellow))
  rig.add_hose(hose([(-13, 47), (-13, 84), (12, 84), (27, 58), (27, 44)], rounding: 150))
  rig.prime(0, Dye.blue.tint())
  rig.add_hose(hose([(38, 29), (53, 29), (54, 15)]))
  rig
}

fn greedy_cup() -> Rig {
  var rig = Rig { taps: [Tap { at: vec2(-9, 81), dye: :pink, rate: 0.4 }] }
  rig.taps.push(Tap { at: vec2(9, 81), dye: :blue, rate: 0.35 })
  cup = Shape.turned([(0, 12), (3, 19), (9, 25), (22, 27), (28, 30)])
  rig.add_tank(tank(cup, 0, 46, depth: 19, dye: :pink))
  rig.add_tank(tank(Shape.turned([(0, 30), (5, 48), (15, 56)]), 0, 5, depth: 4, dye: :yellow))
  rig.add_hose(hose([(-3, 47.5), (-3, 67), (3, 67), (3, 26)], rounding: 8))
  rig
}

fn herons_fountain() -> Rig {
  var rig = Rig {}
  rig.add_tank(tank(Shape.turned([(0, 30), (4, 48), (10, 54)]), -4, 52, depth: 8, dye: :yellow))
  rig.add_tank(tank(jar(44, 18), 19, 27, depth: 15, dye: :pink))
  rig.add_tank(tank(jar(48, 21), -29, 3, depth: 3, dye: :yellow))
  rig.set_lid(1, true)
  rig.set_lid(2, true)
  rig.add_hose(hose([(-13, 54), (-13, 42), (-38, 38), (-38, 4.5)], rounding: 60))
  rig.prime(0, Dye.yellow.tint())
  rig.add_hose(hose([(-12, 20), (22, 18), (50, 18), (50, 43), (33, 43)], rounding: 60))
  rig.add_hose(hose([(3, 28), (3, 52), (2.4, 63)], bore: :straw))
  rig
}

fn flask_fountain() -> Rig {
  var rig = Rig { taps: [Tap { at: vec2(-43, 66), dye: :violet, rate: 0.6 }] }
  flask = Shape.turned([(0, 14), (4, 15), (10, 30), (19, 37), (27, 32), (33, 15)])
  rig.add_tank(tank(flask, 0, 48, depth: 12, dye: :green))
  rig.add_tank(tank(Shape.box(24, 26), -38, 32, depth: 19, dye: :violet))
  rig.add_tank(tank(Shape.turned([(0, 26), (13, 34)]), 32, 3, depth: 2, dye: :green))
  rig.set_lid(0, true)
  rig.add_hose(hose([(3, 49.5), (3, 30), (30, 30), (30, 18)], rounding: 90))
  rig.prime(0, Dye.green.tint())
  rig.add_hose(
    hose([(-34, 34), (-34, 20), (-2, 20), (-2, 54), (-1.2, 60)], rounding: 60, bore: :straw)
  )
  rig
}

fn one_level() -> Rig {
  var rig = Rig {}
  bulbs = Shape.turned([(0, 8), (8, 16), (16, 5), (25, 16), (34, 5), (43, 16), (52, 6), (56, 9)])
  rig.add_tank(tank(Shape.box(24, 62), -55, 18, depth: 58, dye: :blue))
  rig.add_tank(
    tank(Shape.turned([(0, 22), (4, 24), (36, 6), (54, 6)]), -24, 18, depth: 6, dye: :green)
  )
  rig.add_tank(tank(bulbs, 2, 18, depth: 8, dye: :yellow))
  rig.add_tank(tank(Shape.turned([(0, 8), (16, 8), (50, 26)]), 27, 18, depth: 5, dye: :orange))
  rig.add_tank(
    tank(
      Shape.turned([(0, 10), (10, 22), (22, 20), (36, 9), (60, 12)]),
      56,
      18,
      depth: 52,
      dye: :pink,
    )
  )
  for (left, right) in [(-49, -30), (-18, 0), (4, 25), (29, 54)] {
    (from, to) = (F32(left), F32(right))
    rig.add_hose(hose([(from, 19.5), (from, 7), (to, 7), (to, 19.5)], rounding: 40))
  }

  rig
}

fn leaky_bottles() -> Rig {
  var rig = Rig { taps: [Tap { at: vec2(-50, 82), dye: :blue, rate: 1.25 }] }
  open = tank(Shape.box(18, 54), -50, 22, depth: 46, dye: :blue)
  rig.add_tank(open)
  for y in [28, 42, 56] { rig.add_hose(Hose.pinhole(open, vec2(0, F32(y)))) }
  sealed = tank(
    Shape.turned([(0, 20), (2, 22), (28, 22), (38, 8), (47, 8)]),
    52,
    26,
    depth: 33,
    dye: :orange,
  )
  rig.add_tank(sealed)
  rig.set_lid(1, true)
  rig.add_hose(Hose.pinhole(sealed, vec2(0, 31)))
  rig.add_tank(tank(Shape.turned([(0, 40), (8, 54)]), 3, 3, depth: 2, dye: :yellow))
  rig
}

fn color_mill() -> Rig {
  var rig = Rig {}
  for k, (left, right) in [(Dye.pink, Dye.yellow), (Dye.yellow, Dye.blue), (Dye.blue, Dye.pink)] {
    x = F32(k - 1) * 52
    add_small_cup(edit rig, x - 10, left, depth: 11 - k * 3, rate: 0.3 + F32(k) * 0.03)
    add_small_cup(edit rig, x + 10, right, depth: 4 + k * 3, rate: 0.36 - F32(k) * 0.04)
    bowl = Shape.turned([(0, 12), (6, 20), (14, 24), (22, 35)])
    rig.add_tank(tank(bowl, x, 23, depth: 6 + k * 2, dye: right))
    rig.add_hose(hose([(x - 2.5, 24.5), (x - 2.5, 38), (x + 2.5, 38), (x + 2.5, 7)], rounding: 6))
  }

  rig
}

// The straw fills the cup more slowly than the hose empties it, so the siphon breaks each time.
fn water_garden() -> Rig {
  var rig = Rig {}
  rig.add_tank(tank(Shape.turned([(0, 66), (8, 76), (25, 80)]), 10, 4, depth: 21, dye: :blue))
  cup = Shape.turned([(0, 10), (3, 16), (8, 21), (16, 23), (20, 25)])
  rig.add_tank(tank(cup, 10, 55, depth: 11, dye: :green))
  rig.add_hose(hose([(-20, 8), (-44, 8), (-44, 83), (0, 83), (1, 78)], rounding: 40, bore: :straw))
  rig.add_hose(hose([(10, 56.5), (10, 70), (14, 70), (14, 33)], rounding: 6))
  (rig.hoses[0].pump, rig.hoses[0].valve) =
    (Pump { joint: 160, strength: :high }, Valve { joint: 250 })
  rig
}

// ## Parts

fn add_small_cup(edit rig: Rig, x: F32, dye: Dye, depth: Size = 0, rate: F32 = 0.3) {
  rig.taps.push(Tap { at: vec2(x - 4, 82), dye, rate })
  rig.add_tank(tank(Shape.turned([(0, 10), (4, 13), (18, 15)]), x, 61, depth: depth, dye: dye))
  rig.add_hose(hose([(x - 1.5, 62.5), (x - 1.5, 74), (x + 2.5, 74), (x + 2.5, 49)], rounding: 4))
}

fn jar(width: F32, height: Size) -> Shape {
  Shape.turned([(0, width - 3), (2, width), (height - 4, width), (height, width - 7)])
}

fn tank(shape: Shape, x: F32, floor: F32, depth: Size = 0, dye: Dye = :blue) -> Tank {
  Tank { shape, x, floor: to_height(floor), water: shape.volume_to(depth), tint: dye.tint() }
}

fn hose(points: [(F32, F32)], rounding: Size = 20, bore: Bore = :hose) -> Hose {
  Hose(route.through(points.map(((x, y)) => vec2(x, y)), rounding: rounding), bore: bore)
}
