// The rigs that are ready to play with. The bench runs from about -75 to 75, and is 90 cells high.
import shading { vec2 }
import ./dye { Dye }
import ./hose { Bore, Hose }
import ./rig { Rig }
import ./route
import ./shape { Shape }
import ./tank { Tank }
import ./tap { Tap }
import ./units { to_height }

pub table Example | title: Str   | half_width: F32 | story: Str {
  fish_tank       | "Fish tank"  | 68              | "The water going down the long leg pulls more up over the rim. Prick the top of the hose, or lift the bucket above the tank."
  greedy_cup      | "Greedy cup" | 40              | "It holds a modest drink. Fill it past the bend inside, and it drains to the last drop."
}

pub fn Example.rig(self) -> Rig {
  match self {
    :fish_tank => fish_tank()
    :greedy_cup => greedy_cup()
  }
}

fn fish_tank() -> Rig {
  var rig = Rig { taps: [Tap { at: vec2(-52, 80), dye: :blue, rate: 1.5 }] }
  rig.add_tank(tank(Shape.box(60, 33), -32, 39, depth: 28, dye: :blue))
  rig.add_tank(tank(Shape.turned([(0, 22), (23, 30)]), 30, 17, depth: 7, dye: :yellow))
  rig.add_hose(hose([(-13, 47), (-13, 84), (12, 84), (27, 52), (27, 22)], rounding: 150))
  rig.prime(0, Dye.blue.tint())
  rig.add_hose(hose([(39, 31), (53, 31), (54, 22)]))
  rig
}

fn greedy_cup() -> Rig {
  var rig = Rig { taps: [Tap { at: vec2(-9, 81), dye: :pink, rate: 0.75 }] }
  cup = Shape.turned([(0, 12), (3, 19), (9, 25), (22, 27), (28, 30)])
  rig.add_tank(tank(cup, 0, 46, depth: 19, dye: :pink))
  rig.add_tank(tank(Shape.turned([(0, 30), (5, 48), (15, 56)]), 0, 5, depth: 4, dye: :yellow))
  rig.add_hose(hose([(-3, 47.5), (-3, 67), (3, 67), (3, 26)], rounding: 8))
  rig
}

// ## Parts

fn tank(shape: Shape, x: F32, floor: F32, depth: Size = 0, dye: Dye = :blue) -> Tank {
  Tank { shape, x, floor: to_height(floor), water: shape.volume_to(depth), tint: dye.tint() }
}

fn hose(points: [(F32, F32)], rounding: Size = 20, bore: Bore = :hose) -> Hose {
  Hose(route.through(points.map(((x, y)) => vec2(x, y)), rounding: rounding), bore: bore)
}
