import ./dye { Dye }
import ./testing/samples { Bottle, neighbors }

// It holds 40 units in each row, and 800 in all.
fn beaker(water: Size) -> Tank { Tank { shape: Shape.box(10, 20), x: 50, floor: 1000, water } }

test "the surface rises with the water, and stops at the rim" {
  expect [0, 1, 40, 420, 800, 900].map(water => beaker(water).surface())
    == [1000, 1003, 1100, 2050, 3000, 3000]
}

test "the same water stands higher in a funnel than in a flask" {
  (funnel, flask) = (Shape.turned([(0, 4), (20, 24)]), Shape.turned([(0, 24), (20, 4)]))
  expect funnel.capacity() == 1120 and flask.capacity() == 1120
  expect (funnel.depth_of(360), flask.depth_of(352)) == (1000, 400)
}

test "a tank contains what's between its walls" {
  expect beaker(0).contains(vec2(45.5, 10.5)) and beaker(0).contains(vec2(54.5, 29.5))
  for outside in [vec2(44.5, 20), vec2(55.5, 20), vec2(50, 9.5), vec2(50, 30.5)] {
    expect not beaker(0).contains(outside) and beaker(0).contains(outside, margin: 1)
  }
}

test "a flask's bulge can't stand against another's lip" {
  lipped = Bottle { widths: [4, 4, 25, 71], lean: 29, height: 17, tenths: 0, has_lid: false }
  bulging = Bottle { widths: [4, 6, 79, 15], lean: 5, height: 10, tenths: 0, has_lid: false }
  tanks = neighbors([lipped, bulging], 54).tanks
  expect tanks[1].span_at(67).left - tanks[0].span_at(67).right >= 2
}

test "tanks of any shape stand two cells apart at every height" (bottles: [Bottle; 2], seed: u8) {
  for turn in 0..16 {
    [one, other] = neighbors(bottles, seed +% u8(turn)).tanks else panic("there are two")
    for ticks in max(one.floor, other.floor)..=units.to_height(min(one.top(), other.top())) by 5 {
      (mine, theirs) = (one.span_at(to_cells(ticks)), other.span_at(to_cells(ticks)))
      expect max(theirs.left - mine.right, mine.left - theirs.right) > 1.999
    }
  }
}

test "air in half the room presses twice as hard" {
  jar = Tank { ..beaker(0), air: 1040 }
  expect jar.air_pressure() == 0
  expect Tank { ..jar, water: 520 }.air_pressure() == atmosphere
  expect Tank { ..jar, air: 520 }.air_pressure() == -atmosphere / 2
}

test "air that has almost no room left presses as hard as air can, and no air pulls hardest" {
  expect Tank { ..beaker(each(1039, 1040, 5000)), air: 1040 }.air_pressure() == most_pressure
  expect Tank { ..beaker(each(0, 1040)), air: 0 }.air_pressure() == -atmosphere
}

test "a mouth feels the water over it" {
  expect beaker(400).mouth_at(1200) == Mouth { depth: 800 }
  expect beaker(400).mouth_at(2500) == Mouth {}
}

test "a tank's color is the average of all that went in" {
  var tank = beaker(0)
  for dye in [Dye.blue, Dye.blue, Dye.blue, Dye.pink] { tank.add_water(dye.tint()) }
  expect (tank.tint.g - (Dye.blue.tint().g * 0.75 + Dye.pink.tint().g * 0.25)).abs() < 0.001
}
