import shading { vec2 }
import ../testing/fixtures { box, rig_of, stroke_of }

test "a box is drawn from any corner to the opposite one" {
  stroke = each(stroke_of([(10, 20), (0, 0), (30, 50)]), stroke_of([(10, 50), (30, 20)]))
  :add_tank(tank) = design(:tank, stroke) else panic("it isn't a tank")
  expect (tank.x, tank.floor, tank.top(), tank.shape.capacity()) == (20, 2000, 50, 2400)
}

test "a U becomes a tank as high as its shorter arm" {
  tank = blown_along(stroke_of([(0, 60), (5, 20), (15, 20), (30, 50)]))
  expect tank.bottom() == 20.5 and tank.top() == 49.5
  expect tank.contains(vec2(27, 48)) and not tank.contains(vec2(27, 30))
}

test "the straw tool makes a thinner hose" {
  line = stroke_of([(0, 10), (20, 60)])
  expect design(:straw, line) is :add_hose(thin) and thin.bore == :straw
  expect design(:hose, line) is :add_hose(wide) and wide.bore == :hose
}

test "a click or a single line is too small to hold anything" {
  expect design(each(Tool.tank, :flask, :hose), stroke_of([(5, 5)])) fails Refusal.too_small
  expect design(:flask, stroke_of([(0, 10), (20, 60)])) fails Refusal.too_small
}

test "tanks can't overlap, and there's a limit to how many there are" {
  rig = rig_of([box(0, 10)], [])
  expect check_room(:add_tank(box(19, 30)), rig) fails Refusal.overlaps
  check_room(:add_tank(box(23, 30)), rig)
  check_room(:add_tank(box(0, 44)), rig)
  full = rig_of(List.filled_by(15, k => box(F32(k) * 25, 10)), [])
  expect check_room(:add_tank(box(0, 60)), full) fails Refusal.crowded
}
