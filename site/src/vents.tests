import ./testing/fixtures { in_air, pictured, under_water }

fn submerged(heights: [Height]) -> (Size, Size) {
  vents = vents_of(pictured(".".repeat(heights.size - 1)), heights, under_water, under_water)
  (vents.start, vents.end)
}

test "air leaves by the end that it can rise to, or by the nearer if it's level" {
  expect submerged([9, 8, 7, 6, 5]) == (4, 0) and submerged([5, 6, 7, 8, 9]) == (0, 4)
  expect submerged([9, 5, 6, 7, 8]) == (1, 3) and submerged([5, 5, 5, 5, 5]) == (2, 2)
  expect submerged([5, 5, 6, 7, 8]) == (1, 3)
}

test "air on the way up to a high point stays, however low that is" {
  expect submerged([5, 9, 9, 9, 5]) == (0, 0) and submerged([9, 5, 6, 5, 5, 9]) == (1, 2)
}

test "with one end in the air, only what has water behind it leaves by the other" {
  level: List<Height> = [5, 5, 5, 5, 5, 5]
  expect vents_of(pictured("~..~."), level, under_water, in_air) == Vents { start: 3, end: 0 }
  expect vents_of(pictured(".~..~"), level, in_air, under_water) == Vents { start: 0, end: 3 }
  expect vents_of(pictured("~...."), level, under_water, in_air) == Vents { start: 0, end: 0 }
  expect vents_of(pictured("~..~."), level, in_air, in_air) == Vents { start: 0, end: 0 }
}

test "air goes only to the end that's on its own side of a valve" {
  (dry, level, slope) = (pictured("...."), List.filled(5, Height(5)), [Height(9), 8, 7, 6, 5])
  expect vents_of(dry, level, under_water, under_water, valve: 1) == Vents { start: 1, end: 3 }
  expect vents_of(dry, slope, under_water, under_water, valve: 1) == Vents { start: 1, end: 0 }
}
