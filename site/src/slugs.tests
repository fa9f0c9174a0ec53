import ./testing/fixtures { hose_of, in_air, under_water }
import ./valve { Valve }

fn slides(hose: Hose, start: Mouth = in_air, end: Mouth = in_air) -> List<Slide> {
  slides_in(hose, hose.stretches[0], start, end, true)
}

test "a slug slides downhill, and drips from the end" {
  expect slides(hose_of([9, 8, 7, 6, 5], ".~~.")) == [:along(1, 3)]
  expect slides(hose_of([5, 6, 7, 8, 9], ".~~.")) == [:along(2, 0)]
  expect slides(hose_of([9, 8, 7, 6, 5], "~.~~")) == [:along(0, 1), :out(2, :end)]
  expect slides(hose_of([5, 6, 7, 8, 9], "~~..")) == [:out(1, :start)]
}

test "water that's joined to a tank's doesn't slide" {
  expect slides(hose_of([9, 8, 7, 6, 5], "~~.."), start: under_water) == []
  expect slides(hose_of([9, 8, 7, 6, 5], "~.~~"), end: under_water) == [:along(0, 1)]
}

test "a U-bend holds a slug, even if one side is higher" {
  expect slides(hose_of([9, 8, 6, 4, 5, 6], ".~~~.")) == []
}

test "a bubble rises through water that's joined to a tank's" {
  expect slides(hose_of([9, 8, 7, 6, 5], "~..~"), start: under_water, end: under_water)
    == [:along(0, 2)]
  expect slides(hose_of([5, 6, 7, 8, 9], "~..~"), start: under_water, end: under_water)
    == [:along(3, 1)]
}

test "water that falls through a bubble gets no farther than the first dip" {
  dipping: List<F32> = [9, 8, 7, 6, 7, 5, 4]
  expect slides(hose_of(dipping, "~....~"), start: under_water, end: under_water) == [:along(0, 2)]
  expect slides(hose_of(dipping.reversed(), "~....~"), start: under_water, end: under_water)
    == [:along(5, 3)]
  expect slides(hose_of([8, 8, 8, 9, 5, 4], "~...~"), start: under_water, end: under_water) == []
}

test "water and air don't swap places across a valve, whichever way it points" {
  var hose = hose_of([9, 8, 7, 6, 5], "~.~~")
  toward = each(Side.start, :end)
  hose.valve = Valve { joint: 1, toward }
  expect slides(hose) == [:out(2, :end)]
  hose.valve = Valve { joint: 3, toward }
  expect slides(hose) == [:along(0, 1)]
}
