import shading { vec2 }
import ./flow { pictured }

const in_air = Mouth {}
const under_water = Mouth { depth: 300 }

// A hose with a joint at each of these heights.
fn hose_of(heights: [F32], picture: Str) -> Hose {
  path = List.filled_by(heights.size, k => vec2(F32(k), heights[k]))
  Hose { ..Hose(path), parcels: pictured(picture) }
}

fn slides(hose: Hose, start: Mouth = in_air, end: Mouth = in_air) -> List<Slide> {
  hose.slides(hose.stretches[0], start, end)
}

test "what's pushed in at one side moves everything along" {
  var hose = hose_of([1, 1, 1, 1, 1], "~~.~")
  expect hose.push(hose.stretches[0], :start, :air).is_water() and hose.parcels == pictured(".~~.")
  expect hose.push(hose.stretches[0], :end, :air).is_air() and hose.parcels == pictured("~~..")
}

test "a slug slides downhill, and drips from the end" {
  expect slides(hose_of([9, 8, 7, 6, 5], ".~~.")) == [:along(1, 3)]
  expect slides(hose_of([5, 6, 7, 8, 9], ".~~.")) == [:along(2, 0)]
  expect slides(hose_of([9, 8, 7, 6, 5], "~.~~")) == [:along(0, 1), :out(2, :end)]
  expect slides(hose_of([5, 6, 7, 8, 9], "~~..")) == [:out(1, :start)]
}

test "water that's joined to a tank's doesn't slide" {
  expect slides(hose_of([9, 8, 7, 6, 5], "~.~~"), start: under_water) == [:out(2, :end)]
  expect slides(hose_of([9, 8, 7, 6, 5], "~.~~"), end: under_water) == [:along(0, 1)]
}

test "a U-bend holds a slug, even if one side is higher" {
  expect slides(hose_of([9, 8, 6, 4, 5, 6], ".~~~.")) == []
}
