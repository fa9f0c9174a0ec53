import ./testing/fixtures { in_air, pictured }

// A hose that climbs from 10 cells up, over a rim at 30, and down to the bench.
const arch: List<Height> = [1000, 2000, 3000, 2000, 1000, 0]

test "a full hose carries water over the rim" {
  expect push_on(pictured("~~~~~"), arch, Mouth { depth: 500 }, in_air) == 1500
  expect push_on(pictured("~~~~~"), arch.reversed(), in_air, Mouth { depth: 500 }) == -1500
}

test "it runs backward when the bucket's surface is the higher" {
  expect push_on(pictured("~~~~~"), arch, Mouth { depth: 500 }, Mouth { depth: 1800 }) == -300
  expect push_on(pictured("~~~~~"), arch, Mouth { depth: 500 }, Mouth { depth: 1500 }) == 0
}

test "a bubble above the surface stops it, on either side of the rim" {
  expect push_on(pictured("~.~~~"), arch, Mouth { depth: 500 }, in_air) == 0
  expect push_on(pictured("~~.~~"), arch, Mouth { depth: 500 }, in_air) == 0
  expect push_on(pictured("~~.~~"), arch.reversed(), in_air, Mouth { depth: 500 }) == 0
}

test "a column that reaches below the surface runs on, and one that falls short slides back" {
  expect push_on(pictured("~~~~."), arch, Mouth { depth: 500 }, in_air) == 500
  expect push_on(pictured("~~~.."), arch, Mouth { depth: 500 }, in_air) == -500
}

test "squeezed air lifts water, and thin air sucks it up" {
  expect push_on(pictured("~...."), arch, Mouth { depth: 500, air_pressure: 900 }, in_air) == 400
  expect push_on(pictured("~...."), arch, Mouth { depth: 500 }, Mouth { air_pressure: -900 }) == 400
}

test "air can't get out under more water than its pressure holds up" {
  squeezed = Mouth { air_pressure: 900 }
  expect push_on(pictured("....."), arch, squeezed, Mouth { depth: 400 }) == 500
  expect push_on(pictured("....."), arch, squeezed, Mouth { depth: 900 }) == 0
}

test "a pump adds its strength to the push, stalls at as much, and is driven back by more" {
  (full, source) = (pictured("~~~~~"), Mouth { depth: 500 })
  drives =
    [1500, 3500, 3600].map(depth => push_on(full, arch, source, Mouth { depth }, boost: 2000))
  expect drives == [2000, 0, -100]
}

test "a pump draws water up to a bubble that's within its strength, and no higher" {
  expect push_on(pictured("~~.~~"), arch, Mouth { depth: 500 }, in_air, boost: 2000) == 500
  expect push_on(pictured("~~.~~"), arch, Mouth { depth: 500 }, in_air, boost: 1500) == 0
}

test "a hose has no favorite direction" (
  joints: List<(Bool, u16)>,
  start: Mouth,
  end: Mouth,
  boost: Ticks,
) {
  parcels = pictured(joints.map(joint => if joint.0 { "~" } else { "." }).join(""))
  var heights: List<Height> = [0]
  for joint in joints { heights.push(joint.1) }
  expect push_on(parcels, heights, start, end)
    == -push_on(parcels.reversed(), heights.reversed(), end, start)
  expect push_on(parcels, heights, start, end, boost: boost)
    == -push_on(parcels.reversed(), heights.reversed(), end, start, boost: -boost)
}
