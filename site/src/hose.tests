import ./testing/fixtures { hose_of, pictured }

test "what's pushed in at one side moves everything along" {
  var hose = hose_of([1, 1, 1, 1, 1], "~~.~")
  expect hose.push(hose.stretches[0], :start, :air).is_water() and hose.parcels == pictured(".~~.")
  expect hose.push(hose.stretches[0], :end, :air).is_air() and hose.parcels == pictured("~~..")
}

test "water squirts outward from each end, and upward from a prick" {
  hose = hose_of([1, 1, 1, 1, 1], "~~~~")
  expect [hose.aim(0), hose.aim(2), hose.aim(4)] == [vec2(-1, 0), vec2(0, 1), vec2(1, 0)]
}

test "bubbles are lifted toward one side, as far along as they're asked" {
  var hose = hose_of([1, 1, 1, 1, 1, 1, 1, 1, 1], "~..~.~..")
  hose.lift_air(hose.stretches[0], :start, 7)
  expect hose.parcels == pictured("..~.~.~.")
  hose.lift_air(hose.stretches[0], :end, 4)
  expect hose.parcels == pictured("..~.~~..")
}
