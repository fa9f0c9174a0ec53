import ./change { Change }
import ./dye { Dye }
import ./locks { through_jars }
import ./physics { run_for }

// The hoses rest, with the open tanks a cell apart, and the pressure in the jar halfway between.
fn balanced() -> Rig {
  var rig = through_jars(1)
  (rig.tanks[0].water, rig.tanks[2].water) = (1240, 1160)
  rig.tanks[0].tint = Dye.pink.tint()
  expect every_drive(rig) == [0, 0]
  rig
}

fn every_drive(rig: Rig) -> List<Int> {
  List.filled_by(rig.hoses.size, hose => drive_in(rig, Place { hose, stretch: 0 }))
}

test "a relay leaves the jar's amounts alone, and takes the dye along the hoses" {
  var rig = balanced()
  run_for(edit rig, 10)
  expect rig.tanks.map(tank => tank.water) == [1203, 2400, 1197] and rig.tanks[1].air == 240
  expect rig.hoses.map(hose => hose.stretches[0].traveled) == [37, 37]
  expect rig.hoses[0].parcels.all(parcel => parcel == :water(Dye.pink.tint()))
  expect rig.tanks[1].tint != Dye.blue.tint()
}

test "a pinch on either side of the jar stops a relay" {
  var rig = balanced()
  Change.pinch(each(0, 1), 18).apply(edit rig)
  run_for(edit rig, 10)
  expect rig.tanks.map(tank => tank.water) == [1240, 2400, 1160]
}
