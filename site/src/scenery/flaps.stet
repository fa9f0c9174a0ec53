// How far each valve is seen to stand open. Water moves a unit at a time, so that's smoothed.
import ../current { Place, drive_in }
import ../rig { Rig }
import ../units { step_seconds }

// `traveled` is its stretch's count when it was last looked at, and `lift` runs from 0 for shut
// to 1.
data Flap { place: Place, traveled: Int, lift: F32 }

// They name their hoses by index, so they have to be made afresh after any change to the rig.
pub type Flaps { all: List<Flap> = [] }

// A flap falls shut this many seconds after the last unit has gone through.
const closing_time: F32 = 0.6

pub fn Flaps.new(rig: Rig) -> Flaps {
  var all = List<Flap>()
  for index, hose in rig.hoses {
    for k, stretch in hose.stretches {
      if hose.valve_in(stretch) is none { continue }
      place = Place { hose: index, stretch: k }
      all.push(Flap {
        place,
        traveled: stretch.traveled,
        lift: if drive_in(rig, place) == 0 { 0 } else { 1 },
      })
    }
  }

  Flaps { all }
}

pub fn Flaps.step(edit self, rig: Rig) {
  for edit flap in @all {
    traveled = rig.hoses[flap.place.hose].stretches[flap.place.stretch].traveled
    flap.lift = if traveled != flap.traveled {
      1
    } else {
      max(flap.lift - step_seconds / closing_time, 0)
    }

    flap.traveled = traveled
  }
}

// That of the valve on this hose.
pub fn Flaps.lift(self, hose: Size) -> F32 {
  @all.first_where(flap => flap.place.hose == hose)?.lift else 0
}
