// Whether anything is seen to go through each valve and pump. Water moves a unit at a time, so
// that's smoothed, as if each had a flap that's slow to fall shut.
import ../flow { drive_in }
import ../rig { Place, Rig }
import ../units { step_seconds }

// `traveled` is its stretch's count when it was last looked at, and `lift` runs from 0 for shut
// to 1.
data Flap { place: Place, traveled: Int, lift: F32 }

// They name their hoses by index, so they have to be made afresh after any change to the rig.
pub type Flaps { valves: List<Flap> = [], pumps: List<Flap> = [] }

// A flap falls shut this many seconds after the last unit has gone through.
const closing_time: F32 = 0.6

pub fn Flaps.new(rig: Rig) -> Flaps {
  var flaps = Flaps {}
  for index, hose in rig.hoses {
    for k, stretch in hose.stretches {
      place = Place { hose: index, stretch: k }
      if hose.valve_in(stretch) is not none { flaps.valves.push(Flap(rig, place)) }
      if hose.boost_in(stretch) != 0 { flaps.pumps.push(Flap(rig, place)) }
    }
  }

  flaps
}

fn Flap.new(rig: Rig, place: Place) -> Flap {
  traveled = rig.hoses[place.hose].stretches[place.stretch].traveled
  Flap { place, traveled, lift: if drive_in(rig, place) == 0 { 0 } else { 1 } }
}

pub fn Flaps.step(edit self, rig: Rig) {
  for edit flap in @valves { flap.step(rig) }
  for edit flap in @pumps { flap.step(rig) }
}

fn Flap.step(edit self, rig: Rig) {
  traveled = rig.hoses[@place.hose].stretches[@place.stretch].traveled
  @lift = if traveled != @traveled { 1 } else { max(@lift - step_seconds / closing_time, 0) }
  @traveled = traveled
}

// That of the valve on this hose.
pub fn Flaps.lift(self, hose: Size) -> F32 {
  @valves.first_where(flap => flap.place.hose == hose)?.lift else 0
}

// Whether this hose has a pump that's running, with something going through it.
pub fn Flaps.is_pumping(self, hose: Size) -> Bool {
  @pumps.any(flap => flap.place.hose == hose and flap.lift > 0)
}
