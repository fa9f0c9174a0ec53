// Whether anything is seen to go through each valve and pump. Water moves a unit at a time, so
// that's smoothed, or they would flicker.
import ../flow { drive_in }
import ../rig { Place, Rig }
import ../units { step_seconds }

// It watches one stretch. `traveled` is that stretch's count when it was last looked at, and
// `activity` fades from 1, when a unit has just gone through, to 0.
data Meter { place: Place, traveled: Int, activity: F32 }

// Its meters name their hoses by index, so it has to be made afresh after any change to the rig.
pub type Traffic { valves: List<Meter> = [], pumps: List<Meter> = [] }

// A meter comes to 0 this many seconds after the last unit has gone through.
const fading_time: F32 = 0.6

pub fn Traffic.new(rig: Rig) -> Traffic {
  var traffic = Traffic {}
  for index, hose in rig.hoses {
    for k, stretch in hose.stretches {
      place = Place { hose: index, stretch: k }
      if hose.valve_in(stretch) is not none { traffic.valves.push(Meter(rig, place)) }
      if hose.boost_in(stretch) != 0 { traffic.pumps.push(Meter(rig, place)) }
    }
  }

  traffic
}

fn Meter.new(rig: Rig, place: Place) -> Meter {
  traveled = rig.hoses[place.hose].stretches[place.stretch].traveled
  Meter { place, traveled, activity: if drive_in(rig, place) == 0 { 0 } else { 1 } }
}

pub fn Traffic.step(edit self, rig: Rig) {
  for edit meter in @valves { meter.step(rig) }
  for edit meter in @pumps { meter.step(rig) }
}

fn Meter.step(edit self, rig: Rig) {
  traveled = rig.hoses[@place.hose].stretches[@place.stretch].traveled
  @activity = if traveled != @traveled { 1 } else { max(@activity - step_seconds / fading_time, 0) }
  @traveled = traveled
}

// How far the cone of the valve on this hose is lifted, from 0 for shut to 1.
pub fn Traffic.valve_lift(self, hose: Size) -> F32 {
  @valves.first_where(meter => meter.place.hose == hose)?.activity else 0
}

// Whether this hose has a pump that's running, with something going through it.
pub fn Traffic.is_pumping(self, hose: Size) -> Bool {
  @pumps.any(meter => meter.place.hose == hose and meter.activity > 0)
}
