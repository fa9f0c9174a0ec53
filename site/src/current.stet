// Moves water and air through the hoses, one parcel at a time.
import shading { sqrt }
import ./arrival { Arrival }
import ./drop { jet_speed }
import ./flow { drive_in }
import ./hose { Hose, Side, Stretch }
import ./laws/backflow { nothing_gets_back }
import ./laws/levels { higher_side, passes_a_unit, step_between }
import ./laws/losses { keeps_to_itself, loses_only_to_hoses }
import ./laws/seals { keeps_seals }
import ./laws/siphons { may_siphon }
import ./laws/terms { is_against_valve, is_shut }
import ./lifts { held_down }
import ./openings { deliver, draw }
import ./rig { Place, Rig }
import ./slugs { slip }
import ./units { to_cells }
import ./vents { vent }

// Moves one stretch on by one step.
pub fn run(edit rig: Rig, place: Place, edit arrivals: List<Arrival>) {
  claim rig.conserves(old rig) and keeps_to_itself(rig, old rig, place)
  claim nothing_gets_back(rig, old rig, place)
  claim loses_only_to_hoses(rig, old rig) and keeps_seals(rig, old rig)
  claim before openings.siphon_from(now, at, inlet, tank) { may_siphon(now, at, inlet, tank) }

  // A pinched stretch waits just as it is, and one that's still gets the chance to let its air out.
  claim if is_shut(old rig, place) { identical(rig, old rig) }
  claim if not is_shut(old rig, place) and drive_in(old rig, place) == 0 {
    vent(place: place) called
  }

  hose = rig.hoses[place.hose]
  stretch = hose.stretches[place.stretch]
  if hose.is_pinched(stretch) { return }
  drive = drive_in(rig, place)
  is_pumped = drive * hose.boost_in(stretch) > 0
  progress = stretch.progress + pace(hose, stretch, drive.abs())
  moves = progress.to_int_clamped(0, 16)
  rig.hoses[place.hose].stretches[place.stretch].progress = shading.fract(progress)
  for _ in 0..moves {
    invariant loses_only_to_hoses(rig, old rig) and keeps_to_itself(rig, old rig, place)
    invariant nothing_gets_back(rig, old rig, place)

    move_parcel(edit rig, place, edit arrivals)
  }

  // Slugs slide at two parcels a step, whether or not the rest is moving. That would outrun a pump,
  // so they don't while one has its way.
  if not is_pumped {
    slip(edit rig, place, drive == 0, edit arrivals)
    slip(edit rig, place, drive == 0, edit arrivals)
  }

  // Running water carries its air along, but still water lets it find its own way out.
  if drive == 0 { vent(edit rig, place, edit arrivals) }
  proof seals.a_stretch_keeps_seals(rig, old rig, place)
}

// How many parcels move in a step. As Torricelli found, that goes with the square root of the
// drive. A long hose is slower, and one with only air in it is quicker.
pub fn pace(hose: Hose, stretch: Stretch, drive: Int) -> F32 {
  parcels = hose.parcels_in(stretch)
  thinness: F32 = if parcels.all(parcel => parcel.is_air()) { 5 } else { 1 }
  hose.bore.ease * thinness * 0.45 * sqrt(to_cells(drive) / (1 + F32(parcels.size) / 400))
}

// Each parcel changes the levels and pressures, so the drive is worked out afresh for the next.
fn move_parcel(edit rig: Rig, place: Place, edit arrivals: List<Arrival>) {
  claim rig.conserves(old rig) and keeps_to_itself(rig, old rig, place)
  claim nothing_gets_back(rig, old rig, place)
  claim loses_only_to_hoses(rig, old rig)
  claim every index in 0..rig.tanks.size {
    if rig.tanks[index].water < (old rig).tanks[index].water {
      may_siphon(old rig, place, :start, index) or may_siphon(old rig, place, :end, index)
    }
  }

  // Open tanks that are joined by water and aren't level pass a unit from the higher to the lower,
  // counting any pump, unless a valve is against it.
  claim if step_between(old rig, place) is some(step) and step.abs() > flow.water_slack {
    is_against_valve(old rig, place, higher_side(step))
      or passes_a_unit(rig, old rig, place, higher_side(step))
  }

  drive = drive_in(rig, place)
  if drive == 0 { return }
  inlet: Side = if drive > 0 { :start } else { :end }
  speed = held_down(rig, place, inlet.opposite(), jet_speed(drive.abs()))
  incoming = draw(edit rig, place, inlet) else return
  edit hose = rig.hoses[place.hose]
  stretch = hose.stretches[place.stretch]
  outgoing = hose.push(stretch, inlet, incoming)
  hose.stretches[place.stretch].traveled += if drive > 0 { 1 } else { -1 }
  deliver(edit rig, place, inlet.opposite(), outgoing, speed, edit arrivals)
}
