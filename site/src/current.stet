// Moves water and air through the hoses, one parcel at a time.
import shading { sqrt }
import ./arrival { Arrival }
import ./backflow { nothing_gets_back }
import ./drop { gravity }
import ./hose { Hose, Side, Stretch }
import ./laws {
  higher_side, is_against_valve, is_shut, keeps_to_itself, loses_only_to_hoses, may_deliver,
  may_siphon, passes_a_unit, step_between, water_at,
}
import ./openings { deliver, draw }
import ./rig { Place, Rig }
import ./seals { keeps_seals }
import ./slugs { slip }
import ./tank { Tank }
import ./units { to_cells }
import ./vents { vent }
import ./flow

// Moves one stretch on by one step.
pub fn run(edit rig: Rig, place: Place, edit arrivals: List<Arrival>) {
  claim rig.conserves(old rig) and keeps_to_itself(rig, old rig, place)
  claim nothing_gets_back(rig, old rig, place)
  claim loses_only_to_hoses(rig, old rig) and keeps_seals(rig, old rig)
  claim before openings.siphon_from(now, at, inlet, tank) { may_siphon(now, at, inlet, tank) }

  // A pinched stretch waits just as it is, and one that's still gets the chance to let its air out.
  claim if is_shut(old rig, place) { identical(rig, old rig) }
  claim if not is_shut(old rig, place) and drive_in(old rig, place) == 0 {
    vent(place: place) called
  }

  hose = rig.hoses[place.hose]
  stretch = hose.stretches[place.stretch]
  if hose.is_pinched(stretch) { return }
  drive = drive_in(rig, place)
  is_pumped = drive * hose.boost_in(stretch) > 0
  progress = stretch.progress + pace(hose, stretch, drive.abs())
  moves = progress.to_int_clamped(0, 16)
  rig.hoses[place.hose].stretches[place.stretch].progress = shading.fract(progress)
  for _ in 0..moves {
    invariant loses_only_to_hoses(rig, old rig) and keeps_to_itself(rig, old rig, place)
    invariant nothing_gets_back(rig, old rig, place)

    move_parcel(edit rig, place, edit arrivals)
  }

  // Slugs slide at two parcels a step, whether or not the rest is moving. That would outrun a pump,
  // so they don't while one has its way.
  if not is_pumped {
    slip(edit rig, place, drive == 0, edit arrivals)
    slip(edit rig, place, drive == 0, edit arrivals)
  }

  // Running water carries its air along, but still water lets it find its own way out.
  if drive == 0 { vent(edit rig, place, edit arrivals) }
  proof seals.a_stretch_keeps_seals(rig, old rig, place)
}

// How many parcels move in a step. As Torricelli found, that goes with the square root of the
// drive. A long hose is slower, and one with only air in it is quicker.
pub fn pace(hose: Hose, stretch: Stretch, drive: Int) -> F32 {
  parcels = hose.parcels_in(stretch)
  thinness: F32 = if parcels.all(parcel => parcel.is_air()) { 5 } else { 1 }
  hose.bore.ease * thinness * 0.45 * sqrt(to_cells(drive) / (1 + F32(parcels.size) / 400))
}

pub fn drive_in(rig: Rig, place: Place) -> Int {
  // Two open tanks that are joined by water are at rest exactly when they're level, or as far apart
  // as a pump holds them, or when a valve points at the higher.
  claim if step_between(rig, place) is some(step) {
    (result == 0)
      == (step.abs() <= flow.water_slack or is_against_valve(rig, place, higher_side(step)))
  }

  // It's driven to draw water only as a working siphon may.
  claim if result > 0 and water_at(rig, place, :start) is some(tank) {
    may_siphon(rig, place, :start, tank)
  }

  claim if result < 0 and water_at(rig, place, :end) is some(tank) {
    may_siphon(rig, place, :end, tank)
  }

  // No pump drives water out higher than its strength, however little else the hose has in it.
  spec span = rig.hoses[place.hose].stretches[place.stretch]
  spec parcels = rig.hoses[place.hose].parcels
  claim if result > 0 and parcels[span.end.joint - 1].is_water() { may_deliver(rig, place, :end) }
  claim if result < 0 and parcels[span.start.joint].is_water() { may_deliver(rig, place, :start) }

  hose = rig.hoses[place.hose]
  stretch = hose.stretches[place.stretch]
  if hose.is_pinched(stretch) { return 0 }
  (start, end) = (hose.mouth(stretch.start, rig.tanks), hose.mouth(stretch.end, rig.tanks))
  (parcels, heights) = (hose.parcels_in(stretch), hose.heights_in(stretch))
  drive = flow.drive(parcels, heights, start, end, grain: hose.grain, boost: hose.boost_in(stretch))
  inlet: Side = if drive > 0 { :start } else { :end }
  if drive == 0 or is_stopped(rig.tanks, hose, stretch, inlet) { 0 } else { drive }
}

// Whether nothing can be pushed in from this side, however hard: against a valve, to put water out
// higher than a pump may send it, or to force water into a jar with no room. If pumps have sucked
// out all its air, there's none to push back.
fn is_stopped(tanks: [Tank], hose: Hose, stretch: Stretch, inlet: Side) -> Bool {
  if hose.is_checked(stretch, inlet) { return true }
  outlet = inlet.opposite()
  if hose.parcels[stretch.slot(outlet, 0)].is_air() { return false }
  if headroom(tanks, hose, stretch, outlet) is some(room) and room < 0 { return true }
  index = stretch.opening(outlet).tank else return false
  tanks[index].is_sealed() and tanks[index].air_room() == 1
}

// If a running pump points at this side, how much higher it may send the water that leaves there.
// That's counted from any surface over the opening, since the water would raise it.
fn headroom(tanks: [Tank], hose: Hose, stretch: Stretch, side: Side) -> Int? {
  strength = hose.boost_in(stretch) * side.sign()
  if strength <= 0 { return none }
  (inlet, outlet) = (stretch.opening(side.opposite()), stretch.opening(side))
  (source, far) = (hose.mouth(inlet, tanks), hose.mouth(outlet, tanks))

  // To blow the room's air into a tank, it first has to push that tank's own water out of the hose.
  if inlet.tank is none and far.is_under_water() { return none }
  flow.ceiling_of(hose.heights[inlet.joint], source, far, strength)
    - (hose.heights[outlet.joint] + far.depth)
}

// A jet is fast enough to rise four fifths as high as the water that drives it.
fn jet_speed(head: Int) -> F32 { sqrt(1.6 * gravity * to_cells(head)) }

// Slows what leaves by this side, if it would fly higher than a pump may send it.
pub fn held_down(rig: Rig, place: Place, side: Side, speed: F32) -> F32 {
  hose = rig.hoses[place.hose]
  room = headroom(rig.tanks, hose, hose.stretches[place.stretch], side) else return speed
  min(speed, jet_speed(max(room, 0)))
}

// Each parcel changes the levels and pressures, so the drive is worked out afresh for the next.
fn move_parcel(edit rig: Rig, place: Place, edit arrivals: List<Arrival>) {
  claim rig.conserves(old rig) and keeps_to_itself(rig, old rig, place)
  claim nothing_gets_back(rig, old rig, place)
  claim loses_only_to_hoses(rig, old rig)
  claim every index in 0..rig.tanks.size {
    if rig.tanks[index].water < (old rig).tanks[index].water {
      may_siphon(old rig, place, :start, index) or may_siphon(old rig, place, :end, index)
    }
  }

  // Open tanks that are joined by water and aren't level pass a unit from the higher to the lower,
  // counting any pump, unless a valve is against it.
  claim if step_between(old rig, place) is some(step) and step.abs() > flow.water_slack {
    is_against_valve(old rig, place, higher_side(step))
      or passes_a_unit(rig, old rig, place, higher_side(step))
  }

  drive = drive_in(rig, place)
  if drive == 0 { return }
  inlet: Side = if drive > 0 { :start } else { :end }
  speed = held_down(rig, place, inlet.opposite(), jet_speed(drive.abs()))
  incoming = draw(edit rig, place, inlet) else return
  edit hose = rig.hoses[place.hose]
  stretch = hose.stretches[place.stretch]
  outgoing = hose.push(stretch, inlet, incoming)
  hose.stretches[place.stretch].traveled += if drive > 0 { 1 } else { -1 }
  deliver(edit rig, place, inlet.opposite(), outgoing, speed, edit arrivals)
}
