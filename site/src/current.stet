// Moves water and air through the hoses, one parcel at a time.
import shading { Vec2, sqrt }
import ./arrival { Arrival }
import ./backflow { may_slide, may_vent, nothing_gets_back, trades_by }
import ./drop { Drop, gravity }
import ./flow { Mouth, Parcel }
import ./hose { Hose, Opening, Side, Stretch }
import ./laws {
  can_bubble_out, higher_side, is_against_valve, is_fed, is_shut, keeps_to_itself,
  loses_only_to_hoses, may_deliver, may_siphon, passes_a_unit, step_between, water_at,
}
import ./rig { Place, Rig }
import ./seals { keeps_seals }
import ./slugs { Slide, slides_in }
import ./tank { Tank }
import ./units { Height, to_cells }
import ./vents { Vents, vents_of }

// Moves one stretch on by one step.
pub fn run(edit rig: Rig, place: Place, edit arrivals: List<Arrival>) {
  claim rig.conserves(old rig) and keeps_to_itself(rig, old rig, place)
  claim nothing_gets_back(rig, old rig, place)
  claim loses_only_to_hoses(rig, old rig) and keeps_seals(rig, old rig)
  claim before siphon_from(now, at, inlet, tank) { may_siphon(now, at, inlet, tank) }

  // A pinched stretch waits just as it is, and one that's still gets the chance to let its air out.
  claim if is_shut(old rig, place) { identical(rig, old rig) }
  claim if not is_shut(old rig, place) and drive_in(old rig, place) == 0 {
    vent(place: place) called
  }

  hose = rig.hoses[place.hose]
  stretch = hose.stretches[place.stretch]
  if hose.is_pinched(stretch) { return }
  drive = drive_in(rig, place)
  is_pumped = drive * hose.boost_in(stretch) > 0
  progress = stretch.progress + pace(hose, stretch, drive.abs())
  moves = progress.to_int_clamped(0, 16)
  rig.hoses[place.hose].stretches[place.stretch].progress = shading.fract(progress)
  for _ in 0..moves {
    invariant loses_only_to_hoses(rig, old rig) and keeps_to_itself(rig, old rig, place)
    invariant nothing_gets_back(rig, old rig, place)

    move_parcel(edit rig, place, edit arrivals)
  }

  // Slugs slide at two parcels a step, whether or not the rest is moving. That would outrun a pump,
  // so they don't while one has its way.
  if not is_pumped {
    slip(edit rig, place, drive == 0, edit arrivals)
    slip(edit rig, place, drive == 0, edit arrivals)
  }

  // Running water carries its air along, but still water lets it find its own way out.
  if drive == 0 { vent(edit rig, place, edit arrivals) }
  proof seals.a_stretch_keeps_seals(rig, old rig, place)
}

// How many parcels move in a step. As Torricelli found, that goes with the square root of the
// drive. A long hose is slower, and one with only air in it is quicker.
pub fn pace(hose: Hose, stretch: Stretch, drive: Int) -> F32 {
  parcels = hose.parcels_in(stretch)
  thinness: F32 = if parcels.all(parcel => parcel.is_air()) { 5 } else { 1 }
  hose.bore.ease * thinness * 0.45 * sqrt(to_cells(drive) / (1 + F32(parcels.size) / 400))
}

pub fn drive_in(rig: Rig, place: Place) -> Int {
  // Two open tanks that are joined by water are at rest exactly when they're level, or as far apart
  // as a pump holds them, or when a valve points at the higher.
  claim if step_between(rig, place) is some(step) {
    (result == 0)
      == (step.abs() <= flow.water_slack or is_against_valve(rig, place, higher_side(step)))
  }

  // It's driven to draw water only as a working siphon may.
  claim if result > 0 and water_at(rig, place, :start) is some(tank) {
    may_siphon(rig, place, :start, tank)
  }

  claim if result < 0 and water_at(rig, place, :end) is some(tank) {
    may_siphon(rig, place, :end, tank)
  }

  // No pump drives water out higher than its strength, however little else the hose has in it.
  spec span = rig.hoses[place.hose].stretches[place.stretch]
  spec parcels = rig.hoses[place.hose].parcels
  claim if result > 0 and parcels[span.end.joint - 1].is_water() { may_deliver(rig, place, :end) }
  claim if result < 0 and parcels[span.start.joint].is_water() { may_deliver(rig, place, :start) }

  hose = rig.hoses[place.hose]
  stretch = hose.stretches[place.stretch]
  if hose.is_pinched(stretch) { return 0 }
  (start, end) = (mouth(rig.tanks, hose, stretch.start), mouth(rig.tanks, hose, stretch.end))
  (parcels, heights) = (hose.parcels_in(stretch), hose.heights_in(stretch))
  drive = flow.drive(parcels, heights, start, end, grain: hose.grain, boost: hose.boost_in(stretch))
  inlet: Side = if drive > 0 { :start } else { :end }
  if drive == 0 or is_stopped(rig.tanks, hose, stretch, inlet) { 0 } else { drive }
}

// Whether nothing can be pushed in from this side, however hard: against a valve, to put water out
// higher than a pump may send it, or to force water into a jar with no room. If pumps have sucked
// out all its air, there's none to push back.
fn is_stopped(tanks: [Tank], hose: Hose, stretch: Stretch, inlet: Side) -> Bool {
  if hose.is_checked(stretch, inlet) { return true }
  outlet = inlet.opposite()
  if hose.parcels[stretch.slot(outlet, 0)].is_air() { return false }
  if headroom(tanks, hose, stretch, outlet) is some(room) and room < 0 { return true }
  index = stretch.opening(outlet).tank else return false
  tanks[index].is_sealed() and tanks[index].air_room() == 1
}

// If a running pump points at this side, how much higher it may send the water that leaves there.
// That's counted from any surface over the opening, since the water would raise it.
fn headroom(tanks: [Tank], hose: Hose, stretch: Stretch, side: Side) -> Int? {
  strength = hose.boost_in(stretch) * side.sign()
  if strength <= 0 { return none }
  (inlet, outlet) = (stretch.opening(side.opposite()), stretch.opening(side))
  (source, far) = (mouth(tanks, hose, inlet), mouth(tanks, hose, outlet))

  // To blow the room's air into a tank, it first has to push that tank's own water out of the hose.
  if inlet.tank is none and far.is_under_water() { return none }
  flow.ceiling_of(hose.heights[inlet.joint], source, far, strength)
    - (hose.heights[outlet.joint] + far.depth)
}

// A jet is fast enough to rise four fifths as high as the water that drives it.
fn jet_speed(head: Int) -> F32 { sqrt(1.6 * gravity * to_cells(head)) }

// Slows what leaves by this side, if it would fly higher than a pump may send it.
fn held_down(rig: Rig, place: Place, side: Side, speed: F32) -> F32 {
  hose = rig.hoses[place.hose]
  room = headroom(rig.tanks, hose, hose.stretches[place.stretch], side) else return speed
  min(speed, jet_speed(max(room, 0)))
}

fn mouth(tanks: [Tank], hose: Hose, opening: Opening) -> Mouth {
  index = opening.tank else return Mouth {}
  tanks[index].mouth_at(hose.heights[opening.joint])
}

// Each parcel changes the levels and pressures, so the drive is worked out afresh for the next.
fn move_parcel(edit rig: Rig, place: Place, edit arrivals: List<Arrival>) {
  claim rig.conserves(old rig) and keeps_to_itself(rig, old rig, place)
  claim nothing_gets_back(rig, old rig, place)
  claim loses_only_to_hoses(rig, old rig)
  claim every index in 0..rig.tanks.size {
    if rig.tanks[index].water < (old rig).tanks[index].water {
      may_siphon(old rig, place, :start, index) or may_siphon(old rig, place, :end, index)
    }
  }

  // Open tanks that are joined by water and aren't level pass a unit from the higher to the lower,
  // counting any pump, unless a valve is against it.
  claim if step_between(old rig, place) is some(step) and step.abs() > flow.water_slack {
    is_against_valve(old rig, place, higher_side(step))
      or passes_a_unit(rig, old rig, place, higher_side(step))
  }

  drive = drive_in(rig, place)
  if drive == 0 { return }
  inlet: Side = if drive > 0 { :start } else { :end }
  speed = held_down(rig, place, inlet.opposite(), jet_speed(drive.abs()))
  incoming = draw(edit rig, place, inlet) else return
  edit hose = rig.hoses[place.hose]
  stretch = hose.stretches[place.stretch]
  outgoing = hose.push(stretch, inlet, incoming)
  hose.stretches[place.stretch].traveled += if drive > 0 { 1 } else { -1 }
  deliver(edit rig, place, inlet.opposite(), outgoing, speed, edit arrivals)
}

// Slugs slide downhill by one parcel, and air takes their place.
fn slip(edit rig: Rig, place: Place, is_still: Bool, edit arrivals: List<Arrival>) {
  proved require not is_shut(rig, place)
  claim rig.conserves(old rig) and keeps_to_itself(rig, old rig, place)
  claim nothing_gets_back(rig, old rig, place)
  claim loses_only_to_hoses(rig, old rig)

  hose = rig.hoses[place.hose]
  stretch = hose.stretches[place.stretch]
  (start, end) = (mouth(rig.tanks, hose, stretch.start), mouth(rig.tanks, hose, stretch.end))
  slides = slides_in(hose, stretch, start, end, is_still)
  for slide in slides { apply_slide(edit rig, place, slide, edit arrivals) }
}

fn apply_slide(edit rig: Rig, place: Place, slide: Slide, edit arrivals: List<Arrival>) {
  proved require not is_shut(rig, place)
  require place.stretch < rig.hoses[place.hose].stretches.size
  proved require may_slide(
    rig.hoses[place.hose],
    rig.hoses[place.hose].stretches[place.stretch],
    slide,
  )
  claim rig.conserves(old rig) and keeps_to_itself(rig, old rig, place)
  claim nothing_gets_back(rig, old rig, place)
  claim loses_only_to_hoses(rig, old rig)
  claim every index in 0..rig.tanks.size { rig.tanks[index].water >= (old rig).tanks[index].water }

  match slide {
    :along(tail, nose) => rig.hoses[place.hose].parcels.swap(tail, nose)
    :out(tail, side) => {
      speed = held_down(rig, place, side, 20)
      bubble = draw_air(edit rig, place, side) else return
      drip = replace(edit rig.hoses[place.hose].parcels[tail], bubble)
      deliver(edit rig, place, side, drip, speed, edit arrivals)
    }
  }
}

// Air that can get out comes one parcel nearer to its opening, or leaves if it's there already.
fn vent(edit rig: Rig, place: Place, edit arrivals: List<Arrival>) {
  proved require not is_shut(rig, place)
  claim rig.conserves(old rig) and keeps_to_itself(rig, old rig, place)
  claim nothing_gets_back(rig, old rig, place)
  claim loses_only_to_hoses(rig, old rig)

  // It moves the air that `vents_in` picks, and no other parcel.
  spec was = (old rig).hoses[place.hose]
  spec span = was.stretches[place.stretch]
  spec picked = vents_in(old rig, place)
  claim if is_fed(rig, place, :start) {
    rig.hoses[place.hose].has_lifted(was, span, :start, picked.start)
  }

  claim if is_fed(rig, place, :end) {
    rig.hoses[place.hose].has_lifted(was, span, :end, picked.end)
  }

  claim every slot, parcel in was.parcels {
    identical(rig.hoses[place.hose].parcels[slot], parcel)
      or span.start.joint <= slot < span.start.joint + picked.start
      or span.end.joint - picked.end <= slot < span.end.joint
  }

  vents = vents_in(rig, place)
  if vents.start > 0 { vent_by(edit rig, place, :start, vents.start, edit arrivals) }
  if vents.end > 0 { vent_by(edit rig, place, :end, vents.end, edit arrivals) }
}

fn vents_in(rig: Rig, place: Place) -> Vents {
  spec parcels = rig.hoses[place.hose].parcels_in(rig.hoses[place.hose].stretches[place.stretch])
  claim result.start + result.end <= parcels.size
  claim every slot, parcel in parcels {
    (to_start, to_end) =
      (can_bubble_out(rig, place, :start, slot), can_bubble_out(rig, place, :end, slot))
    if slot < result.start {
      to_start
    } else if slot >= parcels.size - result.end {
      to_end
    } else {
      parcel.is_water() or not (to_start or to_end)
    }
  }

  hose = rig.hoses[place.hose]
  stretch = hose.stretches[place.stretch]
  if hose.parcels_in(stretch).all(parcel => parcel.is_water()) { return Vents {} }
  (start, end) = (mouth(rig.tanks, hose, stretch.start), mouth(rig.tanks, hose, stretch.end))
  valve: Size? = if hose.valve_in(stretch) is some(it) {
    it.joint - stretch.start.joint
  } else {
    none
  }

  vents_of(hose.parcels_in(stretch), hose.heights_in(stretch), start, end, valve: valve)
}

// Does that for the `count` parcels that are nearest to one side.
fn vent_by(edit rig: Rig, place: Place, side: Side, count: Size, edit arrivals: List<Arrival>) {
  proved require count > 0 and not is_shut(rig, place)
  proved require may_vent(
    rig.hoses[place.hose],
    rig.hoses[place.hose].stretches[place.stretch],
    side,
    count,
  )
  claim rig.conserves(old rig) and keeps_to_itself(rig, old rig, place)
  claim nothing_gets_back(rig, old rig, place)
  claim loses_only_to_hoses(rig, old rig)
  claim every index, tank in rig.tanks { tank.water <= (old rig).tanks[index].water }

  spec was = (old rig).hoses[place.hose]
  spec span = was.stretches[place.stretch]
  claim rig.hoses[place.hose].keeps_all_but(was, span, side, count)
  claim if is_fed(old rig, place, side) or is_fed(rig, place, side) {
    rig.hoses[place.hose].has_lifted(was, span, side, count)
  }

  stretch = rig.hoses[place.hose].stretches[place.stretch]
  let_out(edit rig, place, side, edit arrivals)
  rig.hoses[place.hose].lift_air(stretch, side, count)
}

// Air that's right at an opening bubbles up through the tank there, and its water takes the place.
fn let_out(edit rig: Rig, place: Place, side: Side, edit arrivals: List<Arrival>) {
  claim rig.conserves(old rig) and keeps_to_itself(rig, old rig, place)
  claim nothing_gets_back(rig, old rig, place)
  claim loses_only_to_hoses(rig, old rig)
  claim every index in 0..rig.tanks.size {
    if rig.tanks[index].water < (old rig).tanks[index].water {
      may_siphon(old rig, place, side, index)
    }
  }

  claim every index, tank in rig.tanks { tank.water <= (old rig).tanks[index].water }

  spec was = (old rig).hoses[place.hose]
  spec span = was.stretches[place.stretch]
  claim rig.hoses[place.hose].keeps_all_but(was, span, side, 1)
  claim if not was.is_pinched(span) and (is_fed(old rig, place, side) or is_fed(rig, place, side)) {
    rig.hoses[place.hose].parcels[span.slot(side, 0)].is_water()
  }

  // The bubble joins the air under that tank's lid, or else the room's.
  claim if water_at(old rig, place, side) is some(index) {
    (tank, had) = (rig.tanks[index], (old rig).tanks[index])
    gained = if had.is_sealed() {
      tank.sealed_air() - had.sealed_air()
    } else {
      rig.room.air - (old rig).room.air
    }

    gained == had.water - tank.water
  }

  stretch = rig.hoses[place.hose].stretches[place.stretch]
  slot = stretch.slot(side, 0)
  if rig.hoses[place.hose].is_pinched(stretch) { return }
  if rig.hoses[place.hose].parcels[slot].is_water() { return }
  incoming = draw(edit rig, place, side) else return
  bubble = replace(edit rig.hoses[place.hose].parcels[slot], incoming)
  deliver(edit rig, place, side, bubble, 20, edit arrivals)
}

// Takes a unit of whatever is at this side's opening: a tank's water or air, or the room's air.
fn draw(edit rig: Rig, place: Place, inlet: Side) -> Parcel? {
  proved require not is_shut(rig, place)
  claim if result is some(parcel) {
    rig.water() == (old rig).water() - parcel.water_units()
      and rig.air() == (old rig).air() - parcel.air_units()
  } else {
    identical(rig, old rig)
  }

  claim keeps_to_itself(rig, old rig, place) and identical(rig.hoses, (old rig).hoses)
  claim loses_only_to_hoses(rig, old rig)
  claim every index, tank in rig.tanks {
    tank.water == (old rig).tanks[index].water or water_at(old rig, place, inlet) == some(index)
  }

  claim if result is some(parcel) { trades_by(rig, old rig, place, inlet, parcel, -1) }

  hose = rig.hoses[place.hose]
  source = hose.stretches[place.stretch].opening(inlet)
  if source.tank is some(index) and rig.tanks[index].surface() > hose.heights[source.joint] {
    if rig.tanks[index].water == 0 { return none }
    return siphon_from(edit rig, place, inlet, index)
  }

  draw_air(edit rig, place, inlet)
}

// Water gets from a tank into a hose only here, or in a relay. A step's claims count these calls,
// so any other way would break them.
fn siphon_from(edit rig: Rig, place: Place, inlet: Side, tank: Size) -> Parcel {
  require rig.hoses[place.hose].stretches[place.stretch].opening(inlet).tank == tank

  rig.tanks[tank].water -= 1
  :water(rig.tanks[tank].tint)
}

fn draw_air(edit rig: Rig, place: Place, inlet: Side) -> Parcel? {
  proved require not is_shut(rig, place)

  source = rig.hoses[place.hose].stretches[place.stretch].opening(inlet)
  if source.tank is some(index) and rig.tanks[index].air is some(air) {
    if air == 0 { return none }
    draw_from_lid(edit rig, place, inlet, index)
  } else {
    rig.room.air -= 1
  }

  :air
}

// Likewise, air gets out from under a lid only here.
fn draw_from_lid(edit rig: Rig, place: Place, inlet: Side, tank: Size) {
  proved require not is_shut(rig, place)
  require rig.hoses[place.hose].stretches[place.stretch].opening(inlet).tank == tank

  rig.tanks[tank].air = rig.tanks[tank].sealed_air() - 1
}

// Water that comes out under a surface or a lid joins that tank at once. Elsewhere it flies.
fn deliver(
  edit rig: Rig,
  place: Place,
  side: Side,
  parcel: Parcel,
  speed: F32,
  edit arrivals: List<Arrival>,
) {
  claim rig.water() == (old rig).water() + parcel.water_units()
  claim rig.air() == (old rig).air() + parcel.air_units()
  claim keeps_to_itself(rig, old rig, place) and identical(rig.hoses, (old rig).hoses)
  claim if parcel.is_water() and water_at(old rig, place, side) is some(index) {
    rig.tanks[index].water == (old rig).tanks[index].water + 1
  }

  claim every index, tank in rig.tanks {
    was = (old rig).tanks[index]
    tank.water >= was.water and tank.sealed_air() >= was.sealed_air()
  }

  claim trades_by(rig, old rig, place, side, parcel, 1)

  hose = rig.hoses[place.hose]
  outlet = hose.stretches[place.stretch].opening(side)
  (at, velocity) = (hose.path[outlet.joint], hose.aim(outlet.joint) * speed)
  is_under_water = mouth(rig.tanks, hose, outlet).is_under_water()
  match parcel {
    :water(tint) => {
      if outlet.tank is some(index) and (is_under_water or rig.tanks[index].is_sealed()) {
        rig.tanks[index].add_water(tint)
      } else {
        rig.room.release(Drop { at, velocity, tint })
        return
      }
    }
    :air => {
      if outlet.tank is some(index) and rig.tanks[index].air is some(air) {
        rig.tanks[index].air = air + 1
      } else {
        rig.room.air += 1
      }

      if not is_under_water { return }
    }
  }

  arrivals.push(Arrival { parcel, at, velocity, tank: outlet.tank, is_jet: true })
}
