// Passes water from one open tank to another, through lidded tanks that stand between them.
//
// A unit of water raises the pressure in a full jar by more than a cell. So a hose into a jar has
// to rest under a push of half that, and by themselves such hoses would hold two levels apart. But
// a unit that goes in by one hose as another goes out by the next doesn't squeeze the jar's air at
// all.
import shading { fract }
import ./arrival { Arrival }
import ./current { pace }
import ./flow { drive_in, water_slack }
import ./hose { Side }
import ./laws/losses { loses_only_to_hoses, same_amounts }
import ./laws/seals { keeps_seals }
import ./laws/siphons { is_full_leg, leads_down, may_relay }
import ./laws/terms { is_against_valve }
import ./rig { Place, Rig }

// A stretch that water would enter at `inlet`, on its way between these tanks.
pub data Leg { place: Place, inlet: Side, from: Size, to: Size }

// What its pump adds to the push from the one tank to the other.
fn Leg.boost(self, rig: Rig) -> Int {
  hose = rig.hoses[@place.hose]
  hose.boost_in(hose.stretches[@place.stretch]) * @inlet.opposite().sign()
}

pub fn step(edit rig: Rig, edit arrivals: List<Arrival>) {
  claim rig.conserves(old rig) and keeps_seals(rig, old rig) and loses_only_to_hoses(rig, old rig)
  claim before hand_over(now, _, way) { may_relay(now, way) }

  for source in 0..rig.tanks.size { relay(edit rig, source, edit arrivals) }
}

// Moves on by one step whatever water this tank has to send.
fn relay(edit rig: Rig, source: Size, edit arrivals: List<Arrival>) {
  claim rig.conserves(old rig) and keeps_seals(rig, old rig) and loses_only_to_hoses(rig, old rig)
  claim before hand_over(now, _, way) { may_relay(now, way) }

  if rig.tanks[source].is_sealed() or rig.tanks[source].water == 0 { return }
  var tried = Map<Size, Int>()
  way = way_down(rig, source, rig.tanks[source].surface(), [source], edit tried) else return

  // The first stretch has no drive of its own, so its `progress` can count for the whole way.
  first = way[0].place
  progress = rig.hoses[first.hose].stretches[first.stretch].progress + pace_along(rig, way)
  if progress >= 1 { pass_a_unit(edit rig, source, way, edit arrivals) }
  set_progress(edit rig, first, fract(progress))
}

fn set_progress(edit rig: Rig, place: Place, progress: F32) {
  claim rig.conserves(old rig) and keeps_seals(rig, old rig)
  claim identical(rig.tanks, (old rig).tanks)

  rig.hoses[place.hose].stretches[place.stretch].progress = progress
}

fn pass_a_unit(edit rig: Rig, source: Size, way: [Leg], edit arrivals: List<Arrival>) {
  proved require may_relay(rig, way)
  claim rig.conserves(old rig) and keeps_seals(rig, old rig) and loses_only_to_hoses(rig, old rig)
  claim before hand_over(now, _, along) { may_relay(now, along) }

  hand_over(edit rig, source, way)
  for leg in way { carry_dye(edit rig, leg, edit arrivals) }

  proof seals.open_tanks_break_no_seal(rig, old rig)
}

// A way through lidded tanks to an open one that's lower than `level`, plus the pumps along it. It
// avoids the tanks that it has `passed`, so that no pump counts twice. `tried` has the highest
// level that has been brought to each tank, since another way there may have more help from pumps.
fn way_down(
  rig: Rig,
  from: Size,
  level: Int,
  passed: [Size],
  edit tried: Map<Size, Int>,
) -> List<Leg>? {
  claim if result is some(way) { leads_down(rig, way, from, level) }
  claim if result is some(way) { way.all(leg => not passed.has(leg.to)) }

  for leg in legs_from(rig, from) {
    lifted = level + leg.boost(rig)
    if passed.has(leg.to) or (tried.get(leg.to) is some(best) and best >= lifted) { continue }
    tried[leg.to] = lifted
    if rig.tanks[leg.to].is_sealed() {
      if way_down(rig, leg.to, lifted, passed + [leg.to], edit tried) is some(rest) {
        return [leg] + rest
      }
    } else if rig.tanks[leg.to].surface() < lifted - water_slack {
      return [leg]
    }
  }

  none
}

// The full, still stretches that lead from under this tank's water to under another's. One with no
// lid at either end needs no help.
fn legs_from(rig: Rig, from: Size) -> List<Leg> {
  claim result.all(leg => leg.from == from and is_full_leg(rig, leg))

  var legs = List<Leg>()
  for index, hose in rig.hoses {
    for k, stretch in hose.stretches {
      inlet: Side = if stretch.start.tank == from { :start } else { :end }
      (near, far) = (stretch.opening(inlet), stretch.opening(inlet.opposite()))
      to = far.tank else continue
      place = Place { hose: index, stretch: k }
      is_leg = near.tank == from
        and (rig.tanks[from].is_sealed() or rig.tanks[to].is_sealed())
        and rig.tanks[from].surface() > hose.heights[near.joint]
        and rig.tanks[to].surface() > hose.heights[far.joint]
        and not hose.is_pinched(stretch)
        and not hose.has_valve_against(stretch, inlet)
        and hose.parcels_in(stretch).all(parcel => parcel.is_water())
        and drive_in(rig, place) == 0
      if is_leg { legs.push(Leg { place, inlet, from, to }) }
    }
  }

  legs
}

// The stretches share the fall between them, and go as fast as the slowest.
fn pace_along(rig: Rig, way: [Leg]) -> F32 {
  fall = rig.tanks[way[0].from].surface()
    - rig.tanks[way[way.size - 1].to].surface()
    + way.sum(leg => leg.boost(rig))
  var slowest: F32 = 1
  for leg in way {
    hose = rig.hoses[leg.place.hose]
    slowest = min(slowest, pace(hose, hose.stretches[leg.place.stretch], fall.ceil_div(way.size)))
  }

  slowest
}

// Each hose and jar on the way gets a unit and gives one, so only the two ends' amounts change.
fn hand_over(edit rig: Rig, source: Size, way: [Leg]) {
  require way[0].from == source

  rig.tanks[source].water -= 1
  rig.tanks[way[way.size - 1].to].water += 1
}

// In cells a second. A relayed unit has no drive to give it a speed, and comes out under water, so
// this only sets its cloud of dye drifting gently.
const outflow_speed: F32 = 10

// The colors move on by one parcel.
fn carry_dye(edit rig: Rig, leg: Leg, edit arrivals: List<Arrival>) {
  proved require not is_against_valve(rig, leg.place, leg.inlet)
  claim same_amounts(rig, old rig)

  edit hose = rig.hoses[leg.place.hose]
  stretch = hose.stretches[leg.place.stretch]
  parcel = hose.push(stretch, leg.inlet, :water(rig.tanks[leg.from].tint))
  :water(tint) = parcel else panic("a leg is full of water")
  hose.stretches[leg.place.stretch].traveled += if leg.inlet == :start { 1 } else { -1 }
  rig.tanks[leg.to].stir_in(tint)

  joint = stretch.opening(leg.inlet.opposite()).joint
  (at, velocity) = (hose.path[joint], hose.aim(joint) * outflow_speed)
  arrivals.push(Arrival { parcel, at, velocity, tank: leg.to, is_jet: true })
}
