// Rule 3: when a siphon may run, and that no water skips the climb to a high point.
import ../hose { Hose, Side, Stretch }
import ../relays { Leg }
import ../rig { Place, Rig }
import ../slugs { Slide }
import ./terms { air_pressure_at, is_against_valve, pumping, water_at }

// Whether a stretch may take water from this tank at `inlet`. The unbroken column that starts there
// has to end below the tank's surface, whether that's at a bubble or at the outlet. If the outlet
// is under water, that surface has to be lower too. Trapped air can `lift` it higher, by just as
// much as the air at the inlet presses harder than the air at the outlet. A pump lets it draw only
// as it could if the surface were higher by the pump's strength.
pub spec fn may_siphon(rig: Rig, place: Place, inlet: Side, tank: Int) -> Bool {
  opaque
  hose = rig.hoses[place.hose]
  stretch = hose.stretches[place.stretch]
  (parcels, heights) = (hose.parcels_in(stretch), hose.heights_in(stretch))
  (source, outlet) = (stretch.opening(inlet), stretch.opening(inlet.opposite()))
  if water_at(rig, place, inlet) != some(tank) or hose.is_pinched(stretch) { return false }
  surface = rig.tanks[tank].surface()
  lift = air_pressure_at(rig, source) - air_pressure_at(rig, outlet)
  pumped = pumping(rig, place, inlet)
  if inlet == :start and parcels.find_where(parcel => parcel.is_air()) is some(gap) {
    return heights[gap] < surface + max(lift, 0) + max(pumped, 0)
  }

  if inlet == :end and parcels.find_last_where(parcel => parcel.is_air()) is some(gap) {
    return heights[gap + 1] < surface + max(lift, 0) + max(pumped, 0)
  }

  hose.heights[outlet.joint] < surface + lift + pumped
    and (if outlet.tank is some(other) {
      rig.tanks[other].surface() < surface + lift + pumped
    } else {
      true
    })
}

// Whether all the empty hose that a slide takes water through is level or downhill. Then it gets
// past no high point that the water hasn't already climbed to.
pub spec fn skips_no_climb(hose: Hose, stretch: Stretch, slide: Slide) -> Bool {
  (from, to): (Int, Int) = match slide {
    :along(tail, nose) => (tail, nose)
    :out(tail, :start) => (tail, stretch.start.joint - 1)
    :out(tail, :end) => (tail, stretch.end.joint)
  }

  every k, parcel in hose.parcels {
    rise = hose.heights[k + 1] - hose.heights[k]
    parcel.is_water() or not ((from < k < to and rise > 0) or (to < k < from and rise < 0))
  }
}

// ## Through lidded tanks

// Whether water may be relayed along this way: from an open tank, by full hoses and through any
// lidded tanks, to an open one whose surface is lower. The pumps on the way count, each of them
// once, as if the first surface were higher by what they add up to.
pub spec fn may_relay(rig: Rig, way: [Leg]) -> Bool {
  way.first() is some(first)
    and rig.tanks.get(first.from) is some(source)
    and not source.is_sealed()
    and leads_down(rig, way, first.from, source.surface())
}

pub spec fn leads_down(rig: Rig, way: [Leg], from: Size, level: Int) -> Bool {
  last = way.last() else return false
  way[0].from == from
    and (every leg in way { is_full_leg(rig, leg) })
    and (every k in 1..way.size { way[k].from == way[k - 1].to })
    and (every k, leg in way {
      every earlier in 0..k { way[earlier].to != leg.to }
    })
    and rig.tanks.get(last.to) is some(outlet)
    and not outlet.is_sealed()
    and outlet.surface() < level + way.sum(leg => pumping(rig, leg.place, leg.inlet))
}

// It's full, no pinch or valve stops it, and its ends are under the water of the tanks that it
// names.
pub spec fn is_full_leg(rig: Rig, leg: Leg) -> Bool {
  opaque
  hose = rig.hoses.get(leg.place.hose) else return false
  stretch = hose.stretches.get(leg.place.stretch) else return false
  water_at(rig, leg.place, leg.inlet) == some(leg.from)
    and water_at(rig, leg.place, leg.inlet.opposite()) == some(leg.to)
    and not hose.is_pinched(stretch)
    and not is_against_valve(rig, leg.place, leg.inlet)
    and hose.parcels_in(stretch).all(parcel => parcel.is_water())
}
