// Rules 2 and 7: what's sealed off from the room keeps its own air and water.
import ../hose { Hose, Opening }
import ../rig { Place, Rig }
import ../tank { Tank }
import ./apparatus { same_apparatus }
import ./losses { keeps_to_itself }
import ./pouring { has_running_tap, is_filled_by_taps }

// Any choice of tanks and hoses, by their indexes.
pub data Group { tanks: Set<Int>, hoses: Set<Int> }

spec fn Group.holds(self, opening: Opening) -> Bool {
  opening.tank is some(index) and @tanks.has(index)
}

// Each of the group's tanks has a lid. Unless they're pinched, its hoses open only into those
// tanks, and no other hose does. A lidded tank with no hoses is such a group, by itself.
spec fn is_sealed_off(rig: Rig, group: Group) -> Bool {
  (every index in group.tanks { 0 <= index < rig.tanks.size and rig.tanks[index].is_sealed() })
    and every index, hose in rig.hoses {
      every stretch in hose.stretches {
        hose.is_pinched(stretch)
          or group.holds(stretch.start) == group.hoses.has(index)
            and group.holds(stretch.end) == group.hoses.has(index)
      }
    }
}

spec fn total<T: Exact>(items: [T], chosen: Set<Int>, amount: fn(T) -> Int) -> Int {
  range_list(0, items.size).sum(index => if chosen.has(index) { amount(items[index]) } else { 0 })
}

spec fn air_in(rig: Rig, group: Group) -> Int {
  total(rig.tanks, group.tanks, tank => tank.sealed_air())
    + total(rig.hoses, group.hoses, hose => hose.air())
}

spec fn water_in(rig: Rig, group: Group) -> Int {
  total(rig.tanks, group.tanks, tank => tank.water)
    + total(rig.hoses, group.hoses, hose => hose.water())
}

spec fn holds_the_same(rig: Rig, before: Rig, group: Group) -> Bool {
  air_in(rig, group) == air_in(before, group) and water_in(rig, group) == water_in(before, group)
}

// Every group that was sealed off still has all of its own air and water, and no more.
pub spec fn keeps_seals(rig: Rig, before: Rig) -> Bool {
  opaque
  same_apparatus(rig, before) and every group: Group {
    if is_sealed_off(before, group) { holds_the_same(rig, before, group) }
  }
}

// The same, except that a group may gain water while a tap is running inside one of its tanks.
pub spec fn gains_only_from_taps(rig: Rig, before: Rig) -> Bool {
  opaque
  same_apparatus(rig, before) and every group: Group {
    if is_sealed_off(before, group) { keeps_all_it_had(rig, before, group) }
  }
}

spec fn keeps_all_it_had(rig: Rig, before: Rig, group: Group) -> Bool {
  gain = water_in(rig, group) - water_in(before, group)
  has_tap = any index in 0..before.tanks.size {
    group.tanks.has(index) and has_running_tap(before, index)
  }

  air_in(rig, group) == air_in(before, group) and (gain == 0 or (gain > 0 and has_tap))
}

// ## Lemmas

pub proof fn taps_break_no_seal(rig: Rig, filled: Rig, before: Rig) {
  require keeps_seals(rig, filled) and is_filled_by_taps(filled, before)
  claim gains_only_from_taps(rig, before)

  prove every group: Group {
    if is_sealed_off(before, group) { keeps_all_it_had(rig, before, group) }
  } by {
    totals_follow(filled.tanks, before.tanks, group.tanks, tank => tank.sealed_air())
    totals_follow(filled.tanks, before.tanks, group.tanks, tank => tank.water)
  }
}

pub proof fn seals_carry_on(rig: Rig, middle: Rig, before: Rig) {
  require keeps_seals(rig, middle) and keeps_seals(middle, before)

  about keeps_seals(rig, middle), keeps_seals(middle, before)
  claim keeps_seals(rig, before)
}

pub proof fn a_stretch_keeps_seals(rig: Rig, before: Rig, place: Place) {
  require place.hose < before.hoses.size and place.stretch < before.hoses[place.hose].stretches.size
  require not before.hoses[place.hose].is_pinched(before.hoses[place.hose].stretches[place.stretch])
  require rig.conserves(before) and keeps_to_itself(rig, before, place)
  claim keeps_seals(rig, before)

  prove every group: Group {
    if is_sealed_off(before, group) { holds_the_same(rig, before, group) }
  } by {
    totals_follow(rig.tanks, before.tanks, group.tanks, tank => tank.sealed_air())
    totals_follow(rig.tanks, before.tanks, group.tanks, tank => tank.water)
    totals_follow(rig.hoses, before.hoses, group.hoses, hose => hose.air())
    totals_follow(rig.hoses, before.hoses, group.hoses, hose => hose.water())
  }
}

// Whatever happens among the open tanks, no seal is broken if all the rest have what they had.
pub proof fn open_tanks_break_no_seal(rig: Rig, before: Rig) {
  require same_apparatus(rig, before)
  require every index, tank in rig.tanks {
    was = before.tanks[index]
    tank.air == was.air and (tank.water == was.water or not was.is_sealed())
  }

  require every index, hose in rig.hoses {
    hose.water() == before.hoses[index].water() and hose.air() == before.hoses[index].air()
  }

  claim keeps_seals(rig, before)

  prove every group: Group {
    if is_sealed_off(before, group) { holds_the_same(rig, before, group) }
  } by {
    totals_follow(rig.tanks, before.tanks, group.tanks, tank => tank.water)
    totals_follow(rig.hoses, before.hoses, group.hoses, hose => hose.air())
  }
}

// If only the chosen items change, their total changes as the whole does. If only the others do, it
// stays as it was. If none shrinks, nor does it.
proof fn totals_follow<T: Exact>(now: [T], was: [T], chosen: Set<Int>, amount: fn(T) -> Int) {
  require now.size == was.size

  spec gain = total(now, chosen, amount) - total(was, chosen, amount)
  claim if every k in 0..now.size { chosen.has(k) or amount(now[k]) == amount(was[k]) } {
    gain == now.sum(amount) - was.sum(amount)
  }

  claim if every k in 0..now.size { not chosen.has(k) or amount(now[k]) == amount(was[k]) } {
    gain == 0
  }

  claim if every k in 0..now.size { amount(now[k]) >= amount(was[k]) } { gain >= 0 }

  if now.size > 0 {
    totals_follow(now[..now.size - 1], was[..now.size - 1], chosen, amount)
  }
}
