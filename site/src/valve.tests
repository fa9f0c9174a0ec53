import ./arrival { Arrival }
import ./change { Change }
import ./dye { Dye }
import ./hose { Hose }
import ./physics
import ./pump { Pump, Strength }
import ./rig { Rig }
import ./shape { Shape }
import ./testing/fixtures {
  air_line, hose_through, join, rig_of, running_pump, set_pump, set_valve, stopped_pump, twin,
  twins, twins_through_box,
}
import ./testing/samples { Link, Vessel, row_of_vessels, top_up }
import ./testing/stepping { expect_rests_at, rise, run_for, settle }

const forward = Valve { joint: 120 }
const backward = Valve { joint: 120, toward: :start }

test "a valve holds what a pump has lifted, until it's turned round, and then stops the pump" {
  var rig = twins()
  set_pump(edit rig, running_pump)
  expect_rests_at(edit rig, [5, 55])
  set_valve(edit rig, forward)
  set_pump(edit rig, stopped_pump)
  held = copy rig
  run_for(edit rig, 600)
  expect rig == held

  set_valve(edit rig, backward)
  expect_rests_at(edit rig, [30, 30])
  set_pump(edit rig, running_pump)
  level = copy rig
  run_for(edit rig, 10)
  expect rig == level
}

test "along its arrow, a valve is as free as plain hose" {
  var plain = each(twins(), air_line())
  set_pump(edit plain, running_pump)
  var rig = copy plain
  set_valve(edit rig, forward)
  run_for(edit plain, 10)
  run_for(edit rig, 10)
  set_valve(edit rig, none)
  expect rig == plain
}

test "a valve holds water back through a full box with a lid, until it's turned round" {
  var rig = twins_through_box(), arrivals = List<Arrival>()
  set_valve(edit rig, backward, hose: 1)
  for _ in 0..60 * 60 {
    before = rig.tanks[1].water
    physics.step(edit rig, edit arrivals)
    expect rig.tanks[1].water <= before
  }

  set_valve(edit rig, forward, hose: 1)
  settle(edit rig)
  expect rise(rig).abs() <= 10

  set_valve(edit rig, none, hose: 1)
  set_pump(edit rig, Pump { ..running_pump, strength: :low }, hose: 1)
  settle(edit rig)
  expect (rise(rig) - 2000).abs() <= 10
}

test "a way into a lidded box that a valve has shut doesn't hide a pumped one beside it" {
  var rig = twins_through_box()
  join(edit rig, -32, -3)
  set_valve(edit rig, forward)
  set_pump(edit rig, Pump { ..running_pump, strength: :low }, hose: 2)
  settle(edit rig)
  expect (rise(rig) - 2000).abs() <= 10
}

test "with a valve pointing in, a jar keeps every unit of air that was pumped into it" {
  var rig = air_line()
  set_pump(edit rig, running_pump)
  set_valve(edit rig, forward)
  settle(edit rig)
  pumped = rig.tanks[0].sealed_air()
  set_pump(edit rig, stopped_pump)
  run_for(edit rig, 60)
  expect 2940 <= pumped <= 2950 and rig.tanks[0].air == pumped
}

test "a valve acts only on its own side of a prick" {
  var rig = twins()
  set_valve(edit rig, Valve { joint: 200, toward: :end })
  Change.prick(0, 120).apply(edit rig)
  run_for(edit rig, 5)
  expect rig.tanks[0].water < 2500 and rig.tanks[1].water == 2880
}

test "a valve traps the air that would have to go through it, until the hose is primed" {
  var rig = rig_of([twin(-20, 30), twin(20, 30)], [hose_through([(-20, 21), (20, 41)])])
  set_valve(edit rig, Valve { joint: 60, toward: :start })
  rig.prime(0, Dye.blue.tint())
  Change.bubble(0, 20).apply(edit rig)
  settle(edit rig)
  expect rig.hoses[0].parcels[46..60].all(parcel => parcel.is_air()) and rig.hoses[0].air() == 14
  Change.prime(0, :blue).apply(edit rig)
  expect rig.hoses[0].air() == 0
}

test "loose water drains through a valve that points down, and stands on one that points up" {
  var rig = rig_of([], [hose_through([(0, 80), (0, 20)])])
  rig.hoses[0].parcels[10..50].fill(:water(Dye.blue.tint()))
  set_valve(edit rig, backward)
  settle(edit rig)
  expect rig.hoses[0].parcels[80..120].all(parcel => parcel.is_water())
  set_valve(edit rig, forward)
  settle(edit rig)
  expect rig.hoses[0].water() == 0
}

// ## Any tanks, any hose and any air

// A valve and perhaps a pump, each so many 256ths of the way along a hose.
data Outfit { valve: (u8, Side), pump: (u8, Side, Strength)? }

fn Outfit.fit(self, edit hose: Hose) {
  hose.valve = Valve { joint: joint_at(hose, @valve.0), toward: @valve.1 }
  hose.pump =
    @pump.map(((at, toward, strength)) => Pump { joint: joint_at(hose, at), toward, strength })
}

fn joint_at(hose: Hose, along: u8) -> Size { 1 + Int(along) * (hose.parcels.size - 1) / 256 }

// The water and the air on one side of the valve, in the hose and in the tank there.
fn held_on(rig: Rig, side: Side) -> (Int, Int) {
  hose = rig.hoses[0]
  joint = hose.valve?.joint else panic("it has a valve")
  parcels = if side == :start { hose.parcels[..joint] } else { hose.parcels[joint..] }
  tank = rig.tanks[if side == :start { 0 } else { 1 }]
  (
    tank.water + parcels.count(it => it.is_water()),
    tank.sealed_air() + parcels.count(it => it.is_air()),
  )
}

test "in no step does any water or air get back through a valve" (
  vessels: [Vessel; 2],
  link: Link,
  outfit: Outfit,
  is_deep: Bool,
  squeeze: [u8; 2],
) {
  set_time_limit(120s)
  var rig = row_of_vessels(vessels, [link]), arrivals = List<Arrival>()
  if is_deep { top_up(edit rig) }
  for index, extra in squeeze {
    rig.set_lid(index, true)
    rig.tanks[index].air = rig.tanks[index].sealed_air() + extra
  }

  outfit.fit(edit rig.hoses[0])
  (water, air) = (rig.water_in_play(), rig.enclosed_air())
  for _ in 0..1200 {
    before = held_on(rig, outfit.valve.1)
    physics.step(edit rig, edit arrivals)
    after = held_on(rig, outfit.valve.1)
    expect after.0 >= before.0 and after.1 >= before.1
  }

  expect rig.water_in_play() == water and rig.enclosed_air() == air
}

test "a valve holds the tank that it points to no lower than the pump would, unless air is trapped" (
  vessels: [Vessel; 2],
  link: Link,
  outfit: Outfit,
) {
  set_time_limit(120s)
  var rig = row_of_vessels(vessels, [link])
  for edit tank in rig.tanks {
    tank.shape = Shape.box(24, 160)
    tank.water += 65 * 96
  }

  outfit.fit(edit rig.hoses[0])
  settle(edit rig)
  hose = rig.hoses[0]
  above = (rise(rig) - (hose.pump?.boost() else 0)) * outfit.valve.1.sign()
  expect above > -100 or hose.air() > 0

  // Any such air would have to go downhill or through the valve to get out.
  joint = joint_at(hose, outfit.valve.0)
  for slot, parcel in hose.parcels {
    way_out = if slot < joint {
      hose.heights[..slot + 2].reversed()
    } else {
      copy hose.heights[slot..]
    }

    expect parcel.is_water() or not way_out.is_sorted()
  }
}
