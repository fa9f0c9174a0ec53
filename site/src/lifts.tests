// A pump delivers no water more than its strength above its source's surface, even as a jet.
import shading { vec2 }
import ./arrival { Arrival }
import ./bench { Bench }
import ./change { Change }
import ./dye { Dye }
import ./physics
import ./pump { Pump, Strength }
import ./route
import ./tap { Tap }
import ./testing/fixtures { click, draw, hose_through, pictured, rig_of, set_pump, twin }
import ./testing/stepping { is_still, run_for, settle }
import ./units { Ticks, to_cells }
import ./valve { Valve }

// ## Inside the hose

// The height at which the water from a hose's start ends.
fn top_of_column(rig: Rig) -> Int {
  hose = rig.hoses[0]
  hose.heights[hose.parcels.find_where(parcel => parcel.is_air()) else hose.parcels.size]
}

test "a pump at the top of a dry hose lifts as high as its strength, until it's pricked below" {
  var rig = rig_of([twin(0, 30)], [hose_through([(0, 21), (50, 90)])])
  near_top = Pump { joint: rig.hoses[0].parcels.size - 20 }
  set_pump(edit rig, Pump { ..near_top, strength: :low })
  settle(edit rig)
  expect (top_of_column(rig) - rig.tanks[0].surface() - 2000).abs() <= 100
  expect rig.tanks[0].water + rig.hoses[0].water() == 2880

  set_pump(edit rig, near_top)
  settle(edit rig)
  expect (rig.tanks[0].surface() - 4000).abs() <= 100

  held = rig.tanks[0].water
  joint = rig.hoses[0].heights.partition_point(height => height < rig.tanks[0].surface() + 500)
  Change.prick(0, joint).apply(edit rig)
  for _ in 0..30 {
    run_for(edit rig, 1)
    expect rig.tanks[0].water >= held
  }

  expect rig.hoses[0].parcels[joint..].all(parcel => parcel.is_air())
  expect rig.hoses[0].stretches[1].traveled > rig.hoses[0].stretches[0].traveled + 10_000
}

test "a weak pump lifts loose water out of a hose, and lets none slide back" {
  var rig = rig_of([], [hose_through([(0, 20), (60, 39)])]), arrivals = List<Arrival>()
  rig.hoses[0].parcels[4..64].fill(:water(Dye.blue.tint()))
  set_pump(edit rig, Pump { joint: each(20, 200), strength: :low })
  for _ in 0..600 {
    physics.step(edit rig, edit arrivals)
    expect rig.hoses[0].parcels[..4].all(parcel => parcel.is_air())
  }

  expect rig.hoses[0].water() == 0
}

// How far above the tank's surface, or the hose's mouth, a pump ever gets water in this many
// seconds. The tank starts shallow, and gets a unit every few steps, so the pump draws water and
// air by turns.
fn highest_lift(take rig: Rig, seconds: Size, interval: Size) -> Int {
  var arrivals = List<Arrival>(), level = 0, highest = 0
  for count in 0..seconds * 60 {
    if count % interval == 0 { rig.tanks[0].water += 1 }
    hose = rig.hoses[0]
    level = max(level, max(rig.tanks[0].surface(), hose.heights[0]))
    for slot, parcel in hose.parcels {
      if parcel.is_water() { highest = max(highest, hose.heights[slot + 1] - level) }
    }

    physics.step(edit rig, edit arrivals)
  }

  highest
}

test "a pump's ceiling has no favorite direction" (joints: List<(Bool, u16)>, ceiling: Ticks) {
  parcels = pictured(joints.map(joint => if joint.0 { "~" } else { "." }).join(""))
  var heights: List<Height> = [0]
  for joint in joints { heights.push(joint.1) }
  expect would_climb_past(parcels, heights, :end, ceiling)
    == would_climb_past(parcels.reversed(), heights.reversed(), :start, ceiling)
}

test "a pump that sucks air doesn't blow water higher than its strength" {
  var rig = rig_of([twin(0, 1)], [hose_through([(0, 21), (30, 140)])])
  strength = each(Strength.all)
  set_pump(edit rig, Pump { joint: each(10, 400), strength })
  rig.hoses[0].valve = each(none, some(Valve { joint: 60 }))
  expect strength.cells * 100 - 200 < highest_lift(rig, 20, 4) <= strength.cells * 100
}

test "no pump gets water higher than its strength in a hose that began dry" (
  bends: [u8; 3],
  strength: Strength,
  joints: (u8, u8?),
  depth: u8,
  interval: u8,
) {
  set_time_limit(120s)
  points = List.filled_by(3, k => (F32(k + 1) * 30, F32(bends[k]) / 2))
  var rig = rig_of([twin(0, depth % 4)], [hose_through([(F32(0), F32(21))] + points)])
  set_pump(edit rig, Pump { joint: 1 + Int(joints.0), strength })
  rig.hoses[0].valve = joints.1.map(joint => Valve { joint: 1 + Int(joint) })
  expect highest_lift(rig, 15, 1 + Int(interval % 8)) <= strength.cells * 100
}

// ## Where it comes out

// A pump of 50 on a hose from 5 up to 50, which points at a tank whose rim is at 72.
fn sucking_air(tap_rate: F32) -> Bench {
  var rig = Rig { taps: [Tap { at: vec2(-44, 25), dye: :pink, rate: tap_rate }] }
  draw(edit rig, :tank, [(-50, 3), (-30, 13)])
  draw(edit rig, :tank, [(-4, 60), (36, 72)])
  draw(edit rig, :hose, [(-40, 5), (-20, 5), (-20, 30), (-15, 50)])
  click(edit rig, :pump, -20, 15)
  Bench(rig)
}

test "a pump's jet doesn't fill a tank that's beyond its strength, at any of the tap's flows" {
  var bench = sucking_air(each(0.3, 0.7, 1.5)), arrivals = List<Arrival>()
  for _ in 0..2 * 60 * 60 {
    bench.step(edit arrivals)
    expect bench.rig.tanks[1].water == 0
  }
}

test "a pump that sucks air keeps up with a slow tap, and throws no drop past its strength" {
  var bench = sucking_air(each(0.3, 0.7)), arrivals = List<Arrival>()
  for _ in 0..2 * 60 * 60 {
    bench.step(edit arrivals)
    expect bench.rig.tanks[0].surface() <= 550
    expect bench.rig.room.drops.all(drop => drop.at.y <= 56.5)
  }

  expect bench.rig.room.drained > bench.poured - 400
}

// The highest that any drop in flight gets, with no tank in its way.
fn highest_flight(rig: Rig) -> F32 {
  var highest: F32 = 0
  for flying in rig.room.drops {
    var drop = copy flying
    while drop.velocity.y > 0 {
      highest = max(highest, drop.at.y)
      drop.fall()
    }

    highest = max(highest, drop.at.y)
  }

  highest
}

test "a pumped fountain starts high, and stays within its strength down to the last water" {
  set_time_limit(120s)
  var rig = Rig {}, arrivals = List<Arrival>(), highest: F32 = 0
  draw(edit rig, :tank, [(-70, 3), (-10, 13)])
  rig.tanks[0].water = rig.tanks[0].shape.capacity()
  draw(edit rig, :hose, [(-40, 5), (0, 5), (0, 20)])
  click(edit rig, :pump, -20, 5)
  for count in 0..60 * 60 {
    surface = to_cells(rig.tanks[0].surface())

    // Only the drops that leave the hose in this step are left in flight.
    rig.room.drops.clear()
    physics.step(edit rig, edit arrivals)
    expect highest_flight(rig) <= surface + 51
    highest = max(highest, highest_flight(rig))
    if count == 5 * 60 { expect highest > 45 }
  }

  expect rig.tanks[0].surface() == 500 and rig.hoses[0].water() == 0
}

test "a pump doesn't push water out of a primed hose's high end, however many bubbles lighten it" {
  var rig = rig_of([twin(0, 5)], [hose_through([(0, 21), (0, 100)])])
  rig.prime(0, Dye.blue.tint())
  for joint in 100..300 by 14 { rig.blow_bubble(0, joint) }
  click(edit rig, :pump, 0, 30)
  drained = rig.room.drained
  run_for(edit rig, 10)
  expect rig.room.released == 0 and rig.room.drained == drained
}

test "a pump still blows the room's air into a tank that's far above its inlet" {
  hose = hose_through([(-40, 5), (-40, 90), (0, 90), (0, 60)])
  var rig = rig_of([twin(0, 55)], [hose])
  run_for(edit rig, 5)
  expect rig.hoses[0].water() > 50
  click(edit rig, :pump, -40, 30)
  run_for(edit rig, 5)
  expect rig.hoses[0].water() == 0 and rig.hoses[0].stretches[0].traveled > 1000
}

test "a pump doesn't clear an end in a high tank while its inlet is in a tank, even an empty one" {
  var rig = Rig {}
  draw(edit rig, :tank, [(-12, 55), (12, 85)])
  draw(edit rig, :tank, [(-50, 3), (-30, 13)])
  rig.tanks[0].water = 960
  draw(edit rig, :hose, [(-40, 5), (-40, 90), (0, 90), (0, 60)])
  run_for(edit rig, 5)
  click(edit rig, :pump, -40, 30)
  expect is_still(edit rig) and rig.tanks[0].water == 942 and rig.hoses[0].water() == 18

  click(edit rig, :erase, -33, 8)
  run_for(edit rig, 5)
  expect rig.tanks.map(tank => tank.water) == [960] and rig.hoses[0].water() == 0
  var arrivals = List<Arrival>()
  physics.step(edit rig, edit arrivals)
  expect arrivals.any(it => it.parcel.is_air() and it.tank == 0)
}

// ## Any dry hose, with any pump

// A height, from the bench top to a tenth more than a pump's strength above a mouth at 21.
type Percent = Int where 0 <= it <= 110

fn height_at(percent: Percent, strength: Strength) -> F32 {
  4 + F32(percent * (17 + strength.cells)) / 100
}

// A hose runs from a shallow source through its `bends`. It ends in the air, or in a narrow tank
// that's filled to `catch_level`, though never past the pump's reach. The other places are so many
// joints from the source.
data Works {
  bends: [Percent; 5],
  strength: Strength,
  is_drawn_backward: Bool,
  valve: u8?,
  prick: u16?,
  catch_level: Percent?,
}

fn Works.rig(self) -> Rig {
  var rig = Rig { tanks: [twin(0, 1)] }
  if @catch_level is some(percent) {
    draw(edit rig, :tank, [(148, 3), (152, 160)])
    rig.tanks[1].water = (height_at(min(percent, 100), @strength) - 3).to_int_clamped(0, 160) * 16
  }

  points =
    [(F32(0), F32(21))] + List.filled_by(5, k => (F32(k + 1) * 30, height_at(@bends[k], @strength)))
  rig.add_hose(hose_through(if @is_drawn_backward { points.reversed() } else { points }))
  edit hose = rig.hoses[0]
  (toward, last) = (if @is_drawn_backward { Side.start } else { Side.end }, hose.parcels.size)
  joints = [10, 20 + Int(@valve else 0), 300 + Int(@prick else 0) % (last - 300)].map(along => {
    if @is_drawn_backward { last - along } else { along }
  })

  hose.pump = Pump { joint: joints[0], toward, strength: @strength }
  if @valve is not none { hose.valve = Valve { joint: joints[1], toward } }
  if @prick is not none { hose.prick(joints[2]) }
  rig.reconnect()
  rig
}

// That of any water, whether it's in a tank, in the hose or in flight.
fn highest_water(rig: Rig) -> F32 {
  var highest: F32 = 0
  for tank in rig.tanks { highest = max(highest, to_cells(tank.surface())) }
  for drop in rig.room.drops { highest = max(highest, drop.at.y) }
  hose = rig.hoses[0]
  for slot, parcel in hose.parcels {
    if parcel.is_water() { highest = max(highest, hose.path[slot].y) }
  }

  highest
}

// The source gets `burst` units at a time, so the pump draws water and air by turns.
fn expect_within_reach(works: Works, burst: u8) {
  var rig = works.rig(), arrivals = List<Arrival>(), level: F32 = 21
  for count in 0..20 * 60 {
    if count % (2 * Int(burst) + 2) == 0 { rig.tanks[0].water += 1 + Int(burst) }
    level = max(level, to_cells(rig.tanks[0].surface()))
    physics.step(edit rig, edit arrivals)
    expect highest_water(rig) <= level + F32(works.strength.cells) + 1
  }
}

test "no water gets more than a pump's strength above its source, by any way at all" (
  works: Works,
  burst: u8,
) {
  set_time_limit(120s)
  expect_within_reach(works, burst)
}

const plain = Works {
  bends: [20; 5],
  strength: :medium,
  is_drawn_backward: false,
  valve: none,
  prick: none,
  catch_level: none,
}

test "a pump that sucks air doesn't fill a tank past its strength from below" {
  expect_within_reach(Works { ..plain, bends: [30, 40, 50, 60, 70], catch_level: 100 }, 0)
}

test "water that a pump has lifted doesn't fall, and drive the water ahead of it higher" {
  works = Works { ..plain, bends: [4, 41, 5, 6, 105], is_drawn_backward: true, valve: 111 }
  expect_within_reach(works, 119)
}

test "no drip from a prick leaps past a stalled pump's strength" {
  var rig = rig_of([], [hose_through([(0, 20), (0, 45), (20, 40), (60, 39.8)])])
  edit hose = rig.hoses[0]
  hose.pump = Pump { joint: 10, strength: :low }
  prick = route.nearest(hose.path, vec2(22, 40)).0
  hose.prick(prick)
  hose.parcels[prick - 30..prick].fill(:water(Dye.blue.tint()))
  hose.parcels[82..86].fill(:water(Dye.blue.tint()))
  var arrivals = List<Arrival>()
  for _ in 0..120 {
    physics.step(edit rig, edit arrivals)
    expect rig.room.drops.all(drop => drop.at.y <= 41)
  }

  expect rig.room.released > 0
}
