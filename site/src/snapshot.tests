import shading { vec2 }
import ./bench { Bench }
import ./change { Change }
import ./hose { Hose }
import ./pump { Pump }
import ./route
import ./shape { Shape }
import ./tank { Tank }
import ./tap { Tap }
import ./testing/fixtures { box, largest, row_of_boxes, text_of }
import ./testing/samples { Stroke, tinker }
import ./testing/stepping { run_for }
import ./valve { Valve }
import ./world { World }

fn reopened(text: Str) -> Bench? {
  snapshot = try Snapshot.read(text)
  Bench.reopen(snapshot.rig, snapshot.poured)
}

fn reloaded(bench: Bench) -> Bench {
  reopened(text_of(bench.rig, bench.poured)) else panic("it wasn't brought back")
}

test "Heron's fountain runs on after a reload just as it would have" {
  var bench = Bench(Example.heron.rig())
  run_for(edit bench, 20)
  bench.apply(:pinch(2, 84))
  var twin = reloaded(bench)
  bench.apply(:unpinch(2, 84))
  twin.apply(:unpinch(2, 84))
  run_for(edit bench, 30)
  run_for(edit twin, 30)
  expect twin == bench and twin.rig.tanks[1].water < 1500
}

test "whatever tinkering makes is brought back, and runs on the same" (
  example: Example,
  strokes: [Stroke; 6],
) {
  set_time_limit(120s)
  var bench = Bench(example.rig())
  for stroke in strokes {
    var twin = reloaded(bench)
    tinker(edit bench, stroke)
    tinker(edit twin, stroke)
    expect twin == bench
  }
}

// A rig as it's kept in people's browsers. No change to a saved type may keep it from being read.
const pinched_hose: [u8] = embed "golden/pinched-hose.txt"

test "a kept hose comes back with its pinch, its prick, its pump and its valve" {
  bench = reopened(pinched_hose.utf8_lossy()) else panic("it wasn't brought back")
  hose = bench.rig.hoses[0]
  expect hose.pinches == [20] and hose.pricks() == [14] and hose.water() == 32
  expect hose.pump == Pump { joint: 4 } and hose.valve == Valve { joint: 9 }
}

test "an example comes back without the creatures whose tank was erased" {
  var world = World(each(Example.all))
  while not world.bench.rig.tanks.is_empty() {
    world.apply([:remove_tank(0)])
    expect World.restore(world.snapshot(:paused))?.bench == world.bench
    creatures = world.example.creatures(world.bench.rig)
    expect creatures.all(creature => world.bench.rig.tank_with(creature.tank) is not none)
  }
}

test "fish come back under whatever water is left" {
  var rig = Example.fish_tank.rig()
  rig.tanks[0].water = rig.tanks[0].shape.volume_to(6)
  fish = Example.fish_tank.creatures(rig).filter(creature => creature.kind == :fish)
  expect fish.size == 5 and fish.all(it => 0 < it.at.y < 6)
}

test "fifteen tanks are brought back, but not sixteen" {
  expect reopened(text_of(row_of_boxes(15), 0)) is not none
    and reopened(text_of(row_of_boxes(16), 0)) is none
}

type Fault =
  | water_made
  | air_made
  | hose_unplugged
  | tanks_overlap
  | tank_sunk
  | tank_too_short
  | ids_clash
  | id_not_yet_given
  | hose_uncovered
  | hose_overrun
  | heights_wrong
  | pinch_off_hose
  | pump_at_end
  | valve_on_prick
  | valve_on_pump
  | too_many_hoses
  | too_many_taps
  | tap_nowhere
  | drop_too_fast
  | flood

test "a rig that breaks a rule of the bench isn't brought back" {
  var bench = Bench(Example.heron.rig())
  run_for(edit bench, 5)
  var rig = copy bench.rig, poured = bench.poured
  expect reopened(text_of(rig, poured)) == bench
  match each(Fault.all) {
    :water_made => rig.tanks[0].water += 1
    :air_made => rig.tanks[1].air = rig.tanks[1].sealed_air() + 1
    :hose_unplugged => rig.hoses[0].stretches[0].start.tank = 7
    :tanks_overlap => rig.add_tank(box(45, 20))
    :tank_sunk => rig.add_tank(box(100, 0))
    :tank_too_short => rig.add_tank(Tank { ..box(100, 10), shape: Shape.box(20, 3) })
    :ids_clash => rig.tanks[1].id = 0
    :id_not_yet_given => rig.next_id = 2
    :hose_uncovered => rig.hoses[0].stretches.clear()
    :hose_overrun => rig.hoses[0].stretches[0].end.joint += 1
    :heights_wrong => rig.hoses[0].heights[9] += 1
    :pinch_off_hose => rig.hoses[0].pinches.push(rig.hoses[0].path.size)
    :pump_at_end => rig.hoses[0].pump = Pump { joint: rig.hoses[0].parcels.size }
    :valve_on_prick => {
      rig.hoses[0].prick(50)
      rig.hoses[0].valve = Valve { joint: 50 }
      rig.reconnect()
    }
    :valve_on_pump =>
      (rig.hoses[0].pump, rig.hoses[0].valve) = (Pump { joint: 50 }, Valve { joint: 50 })
    :too_many_hoses => for _ in 3..41 { rig.add_hose(Hose.pinhole(rig.tanks[0], vec2(0, 55))) }
    :too_many_taps => rig.taps = List.filled(13, Tap { at: vec2(0, 80), dye: :blue })
    :tap_nowhere => rig.taps.push(Tap { at: vec2(F32(0.0) / 0, 80), dye: :blue })
    :drop_too_fast => rig.room.drops[0].velocity.y = F32(1.0) / 0
    :flood => (rig.tanks[0].water, poured) = (rig.tanks[0].water + (1 << 40), poured + (1 << 40))
  }

  expect reopened(text_of(rig, poured)) is none
}

test "a snapshot with a damaged byte is refused, or else it runs" (place: u16, flipped: u8) {
  set_time_limit(120s)
  var bench = Bench(row_of_boxes(2))
  hose = Hose(route.through([vec2(9, 12), vec2(16, 12)]))
  changes: List<Change> = [
    :add_hose(hose),
    :prime(0, :pink),
    :prick(0, 14),
    :pinch(0, 20),
    :set_lid(1, true),
    :set_pump(0, Pump { joint: 4 }),
    :set_valve(0, Valve { joint: 9 }),
  ]
  for change in changes + [Change.add_tap(Tap { at: vec2(0, 20), dye: :blue })] {
    bench.apply(change)
  }

  run_for(edit bench, 1)
  whole =
    bytes.encode(Snapshot { example: :blank, pace: :fast, rig: bench.rig, poured: bench.poured })
  for k in 0..40 {
    var damaged = copy whole
    damaged[(Int(place) + k * 61) % whole.size] ^= flipped
    var survivor = reopened(codec.base64(damaged)) else continue
    run_for(edit survivor, 1)
  }
}

test "the largest rig fits in the five million letters that a browser keeps" {
  set_time_limit(120s)
  bench = largest()
  expect text_of(bench.rig, bench.poured).size < 5_000_000 and reloaded(bench) == bench
}
