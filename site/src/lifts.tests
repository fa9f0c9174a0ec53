// A pump delivers no water more than its strength above its source's surface, even as a jet.
import shading { vec2 }
import ./bench { Bench }
import ./current { Arrival }
import ./pump { Pump }
import ./rig { Rig }
import ./route
import ./tap { Tap }
import ./tools/sketch { draw }
import ./units { to_cells }
import ./physics

// Fits a pump to the first hose, at its nearest joint.
fn fit_pump(edit rig: Rig, x: F32, y: F32) {
  rig.hoses[0].pump = Pump { joint: route.nearest(rig.hoses[0].path, vec2(x, y)).0 }
}

// A pump of 50 on a hose from 5 up to 50, which points at a tank whose rim is at 72.
fn sucking_air(tap_rate: F32) -> Bench {
  var rig = Rig { taps: [Tap { at: vec2(-44, 25), dye: :pink, rate: tap_rate }] }
  draw(edit rig, :tank, [(-50, 3), (-30, 13)])
  draw(edit rig, :tank, [(-4, 60), (36, 72)])
  draw(edit rig, :hose, [(-40, 5), (-20, 5), (-20, 30), (-15, 50)])
  fit_pump(edit rig, -20, 15)
  Bench(rig)
}

test "a pump's jet doesn't fill a tank that's beyond its strength, at any of the tap's flows" {
  var bench = sucking_air(each(0.3, 0.7, 1.5)), arrivals = List<Arrival>()
  for _ in 0..2 * 60 * 60 {
    bench.step(edit arrivals)
    expect bench.rig.tanks[1].water == 0
  }
}

test "a pump that sucks air keeps up with a slow tap, and throws no drop past its strength" {
  var bench = sucking_air(each(0.3, 0.7)), arrivals = List<Arrival>()
  for _ in 0..2 * 60 * 60 {
    bench.step(edit arrivals)
    expect bench.rig.tanks[0].surface() <= 550
    expect bench.rig.room.drops.all(drop => drop.at.y <= 56.5)
  }

  expect bench.rig.room.drained > bench.poured - 400
}

// The highest that any drop in flight gets, with no tank in its way.
fn highest_flight(rig: Rig) -> F32 {
  var highest: F32 = 0
  for flying in rig.room.drops {
    var drop = copy flying
    while drop.velocity.y > 0 {
      highest = max(highest, drop.at.y)
      drop.fall()
    }

    highest = max(highest, drop.at.y)
  }

  highest
}

test "a pumped fountain starts high, and stays within its strength down to the last water" {
  set_time_limit(120s)
  var rig = Rig {}, arrivals = List<Arrival>(), highest: F32 = 0
  draw(edit rig, :tank, [(-70, 3), (-10, 13)])
  rig.tanks[0].water = rig.tanks[0].shape.capacity()
  draw(edit rig, :hose, [(-40, 5), (0, 5), (0, 20)])
  fit_pump(edit rig, -20, 5)
  for count in 0..60 * 60 {
    surface = to_cells(rig.tanks[0].surface())

    // Only the drops that leave the hose in this step are left in flight.
    rig.room.drops.clear()
    physics.step(edit rig, edit arrivals)
    expect highest_flight(rig) <= surface + 51
    highest = max(highest, highest_flight(rig))
    if count == 5 * 60 { expect highest > 45 }
  }

  expect rig.tanks[0].surface() == 500 and rig.hoses[0].water() == 0
}
