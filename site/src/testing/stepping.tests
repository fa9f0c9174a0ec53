// Helpers that let time pass on a rig, a bench or a world.
import ../arrival { Arrival }
import ../bench { Bench }
import ../physics
import ../rig { Rig }
import ../tools/hand { Hand }
import ../world { World }

pub trait Stepping { advance(edit self) }

// A rig's taps don't run, since only a bench pours.
Rig is Stepping {
  fn advance(edit self) {
    var arrivals = List<Arrival>()
    physics.step(edit self, edit arrivals)
  }
}

Bench is Stepping {
  fn advance(edit self) {
    var arrivals = List<Arrival>()
    @step(edit arrivals)
  }
}

World is Stepping {
  fn advance(edit self) { @step(Hand()) }
}

pub fn run_for<T: Stepping>(edit subject: T, seconds: Size) {
  for _ in 0..seconds * 60 { subject.advance() }
}

// Whether every step of the next two seconds leaves the tanks and the hoses' parcels as they are.
pub fn is_still(edit rig: Rig) -> Bool {
  (tanks, parcels) = (rig.tanks, rig.hoses.map(hose => hose.parcels))
  for _ in 0..120 {
    rig.advance()
    if rig.tanks != tanks or rig.hoses.map(hose => hose.parcels) != parcels { return false }
  }

  true
}

// Runs until nothing moves, which has to be within ten minutes.
pub fn settle(edit rig: Rig) {
  var rounds = 0
  while not is_still(edit rig) {
    run_for(edit rig, 3)
    rounds += 1
    expect rounds < 200
  }
}

// ## Where it has come to rest

// How many ticks the highest surface is above the lowest.
pub fn spread(rig: Rig) -> Int {
  surfaces = rig.tanks.map(tank => tank.surface())
  (surfaces.max() else 0) - (surfaces.min() else 0)
}

// How far the second tank's surface is above the first's.
pub fn rise(rig: Rig) -> Int { rig.tanks[1].surface() - rig.tanks[0].surface() }

// Comes to rest, with the twins within half a cell of these depths.
pub fn expect_rests_at(edit rig: Rig, depths: [Int; 2]) {
  total = rig.water_in_play()
  settle(edit rig)
  for k, depth in depths {
    expect (rig.tanks[k].surface() - 2000 - depth * 100).abs() <= 50
  }

  expect rig.water_in_play() == total and rig.room.drained == 0
}
