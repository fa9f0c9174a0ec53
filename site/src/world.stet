// The bench, and all that's needed to show it.
import browser
import ./arrival { Arrival }
import ./bench { Bench }
import ./change { Change }
import ./examples { Example }
import ./lids
import ./look/paint { View }
import ./look/picture
import ./scenery/scenery { Scenery }
import ./snapshot { Snapshot }
import ./tools/hand { Hand }
import ./units { Pace, step_seconds }

pub type World {
  pub readonly example: Example,
  pub readonly bench: Bench,
  scenery: Scenery,
  time: F32 = 0,
}

pub fn World.new(example: Example) -> World { World.around(Bench(example.rig()), example) }

fn World.around(take bench: Bench, example: Example) -> World {
  scenery = Scenery(bench.rig, creatures: example.creatures(bench.rig))
  World { example, scenery, bench }
}

pub fn World.snapshot(self, pace: Pace) -> Snapshot {
  Snapshot { example: @example, pace, rig: @bench.rig, poured: @bench.poured }
}

// It's none if the snapshot breaks the bench's rules. The scenery starts afresh.
pub fn World.restore(snapshot: Snapshot) -> World? {
  World.around(try Bench.reopen(snapshot.rig, snapshot.poured), snapshot.example)
}

// The jug pours this many units in each step.
const jug_rate = 4

pub fn World.apply(edit self, changes: [Change]) {
  for change in changes {
    arrivals = @bench.apply(change)
    @scenery.greet_all(arrivals, @bench.rig)
  }

  @scenery.refit(@bench.rig)
}

// Whether the jug would pour anything in the next step.
pub fn World.is_pouring(self, hand: Hand) -> Bool {
  hand.stream() is some(drop) and not lids.must_wait(@bench.rig, drop.at)
}

pub fn World.step(edit self, hand: Hand) {
  var arrivals = List<Arrival>()
  if hand.stream() is some(drop) { @bench.pour(drop, jug_rate, edit arrivals) }
  @bench.step(edit arrivals)
  @scenery.step(@bench.rig, arrivals, @time)

  // The clock starts over each hour, before an F32 gets too coarse for it.
  @time = (@time + step_seconds) % 3600
}

// The view of the bench in a canvas of this size.
pub fn World.view(self, hand: Hand, width: F32, height: F32) -> View {
  extent = hand.held_extent else @bench.rig.extent()
  View { ..View(width, height, @example.half_width).taking_in(extent), time: @time }
}

pub fn World.draw(self, canvas: HTMLCanvasElement, hand: Hand) {
  rig = hand.preview(@bench.rig) else @bench.rig
  picture.draw(canvas, rig, @scenery, hand, @view(hand, F32(canvas.width), F32(canvas.height)))
}
