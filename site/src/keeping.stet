// Keeps one rig in the browser, for all its windows. It's that of the window in which a person last
// changed something, whatever the water is doing in the others.
//
// To tell whose it is, each change gets a random mark, which is kept with the rig. A change is
// always kept, and running water only while no other window's mark has taken its place.
import widgets/toasts
import ./snapshot { Snapshot, mark_of }
import ./units { Pace }
import ./world { World }

const storage_key = "rig"

// `own` is the mark of the last change to this window's rig. If that was made here, `replaced` is
// the one that was kept until then.
data Marks { own: Int = 0, replaced: Int? = none }

// Whose rig is kept. An `outdated` one is still there if the browser refused this window's change,
// or if another window saved its water in the same instant.
type Owner = this_window | outdated | another_window

fn Marks.owner_of(self, kept: Int?) -> Owner {
  if kept is none or kept == @own { return :this_window }
  if kept == @replaced { :outdated } else { :another_window }
}

var marks = Marks {}

// What this window last kept, or opened with.
var last_kept: Snapshot? = none
var has_said_unkept = false

pub fn keep_change(world: World, pace: Pace) {
  @marks = Marks { replaced: kept_mark(), own: 1 + Random.below(1 << 50) }
  write(world.snapshot(pace))
}

// This is for what the water has done by itself.
pub fn keep_flow(world: World, pace: Pace) {
  match @marks.owner_of(kept_mark()) {
    :this_window => {
      snapshot = world.snapshot(pace)
      if @last_kept != snapshot { write(snapshot) }
    }
    :outdated => write(world.snapshot(pace))
    :another_window => {}
  }
}

// Puts what was kept in place of the world that the page opens with, if it can be read.
pub fn bring_back(edit world: World, edit pace: Pace) {
  if Storage.get(:local, storage_key) is some(text) {
    @marks.own = mark_of(text)
    if Snapshot.read(text) is some(snapshot) and World.restore(snapshot) is some(restored) {
      (world, pace) = (restored, snapshot.pace)
    } else {
      warn("Your rig couldn't be brought back, so here's the fish tank.")
    }
  }

  @last_kept = world.snapshot(pace)
}

fn kept_mark() -> Int? { mark_of(try Storage.get(:local, storage_key)) }

fn write(take snapshot: Snapshot) {
  if Storage.set(:local, storage_key, snapshot.text(mark: @marks.own)) {
    @last_kept = snapshot
  } else if not @has_said_unkept {
    warn("This browser won't keep your rig, so a reload may lose it.")
    @has_said_unkept = true
  }
}

fn warn(text: Str) { toasts.show(text, kind: :warning, duration: 15s) }
