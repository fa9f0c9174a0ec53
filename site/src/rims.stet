// Making a tank taller or shorter. `former` is always the shape that it had when its rim was picked
// up, so that glass which has been cut since then can come back.
import ./physics
import ./rig { Rig }
import ./shape { Shape }

// The water spills now and not in the next step, or a lid that's put on during Pause would shut in
// more than the tank can hold.
pub fn move(edit rig: Rig, index: Size, height: Size, former: Shape) {
  rig.tanks[index].shape = rig.tanks[index].shape.with_height(height, former)
  physics.overflow(edit rig, index)
}
