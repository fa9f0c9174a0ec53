// What the hand shows: the jug, and a ring on whatever a click would change.
import shading { direction }
import ../dye { color_of }
import ../rig { Rig }
import ../tools/hand { Hand }
import ./fittings { Fitting }

pub fn fittings_for(hand: Hand, rig: Rig) -> List<Fitting> {
  if hand.offer(rig) is some(offer) { return [Fitting { kind: :ring, at: offer.at, size: 2.8 }] }
  aim = hand.aim else return []
  if hand.tool != :pour { return [] }
  facing = direction(if hand.is_idle() { 0.15 } else { 1.05 })
  [Fitting { kind: :jug, at: aim.at, facing, size: 11, color: color_of(hand.dye.tint()) }]
}
