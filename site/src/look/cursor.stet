// What the hand shows: the jug, a pencil line, or a ring on whatever a click would change or on
// the corner of a rim.
import shading { Vec2, direction, vec2 }
import ../dye { color_of }
import ../rig { Rig }
import ../route
import ../tools/hand { Hand }
import ../tools/tool { Tool }
import ./fittings { Fitting }

const ring_size: F32 = 2.8

pub fn fittings_for(hand: Hand, rig: Rig) -> List<Fitting> {
  if hand.offer(rig) is some(offer) {
    // It goes round a pump or a valve, so as not to hide how that's set.
    size: F32 = match offer.change {
      :set_pump(..) => 7.2
      :set_valve(..) => 4.6
      else => ring_size
    }

    return [Fitting { kind: :ring, at: offer.at, size }]
  }

  if hand.rim(rig) is some(rim) {
    return [Fitting { kind: :ring, at: rim.handle(rig), size: ring_size }]
  }

  if hand.gesture is :sketching(stroke) { return pencil_marks(hand.tool, stroke) }
  aim = hand.aim else return []
  if hand.tool != :pour { return [] }
  facing = direction(if hand.is_idle() { 0.15 } else { 1.05 })
  [Fitting { kind: :jug, at: aim.at, facing, size: 11, color: color_of(hand.dye.tint()) }]
}

fn pencil_marks(tool: Tool, stroke: [Vec2]) -> List<Fitting> {
  (a, b) = (stroke[0], stroke[stroke.size - 1])
  line: List<Vec2> = match tool {
    :tank => [a, vec2(a.x, b.y), b, vec2(b.x, a.y), a]
    :flask => copy stroke
    else => [a]
  }

  route.evenly_spaced(line, 1.3).map(at => Fitting { kind: :dot, at, size: 0.25 })
}
