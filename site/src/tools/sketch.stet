// Turns a stroke of the pointer into a tank or a hose.
import shading { Vec2 }
import ../change { Change }
import ../hose { Bore, Hose }
import ../rig { Rig, max_hoses, max_tanks }
import ../route
import ../shape { Shape, Span, max_height, min_height, min_width }
import ../tank { Tank, lowest_floor }
import ../units { to_height }
import ./tool { Refusal, Tool }

const shortest_hose = 4
const longest_hose = 500

// What a stroke would make with this tool, if there were room for it.
pub fn design(tool: Tool, stroke: [Vec2]) -> Change {
  match tool {
    :tank => :add_tank(box_between(stroke[0], stroke[stroke.size - 1]))
    :flask => :add_tank(blown_along(stroke))
    else => :add_hose(hose_along(stroke, if tool == :straw { :straw } else { :hose }))
  }
}

pub fn check_room(change: Change, rig: Rig) {
  match change {
    :add_tank(_) if rig.tanks.size >= max_tanks => fail Refusal.crowded
    :add_tank(tank) if rig.tanks.any(other => other.touches(tank)) => fail Refusal.overlaps
    :add_hose(_) if rig.hoses.size >= max_hoses => fail Refusal.crowded
    else => {}
  }
}

fn hose_along(stroke: [Vec2], bore: Bore) -> Hose {
  length = route.length(stroke.map(route.above_bench))
  if length < shortest_hose { fail Refusal.too_small }
  if length > longest_hose { fail Refusal.too_long }
  Hose(route.through(stroke), bore: bore)
}

fn box_between(corner: Vec2, opposite: Vec2) -> Tank {
  floor = max(min(corner.y, opposite.y), lowest_floor)
  width = (corner.x - opposite.x).abs()
  height = (max(corner.y, opposite.y) - floor).round().to_int_clamped(0, max_height)
  if width < min_width or height < min_height { fail Refusal.too_small }
  Tank { shape: Shape.box(width, height), x: (corner.x + opposite.x) / 2, floor: to_height(floor) }
}

// The stroke may be a U or a loop. The tank is as much of it as has a wall on both sides.
fn blown_along(stroke: [Vec2]) -> Tank {
  var floor = max((stroke.map(at => at.y).min() else 0) + 0.5, lowest_floor)
  var spans = List<Span>()
  for _ in 0..=max_height {
    span = crossings(stroke, floor + F32(spans.size))
    if span is some(found) and found.width() >= 1.5 {
      spans.push(found)
    } else if spans.is_empty() {
      floor += 1
    } else {
      break
    }
  }

  if spans.size <= min_height { fail Refusal.too_small }
  x = spans[0].middle()
  centered = spans.map(span => Span { left: span.left - x, right: span.right - x })
  Tank { shape: Shape.rounded(centered), x, floor: to_height(floor) }
}

// The leftmost and rightmost places where a stroke crosses this height.
fn crossings(stroke: [Vec2], y: F32) -> Span? {
  var xs = List<F32>()
  for k in 1..stroke.size {
    (from, to) = (stroke[k - 1], stroke[k])
    if (from.y <= y) != (to.y <= y) { xs.push(from.mix(to, (y - from.y) / (to.y - from.y)).x) }
  }

  Span { left: try xs.min(), right: try xs.max() }
}
