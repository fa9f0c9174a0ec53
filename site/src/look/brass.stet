// The shader for each kind of fitting. `at` is always measured from the fitting's own origin.
import math { pi }
import shading { Rgb, Rgba, Vec2, direction, mix, rgb, smoothstep, vec2, white }
import ./fittings { Fitting }
import ./glass { thick_air, thin_air }
import ./numerals
import ./paint { View, band, layer, over, to_arrowhead, to_box, to_segment }
import ./wall

const iron = rgb(0.035, 0.045, 0.05)
const cream = rgb(0.93, 0.9, 0.82)
const go_green = rgb(0.02, 0.62, 0.14)
const stop_red = rgb(0.75, 0.03, 0.02)

pub fn color_at(at: Vec2, fitting: Fitting, view: View) -> Rgba {
  match fitting.kind {
    :shelf => shelf(at, fitting.size, view)
    :lid => lid(at, fitting.size, view)
    :gauge => gauge(at, fitting.size, fitting.setting, view)
    :tap => tap(at, fitting, view)
    :collar =>
      brass_part(to_box(at, vec2(0.55, fitting.size + 0.22), 0.2), at.y / fitting.size, view)
    :pinch => clothespin(at, view)
    :prick => prick(at, view)
    :pump => pump(at, fitting, view)
    :valve => valve(at, fitting, view)
    :jug => jug(at, fitting.color, view)
    :ring => ring(at, fitting.size, view)
    :dot => view.fill(at.length() - fitting.size, iron)
    :grommet => grommet(at, fitting.size, view)
  }
}

// Polished brass, where `across` runs from -1 on the shaded side of a rod to 1 on the lit side.
fn brass(across: F32) -> Rgb {
  rgb(0.24, 0.12, 0.02).mix(rgb(0.8, 0.52, 0.13), smoothstep(-1.1, 0.4, across))
    + rgb(0.3, 0.4, 0.42) * band(across, 0.45, 0.35)
}

fn brass_part(distance: F32, across: F32, view: View) -> Rgba {
  view.fill(distance, brass(across) * mix(0.35, 1, view.cover(distance + 0.14)))
}

fn shelf(at: Vec2, half_width: F32, view: View) -> Rgba {
  board = to_box(at, vec2(half_width, 0.7), 0.3)
  wood = wall.oak(at * vec2(2, 1) + half_width) * (1.05 + at.y * 0.5)

  // Each bracket is a quarter circle under the board.
  corner = vec2(at.x.abs() - (half_width - 2.4), at.y + 0.7)
  post = to_segment(corner, vec2(0, 0), vec2(0, -3.2))
  brace =
    max(((corner - vec2(-2.8, -2.8)).length() - 2.7).abs(), max(-2.8 - corner.x, -2.8 - corner.y))
  over(view.fill(board, wood), view.fill(min(post - 0.28, brace - 0.16), iron * 2))
}

fn lid(at: Vec2, half_width: F32, view: View) -> Rgba {
  knurling = (at.x * 5).sin() * 0.12
  brass_part(to_box(at, vec2(half_width, 0.95), 0.4), at.y + knurling, view)
}

// The needle stands straight up at the room's pressure, and swings right as the air is squeezed.
fn gauge(at: Vec2, radius: F32, squeeze: F32, view: View) -> Rgba {
  angle = at.x.atan2(at.y)
  scale = max((at.length() - radius * 0.62).abs() - 0.26, (angle.abs() - 2.3) * 2)
  zone = (if angle < 0 { thin_air } else { thick_air }) * (0.6 + (angle * 12).cos() * 0.3)
  needle = to_segment(at, Vec2.zero(), direction(pi / 2 - squeeze * 2.3) * radius * 0.72)

  var color = brass_part(to_box(at + vec2(0, radius), vec2(0.55, 1.2), 0), -at.x * 2, view)
  color = over(brass_part(at.length() - radius, (at.y - at.x) / radius * 0.7, view), color)
  color = over(view.fill(at.length() - radius + 0.5, cream), color)
  color = over(view.fill(scale, zone), color)
  over(view.fill(min(needle - 0.22, at.length() - 0.38), iron), color)
}

// The pipe comes out of the wall on the left, and bends down to the spout at the origin.
fn tap(at: Vec2, fitting: Fitting, view: View) -> Rgba {
  bend = at - vec2(-2.2, 1.2)
  from_axis = bend.max(Vec2.zero()).length() + min(max(bend.x, bend.y), 0) - 2.2
  pipe = max(from_axis.abs() - 1.05, max(-at.y, -6.4 - at.x))
  plate = at - vec2(-6.4, 3.4)
  stem = to_box(at - vec2(-3.2, 5.2), vec2(0.5, 1.2), 0.1)

  var color = brass_part(plate.length() - 2.1, (plate.y - plate.x) * 0.3, view)
  color = over(brass_part(stem, -3.2 - at.x, view), color)
  color = over(brass_part(min(pipe, plate.length() - 1.05), from_axis, view), color)
  color =
    over(brass_part(to_box(at - vec2(0, 0.3), vec2(1.35, 0.5), 0.2), -at.x / 1.35, view), color)
  over(handle(at - vec2(-3.2, 6.7), fitting, view), color)
}

// It's enameled in the water's color, and is seen end on when the tap is off.
fn handle(at: Vec2, fitting: Fitting, view: View) -> Rgba {
  edge = to_box(at, vec2(mix(0.85, 2.7, fitting.setting), 0.75), 0.75)
  enamel = (fitting.color * (0.7 + at.y * 0.3)).mix(white, band(at.y, 0.35, 0.22) * 0.6)
  view.fill(edge, enamel * mix(0.3, 1, view.cover(edge + 0.14)))
}

// A round casing, with an arrowhead for its outlet and its strength on a dial that stays upright.
// While it runs, its enamel is green.
fn pump(at: Vec2, fitting: Fitting, view: View) -> Rgba {
  upright = at.rotate(fitting.facing)
  (across, radius) = (at.y * lit_side(fitting), at.length())
  paint = rgb(0.2, 0.21, 0.22).mix(go_green, fitting.setting)
  arrow = to_arrowhead(at - vec2(2.6, 0), 3.7, 3.6)
  turn = view.time * fitting.spin
  vanes = smoothstep(0.1, 0.7, (at.x.atan2(at.y) * 6 + radius * 3 - turn).sin())
  figures = numerals.to_strength(upright * 0.98, fitting.number) - 0.21

  var color = brass_part(to_box(at + vec2(3.9, 0), vec2(0.7, 1.7), 0.25), across / 1.7, view)
  color = over(brass_part(arrow - 0.3, across / 3.6, view), color)
  color = over(enameled(arrow + 0.1, paint, across / 3.6, view), color)
  color = over(brass_part(radius - 3.8, (upright.y - upright.x) * 0.18, view), color)
  color = over(view.fill(radius - 3.3, (paint * 0.5).mix(paint * 1.3 + 0.1, vanes)), color)
  color = over(view.fill(radius - 2.6, cream * mix(0.62, 1, fitting.setting)), color)
  over(view.fill(figures, iron), color)
}

// A window shows its cone, which is red against its seat, and lifts off and turns green to let
// anything through.
fn valve(at: Vec2, fitting: Fitting, view: View) -> Rgba {
  (across, lift) = (at.y * lit_side(fitting) / 2.4, smoothstep(0, 0.5, fitting.setting))
  window = to_box(at - vec2(0.2, 0), vec2(2.2, 1.8), 0.5)
  casing = min(to_box(at, vec2(2.9, 2.4), 0.9), to_box(at, vec2(3.5, 1.55), 0.25))
  cone = to_arrowhead(at - vec2(mix(-2, -0.9, lift), 0), 3.3, 1.8)

  var color =
    layer(cream, view.cover(window - 0.2) * mix(0.92, 0.55, view.cover(at.y.abs() - 0.9) * lift))
  color = over(enameled(cone, stop_red.mix(go_green, lift), across, view), color)
  over(brass_part(max(casing, -window), across, view), color)
}

// This is 1 if the sun falls on the side of a fitting that its y axis points to, and otherwise -1.
fn lit_side(fitting: Fitting) -> F32 {
  if fitting.facing.x + fitting.facing.y > 0 { 1 } else { -1 }
}

fn enameled(distance: F32, paint: Rgb, across: F32, view: View) -> Rgba {
  glossy = (paint * (0.85 + across * 0.35)).mix(white, band(across, 0.3, 0.2) * 0.3)
  view.fill(distance, glossy * mix(0.3, 1, view.cover(distance + 0.14)))
}

// A pinch is drawn as one of these. The hose runs along x, through its jaws.
fn clothespin(at: Vec2, view: View) -> Rgba {
  half = vec2(at.x.abs(), at.y)
  leg = min(
    to_segment(half, vec2(0.5, -1.7), vec2(0.55, 1.8)),
    to_segment(half, vec2(0.55, 1.8), vec2(1.4, 5.2)),
  ) - 0.55
  wood = rgb(0.85, 0.42, 0.1) * mix(0.25, 1, view.cover(leg + 0.16))
  spring = ((at - vec2(0, 2)).length() - 0.55).abs() - 0.2
  over(view.fill(spring, rgb(0.14, 0.16, 0.18)), view.fill(leg, wood))
}

// A hole is too small to notice, so it has a red ring round it.
fn prick(at: Vec2, view: View) -> Rgba {
  mark = view.fill((at.length() - 1.5).abs() - 0.2, stop_red)
  over(view.fill(at.length() - 0.5, iron), mark)
}

// An enamel jug, with its lip at the origin and a stripe in the color of its water.
fn jug(at: Vec2, stripe: Rgb, view: View) -> Rgba {
  flare = smoothstep(-1, -7, at.y) * 0.7
  belly = to_box(at - vec2(4.4, -4.2), vec2(2.7 + flare, 4.2), 0.9)
  lip = max(at.y, max((-at.x - at.y) * 0.707, at.x - 3))
  body = min(belly, lip)
  loop_handle = ((at - vec2(7.4, -3.6)).length() - 2.2).abs() - 0.4
  enamel = rgb(0.92, 0.9, 0.84).mix(stripe, view.cover((at.y + 4.8).abs() - 1.5))
  lit = enamel * (0.65 + band(at.x, 3.2, 4.5) * 0.4)
  over(view.fill(body, iron.mix(lit, view.cover(body + 0.2))), view.fill(loop_handle, iron))
}

fn ring(at: Vec2, radius: F32, view: View) -> Rgba {
  edge = (at.length() - radius - (view.time * 5).sin() * 0.15).abs()
  over(view.fill(edge - 0.16, white), view.fill(edge - 0.36, iron) * 0.7)
}

fn grommet(at: Vec2, radius: F32, view: View) -> Rgba {
  rubber = rgb(0.36, 0.06, 0.035) * (0.8 + band(at.y / radius, 0.45, 0.8) * 0.9)
  view.fill(to_box(at, vec2(0.8, radius + 0.5), 0.45), rubber)
}
