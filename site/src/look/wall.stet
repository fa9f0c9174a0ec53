// The tiled wall behind everything, and the bench top with its drain.
import shading { Rgb, Vec2, exp, floor, fract, modulo, noise, rgb, smoothstep, vec2 }
import ./paint { View, band, to_box }

const tile = vec2(15, 7.5)

pub fn color_at(at: Vec2, view: View) -> Rgb {
  if at.y < 0 { bench_top(at, view) } else { tiles(at, view) }
}

fn tiles(at: Vec2, view: View) -> Rgb {
  row = floor(at.y / tile.y)
  across = at.x / tile.x + row * 0.5
  in_tile = (vec2(fract(across), fract(at.y / tile.y)) - 0.5) * tile
  edge = to_box(in_tile, tile / 2 - 0.14, 0.5)

  // Each tile has its own glaze, and catches the light along its top.
  glaze = noise(vec2(floor(across) * 7.3, row * 3.7))
  bevel = smoothstep(-0.6, 0, edge) * (in_tile.y / tile.y - in_tile.x / tile.x * 0.5) * 0.14
  face = rgb(0.76, 0.76, 0.7).mix(rgb(0.82, 0.79, 0.71), glaze) + bevel
  rgb(0.6, 0.59, 0.53).mix(face, view.cover(edge)) * daylight(at, view.time)
}

// The sun comes slanting through a window on the left, and leaves stir outside it.
fn daylight(at: Vec2, time: F32) -> Rgb {
  pane = vec2(at.x + at.y * 0.5 - 22, at.y + at.x * 0.16 - 52)
  sun = smoothstep(5, -5, to_box(pane.abs() - vec2(31, 23), vec2(28, 20.5), 3))
  leaves = noise(at * 0.11 + vec2((time * 0.5).sin() * 0.25, time * 0.04))
  corner = 1 - 0.3 * exp(-at.y * 0.3)
  rgb(0.83, 0.88, 0.95).mix(rgb(1.13, 1.08, 0.98), sun * (0.7 + leaves * 0.3)) * corner
}

fn bench_top(at: Vec2, view: View) -> Rgb {
  if at.y > -1.8 {
    slot = to_box(vec2(modulo(at.x, 2) - 1, at.y + 0.9), vec2(0.28, 0.55), 0.28)
    steel = rgb(0.3, 0.34, 0.36) + band(at.y, 0, 0.35) * 0.4
    return steel.mix(rgb(0.02, 0.03, 0.04), view.cover(slot))
  }

  oak(at) * (0.75 - 0.4 * exp((at.y + 1.8) * 1.5))
}

pub fn oak(at: Vec2) -> Rgb {
  grain = noise(vec2(at.x * 0.05, at.y * 2.2 + noise(at * 0.09) * 3))
  rgb(0.3, 0.14, 0.055).mix(rgb(0.46, 0.25, 0.1), grain)
}
