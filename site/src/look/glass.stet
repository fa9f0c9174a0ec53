// Tanks: their glass, and the water and air inside.
import gpu
import graphics as g
import shading {
  Quad, Rgb, Rgba, Vec2, exp, floor, mix, noise, rgb, saturate, sin, smoothstep, sqrt, tanh,
  transparent, vec2, white,
}
import ../dye { Tint, color_of }
import ../scenery/ripples
import ../scenery/scenery { Scenery }
import ../shape { Span }
import ../tank { Tank, thickness }
import ../units { to_cells }
import ./paint { View, band, layer, over, to_segment }
import ./swirls
import ./wall

// Trapped air is shown warm when it's squeezed, and cool when it's stretched.
pub const thick_air = rgb(1, 0.3, 0.05)
pub const thin_air = rgb(0.16, 0.25, 1)

// A tank's air pressure, on a scale from -1 to 1.
pub fn squeeze_of(tank: Tank) -> F32 { tanh(to_cells(tank.air_pressure()) / 55) }

// What a shader needs to know of a tank. Its spans and ripples are in lists of them all, and
// `depth` is in cells.
data Vessel {
  origin: Vec2,
  bounds: Span,
  rows: Int,
  first_span: Int,
  first_ripple: Int,
  depth: F32,
  tint: Tint,
  is_sealed: Bool,
  squeeze: F32,
}

pub type Glassware { vessels: gpu.Buffer<Vessel>, spans: gpu.Buffer<Span>, waves: gpu.Buffer<F32> }

pub fn Glassware.new(tanks: [Tank], scenery: Scenery) -> Glassware {
  var vessels = List<Vessel>(), spans = List<Span>(), waves = List<F32>()
  for tank in tanks {
    vessels.push(Vessel {
      origin: tank.origin(),
      bounds: tank.shape.bounds(),
      rows: tank.shape.rows.size,
      first_span: spans.size,
      first_ripple: waves.size,
      depth: to_cells(tank.surface() - tank.floor),
      tint: tank.tint,
      is_sealed: tank.is_sealed(),
      squeeze: squeeze_of(tank),
    })

    spans.extend(tank.shape.spans)
    waves.extend(scenery.ripples.get(tank.id)?.heights else ripples.Ripples().heights)
  }

  Glassware {
    vessels: gpu.Buffer.of(vessels),
    spans: gpu.Buffer.of(spans),
    waves: gpu.Buffer.of(waves),
  }
}

// The back of each tank and its contents, which go behind the hoses.
pub fn Glassware.draw_insides(self, edit pass: g.RenderPass, clouds: g.Texture, view: View) {
  pass.draw_quads(
    @vessels,
    :premultiplied,
    vessel => vessel.quad(),
    (pixel, vessel) => {
      spot = vessel.spot(pixel.position_2d(), @spans)
      if not spot.is_inside { return transparent }
      inside_color(vessel, spot, vessel.depth_at(spot, @waves), clouds, view)
    },
  )
}

// The walls and the shine on the front, which go over them.
pub fn Glassware.draw_fronts(self, edit pass: g.RenderPass, view: View) {
  pass.draw_quads(
    @vessels,
    :premultiplied,
    vessel => vessel.quad(),
    (pixel, vessel) => {
      spot = vessel.spot(pixel.position_2d(), @spans)
      over(wall_color(spot, view), shine(vessel, spot))
    },
  )
}

fn Vessel.quad(self) -> Quad {
  size = vec2(@bounds.width(), F32(@rows))
  Quad.rectangle(@origin + vec2(@bounds.middle(), size.y / 2), size + 3, 0)
}

// A place in or near a tank. `at` is measured from its origin, and `across` runs from -1 at the
// left wall to 1 at the right.
data Spot { at: Vec2, span: Span, across: F32, to_glass: F32, is_inside: Bool }

fn Vessel.spot(self, place: Vec2, spans: gpu.Buffer<Span>) -> Spot {
  at = place - @origin
  row = at.y.to_int_clamped(0, 1000)
  base = @span(0, spans)
  var to_glass = to_segment(at, vec2(base.left, 0), vec2(base.right, 0))
  for offset in -1..=1 {
    near = (row + offset).clamp(0, max(@rows - 1, 0))
    (below, above, y) = (@span(near, spans), @span(near + 1, spans), F32(near))
    to_glass = min(to_glass, to_segment(at, vec2(below.left, y), vec2(above.left, y + 1)))
    to_glass = min(to_glass, to_segment(at, vec2(below.right, y), vec2(above.right, y + 1)))
  }

  span = @span(row, spans).mix(@span(row + 1, spans), saturate(at.y - F32(row)))
  across = (at.x - span.middle()) * 2 / span.width()
  Spot { at, span, across, to_glass, is_inside: across.abs() < 1 and 0 < at.y < F32(@rows) }
}

fn Vessel.span(self, row: Int, spans: gpu.Buffer<Span>) -> Span {
  spans.items()[@first_span + min(row, @rows)]
}

// How far a spot is below the surface, with its ripples and its curve up to the glass.
fn Vessel.depth_at(self, spot: Spot, waves: gpu.Buffer<F32>) -> F32 {
  along = (spot.at.x - @bounds.left) / @bounds.width() * (ripples.count - 1)
  k = along.to_int_clamped(0, ripples.count - 2)
  wave = mix(waves.items()[@first_ripple + k], waves.items()[@first_ripple + k + 1], along - F32(k))
  meniscus = 0.35 * exp(-(1 - spot.across.abs()) * spot.span.width())
  @depth + (wave + meniscus) * saturate(@depth) - spot.at.y
}

fn inside_color(vessel: Vessel, spot: Spot, depth: F32, clouds: g.Texture, view: View) -> Rgba {
  glass = layer(rgb(0.62, 0.8, 0.84), 0.16 + 0.3 * spot.across.powi(8))
  empty = if vessel.is_sealed { over(trapped_air(vessel, spot, view), glass) } else { glass }
  if vessel.depth == 0 or depth < -view.pixel { return empty }
  at = vessel.origin + spot.at
  color = color_of(swirls.tint_at(at, vessel.tint, clouds, view))
  over(view.fill(-depth, water_color(color, at, spot, depth, view)), empty)
}

// Trapped air is a swarm of dancing motes, which crowd together as it's squeezed.
fn trapped_air(vessel: Vessel, spot: Spot, view: View) -> Rgba {
  spacing = 3 * exp(-vessel.squeeze * 0.55)
  place = vec2(spot.at.x, spot.at.y - F32(vessel.rows)) / spacing
  square = place.map(floor)
  phase = vec2(noise(square * 7.3), noise(square * 5.9 + 40))
  dance = (phase * 60 + (phase + 0.6) * view.time * 2.2).map(sin) * 0.34
  mote = view.cover((place - square - 0.5 - dance).length() * spacing - 0.21)

  hue = if vessel.squeeze > 0 { thick_air } else { thin_air }
  strength = vessel.squeeze.abs()
  over(layer(rgb(0.2, 0.25, 0.27).mix(hue * 0.7, strength), mote * 0.7), layer(hue, strength * 0.3))
}

// The water is a lens, so the tiles behind it swell in the middle and crowd together at the sides.
fn water_color(color: Rgb, at: Vec2, spot: Spot, depth: F32, view: View) -> Rgb {
  bulge = sqrt(saturate(1 - spot.across * spot.across))
  sway = noise(at * 0.16 + vec2(view.time * 0.35, view.time * -0.5)) - 0.5
  seen = at + vec2(-spot.across * bulge * min(spot.span.width() * 0.16, 5), 0.9) + sway * 0.7
  path = 0.5 + bulge * 0.3 + smoothstep(0, 36, depth) * 0.55
  through = wall.color_at(seen, view) * color.map(light => light.pow(path)) * 1.05

  glow = color.mix(white, 0.35) * (caustics(at, view.time) * 0.2 * exp(-depth * 0.07))
  skin = smoothstep(1.1, 0.5, depth) * 0.2 + band(depth, 0.22, 0.25) * 0.55
  (through + glow).mix(white, skin) * (1 - 0.3 * smoothstep(1.4, 0, spot.to_glass))
}

// The net of bright lines that ripples focus the light into.
fn caustics(at: Vec2, time: F32) -> F32 {
  slanted = vec2(at.x + at.y * 0.35, at.y * 0.5) * 0.22
  drift = vec2(0.22, 0.13) * time
  (1 - (noise(slanted + drift) - noise(slanted * 1.3 + 9 - drift)).abs()).powi(12)
}

// Glass seen edge on is green, with a dark line on each face and a bright one between.
fn wall_color(spot: Spot, view: View) -> Rgba {
  out = if spot.is_inside { -spot.to_glass } else { spot.to_glass }
  through = saturate(out / thickness)
  color = rgb(0.07, 0.2, 0.22).mix(rgb(0.72, 0.95, 0.92), band(through, 0.48, 0.5))
  view.fill(max(out - thickness, -out - 0.08), color) * 0.92
}

fn shine(vessel: Vessel, spot: Spot) -> Rgba {
  if not spot.is_inside { return transparent }
  half = spot.span.width() / 2
  (from_left, from_right, scale) =
    ((1 + spot.across) * half, (1 - spot.across) * half, min(half / 9, 1))
  streaks = smoothstep(0.75, 0.5, (from_left / scale - 2.2).abs()) * 0.34
    + band(from_left / scale, 3.9, 0.4) * 0.24
    + band(from_right / scale, 1.6, 0.8) * 0.16
  ends = smoothstep(1, 5, spot.at.y) * smoothstep(0.8, 3, F32(vessel.rows) - spot.at.y)
  rim = band(F32(vessel.rows) - spot.at.y, 0.1, 0.3) * 0.4
  over(layer(rgb(0.2, 0.4, 0.42), rim), layer(white, streaks * ends))
}
