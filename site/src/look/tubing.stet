// Hoses, each drawn as one ribbon along its path, with the water showing through.
import gpu
import graphics as g
import shading {
  Rgba, Vec2, black, floor, fract, noise, rgb, saturate, sin, smoothstep, sqrt, vec2, white,
}
import ../dye { Tint, color_of }
import ../hose { Hose, Stretch }
import ../route
import ./paint { View, band, layer, over }

// What's blended along the ribbon. `wetness` is the share of the parcels there that are water, and
// `mark` counts parcels in a way that moves with them, so that ripples ride along with the flow.
data Section { tint: Tint, wetness: F32, mark: F32, radius: F32, across: F32 = 0 }

data Rib { at: Vec2, sideways: Vec2, section: Section, is_last: Bool }

// The ribbon is this much wider than the hose, which leaves room for a smooth edge.
const fringe: F32 = 0.4

pub fn draw(edit pass: g.RenderPass, hoses: [Hose], view: View) {
  var all = List<Rib>()
  for hose in hoses {
    for stretch in hose.stretches { add_ribs(edit all, hose, stretch) }
  }

  ribs = gpu.Buffer.of(all)
  pass.draw(
    :triangle_strip,
    4,
    max(all.size - 1, 0),
    :premultiplied,
    (corner, index) => {
      if ribs.items()[index].is_last { return none }
      rib = ribs.items()[index + corner / 2]
      across = (rib.section.radius + fringe) * (if corner % 2 == 0 { -1 } else { 1 })
      (view.camera.project(rib.at + rib.sideways * across), Section { ..rib.section, across })
    },
    (_, section, _) => section.color(view),
  )
}

fn add_ribs(edit ribs: List<Rib>, hose: Hose, stretch: Stretch) {
  drift = stretch.traveled.floor_mod(100_000)
  for next in stretch.start.joint..stretch.end.joint + 2 by 2 {
    joint = min(next, stretch.end.joint)
    (tint, wetness) = contents_near(hose, joint)
    ribs.push(Rib {
      at: hose.path[joint],
      sideways: route.heading(hose.path, joint).perpendicular(),
      section: Section { tint, wetness, mark: F32(joint - drift), radius: radius_at(hose, joint) },
      is_last: joint == stretch.end.joint,
    })
  }
}

fn contents_near(hose: Hose, joint: Size) -> (Tint, F32) {
  nearby = hose.parcels[max(joint - 2, 0)..min(joint + 2, hose.parcels.size)]
  var sum = black, count: F32 = 0
  for parcel in nearby {
    if parcel is :water(tint) { (sum, count) = (sum + tint, count + 1) }
  }

  (sum / max(count, 1), count / F32(nearby.size))
}

// A pinch squeezes the hose nearly flat.
fn radius_at(hose: Hose, joint: Size) -> F32 {
  var radius = hose.bore.radius
  for pinch in hose.pinches { radius *= 1 - 0.7 * band(F32(joint), F32(pinch), 12) }
  radius
}

fn Section.color(self, view: View) -> Rgba {
  side = @across / @radius
  rubber = over(@motes(view), layer(rgb(0.9, 0.96, 0.95), 0.5))
  outline = layer(rgb(0.04, 0.13, 0.16), view.cover(@radius - 0.17 - @across.abs()) * 0.88)
  shine = layer(white, band(side, 0.42, 0.22) * 0.45)
  over(shine, over(outline, over(@water(view), rubber))) * view.cover(@across.abs() - @radius)
}

// Specks in the air show when it's moving.
fn Section.motes(self, view: View) -> Rgba {
  along = @mark / 14
  offset = vec2((fract(along) - 0.5) * 3.5, @across - sin(floor(along) * 2.4) * @radius * 0.45)
  view.fill(offset.length() - 0.19, rgb(0.2, 0.25, 0.27)) * 0.6
}

fn Section.water(self, view: View) -> Rgba {
  bore = max(@radius - 0.28, 0.1)
  side = @across / bore
  thickness = 0.75 + sqrt(saturate(1 - side * side)) * 0.6
  ripple = smoothstep(0.4, 0.75, noise(vec2(@mark * 0.11, side * 1.1 + 5)))
  color =
    color_of(@tint).map(light => light.pow(thickness * (1 - ripple * 0.4)) * (0.68 + ripple * 0.3))

  // Water clings to the rubber, so it ends in a hollow curve.
  view.fill(@across.abs() - bore, color) * smoothstep(0.45, 0.6, @wetness + side * side * 0.35)
}
