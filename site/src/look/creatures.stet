// The shaders for fish, weeds, pebbles and the duck.
import gpu
import graphics as g
import shading { Quad, Rgb, Rgba, Vec2, direction, mix, rgb, saturate, smoothstep, vec2, white }
import ../dye { color_of }
import ../rig { Rig }
import ../scenery/life { Creature }
import ../units { to_cells }
import ./paint { View, band, over, to_segment }

// A creature in its place on the bench, with the height of the surface and the water's color there.
data Sighting { creature: Creature, at: Vec2, surface: F32, water: Rgb }

pub fn draw(edit pass: g.RenderPass, creatures: [Creature], rig: Rig, view: View) {
  sightings = creatures.filter_map(creature => {
    tank = try rig.tank_with(creature.tank)
    Sighting {
      creature,
      at: tank.origin() + creature.at,
      surface: to_cells(tank.surface()),
      water: color_of(tank.tint),
    }
  })

  pass.draw_quads(
    gpu.Buffer.of(sightings),
    :premultiplied,
    seen => seen.quad(),
    (pixel, seen) => {
      color = seen.color_at(pixel.position_2d() - seen.at, view)
      is_under = view.cover(pixel.position_2d().y - seen.surface)
      color.rgb().mix(seen.water * (0.6 * color.a), is_under * 0.06).with_alpha(color.a)
    },
  )
}

fn Sighting.quad(self) -> Quad {
  size = @creature.size
  if @creature.kind == :weed {
    return Quad.rectangle(@at + vec2(0, size / 2), vec2(7, size), 0)
  }

  Quad.square(@at, size * 1.6)
}

fn Sighting.color_at(self, offset: Vec2, view: View) -> Rgba {
  (creature, size) = (@creature, @creature.size)

  // An animal is drawn facing right and one unit long each way. It gets narrow as it turns.
  width = if creature.facing < 0 { min(creature.facing, -0.3) } else { max(creature.facing, 0.3) }
  at = vec2(offset.x / width, offset.y).rotate(direction(-creature.tilt)) / size
  scaled = View { ..view, pixel: view.pixel / size }
  match creature.kind {
    :weed => weed(offset, min(size, max(@surface - @at.y - 0.5, 2.5)), creature, view)
    :pebble => scaled.fill(
      (at * vec2(1, 1.5)).length() - 1,
      creature.color * (0.7 + at.y * 0.55 - at.x * 0.15),
    )
    :fish => fish(at, creature, scaled)
    :duck => duck(at, creature.color, scaled)
  }
}

// A weed stands no taller than the water that holds it up.
fn weed(at: Vec2, height: F32, creature: Creature, view: View) -> Rgba {
  along = at.y / height
  sway = ((at.y * 0.3 - view.time * 1.1 + creature.seed).sin() + creature.seed.sin()) * along
  half_width =
    0.6 * (1 - saturate(along).powi(3)) * (0.75 + 0.25 * (at.y * 0.5 + creature.seed).sin())
  view.fill(
    max((at.x - sway).abs() - half_width, at.y - height),
    creature.color * (0.6 + along * 0.8),
  )
}

fn fish(still: Vec2, creature: Creature, view: View) -> Rgba {
  wag = (view.time * 7 + creature.seed + still.x * 2.5).sin()
  at = vec2(still.x, still.y + wag * 0.1 * smoothstep(0.3, -1.3, still.x))
  body = ((at - vec2(0.15, 0)) * vec2(0.55, 1)).length() - 0.44
  tail = max(at.y.abs() + (at.x + 0.45) * 0.7, at.y.abs() * -0.5 - at.x - 1.08 + wag * 0.06)
  fin = min(
    to_segment(at, vec2(0.2, 0.32), vec2(-0.25, 0.5)) - 0.14,
    to_segment(at, vec2(0.15, -0.35), vec2(-0.1, -0.55)) - 0.07,
  )
  scales = creature.color.mix(rgb(1, 0.85, 0.6), smoothstep(-0.05, -0.5, at.y))
    * (1 - band(at.x + at.y * at.y, 0.42, 0.05) * 0.35)
  fins = view.fill(min(tail, fin), creature.color.mix(white, 0.08)) * 0.88
  over(eye(at - vec2(0.63, 0.1), view), over(view.fill(body, scales), fins))
}

fn duck(at: Vec2, yellow: Rgb, view: View) -> Rgba {
  body = ((at - vec2(-0.05, 0.1)) * vec2(0.62, 1)).length() - 0.5
  tail = to_segment(at, vec2(-0.55, 0.2), vec2(-0.88, 0.55)) - 0.14
  outline = min(min(body, tail), (at - vec2(0.4, 0.8)).length() - 0.38)
  wing =
    band(((at - vec2(-0.1, 0.3)) * vec2(0.65, 1)).length(), 0.3, 0.06) * smoothstep(0.3, 0.2, at.y)
  rubber = yellow * mix(0.4, 1, view.cover(outline + 0.06)) * (0.9 + at.y * 0.15 - wing * 0.35)
  beak = view.fill(to_segment(at, vec2(0.7, 0.72), vec2(0.98, 0.75)) - 0.1, rgb(0.95, 0.16, 0.01))
  over(eye(at - vec2(0.52, 0.9), view), over(beak, view.fill(outline, rubber)))
}

fn eye(at: Vec2, view: View) -> Rgba {
  over(view.fill(at.length() - 0.065, rgb(0.01, 0.01, 0.02)), view.fill(at.length() - 0.11, white))
}
