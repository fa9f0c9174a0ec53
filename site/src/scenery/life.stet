// Fish, weeds, pebbles and a rubber duck. They follow the water about, and don't affect it.
import shading { Rgb, Vec2, random, rgb, sign, sin, vec2 }
import ../tank { Tank }
import ../units { step_seconds, to_cells }
import ./ripples { Ripples }

pub type Kind = weed | pebble | fish | duck

// `tank` is an id, and `at` is measured from that tank's origin, so that it's carried along.
// `facing` runs from -1 for left to 1 for right, and `seed` makes each one different.
pub data Creature {
  kind: Kind,
  tank: Int,
  at: Vec2,
  size: F32,
  color: Rgb,
  seed: F32,
  velocity: Vec2 = Vec2.zero(),
  facing: F32 = 1,
  tilt: F32 = 0,
}

// All that lives in a fish tank, from back to front.
pub fn aquarium(tank: Tank) -> List<Creature> {
  reach = tank.shape.spans[0].width() / 2 - 2
  weeds = List.filled_by(22, k => {
    clump = [F32(-0.8), -0.25, 0.85][k % 3] * reach
    color = rgb(0.01, 0.2, 0.05).mix(rgb(0.2, 0.55, 0.04), random(k + 90))
    creature(:weed, tank, vec2(clump + random(k) * 6 - 3, 0), 6 + random(k + 30) * 15, color, k)
  })

  pebbles = List.filled_by(60, k => {
    color = rgb(0.2, 0.17, 0.15).mix(rgb(0.85, 0.7, 0.5), random(k + 200))
    at = vec2((F32(k % 30) / 14.5 - 1) * reach + random(k) - 0.5, if k < 30 { 1.6 } else { 0.8 })
    creature(:pebble, tank, at, 0.9 + random(k + 300) * 0.6, color, k)
  })

  depth = to_cells(tank.surface() - tank.floor)
  fish = List.filled_by(5, k => {
    color = rgb(1, 0.16, 0.01).mix(rgb(1, 0.55, 0.03), random(k + 7))
    size = 2.3 + F32(k) * 0.3
    y = max(min(8 + random(k) * 14, depth - size * 0.55), size * 0.4)
    creature(:fish, tank, vec2(F32(k - 2) * reach / 4, y), size, color, k)
  })

  weeds + pebbles + fish
}

pub fn duck(tank: Tank) -> Creature {
  at = vec2(tank.shape.spans[0].left / 2, to_cells(tank.surface() - tank.floor))
  creature(:duck, tank, at, 3, rgb(1, 0.68, 0.02), tank.id)
}

fn creature(kind: Kind, tank: Tank, at: Vec2, size: F32, color: Rgb, number: Int) -> Creature {
  Creature { kind, tank: tank.id, at, size, color, seed: random(number + 500) * 100 }
}

pub fn Creature.step(edit self, tank: Tank, ripples: Ripples, time: F32) {
  match @kind {
    :fish => @swim(tank, time)
    :duck => @float(tank, ripples, time)
    :weed | :pebble => return
  }

  @facing += (sign(@velocity.x) - @facing) * 0.1
  moved = tank.origin() + @at + @velocity * step_seconds
  kept = tank.nearest_inside(moved, margin: @size * 0.9)
  if kept.x != moved.x { @velocity.x *= -0.5 }
  @at = vec2(kept.x - tank.x, max(moved.y - tank.bottom(), @size * 0.4))
}

// A fish chases a spot that wanders through the water. With too little to swim in, it flaps about.
fn Creature.swim(edit self, tank: Tank, time: F32) {
  depth = to_cells(tank.surface() - tank.floor)
  wander = vec2(time * (0.15 + @seed * 0.001) + @seed, time * 0.11 + @seed * 3).map(sin)
  goal = vec2(wander.x * tank.shape.spans[0].width() * 0.42, (0.52 + wander.y * 0.36) * depth)
  wanted = (goal - @at).normalize_or_zero() * vec2(6.5, 2.5)
  @velocity = @velocity.mix(wanted, 0.02)
  @tilt = @velocity.y * 0.1
  @at.y = min(@at.y, depth - @size * 0.55)
  if depth < @size {
    (@velocity, @tilt) = (vec2(@velocity.x * 0.9, 0), (time * 9 + @seed).sin() * 0.25)
  }
}

// A duck rides the ripples, and is blown slowly to and fro.
fn Creature.float(edit self, tank: Tank, ripples: Ripples, time: F32) {
  bounds = tank.shape.bounds()
  behind = ripples.height_at((@at.x - 2 - bounds.left) / bounds.width())
  ahead = ripples.height_at((@at.x + 2 - bounds.left) / bounds.width())
  @velocity.x += ((time * 0.21 + @seed).sin() * 2.5 - @velocity.x) * 0.02
  @at.y += (to_cells(tank.surface() - tank.floor) + (ahead + behind) / 2 + 0.6 - @at.y) * 0.3
  @tilt += ((ahead - behind) * 0.3 * @facing - @tilt) * 0.15
}
