// The ripples, splashes, bubbles and clouds of dye that follow what the rig does. They're only for
// show: they hold no water or air, and can't change the rig.
import random
import shading { Vec2, noise, sign, vec2 }
import ../arrival { Arrival }
import ../drop { Drop }
import ../dye { Tint }
import ../rig { Rig }
import ../tank { Tank }
import ../units { step_seconds, to_cells }
import ./life { Creature }
import ./ripples { Ripples }
import ./traffic { Traffic }

// A cloud of dye that hasn't yet mixed in. Its `life` runs down from 1. `tank` is an id, here and
// below.
pub data Puff { at: Vec2, velocity: Vec2, tint: Tint, tank: Int, life: F32 = 1 }

pub data Bubble { at: Vec2, velocity: Vec2, radius: F32, tank: Int }

// A fleck that's thrown up by a splash, and is gone once it falls back to `floor`.
pub data Fleck { drop: Drop, floor: F32 }

// A jet under a lid. Its water can't land anywhere else, so the rig has already counted it.
pub data Spray { drop: Drop, tank: Int }

pub type Scenery {
  pub readonly creatures: List<Creature>,
  pub readonly ripples: Map<Int, Ripples> = Map(),
  pub readonly puffs: List<Puff> = [],
  pub readonly bubbles: List<Bubble> = [],
  pub readonly flecks: List<Fleck> = [],
  pub readonly sprays: List<Spray> = [],
  pub readonly traffic: Traffic,
  dice: random.Rng = random.new(1),
}

// A flood makes no more puffs, bubbles or flecks than this.
const most_of_each = 700

pub fn Scenery.new(rig: Rig, creatures: [Creature] = []) -> Scenery {
  Scenery { creatures, traffic: Traffic(rig) }
}

// This has to follow any change that a tool makes to the rig.
pub fn Scenery.refit(edit self, rig: Rig) { @traffic = Traffic(rig) }

pub fn Scenery.step(edit self, rig: Rig, arrivals: [Arrival], time: F32) {
  @greet_all(arrivals, rig)
  @ripples.retain((id, _) => rig.tank_with(id) is not none)
  for tank in rig.tanks { @ripples.get_or_insert(tank.id, Ripples()).step() }
  for edit creature in @creatures {
    tank = rig.tank_with(creature.tank) else continue
    creature.step(tank, @ripples.get_or_insert(tank.id, Ripples()), time)
  }

  for edit puff in @puffs {
    if rig.tank_with(puff.tank) is some(tank) { puff.drift(tank, time) } else { puff.life = 0 }
  }

  @puffs.retain(puff => puff.life > 0)
  for edit fleck in @flecks { fleck.drop.fall() }
  @flecks.retain(fleck => fleck.drop.at.y > fleck.floor)
  @lift_bubbles(rig)
  @fly_sprays(rig)
  @traffic.step(rig)
}

// ## Making things

pub fn Scenery.greet_all(edit self, arrivals: [Arrival], rig: Rig) {
  for arrival in arrivals { @greet(arrival, rig) }
}

fn Scenery.greet(edit self, arrival: Arrival, rig: Rig) {
  (at, velocity) = (arrival.at, arrival.velocity)
  index = arrival.tank else {
    if arrival.parcel is :water(tint) { @throw_fleck(Drop { at: vec2(at.x, 0), velocity, tint }) }
    return
  }

  tank = rig.tanks[index]
  :water(tint) = arrival.parcel else {
    if @chance(0.4) { @blow_bubble(at, velocity * 0.3, tank, @between(0.35, 1.1)) }
    return
  }

  drop = Drop { at, velocity, tint }
  if not arrival.is_jet {
    @splash(drop, tank)
  } else if drop.has_reached_water(tank) {
    @cloud(drop, tank)
  } else {
    @sprays.push(Spray { drop: drop.scattered(@dice.below(1 << 20)), tank: tank.id })
  }
}

fn Scenery.splash(edit self, drop: Drop, tank: Tank) {
  hit = Drop { ..drop, at: vec2(drop.at.x, to_cells(tank.surface())) }
  @disturb(tank, hit.at.x, hit.velocity.y * @between(-0.0009, 0.0015))
  @throw_fleck(hit)
  @cloud(hit, tank)
  if @chance(0.1) {
    @blow_bubble(hit.at - vec2(0, 1), hit.velocity, tank, @between(0.15, 0.45))
  }
}

fn Scenery.throw_fleck(edit self, hit: Drop) {
  if @flecks.size >= most_of_each or not @chance(0.4) { return }
  velocity = vec2(@between(-0.25, 0.25), @between(0.12, 0.4)) * min(hit.velocity.length(), 90)
  @flecks.push(Fleck { drop: Drop { ..hit, velocity }, floor: hit.at.y })
}

fn Scenery.cloud(edit self, drop: Drop, tank: Tank) {
  if @puffs.size >= most_of_each or not @chance(0.25) { return }
  velocity = drop.velocity * @between(0.1, 0.3) + vec2(@between(-6, 6), @between(-3, 3))
  @puffs.push(Puff { at: drop.at, velocity, tint: drop.tint, tank: tank.id })
}

fn Scenery.blow_bubble(edit self, at: Vec2, velocity: Vec2, tank: Tank, radius: F32) {
  if @bubbles.size >= most_of_each { return }
  scattered = velocity * @between(0.4, 1) + vec2(@between(-9, 9), 0)
  @bubbles.push(Bubble { at, velocity: scattered, radius, tank: tank.id })
}

fn Scenery.disturb(edit self, tank: Tank, x: F32, push: F32) {
  bounds = tank.shape.bounds()
  across = (x - tank.x - bounds.left) / bounds.width()
  @ripples.get_or_insert(tank.id, Ripples()).disturb(across, push)
}

fn Scenery.between(edit self, low: F32, high: F32) -> F32 {
  low + (high - low) * F32(@dice.float())
}

fn Scenery.chance(edit self, odds: F32) -> Bool { @between(0, 1) < odds }

// ## Moving them

// It slows down, rolls out along any glass that it meets, and is carried off by slow eddies.
fn Puff.drift(edit self, tank: Tank, time: F32) {
  place = @at * 0.12 + vec2(0, time * 0.2)
  eddy = vec2(noise(place), noise(place + 17)) - 0.5
  @velocity += (eddy * 18 - @velocity) * 1.5 * step_seconds
  moved = @at + @velocity * step_seconds
  @at = tank.nearest_inside(moved, margin: 1.5)
  if @at.y > moved.y {
    @velocity = vec2(@velocity.x - sign(@velocity.x) * @velocity.y * 0.7, 2)
  }

  if @at.x != moved.x { @velocity = vec2(0, @velocity.y + @velocity.x.abs() * 0.7) }
  @life -= step_seconds / 4.5
}

fn Scenery.lift_bubbles(edit self, rig: Rig) {
  for bubble in replace(edit @bubbles, []) {
    tank = rig.tank_with(bubble.tank) else continue
    rising = vec2(@between(-14, 14), 9 + bubble.radius * 16)
    velocity = bubble.velocity.mix(rising, 0.09)
    at = tank.nearest_inside(bubble.at + velocity * step_seconds, margin: bubble.radius)
    if at.y + bubble.radius / 2 < to_cells(tank.surface()) {
      @bubbles.push(Bubble { ..bubble, at, velocity })
    } else {
      @disturb(tank, at.x, bubble.radius * 0.07)
    }
  }
}

fn Scenery.fly_sprays(edit self, rig: Rig) {
  for spray in replace(edit @sprays, []) {
    tank = rig.tank_with(spray.tank) else continue
    var drop = spray.drop
    drop.fall()
    if drop.at.y > tank.top() - 0.6 {
      (drop.at.y, drop.velocity) = (tank.top() - 0.6, vec2(@between(-30, 30), 0))
    }

    drop.keep_inside(tank)
    if drop.has_reached_water(tank) {
      @splash(drop, tank)
    } else {
      @sprays.push(Spray { ..spray, drop })
    }
  }
}
