// A rubber hose, and the row of parcels inside it. It has a joint at each end of every parcel.
import bytes { Bytes }
import shading { Vec2, vec2 }
import ./drop { Drop }
import ./dye { Tint }
import ./flow { Mouth, Parcel }
import ./laws/backflow { may_push, may_vent }
import ./pump { Pump }
import ./route
import ./tank { Tank }
import ./units { Height, to_height }
import ./valve { Valve }

// `ease` is how freely it flows. A pinhole is a very short hose through a tank's wall.
pub table Bore | ease: F32 | radius: F32 {
  hose         | 1.0       | 1.2
  straw        | 0.36      | 0.8
  pinhole      | 0.22      | 0.4
}

pub type Side = start | end

pub fn Side.opposite(self) -> Side {
  if self == :start { :end } else { :start }
}

// Pushes and moves toward the end count as above 0.
pub fn Side.sign(self) -> Int {
  if self == :end { 1 } else { -1 }
}

// A joint at which the hose is open, and the index of the tank that it's in, if any.
pub data Opening { joint: Size, tank: Size? = none }

// The part of a hose between two openings. A hose is one stretch until it's pricked. `progress` is
// how near it is to moving the next parcel, and `traveled` counts those moves, less the backward
// ones.
pub data Stretch { start: Opening, end: Opening, progress: F32 = 0, traveled: Int = 0 }
  where start.joint < end.joint

pub fn Stretch.opening(self, side: Side) -> Opening {
  if side == :start { @start } else { @end }
}

// Whether this joint lies between its two openings.
pub fn Stretch.surrounds(self, joint: Size) -> Bool { @start.joint < joint < @end.joint }

// The index of the parcel that has `count` others between it and the opening on this side.
pub fn Stretch.slot(self, side: Side, count: Size) -> Size {
  require count < @end.joint - @start.joint

  if side == :start { @start.joint + count } else { @end.joint - 1 - count }
}

// `pinches` are the joints at which it's pinched, and `grain` is the height of its tallest parcel.
pub data Hose {
  bore: Bore,
  path: List<Vec2>,
  heights: List<Height>,
  parcels: List<Parcel>,
  stretches: List<Stretch>,
  pinches: List<Size> = [],
  grain: Size = 25,
  pump: Pump? = none,
  valve: Valve? = none,
} where path.size == parcels.size + 1 and heights.size == path.size

// The rigs that browsers have kept use this word for pinches, so it has to stay.
Hose is Bytes { pinches as "clamps" }

// A new hose is full of air.
pub fn Hose.new(take path: List<Vec2>, bore: Bore = :hose) -> Hose {
  require path.size >= 2
  claim result.heights == result.path.map(at => to_height(at.y)) and result.water() == 0

  last = path.size - 1
  Hose {
    bore,
    heights: path.map(at => to_height(at.y)),
    path,
    parcels: List.filled(last, Parcel.air),
    stretches: [Stretch { start: Opening { joint: 0 }, end: Opening { joint: last } }],
  }
}

// A hole straight through the side of a tank that's nearer to this place.
pub fn Hose.pinhole(tank: Tank, near: Vec2) -> Hose {
  y = near.y.clamp(tank.bottom() + 1, tank.top() - 1)
  span = tank.span_at(y)
  (wall, outward) = if near.x < span.middle() { (span.left, F32(-1)) } else { (span.right, F32(1)) }
  Hose(
    route.through([vec2(wall - outward * 0.5, y), vec2(wall + outward * 1.3, y)]),
    bore: :pinhole,
  )
}

pub fn Hose.is_pinhole_in(self, tank: Size) -> Bool {
  @bore == :pinhole and @stretches[0].start.tank == tank
}

// Moves each joint to a new place. The parcels go with them.
pub fn Hose.lay(edit self, path: [Vec2]) {
  require path.size == @path.size
  claim identical(@parcels, old @parcels)
  claim identical(@path, path) and @heights == @path.map(at => to_height(at.y))

  (@path, @heights, @grain) = (path, path.map(at => to_height(at.y)), 25)
  for k in 1..@heights.size { @grain = max(@grain, (@heights[k] - @heights[k - 1]).abs()) }
}

pub fn Hose.water(self) -> Size { @parcels.count(parcel => parcel.is_water()) }
pub fn Hose.air(self) -> Size { @parcels.count(parcel => parcel.is_air()) }

// How much of its water is between its start and this joint.
pub spec fn Hose.water_before(self, joint: Int) -> Int {
  @parcels[..joint.clamp(0, @parcels.size)].count(parcel => parcel.is_water())
}

// Its water, as it would be left hanging if the hose were gone.
pub fn Hose.drops(self) -> List<Drop> {
  claim result.size == @water()

  var drops = List<Drop>()
  for slot, parcel in @parcels {
    if parcel is :water(tint) {
      drops.push(Drop { at: @path[slot], velocity: Vec2.zero(), tint })
    }
  }

  drops
}

pub fn Hose.middle(self) -> Vec2 { @path[@path.size / 2] }

pub fn Hose.is_pinched(self, stretch: Stretch) -> Bool {
  @pinches.any(joint => stretch.start.joint <= joint <= stretch.end.joint)
}

// What a pump in this stretch adds to the push toward its end.
pub fn Hose.boost_in(self, stretch: Stretch) -> Int {
  if @pump is some(pump) and stretch.surrounds(pump.joint) { pump.boost() } else { 0 }
}

// Where its pump and its valve are, if it has them.
pub fn Hose.fitted_joints(self) -> List<Size> {
  [@pump?.joint, @valve?.joint].filter_map(joint => joint)
}

pub fn Hose.valve_in(self, stretch: Stretch) -> Valve? {
  valve = try @valve
  if stretch.surrounds(valve.joint) { valve } else { none }
}

// Whether a valve stops anything from being pushed through a stretch from this side.
pub fn Hose.has_valve_against(self, stretch: Stretch, inlet: Side) -> Bool {
  @valve_in(stretch) is some(valve) and valve.toward == inlet
}

pub fn Hose.parcels_in(self, stretch: Stretch) -> [Parcel] {
  @parcels[stretch.start.joint..stretch.end.joint]
}

pub fn Hose.heights_in(self, stretch: Stretch) -> [Height] {
  @heights[stretch.start.joint..stretch.end.joint + 1]
}

// What it finds at one of its openings.
pub fn Hose.mouth(self, opening: Opening, tanks: [Tank]) -> Mouth {
  index = opening.tank else return Mouth {}
  tanks[index].mouth_at(@heights[opening.joint])
}

// The direction in which it runs from this joint toward one end.
pub fn Hose.heading(self, joint: Size, toward: Side) -> Vec2 {
  route.heading(@path, joint) * F32(toward.sign())
}

// The way that water squirts from an opening: straight on at an end, and sideways at a prick.
pub fn Hose.aim(self, joint: Size) -> Vec2 {
  heading = route.heading(@path, joint)
  if joint == 0 { return -heading }
  if joint == @parcels.size { return heading }
  sideways = heading.perpendicular()
  if sideways.y < -0.2 { -sideways } else { sideways }
}

// Pushes a parcel in at one side of a stretch, and returns the one that comes out of the other.
pub fn Hose.push(edit self, stretch: Stretch, inlet: Side, incoming: Parcel) -> Parcel {
  proved require may_push(self, stretch, inlet)
  claim @water() + result.water_units() == old @water() + incoming.water_units()
  claim @air() + result.air_units() == old @air() + incoming.air_units()
  claim identical(self, Hose { ..old self, parcels: @parcels })

  // Each parcel of the stretch moves on by one, and none overtakes another.
  spec was = (old self).parcels_in(stretch)
  claim if inlet == :start { identical(@parcels_in(stretch) + [result], [incoming] + was) }
  claim if inlet == :end { identical([result] + @parcels_in(stretch), was + [incoming]) }

  // So one parcel goes through its valve.
  claim if (old self).valve_in(stretch) is some(valve) {
    gained = @water_before(valve.joint) - (old self).water_before(valve.joint)
    if inlet == :start {
      gained == incoming.water_units() - (old @parcels[valve.joint - 1]).water_units()
    } else {
      gained == (old @parcels[valve.joint]).water_units() - result.water_units()
    }
  }

  (first, last) = (stretch.start.joint, stretch.end.joint - 1)
  outgoing = @parcels.remove(if inlet == :start { last } else { first })
  @parcels.insert(if inlet == :start { first } else { last }, incoming)
  outgoing
}

// Among the `count` parcels nearest to one side, each bubble comes one parcel nearer to it.
pub fn Hose.lift_air(edit self, stretch: Stretch, side: Side, count: Size) {
  require 1 <= count <= stretch.end.joint - stretch.start.joint
    and stretch.end.joint <= @parcels.size
  proved require may_vent(self, stretch, side, count)
  claim @water() == old @water() and @air() == old @air()
  claim identical(self, Hose { ..old self, parcels: @parcels })
  claim @keeps_all_but(old self, stretch, side, count)
  claim if not (old self).has_air_at(stretch, side, 0) {
    @has_lifted(old self, stretch, side, count)
  }

  for k in 1..count {
    invariant @keeps_all_but(old self, stretch, side, k)

    // The bubbles among the first `k` parcels have each moved by one.
    invariant (old self).has_air_at(stretch, side, 0) or @has_lifted(old self, stretch, side, k)

    slot = stretch.slot(side, k)
    if @parcels[slot].is_air() { @parcels.swap(stretch.slot(side, k - 1), slot) }
  }
}

spec fn Hose.has_air_at(self, stretch: Stretch, side: Side, count: Int) -> Bool {
  @parcels[
    if side == :start { stretch.start.joint + count } else { stretch.end.joint - 1 - count }
  ].is_air()
}

// Among the `count` parcels nearest to one side, there's air just where it was one parcel farther
// in `before`. So any that was at the opening has gone, and water has come in behind.
pub spec fn Hose.has_lifted(self, before: Hose, stretch: Stretch, side: Side, count: Int) -> Bool {
  every k in 0..count {
    @has_air_at(stretch, side, k) == (k + 1 < count and before.has_air_at(stretch, side, k + 1))
  }
}

// No parcel has changed but the `count` that are nearest to one side.
pub spec fn Hose.keeps_all_but(
  self,
  before: Hose,
  stretch: Stretch,
  side: Side,
  count: Int,
) -> Bool {
  first = if side == :start { stretch.start.joint } else { stretch.end.joint - count }
  @parcels.size == before.parcels.size and every slot, parcel in @parcels {
    first <= slot < first + count or identical(parcel, before.parcels[slot])
  }
}

// Puts water in place of all the air.
pub fn Hose.fill(edit self, tint: Tint) {
  claim @air() == 0 and @water() == old @water() + old @air()

  for edit parcel in @parcels {
    if parcel.is_air() { parcel = :water(tint) }
  }
}

// ## Pricks

pub fn Hose.pricks(self) -> List<Size> { @stretches[1..].map(stretch => stretch.start.joint) }

// Cuts a stretch in two, unless the hose is already open at this joint.
pub fn Hose.prick(edit self, joint: Size) {
  index = @stretches.find_where(it => it.surrounds(joint)) else return
  whole = @stretches[index]
  @stretches[index].end = Opening { joint }
  @stretches.insert(index + 1, Stretch { ..whole, start: Opening { joint } })
}

pub fn Hose.patch(edit self, joint: Size) {
  index = @pricks().find(joint) else return
  after = @stretches.remove(index + 1)
  @stretches[index].end = after.end
}
