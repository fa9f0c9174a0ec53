// The apparatus: its tanks, hoses and taps, and the room round them.
import shading { Vec2, vec2 }
import ./drop { Drop }
import ./dye { Tint }
import ./hose { Hose }
import ./laws/apparatus { is_connected, knows_its_tanks }
import ./pump
import ./tank { Tank, thickness }
import ./tap { Tap }

// With more tanks than this in a chain, its two ends could rest more than a cell apart.
pub const max_tanks = 15
pub const max_hoses = 40
pub const max_taps = 12

// All that's outside the tanks and hoses. `air` is how much the room has gained from them, so it's
// below 0 when they've taken some in. `released` counts drops, so that each can fly a little
// differently.
pub data Room { drops: List<Drop> = [], drained: Size = 0, air: Int = 0, released: Int = 0 }

pub fn Room.release(edit self, drop: Drop) {
  @drops.push(drop.scattered(@released))
  @released += 1
}

pub data Rig {
  tanks: List<Tank> = [],
  hoses: List<Hose> = [],
  taps: List<Tap> = [],
  room: Room = Room {},
  next_id: Int = 0,
}

// Which stretch of which hose.
pub data Place { hose: Size, stretch: Size }

// ## Totals

// The water that's in tanks, in hoses and in flight.
pub fn Rig.water_in_play(self) -> Int {
  @tanks.sum(tank => tank.water) + @hoses.sum(hose => hose.water()) + @room.drops.size
}

// The air that's under lids and in hoses.
pub fn Rig.enclosed_air(self) -> Int {
  @tanks.sum(tank => tank.sealed_air()) + @hoses.sum(hose => hose.air())
}

// The same totals for proofs, with what has left the apparatus added back.
pub spec fn Rig.water(self) -> Int {
  @tanks.sum(tank => tank.water)
    + @hoses.sum(hose => hose.water())
    + @room.drops.size
    + @room.drained
}

pub spec fn Rig.air(self) -> Int {
  @tanks.sum(tank => tank.sealed_air()) + @hoses.sum(hose => hose.air()) + @room.air
}

// No unit of water or air has been made or lost since `before`.
pub spec fn Rig.conserves(self, before: Rig) -> Bool { @gains(before, 0) }

// The same, but for some water that has been poured in.
pub spec fn Rig.gains(self, before: Rig, poured: Int) -> Bool {
  @water() == before.water() + poured and @air() == before.air()
}

pub spec fn same_parcels(hoses: [Hose], before: [Hose]) -> Bool {
  hoses.size == before.size
    and every index, hose in hoses { identical(hose.parcels, before[index].parcels) }
}

// ## Size

// How far the tanks, hoses and taps reach from the middle of the bench top: to either side, and up.
pub fn Rig.extent(self) -> Vec2 {
  var extent = Vec2.zero()
  for tank in @tanks {
    bounds = tank.shape.bounds()
    extent =
      extent.max(vec2(max(tank.x + bounds.right, -tank.x - bounds.left), tank.top()) + thickness)
  }

  for hose in @hoses {
    for at in hose.path { extent = extent.max(at.abs() + hose.bore.radius) }
    for joint in hose.fitted_joints() { extent = extent.max(hose.path[joint].abs() + pump.radius) }
  }

  for tap in @taps {
    for corner in tap.top_corners() { extent = extent.max(corner.abs()) }
  }

  extent
}

// ## Building

// The index of the tank that a place is in.
pub fn tank_at(tanks: [Tank], at: Vec2, margin: F32 = 0) -> Size? {
  tanks.find_where(tank => tank.contains(at, margin: margin))
}

pub fn Rig.tank_with(self, id: Int) -> read Tank? { @tanks.first_where(tank => tank.id == id) }

pub fn Rig.add_tank(edit self, tank: Tank) {
  claim @gains(old self, tank.water)

  @tanks.push(Tank { ..tank, id: @next_id })
  @next_id += 1
  @room.air -= tank.sealed_air()
  @reconnect()
}

pub fn Rig.add_hose(edit self, hose: Hose) {
  claim @gains(old self, hose.water())

  @hoses.push(hose)
  @room.air -= hose.air()
  @reconnect()
}

// Finds which tank each opening is in. This has to follow any change to where things are.
pub fn Rig.reconnect(edit self) {
  claim @conserves(old self) and identical(self, Rig { ..old self, hoses: @hoses })
  claim same_parcels(@hoses, old @hoses) and is_connected(self)

  for edit hose in @hoses { connect(edit hose, @tanks) }
}

fn connect(edit hose: Hose, tanks: [Tank]) {
  claim knows_its_tanks(hose, tanks)
    and identical(hose, Hose { ..old hose, stretches: hose.stretches })

  for edit stretch in hose.stretches {
    stretch.start.tank = tank_at(tanks, hose.path[stretch.start.joint])
    stretch.end.tank = tank_at(tanks, hose.path[stretch.end.joint])
  }
}

// A lid traps just the air that's under it, and lets it all go when it's lifted.
pub fn Rig.set_lid(edit self, index: Size, is_sealed: Bool) {
  claim @conserves(old self) and @tanks[index].is_sealed() == is_sealed
  claim if not (old @tanks[index]).is_sealed() { @tanks[index].air_pressure() == 0 }

  edit tank = @tanks[index]
  if tank.is_sealed() == is_sealed { return }
  @room.air += tank.sealed_air()
  tank.air = if is_sealed { tank.air_room() } else { none }
  @room.air -= tank.sealed_air()
}

// A bubble is this many parcels long.
const bubble_size = 14

// Swaps some of a hose's water for air, as a syringe would, and tips that water down the drain.
pub fn Rig.blow_bubble(edit self, index: Size, joint: Size) {
  claim @conserves(old self) and identical(@tanks, old @tanks)
  claim identical(@hoses, (old @hoses).with_item_at(index, @hoses[index]))

  first = max(joint - bubble_size / 2, 0)
  for slot in first..min(first + bubble_size, @hoses[index].parcels.size) {
    invariant @conserves(old self)

    if replace(edit @hoses[index].parcels[slot], :air).is_water() {
      @room.drained += 1
      @room.air -= 1
    }
  }
}

// Its air joins the room's. Returns its water, for the caller to let go.
pub fn Rig.remove_hose(edit self, index: Size) -> List<Drop> {
  claim @gains(old self, -result.size)
  claim index < old @hoses.size
  claim identical(@tanks, old @tanks) and identical(@hoses, (old @hoses).without(index))

  hose = @hoses.remove(index)
  @room.air += hose.air()
  hose.drops()
}

// Of a large tank's water, only this much is seen to fall. The rest goes straight down the drain.
const largest_spill = 4000

pub fn Rig.remove_tank(edit self, index: Size) {
  claim @conserves(old self)
  claim index < old @tanks.size
  claim identical(@tanks, (old @tanks).without(index)) and same_parcels(@hoses, old @hoses)

  tank = @tanks.remove(index)
  falling = min(tank.water, largest_spill)
  @room.air += tank.sealed_air()
  @room.drained += tank.water - falling
  for count in 0..falling {
    // The rig is short by just the drops that are still to be let go.
    invariant @gains(old self, count - falling)

    @room.release(Drop {
      at: tank.spot_in_water(count, falling),
      velocity: Vec2.zero(),
      tint: tank.tint,
    })
  }

  @reconnect()
}

// Fills a hose from the jug, as you would to start a siphon.
pub fn Rig.prime(edit self, index: Size, tint: Tint) {
  claim @gains(old self, (old @hoses[index]).air()) and @hoses[index].air() == 0

  @room.air += @hoses[index].air()
  @hoses[index].fill(tint)
}
