// Whether a rig from outside, such as one that the browser has kept, is one that the bench can run.
// The tools never make any other.
import shading { Vec2 }
import ./drop { Drop }
import ./dye { Tint }
import ./hose { Hose }
import ./rig { Rig, Room, max_hoses, max_tanks, max_taps }
import ./shape { min_height }
import ./tank { Tank, lowest_floor }
import ./tap { Tap }
import ./units { to_height }

pub fn is_sound(rig: Rig) -> Bool {
  rig.tanks.size <= max_tanks
    and rig.hoses.size <= max_hoses
    and rig.taps.size <= max_taps
    and is_count(rig.next_id)
    and rig.tanks.all(tank => is_sound_tank(tank) and 0 <= tank.id < rig.next_id)
    and stand_apart(rig.tanks)
    and rig.hoses.all(is_sound_hose)
    and rig.taps.all(is_sound_tap)
    and is_sound_room(rig.room)
}

// These three limits are far beyond anything on the bench. They keep out the numbers that would
// overflow in a step, or flood the page with drops.
fn is_measure(number: F32) -> Bool { number.abs() <= 1_000_000 }
fn is_count(number: Int) -> Bool { -1_000_000_000_000 <= number <= 1_000_000_000_000 }
const most_water = 1_000_000

fn is_vector(vector: Vec2) -> Bool { is_measure(vector.x) and is_measure(vector.y) }
fn is_on_wall(at: Vec2) -> Bool { is_vector(at) and at.y >= 0 }
fn is_tint(tint: Tint) -> Bool { [tint.r, tint.g, tint.b].all(is_measure) }

fn is_sound_tank(tank: Tank) -> Bool {
  tank.shape.spans.all(span => is_measure(span.left) and is_measure(span.right))
    and tank.shape.fits_its_walls()
    and tank.shape.rows.size >= min_height
    and is_measure(tank.x)
    and tank.floor >= to_height(lowest_floor)
    and tank.water <= most_water
    and is_count(tank.sealed_air())
    and is_tint(tank.tint)
}

fn stand_apart(tanks: [Tank]) -> Bool {
  for index, tank in tanks {
    if tanks[..index].any(other => other.id == tank.id or other.touches(tank)) { return false }
  }

  true
}

fn is_sound_hose(hose: Hose) -> Bool {
  is_covered_by_stretches(hose)
    and hose.stretches.all(stretch => is_measure(stretch.progress) and is_count(stretch.traveled))
    and hose.path.all(is_on_wall)
    and hose.heights == hose.path.map(at => to_height(at.y))
    and hose.parcels.all(parcel => parcel is not :water(tint) or is_tint(tint))
    and hose.pinches.all(joint => joint < hose.path.size)
    and is_count(hose.grain)
    and (hose.pump is not some(pump) or is_shut_at(hose, pump.joint))
    and (hose.valve is not some(valve)
      or (is_shut_at(hose, valve.joint) and hose.pump?.joint != valve.joint))
}

// Whether this is a joint of the hose, and neither an end nor a prick.
fn is_shut_at(hose: Hose, joint: Size) -> Bool {
  hose.stretches.any(stretch => stretch.surrounds(joint))
}

fn is_covered_by_stretches(hose: Hose) -> Bool {
  var reached = 0
  for stretch in hose.stretches {
    if stretch.start.joint != reached { return false }
    reached = stretch.end.joint
  }

  0 < reached == hose.parcels.size
}

fn is_sound_tap(tap: Tap) -> Bool {
  is_on_wall(tap.at) and is_measure(tap.rate) and is_measure(tap.progress)
}

fn is_sound_room(room: Room) -> Bool {
  is_count(room.drained) and is_count(room.released) and room.drops.all(is_sound_drop)
}

fn is_sound_drop(drop: Drop) -> Bool {
  is_vector(drop.at)
    and is_vector(drop.velocity)
    and is_tint(drop.tint)
    and 0 <= drop.head_start < 1
}
