// Dragging things about. Hoses are rubber, so they stretch to follow, and hold the same however
// far.
import shading { Vec2, smoothstep, vec2 }
import ../change { Change }
import ../hose { Hose }
import ../pump { Pump }
import ../rig { Rig }
import ../route
import ../tank { Tank, lowest_floor }
import ../tap { Tap }
import ../units { to_height }
import ./tool { Aim }

// What's in the hand, and where that was when it was picked up.
type Load =
  | tap(index: Size, from: Vec2)
  | tank(index: Size, from: Vec2)
  | hose
  | pump(hose: Size, pump: Pump)

// A hose that's pulled along. `path` is where it was at first, and each joint goes its own share of
// the way.
data Tether { hose: Size, path: List<Vec2>, shares: List<F32> }

pub type Carry { start: Vec2, load: Load, tethers: List<Tether> = [], has_moved: Bool = false }

pub fn Carry.pick_up(rig: Rig, aim: Aim) -> Carry? {
  if aim.tap(rig) is some(index) {
    return Carry { start: aim.at, load: :tap(index, rig.taps[index].at) }
  }

  if aim.part(rig) is some(:pump(hose, it)) {
    return Carry.gripping(rig, aim, hose, it.joint, :pump(hose, it))
  }

  if aim.hose(rig) is some((hose, joint)) { return Carry.gripping(rig, aim, hose, joint, :hose) }

  index = try aim.tank(rig)
  var tethers = List<Tether>()
  for k, hose in rig.hoses {
    if shares_from_tank(hose, index, rig.tanks) is some(shares) {
      tethers.push(Tether { hose: k, path: hose.path, shares })
    }
  }

  Carry { start: aim.at, load: :tank(index, rig.tanks[index].origin()), tethers }
}

fn Carry.gripping(rig: Rig, aim: Aim, hose: Size, joint: Size, load: Load) -> Carry {
  path = rig.hoses[hose].path
  tether = Tether { hose, path, shares: shares_from_grip(path.size, joint) }
  Carry { start: aim.at, load, tethers: [tether] }
}

pub fn Carry.move_to(edit self, at: Vec2, rig: Rig) -> List<Change> {
  claim result.all(change => change is not :add_tank(_))

  var shift = at - @start, changes = List<Change>()
  @has_moved = @has_moved or shift.length() > 1
  if not @has_moved { return [] }
  match @load {
    :tap(index, from) => {
      changes.push(:set_tap(index, Tap { ..rig.taps[index], at: route.above_bench(from + shift) }))
    }
    :tank(index, from) => {
      place = free_place(rig, index, from + shift)
      changes.push(:move_tank(index, place.x, to_height(place.y)))
      shift = place - from
    }
    :hose | :pump(..) => {}
  }

  changes + @tethers.map(tether => Change.lay_hose(tether.hose, tether.pulled(shift)))
}

// A tap or a pump that's let go where it was picked up is turned on or off.
pub fn Carry.put_down(self, rig: Rig) -> List<Change> {
  if @has_moved { return [] }
  if @load is :pump(hose, it) { return [:set_pump(hose, Pump { ..it, is_on: not it.is_on })] }
  :tap(index, _) = @load else return []
  [:set_tap(index, Tap { ..rig.taps[index], is_on: not rig.taps[index].is_on })]
}

// A tank that would hit another slides along it, or stays where it is.
fn free_place(rig: Rig, index: Size, wanted: Vec2) -> Vec2 {
  tank = rig.tanks[index]
  (now, y) = (tank.origin(), max(wanted.y, lowest_floor))
  for place in [vec2(wanted.x, y), vec2(wanted.x, now.y), vec2(now.x, y)] {
    moved = Tank { ..tank, x: place.x, floor: to_height(place.y) }
    if rig.tanks.all(other => other.id == tank.id or not other.touches(moved)) { return place }
  }

  now
}

fn Tether.pulled(self, shift: Vec2) -> List<Vec2> {
  bent = List.filled_by(@path.size, k => route.above_bench(@path[k] + shift * @shares[k]))
  route.divided(bent, @path.size - 1)
}

// A grip that's within this many joints of an end takes the end with it.
const end_zone = 16

fn shares_from_grip(joints: Size, grip: Size) -> List<F32> {
  last = joints - 1
  List.filled_by(joints, k => {
    end = if k < grip { 0 } else { last }
    is_carried = (end - grip).abs() <= min(end_zone, last / 3)
    if is_carried { 1 } else { smoothstep(F32(end), F32(grip), F32(k)) }
  })
}

// A hose goes with a tank that it has an end in. If its other end is in another tank, that stays,
// and the part between the two bends.
fn shares_from_tank(hose: Hose, moving: Size, tanks: [Tank]) -> List<F32>? {
  (start, end) = (hose.stretches[0].start.tank, hose.stretches[hose.stretches.size - 1].end.tank)
  if start != moving and (end != moving or hose.bore == :pinhole) { return none }
  other = if start == moving { end } else { start }
  if other is some(staying) and staying != moving and hose.bore != :pinhole {
    if start == moving {
      return shares_between(hose.path, tanks[moving], tanks[staying])
    }

    return shares_between(hose.path.reversed(), tanks[moving], tanks[staying]).reversed()
  }

  List.filled(hose.path.size, F32(1))
}

// `path` starts in the tank that's moving. The part that's near each tank keeps its shape.
fn shares_between(path: [Vec2], moving: Tank, staying: Tank) -> List<F32> {
  (third, last) = (F32(path.size) / 3, F32(path.size - 1))
  leaves = F32(path.find_where(at => not moving.contains(at, margin: 6)) else path.size)
  arrives = F32(path.find_last_where(at => not staying.contains(at, margin: 3)) else 0)
  (from, to) = (min(leaves, third), max(arrives, last - third))
  List.filled_by(path.size, k => smoothstep(to, from, F32(k)))
}
