// The brass and wood that go with the glass: which pieces there are, and where. brass.stet colors
// them.
import gpu
import graphics as g
import shading { Quad, Rgb, Vec2, black, vec2 }
import ../dye { color_of }
import ../hose { Hose }
import ../pump { Pump }
import ../rig { Rig, tank_at }
import ../route
import ../scenery/traffic { Traffic }
import ../tank { Tank }
import ../tap { Tap }
import ../valve { Valve }
import ./brass
import ./glass { squeeze_of }
import ./paint { View }

pub type Kind =
  | shelf
  | lid
  | gauge
  | tap
  | collar
  | grommet
  | pinch
  | prick
  | pump
  | valve
  | jug
  | ring
  | dot

// A fitting is drawn about its own origin, which is put `at` a place with its x axis along
// `facing`. Its kind says what `size` and `setting` mean. `number` is written on a pump, and
// `spin` is how fast its vanes turn.
pub data Fitting {
  kind: Kind,
  at: Vec2,
  facing: Vec2 = vec2(1, 0),
  size: F32 = 1,
  setting: F32 = 0,
  color: Rgb = black,
  number: F32 = 0,
  spin: F32 = 0,
}

pub fn draw(edit pass: g.RenderPass, fittings: [Fitting], view: View) {
  pass.draw_quads(
    gpu.Buffer.of(fittings),
    :premultiplied,
    fitting => fitting.quad(),
    (pixel, fitting) => {
      if pixel.position_2d().y < 0 { return none }
      offset = pixel.position_2d() - fitting.at
      at = vec2(offset.dot(fitting.facing), offset.dot(fitting.facing.perpendicular()))
      brass.color_at(at, fitting, view)
    },
  )
}

fn Fitting.quad(self) -> Quad {
  reach = vec2(@size + 2, if @kind is :shelf | :lid { 6 } else { @size + 2 })
  Quad { center: @at, across: @facing * reach.x, down: @facing.perpendicular() * reach.y }
}

// Those that go behind the glass and the hoses.
pub fn behind(rig: Rig) -> List<Fitting> {
  rig.tanks.map(shelf_under) + rig.tanks.filter(tank => tank.is_sealed()).map(gauge_on)
}

pub fn in_front(rig: Rig, traffic: Traffic) -> List<Fitting> {
  var fittings = rig.tanks.filter(tank => tank.is_sealed()).map(lid_on) + rig.taps.map(faucet)
  for index, hose in rig.hoses {
    if hose.bore == :pinhole {
      fittings.push(Fitting { ..on_hose(:prick, hose, hose.parcels.size / 2), size: 1 })
      continue
    }

    add_collars(edit fittings, hose)
    add_grommets(edit fittings, hose, rig.tanks)
    if hose.valve is some(it) { fittings.push(valve_on(hose, it, traffic.valve_lift(index))) }
    if hose.pump is some(it) { fittings.push(pump_on(hose, it, traffic.is_pumping(index))) }
    for joint in hose.pinches {
      fittings.push(Fitting { ..on_hose(:pinch, hose, joint), size: 4 })
    }

    for joint in hose.pricks() { fittings.push(on_hose(:prick, hose, joint)) }
  }

  fittings
}

fn shelf_under(tank: Tank) -> Fitting {
  floor = tank.span_at(tank.bottom())
  Fitting {
    kind: :shelf,
    at: vec2(floor.middle(), tank.bottom() - 1.45),
    size: floor.width() / 2 + 2.5,
  }
}

fn lid_on(tank: Tank) -> Fitting {
  rim = tank.span_at(tank.top())
  Fitting { kind: :lid, at: vec2(rim.middle(), tank.top() + 0.3), size: rim.width() / 2 + 1.2 }
}

fn gauge_on(tank: Tank) -> Fitting {
  rim = tank.span_at(tank.top())
  at = vec2(max(rim.right - 2.5, rim.middle()), tank.top() + 4.9)
  Fitting { kind: :gauge, at, size: 3, setting: squeeze_of(tank) }
}

fn faucet(tap: Tap) -> Fitting {
  Fitting {
    kind: :tap,
    at: tap.at,
    size: 8,
    setting: if tap.is_on { 1 } else { 0 },
    color: color_of(tap.dye.tint()),
  }
}

fn on_hose(kind: Kind, hose: Hose, joint: Size) -> Fitting {
  Fitting {
    kind,
    at: hose.path[joint],
    facing: route.heading(hose.path, joint),
    size: hose.bore.radius,
  }
}

fn pump_on(hose: Hose, it: Pump, is_pumping: Bool) -> Fitting {
  Fitting {
    kind: :pump,
    at: hose.path[it.joint],
    facing: hose.heading(it.joint, it.toward),
    size: pump.radius + 0.5,
    setting: if it.is_on { 1 } else { 0 },
    number: F32(it.strength.cells),
    spin: if is_pumping { 6 + F32(it.strength.cells) * 0.14 } else { 0 },
  }
}

fn valve_on(hose: Hose, it: Valve, lift: F32) -> Fitting {
  facing = hose.heading(it.joint, it.toward)
  Fitting { kind: :valve, at: hose.path[it.joint], facing, size: valve.radius, setting: lift }
}

fn add_collars(edit fittings: List<Fitting>, hose: Hose) {
  fittings.push(on_hose(:collar, hose, 0))
  fittings.push(on_hose(:collar, hose, hose.parcels.size))
}

// A hose can go straight through glass or a lid, in a rubber seal.
fn add_grommets(edit fittings: List<Fitting>, hose: Hose, tanks: [Tank]) {
  var was_in = tank_at(tanks, hose.path[0], margin: 0.4)
  for joint in 2..hose.path.size by 2 {
    is_in = tank_at(tanks, hose.path[joint], margin: 0.4)
    if is_in != was_in and (is_in else was_in) is some(index) {
      is_over_rim = hose.path[joint].y > tanks[index].top() - 0.3 and not tanks[index].is_sealed()
      if not is_over_rim { fittings.push(on_hose(:grommet, hose, joint - 1)) }
    }

    was_in = is_in
  }
}
