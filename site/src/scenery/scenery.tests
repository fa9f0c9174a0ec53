import ../dye { Dye }
import ../flow { Parcel }
import ../testing/fixtures { box, rig_of }

fn watch(edit scenery: Scenery, rig: Rig, steps: Size, arrivals: [Arrival] = []) {
  for _ in 0..steps { scenery.step(rig, arrivals, 0) }
}

fn from_hose(parcel: Parcel, y: F32) -> Arrival {
  Arrival { parcel, at: vec2(0, y), velocity: vec2(0, 60), tank: 0, is_jet: true }
}

test "air from a hose rises through the water as bubbles, which burst" {
  rig = rig_of([box(0, 10, depth: 20)], [])
  var scenery = Scenery(rig)
  watch(edit scenery, rig, 90, arrivals: [from_hose(:air, 12)])
  expect scenery.bubbles.any(bubble => bubble.at.y > 25)
  expect scenery.bubbles.all(bubble => bubble.at.y < 30 and rig.tanks[0].contains(bubble.at))
  watch(edit scenery, rig, 180)
  expect scenery.bubbles.is_empty()
}

test "a jet under a lid stays in its jar, and everything settles when it stops" {
  rig = rig_of([Tank { ..box(0, 10, depth: 5), air: 2000 }], [])
  var scenery = Scenery(rig)
  watch(edit scenery, rig, 120, arrivals: [from_hose(:water(Dye.pink.tint()), 35)])
  expect scenery.sprays.size > 20 and not scenery.puffs.is_empty()
  expect scenery.sprays.all(spray => rig.tanks[0].contains(spray.drop.at))
  watch(edit scenery, rig, 400)
  expect scenery.sprays.is_empty() and scenery.puffs.is_empty() and scenery.flecks.is_empty()
}
