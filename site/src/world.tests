import ./testing/fixtures { hose_through, jar, world_with }
import ./testing/stepping { run_for }

test "the water of a hose that's erased under a lid is seen to fall, inside the glass" {
  var world = world_with(jar(0, floor: 10, water: 500))
  hose = hose_through([(-5, 35), (5, 35)])
  world.apply([:set_lid(0, true), :add_hose(hose), :prime(0, :pink), :remove_hose(0)])
  expect world.scenery.sprays.map(spray => spray.drop.at) == hose.path[..40]
  run_for(edit world, 1)
  expect world.scenery.sprays.is_empty() and world.bench.rig.tanks[0].water == 540
}
