import ./helpers { take_steps }
import ./water/cell { liter, millimeter }
import ./world { World }

test "a day's marks outlast its water, and begin again at dawn" {
  set_time_limit(120s)
  (pond, sidewalk) = (block.place(45, 14), block.place(20, 11))
  var world = World()
  world.advance(89.0)
  expect world.watermarks.deepest[pond] / millimeter == 141
  expect world.town.street.cells[pond].puddle.total < 100 * millimeter

  // The street falls to the east, and the lane's ramp to the south.
  drifts = world.watermarks.drifts(world.town)
  expect drifts[sidewalk].east > 1000 * liter + drifts[sidewalk].south.abs()
  expect drifts[block.place(40, 12)].south > 1000 * liter

  while world.weather.day == 1 { take_steps(edit world, 1) }
  expect world.watermarks.deepest == world.town.street.depths()
  expect world.watermarks.drifts(world.town)[sidewalk].east.abs() < liter
}
