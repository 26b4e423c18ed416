import shading { vec2 }
import ./helpers { second, spray }

test "a touch on a shop or its porch asks about the doorway" {
  expect Target.under(vec2(20, 3)) == Target.doorway(:bookshop)
  expect Target.under(vec2(25.5, 10.5)) == Target.doorway(:bookshop)
  expect Target.under(vec2(25.5, 11.5)) == Target.puddle(block.place(25, 11))
  expect Target.under(vec2(-1, 3)) is none
}

test "the flooded bookshop is traced to what's uphill of it, even after the street has dried" {
  var world = World()
  world.advance(80.0)
  trace = Trace.of(world, :doorway(:bookshop))
  expect trace.total == world.town.street.floor(:bookshop).taken_in.total
  expect trace.feeders[0].source == :bookshop_roof
    and trace.blames().map(blame => blame.barrier) == [:shop(:bakery)]
  expect trace.feeders.map(feeder => feeder.source).sorted_by(source => Int(source))
    == [:rain, :laundry_roof, :bookshop_roof, :hydrant]

  laundry =
    trace.feeders.first_where(feeder => feeder.source == :laundry_roof) else panic("it's listed")
  expect laundry.route.first() == Shop.laundry.outlet()
    and laundry.route.last() == Shop.bookshop.doorstep()
}

test "a route goes around a barrier, a cell at a time" {
  var world = World()
  world.advance(5.0)
  [hydrant] = Trace.of(world, :puddle(block.place(35, 10))).feeders else {
    panic("there's one source")
  }

  expect hydrant.source == :hydrant and hydrant.share == 1
  expect hydrant.route.all(at => world.town.street.cells[at].cover == :paving)
  for k in 1..hydrant.route.size {
    expect (block.center(hydrant.route[k]) - block.center(hydrant.route[k - 1])).length() == 1
  }
}

test "the hose's water is traced to the spraying that's uphill" {
  var world = World()
  for at in [block.place(50, 18), block.place(3, 14), block.place(3, 28)] {
    spray(edit world, at, 2 * second)
  }

  feeders = Trace.of(world, :puddle(block.place(8, 14))).feeders
  expect feeders.map(feeder => (feeder.source, feeder.route[0])) == [(:hose, block.place(3, 14))]
}

test "dry ground has no sources" {
  trace = Trace.of(World(), :puddle(block.place(2, 18)))
  expect trace.total == 0 and trace.feeders.is_empty()
}

test "each source's route begins where it pours" {
  var world = World()
  world.advance(25.0)
  for (source, x, y) in [
    (Source.laundry_roof, 0, 10), (:bookshop_roof, 17, 10), (:bakery_roof, 36, 10),
    (:florist_roof, 53, 10), (:grocer_roof, 29, 25), (:cafe_roof, 53, 25), (:hydrant, 15, 11),
    (:sprinkler, 13, 29),
  ] {
    feeders = Trace.of(world, :puddle(block.place(x, y))).feeders
    expect feeders.any(feeder => feeder.source == source and feeder.route == [block.place(x, y)])
  }
}

test "a shop that's still being mopped after dawn is traced by the water on its floor" {
  set_time_limit(120s)
  var world = World()
  world.advance(92.0)
  floor = world.town.street.floor(:florist)
  expect floor.taken_in.total == 0 and floor.water.total > 800_000

  trace = Trace.of(world, :doorway(:florist))
  expect trace.total == floor.water.total
  expect trace.feeders[0].amount == floor.water.part(trace.feeders[0].source)
}

test "a gutter that a whole storm has rinsed isn't traced to the morning's hose" {
  set_time_limit(120s)
  var world = World()
  spray(edit world, block.place(6, 14), 2 * second)
  world.advance(80.0)
  for x in 3..14 {
    feeders = Trace.of(world, :puddle(block.place(x, 14))).feeders
    expect feeders.filter(feeder => feeder.source == :hose).map(feeder => feeder.share) == []
  }
}

fn hose_start(world: World, at: Place) -> Place? {
  feeders = Trace.of(world, :puddle(at)).feeders
  hose = feeders.first_where(feeder => feeder.source == :hose) else panic("it's the hose's water")
  hose.route.first()
}

test "last night's spraying is still traced after dawn, even once the hose has moved on" {
  set_time_limit(120s)
  (tap, puddle) = (block.place(3, 14), block.place(8, 14))
  var world = World()
  world.advance(85.0)
  spray(edit world, tap, 3 * second)
  world.advance(2.5)
  expect world.weather.day == 2 and hose_start(world, puddle) == tap

  spray(edit world, block.place(50, 18), second / 5)
  expect hose_start(world, puddle) == tap
}

test "a roof that the hose was pointed at isn't where its water came from" {
  set_time_limit(120s)
  var world = World()
  world.advance(85.0)
  spray(edit world, block.place(3, 14), 3 * second)
  world.advance(2.5)
  spray(edit world, block.place(20, 3), second / 5)
  expect hose_start(world, block.place(8, 14)) == block.place(3, 14)
}

test "spraying that the rain has washed away isn't mistaken for today's" {
  set_time_limit(120s)
  var world = World()
  spray(edit world, block.place(6, 14), 2 * second)
  world.advance(90.0)
  spray(edit world, block.place(3, 14), 3 * second)
  expect hose_start(world, block.place(8, 14)) == block.place(3, 14)
}

test "yesterday's flows fade at dawn, but its routes still hold" {
  set_time_limit(120s)
  var world = World()
  world.advance(89.9)
  night = copy world
  world.advance(0.2)
  routes = [night, world].map(
    each => Trace.of(each, :doorway(:florist)).feeders
      .filter(feeder => feeder.source == :laundry_roof)
      .flat_map(feeder => feeder.route)
  )
  expect routes[0].size > 46 and routes[1] == routes[0]

  flows = [night, world].map(each => each.town.currents.borders.sum(border => border.carried.abs()))
  expect world.weather.day == 2 and flows[0] / 9 < flows[1] < flows[0] / 7
}

test "a hose that's held on the bookshop's roof pours at its usual rate, from its spout" {
  set_time_limit(120s)
  spout = block.place(17, 10)
  var world = World(), direct = World()
  spray(edit world, block.place(22, 4), 10 * second)
  spray(edit direct, spout, 10 * second)
  expect world.town.street.poured.part(:hose) == 2_700_000
  expect world.town == direct.town and world.what_if == direct.what_if

  world.advance(70.0)
  trace = Trace.of(world, :doorway(:bookshop))
  hose = trace.feeders.first_where(feeder => feeder.source == :hose) else panic("it's listed")
  expect report.liters(trace.total) == "1,293 L" and report.liters(hose.amount) == "245 L"
  expect hose.route.first() == spout and hose.route.last() == Shop.bookshop.doorstep()
}
