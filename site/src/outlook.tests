import random
import shading { vec2 }
import ./helpers { spray, take_steps }
import ./report { liters }
import ./tools { Tool }
import ./world { World }

fn floods(outlook: Outlook) -> List<Text> { Shop.all.map(shop => liters(outlook.flood(shop))) }

fn deepest_mm(outlook: Outlook, x: Int, y: Int) -> Int { outlook.deepest_mm(block.place(x, y)) }

// Lets the real street live through the outlook's day, and watches its cells without their marks.
// `deepest` is what was seen before now.
fn expect_comes_true(outlook: Outlook, take world: World, take deepest: List<Size>) {
  var came_in = List<Size>()
  while world.weather.day <= outlook.day {
    came_in = Shop.all.map(shop => world.town.street.floor(shop).taken_in.total)
    watch(world, edit deepest)
    take_steps(edit world, 1)
  }

  expect world.weather.steps == 0 and world.works.coins == outlook.coins
  expect came_in == outlook.floods and deepest == outlook.deepest
}

fn watch(world: World, edit deepest: List<Size>) {
  if world.weather.steps == 0 { deepest.fill(0) }
  street = world.town.street
  var depths = street.cells.map(here => here.puddle.total)
  for shop in Shop.all { depths[shop.doorstep()] = street.floor(shop).door_depth }
  for at, depth in depths { deepest[at] = max(deepest[at], depth) }
}

test "the first day's outlook has three floods, and comes true" {
  set_time_limit(120s)
  world = World()
  outlook = Outlook.of(world.course(), 1)
  expect floods(outlook) == ["0 L", "1,034 L", "0 L", "2,914 L", "0 L", "2,312 L"]
  expect outlook.coins == 150
  expect [(45, 14), (24, 10), (30, 10), (20, 11)].map(((x, y)) => deepest_mm(outlook, x, y))
    == [141, 60, 0, 39]

  // Water runs along the sidewalk, down the ramp and off the south side, and back from the far end.
  expect [(20, 11), (38, 12), (28, 24), (52, 14), (30, 10)].map(
    ((x, y)) => outlook.heading(block.place(x, y))
  ) == [Heading.east, :south, :northeast, :west, none]
  expect_comes_true(outlook, world, world.watermarks.deepest)
}

test "the sixth day's outlook counts the water that's left from the days between" {
  set_time_limit(120s)
  outlook = Outlook.of(World().course(), 6)
  expect floods(outlook) == ["900 L", "1,720 L", "0 L", "4,460 L", "3,382 L", "4,571 L"]
  expect outlook.coins == 204 and deepest_mm(outlook, 45, 14) == 193
}

test "a day's outlook is the same from any of its steps, even the last" {
  set_time_limit(120s)
  var world = World()
  first = Outlook.of(world.course(), 1)
  for steps in [1500, 2998, 2999] {
    take_steps(edit world, steps - world.weather.steps)
    expect Outlook.of(world.course(), 1) == first
  }
}

// A full chamber takes 400 steps to empty.
test "the morning's fund has a drain's coins just if they're back by the morning's first step" {
  set_time_limit(120s)
  pond = block.place(44, 21)
  var world = World()
  world.build(pond, :drain)
  for (steps_left, refund) in [(399, 40), (398, 0)] {
    spray(edit world, pond, world.weather.steps_left(1) - steps_left)
    expect world.town.street.cells[pond].has_full_drain()

    var undone = copy world
    undone.build(pond, :paving)
    outlook = Outlook.of(undone.course(), 1)
    expect outlook.coins == 92 + refund + 6 * outlook.floods.count(flood => flood == 0)
    expect_comes_true(outlook, undone, undone.watermarks.deepest)
  }
}

// Uses any tools for a few steps each, between the florist's door and the pond.
fn play_and_look(take world: World, seed: Int, day: Int) {
  var chance = random.new(seed), deepest = copy world.watermarks.deepest
  for _ in 0..8 {
    tool = Tool.all[chance.below(Tool.all.size)]
    point = vec2(42.5 + F32(chance.below(6)), 10.5 + F32(chance.below(6)))
    world.hose = if tool == :hose { block.under(point) } else { none }
    if tool.builds() {
      world.work(tool, point, point) catch _ {}
    }

    for _ in 0..1 + chance.below(10) {
      take_steps(edit world, 1)
      watch(world, edit deepest)
    }
  }

  world.hose = none
  expect_comes_true(Outlook.of(world.course(), day), world, deepest)
}

// The plays share their worlds, since it takes a second or two to live through a day.
test "whatever was built or hosed, today and tomorrow turn out as their outlooks said" {
  set_time_limit(240s)
  var world = World()
  world.advance(35.0)
  for seed in 0..4 { play_and_look(world, seed, 1 + seed % 2) }
  world.advance(51.0)
  for seed in 4..50 { play_and_look(world, seed, 1) }
}
