import ./helpers { all_water, build_all, cells }
import ./water/cell { liter }
import ./water/sources { Source }

test "left alone, three shops stay dry on the first day, and give their thanks" {
  var world = World()
  expect world.works.coins == 132
  world.advance(91.0)
  expect world.dry_days == [3] and world.works.coins == 150
  expect Shop.all.all(shop => world.what_if.effect(world.town, :shop(:bakery), shop) == 0)

  // The bakery's barrier is judged afresh on the second day.
  world.advance(60.0)
  expect world.what_if.effect(world.town, :shop(:bakery), :bookshop) > 0
}

test "the first fund is enough to keep every shop dry" {
  var world = World()
  for shop in [Shop.bookshop, Shop.florist, Shop.cafe] {
    build_all(edit world, works.ring_around(shop), :curb)
  }

  build_all(edit world, cells((36, 19), (47, 20)), :hollow)
  world.advance(91.0)
  expect world.dry_days == [6]
}

test "the rain that drips behind a barrier doesn't build up" {
  var world = World()
  world.advance(89.0)
  expect world.town.street.left_on_doorstep(:bakery) == 0
}

test "a work that's refused changes nothing in the street" {
  var world = World()
  expect world.build(Shop.cafe.doorstep(), :curb) fails works.Refusal.porch
  expect world.town.street.cells[Shop.cafe.doorstep()].cover == :paving
}

test "a stroke builds around what's in its way, and stops where the fund runs out" {
  var world = World()
  world.work(:curb, shading.vec2(4.5, 10.5), shading.vec2(9.5, 10.5))
  expect world.works.coins == 132 - 3 * 4

  expect world.work(:curb, shading.vec2(0.5, 17.5), shading.vec2(50.5, 17.5)) fails Refusal.too_dear
  expect world.town.street.covered_by(:curb).size == 7 + 3 + 30
}

test "people and ducks keep out of the walls, and the ducks are carried downhill" {
  var world = World()
  for _ in 0..60 {
    world.advance(1.0)
    for point in world.crowd.people.map(person => person.at)
        + world.flock.ducks.map(duck => duck.at) {
      expect block.under(point) is some(at) and block.shop_at(at) is none
    }
  }

  expect world.flock.ducks.size == 16 and world.flock.ducks.count(duck => duck.at.x > 22) >= 12
}

test "the water is the same at any frame rate" {
  var smooth = World(), jerky = World()
  for _ in 0..720 { smooth.advance(1.0 / 144.0) }
  for _ in 0..20 { jerky.advance(0.25) }
  expect smooth.town == jerky.town
}

data Stroke { tool: Tool, x: u8, y: u8, across: i8, down: i8 }

test "whatever the player does, the street matches the works and no water is lost" (
  strokes: [Stroke; 6],
) {
  set_time_limit(120s)
  var world = World()
  for stroke in strokes {
    from = shading.vec2(F32(stroke.x) / 4 - 5, F32(stroke.y) / 6 - 3)
    to = from + shading.vec2(F32(stroke.across), F32(stroke.down)) / 16
    world.hose = if stroke.tool == :hose { block.under(from) } else { none }
    if stroke.tool.builds() {
      world.work(stroke.tool, from, to) catch _ {}
    }

    world.advance(0.5)
  }

  for at, here in world.town.street.cells { expect here.cover == world.works.cover(at) }
  expect all_water(world) == world.town.street.poured.total
}

test "left alone, the street has drained by the end of the week" {
  set_time_limit(300s)
  var world = World()
  world.advance(689.0)
  expect Source.all.sum(source => world.town.street.tally(source).surface) < 2000 * liter
  expect all_water(world) == world.town.street.poured.total
  expect world.dry_days.min() == 1
}

test "taking back what was never built is no mistake" {
  var world = World()
  world.work(:restore, Shop.cafe.doorway(), Shop.cafe.roof_center())
  expect world.works.coins == 132
}

test "a dam that's dragged across the pond doesn't throw its water at the florist's door" {
  set_time_limit(120s)
  var world = World()
  world.advance(60.0)
  sidewalk = List.filled_by(2, k => block.place(46, block.north_fronts + k))
  before = sidewalk.map(at => world.town.street.cells[at].puddle.total)
  world.work(:curb, shading.vec2(46.5, 12.5), shading.vec2(46.5, 21.5))
  expect sidewalk.map(at => world.town.street.cells[at].puddle.total) == before
}
