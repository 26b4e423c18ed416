import ./helpers { build_all, cells, chamber, cost_with, covers, spray, take_steps }
import ./water/cell { liter }
import ./water/sources { Source }

test "left alone, three shops stay dry on the first day, and give their thanks" {
  var world = World()
  expect world.works.coins == 132
  world.advance(91.0)
  expect world.dry_days == [3] and world.works.coins == 150
  expect Shop.all.all(shop => world.what_if.effect(world.town, :shop(:bakery), shop) == 0)

  // The bakery's barrier is judged afresh on the second day.
  world.advance(60.0)
  expect world.what_if.effect(world.town, :shop(:bakery), :bookshop) > 0
}

test "the first fund is enough to keep every shop dry" {
  var world = World()
  for shop in [Shop.bookshop, Shop.florist, Shop.cafe] {
    build_all(edit world, works.ring_around(shop), :curb)
  }

  build_all(edit world, cells((36, 19), (47, 20)), :hollow)
  world.advance(91.0)
  expect world.dry_days == [6]
}

test "the rain that drips behind a barrier doesn't build up" {
  var world = World()
  world.advance(89.0)
  expect world.town.street.left_on_doorstep(:bakery) == 0
}

test "a work that's refused changes nothing in the street" {
  var world = World()
  expect world.build(Shop.cafe.doorstep(), :curb) fails works.Refusal.porch
  expect world.town.street.cells[Shop.cafe.doorstep()].cover == :paving
}

test "a stroke builds around what's in its way, and stops where the fund runs out" {
  var world = World()
  world.work(:curb, shading.vec2(4.5, 10.5), shading.vec2(9.5, 10.5))
  expect world.works.coins == 132 - 3 * 4

  expect world.work(:curb, shading.vec2(0.5, 17.5), shading.vec2(50.5, 17.5)) fails Refusal.too_dear
  expect world.town.street.covered_by(:curb).size == 7 + 3 + 30
}

test "people and ducks keep out of the walls, and the ducks are carried downhill" {
  var world = World()
  for _ in 0..60 {
    world.advance(1.0)
    for point in world.crowd.people.map(person => person.at)
        + world.flock.ducks.map(duck => duck.at) {
      expect block.under(point) is some(at) and block.shop_at(at) is none
    }
  }

  expect world.flock.ducks.size == 16 and world.flock.ducks.count(duck => duck.at.x > 22) >= 12
}

test "the water is the same at any frame rate" {
  var smooth = World(), jerky = World()
  for _ in 0..720 { smooth.advance(1.0 / 144.0) }
  for _ in 0..20 { jerky.advance(0.25) }
  expect smooth.town == jerky.town
}

data Stroke { tool: Tool, x: u8, y: u8, across: i8, down: i8 }

// Every cell's and every floor's water is added up here, apart from the street's own tally.
fn all_water(world: World) -> Int {
  street = world.town.street
  outdoors = street.cells.sum(here => here.puddle.total + here.soil.total + here.sump.total)
  indoors = street.floors.sum(floor => floor.water.total)
  outdoors + indoors + street.groundwater.total + street.sewer.total
}

test "whatever the player does, the street matches the works and no water is lost" (
  strokes: [Stroke; 6],
) {
  set_time_limit(120s)
  var world = World()
  for stroke in strokes {
    from = shading.vec2(F32(stroke.x) / 4 - 5, F32(stroke.y) / 6 - 3)
    to = from + shading.vec2(F32(stroke.across), F32(stroke.down)) / 16
    world.hose = if stroke.tool == :hose { block.under(from) } else { none }
    if stroke.tool.builds() {
      world.work(stroke.tool, from, to) catch _ {}
    }

    world.advance(0.5)
  }

  for at, here in world.town.street.cells { expect here.cover == world.works.cover(at) }
  expect all_water(world) == world.town.street.poured.total
}

test "left alone, the street has drained by the end of the week" {
  set_time_limit(300s)
  var world = World()
  world.advance(689.0)
  expect Source.all.sum(source => world.town.street.tally(source).surface) < 2000 * liter
  expect all_water(world) == world.town.street.poured.total
  expect world.dry_days.min() == 1
}

test "taking back what was never built is no mistake" {
  var world = World()
  world.work(:restore, Shop.cafe.doorway(), Shop.cafe.roof_center())
  expect world.works.coins == 132
}

test "a dam that's dragged across the pond doesn't throw its water at the florist's door" {
  set_time_limit(120s)
  var world = World()
  world.advance(60.0)
  sidewalk = List.filled_by(2, k => block.place(46, block.north_fronts + k))
  before = sidewalk.map(at => world.town.street.cells[at].puddle.total)
  world.work(:curb, shading.vec2(46.5, 12.5), shading.vec2(46.5, 21.5))
  expect sidewalk.map(at => world.town.street.cells[at].puddle.total) == before
}

const pond = block.place(44, 21)

fn fund(world: World) -> (Int, Int) { (world.works.coins, world.works.coins_on_their_way()) }

fn with_full_drain() -> World {
  var world = World()
  world.build(pond, :drain)
  take_steps(edit world, 1200)
  expect world.works.coins == 92 and chamber(world, pond) == 2000 * liter
  world
}

test "a full drain that's taken back is refunded in the step that empties it" {
  set_time_limit(120s)
  var world = with_full_drain()
  world.build(pond, :paving)
  expect fund(world) == (92, 40)
  take_steps(edit world, 399)
  expect fund(world) == (92, 40)
  take_steps(edit world, 1)
  expect fund(world) == (132, 0)
}

test "an empty drain is refunded at once" {
  var world = World()
  world.build(pond, :drain)
  world.build(pond, :paving)
  expect fund(world) == (132, 0)
}

test "a curb on a full drain is paid for without the drain's coins" {
  set_time_limit(120s)
  var world = with_full_drain()
  world.build(pond, :curb)
  expect fund(world) == (88, 40)
  take_steps(edit world, 400)
  expect fund(world) == (128, 0)
}

test "a drain that's sunk again takes up its waiting coins, and its chamber as it is" {
  set_time_limit(120s)
  var world = with_full_drain()
  world.build(pond, :paving)
  take_steps(edit world, 100)
  world.build(pond, :drain)
  expect fund(world) == (92, 0) and chamber(world, pond) == 1500 * liter
  take_steps(edit world, 400)
  expect fund(world) == (92, 0)
}

test "coins that are on their way at dawn still come, and only once" {
  set_time_limit(120s)
  var world = World()
  world.advance(89.0)
  world.build(pond, :drain)
  spray(edit world, pond, 25)
  world.build(pond, :paving)
  take_steps(edit world, 6)
  expect world.dry_days == [3] and fund(world) == (110, 40)
  take_steps(edit world, 400)
  expect fund(world) == (150, 0)
}

type Job = drain | curb | hollow | take_back

// One of four cells in the gutter is worked on, and is then sprayed for a few steps and left for a
// few more.
data Chore { cell: u8, job: Job, sprayed: u8, left: u8 }

test "whatever is built or undone, the fund lacks the price of each work and each chamber in use" (
  chores: [Chore; 12],
) {
  set_time_limit(120s)
  var world = World()
  for chore in chores {
    at = block.place(2 + Int(chore.cell) % 4, 14)
    world.build(at, Cover.from_name(chore.job.name) else :paving) catch :too_dear {}
    expect world.works.coins == works.first_fund - cost_with(world, covers(world))
    for step in 0..chore.sprayed % 12 + chore.left % 4 {
      world.hose = if step < chore.sprayed % 12 { at } else { none }
      take_steps(edit world, 1)
      expect world.works.coins == works.first_fund - cost_with(world, covers(world))
    }
  }
}

// One whole stroke, between the middles of two cells.
fn sweep(edit world: World, tool: Tool, from: Place, to: Place) {
  world.work(tool, block.center(from), block.center(to)) catch _ {}
  world.end_stroke()
}

const road = block.place(2, 17)
const gutter = block.place(3, 14)

test "a stroke that's still under way isn't undone, and nor is the one before it" {
  var world = World()
  sweep(edit world, :curb, gutter, gutter)
  world.work(:curb, block.center(road), block.center(road + 2))
  before = covers(world)
  world.undo()
  expect covers(world) == before and world.history.before.size == 1
}

test "a curb that returns sweeps its cell as a new one does" {
  set_time_limit(120s)
  var undone = World()
  (from, to) = (block.place(28, 11), block.place(32, 11))
  sweep(edit undone, :restore, from, to)
  take_steps(edit undone, 600)
  expect undone.town.street.cells[from].puddle.total > 0

  var rebuilt = copy undone
  sweep(edit rebuilt, :curb, from, to)
  undone.undo()
  expect undone.town.street.cells[from].puddle.total == 0
  expect undone.town == rebuilt.town and undone.what_if == rebuilt.what_if
}

test "a full drain that's undone is refunded in the step that empties it" {
  set_time_limit(120s)
  var world = with_full_drain()
  world.end_stroke()
  world.undo()
  expect world.works.cover(pond) == :paving and fund(world) == (92, 40)
  take_steps(edit world, 400)
  expect fund(world) == (132, 0)
}

test "a drain that returns takes up its waiting coins, or is paid for if they've come" {
  set_time_limit(120s)
  var soon = with_full_drain()
  soon.end_stroke()
  sweep(edit soon, :restore, pond, pond)
  var late = copy soon
  take_steps(edit late, 400)
  expect fund(soon) == (92, 40) and fund(late) == (132, 0)

  soon.undo()
  late.undo()
  expect fund(soon) == (92, 0) and fund(late) == (92, 0)
  expect soon.works.cover(pond) == :drain and late.works.cover(pond) == :drain
}

test "an undo that needs a drain's waiting coins is refused whole, until they've come" {
  var world = World()
  sweep(edit world, :curb, road, road + 24)
  walled = covers(world)
  sweep(edit world, :restore, road, road + 4)
  sweep(edit world, :drain, gutter, gutter)
  spray(edit world, gutter, 20)
  expect chamber(world, gutter) > 0
  world.undo()
  expect fund(world) == (12, 40)

  // The fund could raise three of the five curbs.
  before = world.course()
  expect world.undo() fails Refusal.too_dear_to_undo
  expect world.course() == before

  take_steps(edit world, 60)
  world.undo()
  expect covers(world) == walled and fund(world) == (32, 0)
}

test "a drain's own coins don't pay for the curb that it replaced" {
  var world = World()
  sweep(edit world, :curb, road, road + 22)
  sweep(edit world, :curb, gutter, gutter)
  sweep(edit world, :drain, gutter, gutter)
  spray(edit world, gutter, 20)
  expect chamber(world, gutter) > 0
  expect world.undo() fails Refusal.too_dear_to_undo
  expect world.works.cover(gutter) == :drain and fund(world) == (0, 0)

  take_steps(edit world, 60)
  expect chamber(world, gutter) == 0
  world.undo()
  expect world.works.cover(gutter) == :curb and fund(world) == (36, 0)
}

test "an undo's refunds pay for its other cells, wherever in the stroke they are" {
  for drain in [road, road + 9] {
    var world = World()
    sweep(edit world, :curb, road + 2 * block.width, road + 2 * block.width + 12)
    sweep(edit world, :drain, drain, drain)
    before = covers(world)

    // Nine curbs cost just what's gained by putting a tenth in the drain's place.
    sweep(edit world, :curb, road, road + 9)
    sweep(edit world, :drain, gutter, gutter)
    spray(edit world, gutter, 20)
    expect chamber(world, gutter) > 0
    world.undo()
    expect fund(world) == (0, 40)
    world.undo()
    expect covers(world) == before and fund(world) == (0, 40)
  }
}

test "a stroke across every cell of the block is undone whole" {
  var world = World()
  world.works.raise(4 * block.cell_count)
  (before, coins) = (covers(world), world.works.coins)
  for y in 0..block.height {
    world.work(:curb, block.center(block.place(0, y)), block.center(block.place(53, y)))
  }

  world.end_stroke()
  expect world.town.street.covered_by(:curb).size > 1200
  world.undo()
  expect covers(world) == before and world.works.coins == coins
}

// Each has a few moves among six cells of the gutter, so that strokes often cross.
data Touch { tool: Tool, from: u8, to: u8 }
type Turn = stroke([Touch; 2]) | spray(u8) | rest | undo

fn in_gutter(cell: u8) -> Place { block.place(2 + Int(cell) % 6, 14) }

test "whatever is played, undoing matches a plain list of the cells that each stroke changed" (
  turns: [Turn; 24],
) {
  set_time_limit(120s)
  var world = World(), strokes = List<Map<Int, Cover>>()

  // This leaves 52 coins, so the fund often runs short.
  sweep(edit world, :curb, road, road + 19)
  strokes.push(Map.of(List.filled_by(20, k => road + k), at => (at, Cover.paving)))
  for turn in turns {
    before = covers(world)
    match turn {
      :stroke(touches) => {
        for touch in touches.filter(each => each.tool.builds()) {
          (from, to) = (in_gutter(touch.from), in_gutter(touch.to))
          world.work(touch.tool, block.center(from), block.center(to)) catch _ {}
        }

        world.end_stroke()
        var changed = Map<Int, Cover>()
        for at, cover in covers(world) {
          if cover != before[at] { changed[at] = before[at] }
        }

        if changed.size > 0 { strokes.push(changed) }
        if strokes.size > 20 { _ = strokes.remove(0) }
      }
      :spray(cell) => spray(edit world, in_gutter(cell), 6)
      :rest => take_steps(edit world, 4)
      :undo => {
        wanted = List.filled_by(before.size, at => strokes.last()?.get(at) else before[at])
        if cost_with(world, wanted) > works.first_fund {
          expect world.undo() fails Refusal.too_dear_to_undo
          expect covers(world) == before
          expect world.town.street.cells.any(here => here.has_water_in_chamber())
        } else {
          world.undo()
          expect covers(world) == wanted
          _ = strokes.pop()
        }
      }
    }

    expect world.history.before.size == strokes.size
    expect world.works.coins == works.first_fund - cost_with(world, covers(world))
  }

  expect all_water(world) == world.town.street.poured.total
}
