import ./helpers {
  all_water, chamber, cost_with, covers, fund, pond, spray, take_steps, with_full_drain,
}

// One whole stroke, between the middles of two cells.
fn stroke(edit world: World, tool: Tool, from: Place, to: Place) {
  world.work(tool, block.center(from), block.center(to)) catch _ {}
  world.end_stroke()
}

const road = block.place(2, 17)
const gutter = block.place(3, 14)

test "a stroke that's still under way isn't undone, and nor is the one before it" {
  var world = World()
  stroke(edit world, :curb, gutter, gutter)
  world.work(:curb, block.center(road), block.center(road + 2))
  before = covers(world)
  world.undo()
  expect covers(world) == before and world.history.before.size == 1
}

test "a curb that returns sweeps its cell as a new one does" {
  set_time_limit(120s)
  var undone = World()
  (from, to) = (block.place(28, 11), block.place(32, 11))
  stroke(edit undone, :restore, from, to)
  take_steps(edit undone, 600)
  expect undone.town.street.cells[from].puddle.total > 0

  var rebuilt = copy undone
  stroke(edit rebuilt, :curb, from, to)
  undone.undo()
  expect undone.town.street.cells[from].puddle.total == 0
  expect undone.town == rebuilt.town and undone.what_if == rebuilt.what_if
}

test "a full drain that's undone is refunded in the step that empties it" {
  set_time_limit(120s)
  var world = with_full_drain()
  world.end_stroke()
  world.undo()
  expect world.works.cover(pond) == :paving and fund(world) == (92, 40)
  take_steps(edit world, 400)
  expect fund(world) == (132, 0)
}

test "a drain that returns takes up its waiting coins, or is paid for if they've come" {
  set_time_limit(120s)
  var soon = with_full_drain()
  soon.end_stroke()
  stroke(edit soon, :restore, pond, pond)
  var late = copy soon
  take_steps(edit late, 400)
  expect fund(soon) == (92, 40) and fund(late) == (132, 0)

  soon.undo()
  late.undo()
  expect fund(soon) == (92, 0) and fund(late) == (92, 0)
  expect soon.works.cover(pond) == :drain and late.works.cover(pond) == :drain
}

test "an undo that needs a drain's waiting coins is refused whole, until they've come" {
  var world = World()
  stroke(edit world, :curb, road, road + 24)
  walled = covers(world)
  stroke(edit world, :restore, road, road + 4)
  stroke(edit world, :drain, gutter, gutter)
  spray(edit world, gutter, 20)
  expect chamber(world, gutter) > 0
  world.undo()
  expect fund(world) == (12, 40)

  // The fund could raise three of the five curbs.
  before = world.course()
  expect world.undo() fails Refusal.too_dear_to_undo
  expect world.course() == before

  take_steps(edit world, 60)
  world.undo()
  expect covers(world) == walled and fund(world) == (32, 0)
}

test "a drain's own coins don't pay for the curb that it replaced" {
  var world = World()
  stroke(edit world, :curb, road, road + 22)
  stroke(edit world, :curb, gutter, gutter)
  stroke(edit world, :drain, gutter, gutter)
  spray(edit world, gutter, 20)
  expect chamber(world, gutter) > 0
  expect world.undo() fails Refusal.too_dear_to_undo
  expect world.works.cover(gutter) == :drain and fund(world) == (0, 0)

  take_steps(edit world, 60)
  expect chamber(world, gutter) == 0
  world.undo()
  expect world.works.cover(gutter) == :curb and fund(world) == (36, 0)
}

test "an undo's refunds pay for its other cells, wherever in the stroke they are" {
  for drain in [road, road + 9] {
    var world = World()
    stroke(edit world, :curb, road + 2 * block.width, road + 2 * block.width + 12)
    stroke(edit world, :drain, drain, drain)
    before = covers(world)

    // Nine curbs cost just what's gained by putting a tenth in the drain's place.
    stroke(edit world, :curb, road, road + 9)
    stroke(edit world, :drain, gutter, gutter)
    spray(edit world, gutter, 20)
    expect chamber(world, gutter) > 0
    world.undo()
    expect fund(world) == (0, 40)
    world.undo()
    expect covers(world) == before and fund(world) == (0, 40)
  }
}

test "a stroke across every cell of the block is undone whole" {
  var world = World()
  world.works.raise(4 * block.cell_count)
  (before, coins) = (covers(world), world.works.coins)
  for y in 0..block.height {
    world.work(:curb, block.center(block.place(0, y)), block.center(block.place(53, y)))
  }

  world.end_stroke()
  expect world.town.street.covered_by(:curb).size > 1200
  world.undo()
  expect covers(world) == before and world.works.coins == coins
}

// Each has a few moves among six cells of the gutter, so that strokes often cross.
data Touch { tool: Tool, from: u8, to: u8 }
type Turn = stroke([Touch; 2]) | spray(u8) | rest | undo

fn in_gutter(cell: u8) -> Place { block.place(2 + Int(cell) % 6, 14) }

test "whatever is played, undoing matches a plain list of the cells that each stroke changed" (
  turns: [Turn; 24],
) {
  set_time_limit(120s)
  var world = World(), strokes = List<Map<Int, Cover>>()

  // This leaves 52 coins, so the fund often runs short.
  stroke(edit world, :curb, road, road + 19)
  strokes.push(Map.of(List.filled_by(20, k => road + k), at => (at, Cover.paving)))
  for turn in turns {
    before = covers(world)
    match turn {
      :stroke(touches) => {
        for touch in touches.filter(each => each.tool.builds()) {
          (from, to) = (in_gutter(touch.from), in_gutter(touch.to))
          world.work(touch.tool, block.center(from), block.center(to)) catch _ {}
        }

        world.end_stroke()
        var changed = Map<Int, Cover>()
        for at, cover in covers(world) {
          if cover != before[at] { changed[at] = before[at] }
        }

        if changed.size > 0 { strokes.push(changed) }
        if strokes.size > 20 { _ = strokes.remove(0) }
      }
      :spray(cell) => spray(edit world, in_gutter(cell), 6)
      :rest => take_steps(edit world, 4)
      :undo => {
        wanted = List.filled_by(before.size, at => strokes.last()?.get(at) else before[at])
        if cost_with(world, wanted) > works.first_fund {
          expect world.undo() fails Refusal.too_dear_to_undo
          expect covers(world) == before
          expect world.town.street.cells.any(here => here.has_water_in_chamber())
        } else {
          world.undo()
          expect covers(world) == wanted
          _ = strokes.pop()
        }
      }
    }

    expect world.history.before.size == strokes.size
    expect world.works.coins == works.first_fund - cost_with(world, covers(world))
  }

  expect all_water(world) == world.town.street.poured.total
}
