// When the coins of a work that's gone come back, which for a drain depends on its chamber.
import ./block
import ./helpers { chamber, cost_with, covers, fund, pond, spray, take_steps, with_full_drain }
import ./water/cell { Cover, liter }
import ./works
import ./world { World }

test "a full drain that's taken back is refunded in the step that empties it" {
  set_time_limit(120s)
  var world = with_full_drain()
  world.build(pond, :paving)
  expect fund(world) == (92, 40)
  take_steps(edit world, 399)
  expect fund(world) == (92, 40)
  take_steps(edit world, 1)
  expect fund(world) == (132, 0)
}

test "an empty drain is refunded at once" {
  var world = World()
  world.build(pond, :drain)
  world.build(pond, :paving)
  expect fund(world) == (132, 0)
}

test "a curb on a full drain is paid for without the drain's coins" {
  set_time_limit(120s)
  var world = with_full_drain()
  world.build(pond, :curb)
  expect fund(world) == (88, 40)
  take_steps(edit world, 400)
  expect fund(world) == (128, 0)
}

test "a drain that's sunk again takes up its waiting coins, and its chamber as it is" {
  set_time_limit(120s)
  var world = with_full_drain()
  world.build(pond, :paving)
  take_steps(edit world, 100)
  world.build(pond, :drain)
  expect fund(world) == (92, 0) and chamber(world, pond) == 1500 * liter
  take_steps(edit world, 400)
  expect fund(world) == (92, 0)
}

test "coins that are on their way at dawn still come, and only once" {
  set_time_limit(120s)
  var world = World()
  world.advance(89.0)
  world.build(pond, :drain)
  spray(edit world, pond, 25)
  world.build(pond, :paving)
  take_steps(edit world, 6)
  expect world.dry_days == [3] and fund(world) == (110, 40)
  take_steps(edit world, 400)
  expect fund(world) == (150, 0)
}

type Job = drain | curb | hollow | take_back

// One of four cells in the gutter is worked on, and is then sprayed for a few steps and left for a
// few more.
data Chore { cell: u8, job: Job, sprayed: u8, left: u8 }

test "whatever is built or undone, the fund lacks the price of each work and each chamber in use" (
  chores: [Chore; 12],
) {
  set_time_limit(120s)
  var world = World()
  for chore in chores {
    at = block.place(2 + Int(chore.cell) % 4, 14)
    world.build(at, Cover.from_name(chore.job.name) else :paving) catch :too_dear {}
    expect world.works.coins == works.first_fund - cost_with(world, covers(world))
    for step in 0..chore.sprayed % 12 + chore.left % 4 {
      world.hose = if step < chore.sprayed % 12 { at } else { none }
      take_steps(edit world, 1)
      expect world.works.coins == works.first_fund - cost_with(world, covers(world))
    }
  }
}
