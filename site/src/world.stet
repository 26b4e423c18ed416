// Everything that changes as time passes. It's all on the CPU, so losing the GPU loses nothing.
import shading { Vec2 }
import ./block { Place, Shop }
import ./course { Course }
import ./ducks { Flock }
import ./history { History, has_recorded }
import ./patches { Patch }
import ./people { Crowd }
import ./splashes { Splashes }
import ./tools { Tool }
import ./town { Town, has_poured, has_same_water, is_repaved, stepped }
import ./water/cell { Cover, has_had_turn }
import ./water/street { differs_in_cells, has_kept_threshold, has_same_covers }
import ./watermarks { Watermarks }
import ./weather { Weather }
import ./what_if { WhatIf, cover_without, lacks_only }
import ./works { Barrier, Refusal, Works, worth }

part undoing

const step_seconds = 1.0 / F64(weather.steps_per_second)

// Frames often last a whole or a half number of steps. Counted from zero they would end on the very
// brink of a step, and a float's rounding would decide which frame took it.
const head_start_seconds = step_seconds / 4.0

// The page opens on a festival that's already under way.
const opening_seconds = 10.0

// `hose` is where the player is spraying. `dry_days` has how many shops stayed dry on each day.
// `edition` counts the works that have changed a cell, and the steps in which the hose has poured.
// `eve` is the course that the street was on just before the last dawn. `unspent` is the time that
// has passed but isn't yet enough for a step.
pub type World {
  pub readonly town: Town,
  pub readonly works: Works = Works(),
  pub readonly history: History = History(Works()),
  pub readonly what_if: WhatIf,
  pub readonly weather: Weather = Weather(),
  pub readonly watermarks: Watermarks,
  pub readonly patches: List<Patch> = List.filled(block.cell_count, Patch {}),
  pub readonly velocities: List<Vec2> = List.filled(block.cell_count, Vec2.zero()),
  pub readonly crowd: Crowd = Crowd(),
  pub readonly flock: Flock = Flock(),
  pub readonly dry_days: List<Int> = [],
  pub readonly edition: Int = 0,
  pub readonly eve: Course,
  pub hose: Place? = none,
  pub readonly splashes: Splashes = Splashes(),
  seconds: F64 = 0.0,
  unspent: F64 = head_start_seconds,
}
  // The street is what was paid for.
  claim every at: Place { @town.street.cells[at].cover == @works.cover(at) }
  // A drain's coins are on their way for just as long as its chamber works on without it.
  claim every at: Place {
    @works.waiting.has(at)
      == (@town.street.cells[at].cover != :drain and @town.street.cells[at].sump.total > 0)
  }
  // A barrier's copy of the town differs by just that barrier.
  claim every barrier: Barrier { lacks_only(barrier, @what_if.without(barrier, @town), @town) }
  // Once the hose has poured, there's always somewhere to trace it to.
  claim @town.street.poured.part(:hose) == 0 or not @splashes.places.is_empty()
  claim @watermarks.explains_floods(@town.street)
  // An edition never comes back, so an old outlook can't pass for a new one.
  claim every method { @edition >= old @edition }
  // Neither time nor the hose makes a stroke, or forgets one.
  claim every method except [end_stroke, undo] { identical(@history, old @history) }

spec fn World.without(self, barrier: Barrier) -> Town { @what_if.without(barrier, @town) }

// What would be left in the fund if a cell were given this cover.
spec fn World.balance(self, at: Place, cover: Cover) -> Int {
  holds_water = @town.street.cells[at].sump.total > 0
  @works.coins + worth(at, @works.cover(at), holds_water) - worth(at, cover, holds_water)
}

// No curb escapes judgment, or is judged twice: it's missing from just one barrier's copy.
pub proof fn judges_every_curb(world: World, at: Place) {
  claim if world.town.street.cells[at].cover == :curb {
    works.barriers.count(barrier => world.without(barrier).street.cells[at].cover != :curb) == 1
  }
}

pub fn World.course(self) -> Course { Course(@town, @works, @weather, @watermarks, @edition) }

// The baker, who was flooded last time, has already put up a barrier.
pub fn World.new() -> World {
  claim result.history.before.is_empty() and result.works.has_covers_of(result.history.latest)

  town = Town()
  eve = Course(town, Works(), Weather(), Watermarks(town), 0)
  var world = World { town, what_if: WhatIf(town, Works()), watermarks: eve.watermarks, eve }
  for at in works.ring_around(:bakery) {
    world.build(at, :curb) catch _ { panic("the first fund covers one barrier") }
  }

  world.history = History(world.works)
  world.advance(opening_seconds)
  world
}

pub fn World.build(edit self, at: Place, cover: Cover) {
  spec balance = (old self).balance(at, cover)
  claim succeeds == (block.is_workable(at) and balance >= 0)
  claim if fails { identical(self, old self) }
  claim (fails :too_dear) == (block.is_workable(at) and balance < 0)
  claim if succeeds {
    @works.coins == balance and is_repaved(old @town, @town, at, cover)
  }

  claim if succeeds {
    every barrier: Barrier {
      is_repaved(
        (old self).without(barrier),
        @without(barrier),
        at,
        cover_without(barrier, at, cover),
      )
    }
  }

  // Building leaves the street on its course just when it changes no cover.
  claim @edition == old @edition + (if @works.cover(at) == (old @works).cover(at) { 0 } else { 1 })
  claim if @edition == old @edition { identical(@course(), (old self).course()) }

  @works.build(at, cover, holds_water: @town.street.cells[at].has_water_in_chamber())
  if cover != @town.street.cells[at].cover { @edition += 1 }
  @what_if.resurface(@town, at, cover)
  @town.resurface(at, cover)

  // Stating this first makes the proof of the world's own claims much quicker.
  prove every barrier: Barrier {
    is_repaved(
      (old self).without(barrier),
      @without(barrier),
      at,
      cover_without(barrier, at, cover),
    )
  }
}

// Changes every cell along a stroke that it can. It fails if the fund runs out, or if it could
// change none, but not for brushing against a wall. Where nothing can be built, there's nothing to
// take back.
pub fn World.work(edit self, tool: Tool, from: Vec2, to: Vec2) {
  spec reach = tool.reach(from, to)
  claim every at: Place {
    @works.cover(at) == (old @works).cover(at)
      or (reach.has(at) and @works.cover(at) == laid(tool, at))
  }

  claim if succeeds {
    every at in reach {
      not block.is_workable(at) or @works.cover(at) == laid(tool, at)
    }
  }

  claim if fails :too_dear {
    any at in reach { @balance(at, laid(tool, at)) < 0 }
  } else if fails {
    identical(self, old self) and every at in reach { not block.is_workable(at) }
  }

  // A stroke that changes no cover leaves the street on its course, in the same edition.
  claim (@edition == old @edition) == every at: Place { @works.cover(at) == (old @works).cover(at) }

  // No stroke floods a shop, or changes the water at its door.
  claim identical(@town.street.floors, old @town.street.floors)
  claim every shop: Shop {
    @town.street.left_on_doorstep(shop) == (old @town).street.left_on_doorstep(shop)
  }

  var refusal: Refusal? = none, has_built = false
  for k, at in tool.reach(from, to) {
    invariant has_built or identical(self, old self)
    invariant has_built or every done in reach[..k] { not block.is_workable(done) }

    @build(at, tool.cover() else block.first_cover(at)) catch reason {
      if reason == :too_dear { fail reason }
      refusal = reason
      continue
    }

    has_built = true
  }

  if refusal is some(reason) and not has_built and tool != :restore { fail reason }
}

spec fn laid(tool: Tool, at: Place) -> Cover { tool.cover() else block.first_cover(at) }

pub fn World.advance(edit self, seconds: F64) {
  // Time builds nothing, and costs nothing.
  claim has_same_covers(@town.street, old @town.street) and @works.coins >= old @works.coins
  claim if @hose is none { @edition == old @edition }

  var left = seconds
  while left > 0.0 {
    @pass(min(left, step_seconds))
    left -= step_seconds
  }
}

// The water's steps are all the same length, whatever the screen's rate. People and ducks move on
// every frame.
fn World.pass(edit self, seconds: F64) {
  claim if old @unspent + seconds >= step_seconds {
    has_stepped(old self, self)
  } else {
    identical((@town, @what_if, @works, @weather), old (@town, @what_if, @works, @weather))
      and identical(@course(), (old self).course())
  }

  claim @hose == old @hose and (@hose is not none or @edition == old @edition)

  @seconds += seconds
  @unspent += seconds
  if @unspent >= step_seconds {
    @step()
    @unspent -= step_seconds
  }

  @crowd.move(@town.street, @weather, F32(seconds))
  @flock.move(@town.street, @velocities, @weather, F32(seconds))
}

// The town's rules hold across the step, even one that begins a day. Only then is the fund thanked.
spec fn has_stepped(before: World, after: World) -> Bool {
  (was, street) = (before.town.street, after.town.street)
  is_dawn = after.weather.steps == 0
  dry = Shop.all.count(shop => was.floor(shop).taken_in.total == 0)
  every shop: Shop {
    has_kept_threshold(
      if is_dawn { was.floor(shop).at_dawn() } else { was.floor(shop) },
      street,
      shop,
    )
  }
    and every at in 0..block.cell_count { has_had_turn(was.cells[at], street.cells[at]) }
    and after.weather.steps
      == (before.weather.steps + 1) % (weather.day_seconds * weather.steps_per_second)
    and has_poured(was, street, after.weather, before.hose)
    and has_same_covers(street, was)
    and after.works.coins + after.works.coins_on_their_way()
      == before.works.coins
        + before.works.coins_on_their_way()
        + (if is_dawn { dry * works.thanks } else { 0 })
    and after.works.coins >= before.works.coins
    and after.dry_days == (if is_dawn { before.dry_days + [dry] } else { before.dry_days })
}

fn World.step(edit self) {
  claim has_stepped(old self, self)

  // The copies only begin again at dawn.
  claim if @weather.steps > 0 {
    every barrier: Barrier {
      identical(@without(barrier), stepped((old self).without(barrier), @weather, @hose))
    }
  }

  // Unless the hose is on, the street keeps to its course.
  claim if @hose is none {
    identical(@course(), (old self).course().next())
  } else {
    @edition == old @edition + 1
  }

  claim identical(@eve, if @weather.steps == 0 { (old self).course() } else { old @eve })

  if @weather.steps_left(@weather.day) == 0 { @eve = @course() }
  if @weather.step() { @start_day() }
  if @hose is some(aim) {
    @splashes.note(town.hose_splash(aim), @weather.day, @town.street)
    @edition += 1
  }

  @run_water()
  @velocities = @town.currents.velocities()
  for at, here in @town.street.cells { @patches[at].step(at, here) }
}

// The town and its copies take the very same step. Any chamber that it empties is refunded, and the
// watermarks note how deep the water stood.
fn World.run_water(edit self) {
  proved require @hose is none or not @splashes.places.is_empty()
  claim identical(self, World {
    ..old self,
    town: @town,
    what_if: @what_if,
    works: @works,
    watermarks: @watermarks,
  })

  claim identical(@town, stepped(old @town, @weather, @hose))
  claim every barrier: Barrier {
    identical(@without(barrier), stepped((old self).without(barrier), @weather, @hose))
  }

  @town.step(@weather, @hose)
  @what_if.step(@weather, @hose)
  @works.refund_emptied(@town.street)
  @watermarks.note(@town.street)
  prove every barrier: Barrier {
    has_same_covers(@without(barrier).street, (old self).without(barrier).street)
  }
}

fn World.start_day(edit self) {
  // No barrier is blamed for yesterday.
  claim every barrier: Barrier { has_same_water(@without(barrier), @town) }
  claim identical(@town.street.cells, old @town.street.cells)
  claim every shop: Shop {
    identical(@town.street.floor(shop), (old @town).street.floor(shop).at_dawn())
  }

  dry = Shop.all.count(shop => @town.street.floor(shop).taken_in.total == 0)
  @dry_days.push(dry)
  @works.raise(dry * works.thanks)
  @town.start_day()
  @what_if = WhatIf(@town, @works)
  @watermarks = Watermarks(@town)
}

pub fn World.hosed_shop(self) -> Shop? { block.shop_at(try @hose) }

// Seconds for animations. It starts again each hour, before an F32 gets too coarse.
pub fn World.time(self) -> F32 { F32(@seconds % 3600.0) }
