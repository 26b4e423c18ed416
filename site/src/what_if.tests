import ./helpers { build_all, cells }
import ./water/cell { liter }
import ./world { World }

// Lives through the first day's storm, with rings of curbs that are built before it or during it.
fn after_storm(early: [Shop], late: [Shop] = []) -> (Town, WhatIf) {
  var town = Town(), built = Works(), weather = Weather()
  for at in early.flat_map(shop => works.ring_around(shop)) {
    built.build(at, :curb)
    town.resurface(at, :curb)
  }

  var what_if = WhatIf(town, built)
  for step in 0..1800 {
    if step == 300 {
      for at in late.flat_map(shop => works.ring_around(shop)) {
        what_if.resurface(town, at, :curb)
        town.resurface(at, :curb)
      }
    }

    _ = weather.step()
    town.step(weather, none)
    what_if.step(weather, none)
  }

  (town, what_if)
}

fn taken_in(town: Town, shop: Shop) -> Int { town.street.floor(shop).taken_in.total }

test "the bakery's barrier keeps it dry, and soaks the bookshop next door" {
  (bare, _) = after_storm([])
  (walled, what_if) = after_storm([:bakery])
  expect taken_in(bare, :bookshop) == 0 and taken_in(walled, :bookshop) > 500 * liter
  expect taken_in(walled, :bakery) == 0 and taken_in(bare, :bakery) > 500 * liter
  for shop in Shop.all {
    expect what_if.effect(walled, :shop(:bakery), shop)
      == taken_in(walled, shop) - taken_in(bare, shop)
    expect what_if.effect(walled, :shop(:cafe), shop) == 0
  }
}

test "barriers that are built during the day are each judged with the others in place" {
  (town, what_if) = after_storm([:bakery], late: [:cafe])
  (no_cafe, _) = after_storm([:bakery])
  (no_bakery, _) = after_storm([], late: [:cafe])
  expect what_if.effect(town, :shop(:cafe), :florist) > 0
  for shop in Shop.all {
    expect what_if.effect(town, :shop(:cafe), shop)
      == taken_in(town, shop) - taken_in(no_cafe, shop)
    expect what_if.effect(town, :shop(:bakery), shop)
      == taken_in(town, shop) - taken_in(no_bakery, shop)
  }
}

// A few cells near the bookshop's door and the bakery's, so that moves often meet. The baker's
// first barrier already covers two of them.
table Spot      | x: Int | y: Int {
  by_books      | 26     | 10
  before_books  | 26     | 11
  between       | 27     | 10
  by_bakery     | 28     | 10
  before_bakery | 28     | 11
  road          | 27     | 17
  gutter        | 19     | 14
}

table Spot.owner(self) -> Barrier {
  :by_books or :before_books => :shop(:bookshop)
  :road or :gutter           => :street
  else                       => :shop(:bakery)
}

fn Spot.place(self) -> Place { block.place(@x, @y) }

// A town that's built from the first morning with one barrier's curbs left out, or with none.
data Replay { without: Barrier?, town: Town = Town(), weather: Weather = Weather() }

fn Replay.build(edit self, at: Place, cover: Cover, owner: Barrier) {
  is_left_out = cover == :curb and owner == @without
  @town.resurface(at, if is_left_out { :paving } else { cover })
}

fn Replay.catch_up(edit self, world: World) {
  while @weather != world.weather {
    _ = @weather.step()
    @town.step(@weather, world.hose)
  }
}

// A world, beside plain replays of all that's done to it on its first day.
data Trial { world: World, replays: List<Replay> }

fn Trial.new() -> Trial {
  var trial = Trial {
    world: World(),
    replays: [
      Replay { without: none },
      Replay { without: :shop(:bookshop) },
      Replay { without: :shop(:bakery) },
      Replay { without: :street },
    ],
  }

  for edit replay in trial.replays {
    for at in works.ring_around(:bakery) { replay.build(at, :curb, :shop(:bakery)) }
    replay.catch_up(trial.world)
  }

  trial
}

fn Trial.build(edit self, spot: Spot, cover: Cover) {
  @world.build(spot.place(), cover) catch :too_dear { return }
  for edit replay in @replays { replay.build(spot.place(), cover, spot.owner()) }
}

fn Trial.spray(edit self, hose: Place?, seconds: F64) {
  @world.hose = hose
  @world.advance(seconds)
  for edit replay in @replays { replay.catch_up(@world) }
}

fn Trial.effect(self, barrier: Barrier, shop: Shop) -> Int {
  @world.what_if.effect(@world.town, barrier, shop)
}

fn Trial.expect_agreement(self) {
  expect @world.town == @replays[0].town
  for replay in @replays[1..] {
    barrier = replay.without else panic("only the first replay has every curb")
    twin = @world.what_if.twins.first_where(twin => twin.without == barrier)
    expect (twin?.town else @world.town) == replay.town
    for shop in Shop.all {
      expect @effect(barrier, shop) == taken_in(@world.town, shop) - taken_in(replay.town, shop)
    }
  }
}

type Work = curb | soil | hollow | drain | paving
data Move { spot: Spot, work: Work, hose: Spot? }

test "each copy is the town that never had that barrier, whatever is built, undone or sprayed" (
  moves: [Move; 8],
) {
  set_time_limit(120s)
  var trial = Trial()
  for move in moves {
    trial.build(move.spot, Cover.from_name(move.work.name) else panic("each work is a cover"))
    trial.spray(move.hose.map(spot => spot.place()), 0.3)
    trial.expect_agreement()
  }
}

test "a barrier is blamed for the hose's water, even after its curbs are taken back or replaced" {
  set_time_limit(120s)
  var trial = Trial()
  trial.build(:by_books, :hollow)
  for spot in [Spot.by_books, :before_books] { trial.build(spot, :curb) }
  trial.spray(block.place(23, 10), 8.0)
  trial.expect_agreement()
  expect trial.effect(:shop(:bookshop), :bookshop) > 10 * liter

  trial.build(:by_books, :paving)
  trial.build(:before_books, :hollow)
  trial.spray(block.place(23, 10), 4.0)
  trial.expect_agreement()
  expect trial.world.works.curbs(:shop(:bookshop)).is_empty()
  expect trial.effect(:shop(:bookshop), :bookshop) > 10 * liter

  // By the next day's storm it has been forgotten.
  trial.world.hose = none
  trial.world.advance(120.0)
  expect taken_in(trial.world.town, :bookshop) > 0
  expect Shop.all.all(shop => trial.effect(:shop(:bookshop), shop) == 0)
}

test "the street's curbs are judged afresh each day that they stand" {
  set_time_limit(120s)
  var world = World()
  build_all(edit world, cells((18, 10), (18, 13)), :curb)
  world.advance(91.0)
  expect world.what_if.effect(world.town, :street, :laundry) == 0
  world.advance(20.0)
  world.hose = block.place(9, 10)
  world.advance(40.0)
  expect world.what_if.effect(world.town, :street, :laundry) > 100 * liter
}
