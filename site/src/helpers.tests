// Steps and questions for the tests that play a world without the page.
import ./block { Place }
import ./water/cell { Cover, liter }
import ./weather
import ./works
import ./world { World }

// In steps of the water.
pub const second = weather.steps_per_second

pub fn take_steps(edit world: World, count: Int) {
  for _ in 0..count { world.advance(1.0 / 30.0) }
}

pub fn spray(edit world: World, at: Place, steps: Int) {
  world.hose = at
  take_steps(edit world, steps)
  world.hose = none
}

pub fn build_all(edit world: World, places: [Place], cover: Cover) {
  for at in places { world.build(at, cover) }
}

// The cells between two corners, which are each a column and a row.
pub fn cells(from: (Int, Int), to: (Int, Int)) -> List<Place> {
  var places = List<Place>()
  for x in from.0..=to.0 {
    for y in from.1..=to.1 { places.push(block.place(x, y)) }
  }

  places
}

pub fn covers(world: World) -> List<Cover> { world.town.street.cells.map(here => here.cover) }

pub fn chamber(world: World, at: Place) -> Int { world.town.street.cells[at].sump.total }

// What the street would cost with these covers, over the chambers that it has now. One that holds
// water is still at work, whatever covers it. This is worked out apart from the fund's own count.
pub fn cost_with(world: World, wanted: [Cover]) -> Int {
  var cost = 0
  for at, cover in wanted {
    if cover != block.first_cover(at) { cost += works.price(cover) }
    if cover != :drain and chamber(world, at) > 0 { cost += 40 }
  }

  cost
}

// The coins in the fund, and those on their way back.
pub fn fund(world: World) -> (Int, Int) { (world.works.coins, world.works.coins_on_their_way()) }

// Every cell's and every floor's water is added up here, apart from the street's own tally.
pub fn all_water(world: World) -> Int {
  street = world.town.street
  outdoors = street.cells.sum(here => here.puddle.total + here.soil.total + here.sump.total)
  indoors = street.floors.sum(floor => floor.water.total)
  outdoors + indoors + street.groundwater.total + street.sewer.total
}

pub const pond = block.place(44, 21)

// A new world with a drain in the pond, which the first storm has filled.
pub fn with_full_drain() -> World {
  var world = World()
  world.build(pond, :drain)
  take_steps(edit world, 1200)
  expect world.works.coins == 92 and chamber(world, pond) == 2000 * liter
  world
}
