import ./water/sources { Source }

fn after(seconds: Int, hose: Place? = none) -> Town {
  var town = Town(), weather = Weather()
  for _ in 0..seconds * 30 {
    _ = weather.step()
    town.step(weather, hose)
  }

  town
}

test "the festival wets the street, but no shop" {
  street = after(25).street
  expect street.tally(:hydrant).surface > 100 * liter and street.poured.part(:rain) == 0
  expect street.floors.all(floor => floor.taken_in.total == 0)
}

test "a roof sheds the rain that falls on it, at its own downspout" (shop: Shop) {
  var town = Town()
  town.rain(10)
  expect town.street.cells[shop.outlet()].puddle.part(shop.roof) == 2600
  expect town.street.poured.part(shop.roof) == 2600
  expect town.street.left_on_doorstep(shop) == 0
}

test "the hose pours as much on a roof as on the street" {
  expect after(1, hose: block.place(20, 18)).street.poured.part(:hose) == 270 * liter
  expect after(1, hose: block.place(20, 3)).street.poured.part(:hose) == 270 * liter
}

test "the hose's water lands where it's aimed, or anywhere on a shop, at that shop's spout" {
  spouts =
    [(0, 10), (17, 10), (36, 10), (53, 10), (29, 25), (53, 25)].map(((x, y)) => block.place(x, y))
  var town = Town()
  for aim in 0..block.cell_count {
    at = if block.shop_at(aim) is some(shop) { spouts[Int(shop)] } else { aim }
    before = town.street.cells[at].puddle.part(:hose)
    town.pour(Weather(), aim)
    expect town.street.cells[at].puddle.part(:hose) == before + 9 * liter
  }

  expect town.street.poured.total == block.cell_count * 9 * liter
}

test "a cloudburst fills the lowest drain, and most of the water is gone by dawn" {
  expect after(48).street.cells[block.place(45, 14)].has_full_drain()

  street = after(99).street
  expect Source.all.sum(source => street.tally(source).surface) < street.poured.total / 10
}

test "a new curb sweeps its water toward the road, past any other curbs" {
  var town = Town()
  town.street.pour(:hose, block.place(22, 10), 20 * liter)
  town.resurface(block.place(22, 11), :curb)
  town.resurface(block.place(22, 10), :curb)
  expect town.street.cells[block.place(22, 12)].puddle.total == 20 * liter
}

test "raising a curb where there already is one doesn't bail the water off it" {
  var town = Town()
  town.resurface(block.place(22, 10), :curb)
  town.street.pour(:hose, block.place(22, 10), 20 * liter)
  town.resurface(block.place(22, 10), :curb)
  expect town.street.cells[block.place(22, 10)].puddle.total == 20 * liter
}

test "a new curb sweeps its water past a long line of curbs too" {
  var town = Town()
  town.street.pour(:hose, block.place(13, 2), 20 * liter)
  for y in reverse 2..12 { town.resurface(block.place(13, y), :curb) }
  expect town.street.cells[block.place(13, 12)].puddle.total == 20 * liter
}
