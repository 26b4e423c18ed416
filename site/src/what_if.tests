import ./water/cell { liter }

// Lives through the first day's storm, with rings of curbs that are built before it or during it.
fn after_storm(early: [Shop], late: [Shop] = []) -> (Town, WhatIf) {
  var town = Town(), built = Works(), weather = Weather()
  for at in early.flat_map(shop => works.ring_around(shop)) {
    built.build(at, :curb)
    town.resurface(at, :curb)
  }

  var what_if = WhatIf(town, built)
  for step in 0..1800 {
    if step == 300 {
      for at in late.flat_map(shop => works.ring_around(shop)) {
        what_if.resurface(town, at, :curb)
        town.resurface(at, :curb)
      }
    }

    _ = weather.step()
    town.step(weather, none)
    what_if.step(weather, none)
  }

  (town, what_if)
}

fn taken_in(town: Town, shop: Shop) -> Int { town.street.floor(shop).taken_in.total }

test "the bakery's barrier keeps it dry, and soaks the bookshop next door" {
  (bare, _) = after_storm([])
  (walled, what_if) = after_storm([:bakery])
  expect taken_in(bare, :bookshop) == 0 and taken_in(walled, :bookshop) > 500 * liter
  expect taken_in(walled, :bakery) == 0 and taken_in(bare, :bakery) > 500 * liter
  for shop in Shop.all {
    expect what_if.effect(walled, :bakery, shop) == taken_in(walled, shop) - taken_in(bare, shop)
    expect what_if.effect(walled, :cafe, shop) == 0
  }
}

test "barriers that are built during the day are each judged with the others in place" {
  (town, what_if) = after_storm([:bakery], late: [:cafe])
  (no_cafe, _) = after_storm([:bakery])
  (no_bakery, _) = after_storm([], late: [:cafe])
  expect what_if.effect(town, :cafe, :florist) > 0
  for shop in Shop.all {
    expect what_if.effect(town, :cafe, shop) == taken_in(town, shop) - taken_in(no_cafe, shop)
    expect what_if.effect(town, :bakery, shop) == taken_in(town, shop) - taken_in(no_bakery, shop)
  }
}
