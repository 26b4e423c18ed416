import ./block { Place }
import ./helpers { build_all, cells, take_steps }

expect [0, 1, 1000, 1_234_001].map(liters) == ["0 L", "1 L", "1 L", "1,235 L"]
expect [0, 7, 1_234_056].map(exact_liters) == ["0.000", "0.007", "1,234.056"]
expect percent(1, 8) == 12.5 and percent(0, 0) == 0.0

test "the first storm's flood in the bookshop is all the fault of the bakery's barrier" {
  var world = World()
  world.advance(50.0)
  (bookshop, bakery) = (ShopReport.of(world, :bookshop), ShopReport.of(world, :bakery))
  expect bookshop.blames == [Blame { barrier: :shop(:bakery), amount: bookshop.taken_in }]
  expect bookshop.kept_out == 0 and bookshop.culprit() == :shop(:bakery)

  // The café would have flooded anyway, so the barrier has only a small part in it.
  cafe = ShopReport.of(world, :cafe)
  expect cafe.blames.size == 1 and cafe.culprit() is none
  expect not bakery.is_flooded() and bakery.kept_out > 1000 * liter and bakery.blames.is_empty()
}

// A new world on its first night. Before any step, it had some curbs taken back and others raised.
fn first_night(curbs: List<Place>, taken_back: List<Place> = []) -> World {
  var world = World()
  build_all(edit world, taken_back, :paving)
  build_all(edit world, curbs, :curb)
  world.advance(80.0)
  world
}

fn blamed(state: ShopReport) -> List<(Barrier, Text)> {
  state.blames.map(blame => (blame.barrier, liters(blame.amount)))
}

test "curbs just downhill of the laundry's door are blamed for all of its flood" {
  set_time_limit(120s)
  laundry = ShopReport.of(first_night(cells((9, 10), (9, 12))), :laundry)
  expect liters(laundry.taken_in) == "2,635 L" and blamed(laundry) == [(:shop(:laundry), "2,635 L")]
  expect laundry.kept_out == 0 and laundry.culprit() == :shop(:laundry)
}

test "a shop's own barrier is listed before one that did less harm" {
  set_time_limit(120s)
  bookshop = ShopReport.of(first_night(cells((26, 10), (26, 12))), :bookshop)
  expect liters(bookshop.taken_in) == "3,276 L" and bookshop.culprit() == :shop(:bookshop)
  expect blamed(bookshop) == [(:shop(:bookshop), "2,243 L"), (:shop(:bakery), "68 L")]
}

test "a shop's own barrier is listed after one that did more, and the two can exceed the flood" {
  set_time_limit(120s)
  bookshop = ShopReport.of(first_night(cells((22, 11), (26, 11))), :bookshop)
  expect liters(bookshop.taken_in) == "1,690 L" and bookshop.culprit() == :shop(:bakery)
  expect blamed(bookshop) == [(:shop(:bakery), "1,687 L"), (:shop(:bookshop), "656 L")]
}

test "a shop's own barrier is only praised when it has kept water out" {
  set_time_limit(120s)
  bookshop = ShopReport.of(first_night(cells((22, 10), (22, 12))), :bookshop)
  expect not bookshop.is_flooded() and liters(bookshop.kept_out) == "1,034 L"
  expect bookshop.blames.is_empty()
}

test "with no new curbs, the bakery's barrier is the only one that's blamed for the bookshop" {
  set_time_limit(120s)
  bookshop = ShopReport.of(first_night([]), :bookshop)
  expect liters(bookshop.taken_in) == "1,034 L"
    and blamed(bookshop) == [(:shop(:bakery), "1,034 L")]
}

test "curbs in front of the bakery are its barrier, though the bookshop's door is as near" {
  set_time_limit(120s)
  world = first_night(cells((27, 10), (27, 12)))
  bookshop = ShopReport.of(world, :bookshop)
  expect liters(bookshop.taken_in) == "2,261 L"
    and blamed(bookshop) == [(:shop(:bakery), "2,261 L")]
  expect world.works.curbs(:shop(:bakery)).size == 10
    and world.works.curbs(:shop(:bookshop)).is_empty()
}

test "curbs in front of the café are its barrier, though the grocer's door is as near" {
  set_time_limit(120s)
  world = first_night(cells((41, 23), (41, 25)))
  expect world.works.curbs(:shop(:cafe)) == [23, 24, 25].map(y => block.place(41, y))
  expect world.works.curbs(:shop(:grocer)).is_empty()
  expect liters(ShopReport.of(world, :cafe).kept_out) == "18 L"
  expect blamed(ShopReport.of(world, :florist))
    == [(:shop(:bakery), "81 L"), (:shop(:cafe), "40 L")]
}

test "a dam that's far from every door is blamed for the flood that it causes" {
  set_time_limit(120s)
  world = first_night(cells((13, 10), (13, 13)))
  (laundry, bookshop) = (ShopReport.of(world, :laundry), ShopReport.of(world, :bookshop))
  expect liters(laundry.taken_in) == "45 L" and laundry.culprit() is none
  expect blamed(laundry) == [(:street, "45 L"), (:shop(:bakery), "24 L")]

  // The dam has spared the bookshop a little, but it's never praised.
  expect liters(bookshop.taken_in) == "992 L" and bookshop.kept_out == 0
  expect bookshop.blames.map(blame => blame.barrier) == [:shop(:bakery)]
}

test "the street's curbs can be a flood's only culprit" {
  set_time_limit(120s)
  laundry = ShopReport.of(first_night(cells((18, 10), (18, 13))), :laundry)
  expect liters(laundry.taken_in) == "305 L" and blamed(laundry) == [(:street, "305 L")]
  expect laundry.culprit() == :street
}

test "the street's curbs are listed before a shop's own barrier that did less harm" {
  set_time_limit(120s)
  world = first_night(cells((36, 10), (36, 13)), taken_back: works.ring_around(:bakery))
  bakery = ShopReport.of(world, :bakery)
  expect liters(bakery.taken_in) == "3,371 L"
  expect blamed(bakery) == [(:street, "1,186 L"), (:shop(:bakery), "71 L")]
}

test "the street's curbs come last in a tie" {
  set_time_limit(120s)

  // Only the first of these is the laundry's, and neither part would flood it without the other.
  world = first_night([block.place(12, 10)] + cells((13, 11), (13, 13)))
  laundry = ShopReport.of(world, :laundry)
  expect laundry.blames[..2] == [
    Blame { barrier: :shop(:laundry), amount: laundry.taken_in },
    Blame { barrier: :street, amount: laundry.taken_in },
  ]
}

// Lives through the first day, and gives the steps after which a shop reads above its threshold.
// They have to include each one in which water came in.
fn steps_over_threshold(edit world: World, shop: Shop) -> List<Int> {
  var steps = List<Int>(), taken_in = 0
  for step in 1..=world.weather.steps_left(1) {
    take_steps(edit world, 1)
    state = ShopReport.of(world, shop)
    if state.door_depth_mm > shop.threshold_mm {
      steps.push(step)
    } else {
      expect state.taken_in == taken_in
    }

    taken_in = state.taken_in
  }

  steps
}

fn floods(world: World) -> List<Int> { Shop.all.map(shop => ShopReport.of(world, shop).taken_in) }

test "left alone, the bookshop reads above its threshold after each step of its flood" {
  set_time_limit(120s)
  var world = World()
  expect steps_over_threshold(edit world, :bookshop)[..657] == List.filled_by(657, k => 635 + k)
  expect floods(world) == [0, 1_033_276, 0, 2_913_125, 0, 2_311_685]

  world = World()
  expect steps_over_threshold(edit world, :laundry) == []
}

test "so does the laundry, in a flood that's too slight to leave water at the brim" {
  set_time_limit(120s)
  var world = World()
  build_all(edit world, cells((15, 10), (15, 13)), :curb)
  expect steps_over_threshold(edit world, :laundry).has(31 * 30)
  expect floods(world) == [1695, 938_528, 0, 2_806_651, 0, 2_254_157]
}
