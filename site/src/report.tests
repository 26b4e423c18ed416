expect [0, 1, 1000, 1_234_001].map(liters) == ["0 L", "1 L", "1 L", "1,235 L"]
expect [0, 7, 1_234_056].map(exact_liters) == ["0.000", "0.007", "1,234.056"]
expect percent(1, 8) == 12.5 and percent(0, 0) == 0.0

test "the first storm's flood in the bookshop is all the fault of the bakery's barrier" {
  var world = World()
  world.advance(50.0)
  (bookshop, bakery) = (ShopReport.of(world, :bookshop), ShopReport.of(world, :bakery))
  expect bookshop.blames == [Blame { barrier: :bakery, amount: bookshop.taken_in }]
  expect bookshop.kept_out == 0 and bookshop.culprit() == :bakery

  // The café would have flooded anyway, so the barrier has only a small part in it.
  cafe = ShopReport.of(world, :cafe)
  expect cafe.blames.size == 1 and cafe.culprit() is none
  expect not bakery.is_flooded() and bakery.kept_out > 1000 * liter and bakery.blames.is_empty()
}
