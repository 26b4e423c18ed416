expect Shop.all.size == shop_count
expect under(vec2(2.9, 1.1)) == place(2, 1) and center(place(2, 1)) == vec2(2.5, 1.5)
expect under(vec2(-0.2, 3.0)) is none and under(vec2(54.0, 3.0)) is none

test "a shop's doorstep and downspout are on the paving in front of it" (shop: Shop) {
  for at in [shop.doorstep(), shop.outlet()] {
    expect first_cover(at) == :paving and shop_at(at - shop.facing() * width) == shop
  }

  expect porch_at(shop.doorstep()) == shop and porch_at(shop.outlet()) is none
}

test "the lowest ground in the block has a drain" {
  drain = place(45, 14)
  expect first_cover(drain) == :drain
  for at in 0..cell_count { expect base(at) >= base(drain) }
}

expect [0, 41_999, 42_000, 42_001, 43_000, 43_999].map(depth => Shop.laundry.door_depth_mm(depth))
  == [0, 41, 42, 43, 43, 43]
