// A twentieth of a meter is a large screen zoomed in, and three meters is a very small window.
type Twentieths = Int where 1 <= it <= 60

fn shops_blamed(is_blamed: [Bool; 6]) -> List<Caption> {
  Shop.all
    .filter(shop => is_blamed[Int(shop)])
    .map(shop => Caption.blame(Blame { barrier: :shop(shop), amount: 1 }, soaked: :laundry))
}

test "whichever barriers are blamed, each label is clear of the rest and in line with its door" (
  is_blamed: [Bool; 6],
  text_size: Twentieths,
) {
  em = F32(text_size) / 20
  blames = shops_blamed(is_blamed)
  labels = lay_out(blames, [], em)
  for k, label in labels {
    :blame(Blame { barrier: :shop(shop), .. }, _) =
      label.caption else panic("only shops are blamed")
    from_door = label.room.at - shop.doorway()
    expect from_door.x == 0 and from_door.y * F32(shop.facing()) > 3

    // Only on a screen that's smaller than any phone's can it be pushed as far as the signs.
    in_its_way = if em > 1.62 and k > 0 { k + 1 } else { k }
    expect from_door.length() < 3.2 + F32(in_its_way) * 4.3 * em
    for other in labels[..k] {
      gap = (label.room.at - other.room.at).abs() / em
      expect gap.x > 13.9 or gap.y > 1.9
    }
  }
}

fn by_street(soaked: Shop) -> Caption { :blame(Blame { barrier: :street, amount: 1 }, soaked) }

fn street_label(traced: Shop, curbs: [(Int, Int)]) -> Vec2 {
  lay_out([by_street(traced)], curbs.map(((x, y)) => block.place(x, y)), 0.5)[0].room.at
}

test "the street's label is beside its curb that's nearest the traced door, and hides no others" {
  curbs = [(13, 13), (13, 12), (13, 11), (13, 10), (45, 17), (45, 18)]
  expect street_label(:laundry, curbs) == vec2(13.5, 9.5)
  expect street_label(:florist, curbs) == vec2(45.5, 16.5)
  expect street_label(:cafe, curbs) == vec2(45.5, 19.5)
}

test "the street's label is in front of the traced door once its curbs are gone" {
  expect (street_label(:laundry, []) - vec2(7.5, 13.1)).length() < 0.001
  expect (street_label(:cafe, []) - vec2(45.5, 22.9)).length() < 0.001
}

test "wherever its curb is, the street's label is on the block, and moves no shop's label" (
  is_blamed: [Bool; 6],
  traced: Shop,
  curb: Place,
  text_size: Twentieths,
) {
  em = F32(text_size) / 20
  blames = shops_blamed(is_blamed)
  labels = lay_out([by_street(traced)] + blames, [curb], em)
  expect labels[..blames.size] == lay_out(blames, [], em)

  at = labels[blames.size].room.at
  gap = (at - block.center(curb)).abs()

  // The shops' labels may be in its way, and so may a sign.
  expect gap.x <= 7 * em and em < gap.y < 0.51 + em + F32(blames.size + 1) * 4.3 * em
  expect 6.99 * em < at.x < 54 - 6.99 * em

  // On the very smallest screens, the shops' labels can fill the block from top to bottom.
  if em <= 1.6 { expect em <= at.y <= 36 - em }
  for other in labels[..blames.size] {
    apart = (at - other.room.at).abs() / em
    expect apart.x > 13.9 or apart.y > 1.9
  }
}

fn share_of(source: Source, origin: Vec2) -> Caption {
  :share(Feeder { source, amount: 1, share: 0.1, route: [] }, origin)
}

// A phone on its side has 1.62 meters to the em.
test "on any phone, each roof's share is on that shop, and the hose's is near it and on the block" (
  hosed: Place,
) {
  em = each(F32(0.2), 0.9, 1.3, 1.62)
  roofs = Shop.all.map(shop => share_of(shop.roof, shop.roof_center()))
  labels = lay_out([share_of(:hose, block.center(hosed))] + roofs, [], em)
  for k, shop in Shop.all {
    at = labels[k].room.at
    expect at.x == shop.roof_center().x and (at.y - shop.doorway().y).abs() > 5.5
  }

  hose = labels[6].room
  expect (hose.at - block.center(hosed)).length() < 6 * em
  expect hose.at.min(block.size - hose.at).x > 2.99 * em and 0.87 * em < hose.at.y < 36 - 0.87 * em
}
