// A twentieth of a meter is a large screen zoomed in, and three meters is the smallest phone.
type Twentieths = Int where 1 <= it <= 60

test "whichever barriers are blamed, each label is clear of the rest and in line with its door" (
  is_blamed: [Bool; 6],
  text_size: Twentieths,
) {
  em = F32(text_size) / 20
  blames = Shop.all
    .filter(shop => is_blamed[Int(shop)])
    .map(shop => Blame { barrier: :shop(shop), amount: 1 })
  labels = lay_out(blames, :laundry, [], em)
  for k, label in labels {
    :shop(shop) = label.blame.barrier else panic("only shops are blamed")
    from_door = label.room.at - shop.doorway()
    expect from_door.x == 0 and from_door.y * F32(shop.facing()) > 3
    expect from_door.length() < 3.2 + F32(k) * 4.3 * em
    for other in labels[..k] {
      gap = (label.room.at - other.room.at).abs() / em
      expect gap.x > 13.9 or gap.y > 1.9
    }
  }
}

const by_street = Blame { barrier: :street, amount: 1 }

fn street_label(traced: Shop, curbs: [(Int, Int)]) -> Vec2 {
  lay_out([by_street], traced, curbs.map(((x, y)) => block.place(x, y)), 0.5)[0].room.at
}

test "the street's label is beside its curb that's nearest the traced door, and hides no others" {
  curbs = [(13, 13), (13, 12), (13, 11), (13, 10), (45, 17), (45, 18)]
  expect street_label(:laundry, curbs) == vec2(13.5, 9.5)
  expect street_label(:florist, curbs) == vec2(45.5, 16.5)
  expect street_label(:cafe, curbs) == vec2(45.5, 19.5)
}

test "the street's label is in front of the traced door once its curbs are gone" {
  expect (street_label(:laundry, []) - vec2(7.5, 13.1)).length() < 0.001
  expect (street_label(:cafe, []) - vec2(45.5, 22.9)).length() < 0.001
}

test "wherever its curb is, the street's label is on the block, and moves no shop's label" (
  is_blamed: [Bool; 6],
  traced: Shop,
  curb: Place,
  text_size: Twentieths,
) {
  em = F32(text_size) / 20
  blames = Shop.all
    .filter(shop => is_blamed[Int(shop)])
    .map(shop => Blame { barrier: :shop(shop), amount: 1 })
  labels = lay_out([by_street] + blames, traced, [curb], em)
  expect labels[..blames.size] == lay_out(blames, traced, [], em)

  at = labels[blames.size].room.at
  gap = (at - block.center(curb)).abs()
  expect gap.x <= 7 * em and em < gap.y < 0.51 + em + F32(blames.size) * 4.3 * em
  expect 6.99 * em < at.x < 54 - 6.99 * em

  // On the very smallest screens, the shops' labels can fill the block from top to bottom.
  if em <= 1.6 { expect em <= at.y <= 36 - em }
  for other in labels[..blames.size] {
    apart = (at - other.room.at).abs() / em
    expect apart.x > 13.9 or apart.y > 1.9
  }
}
