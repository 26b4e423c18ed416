// A twentieth of a meter is a large screen zoomed in, and three meters is the smallest phone.
type Twentieths = Int where 1 <= it <= 60

test "whichever barriers are blamed, each label is clear of the rest and in line with its door" (
  is_blamed: [Bool; 6],
  text_size: Twentieths,
) {
  em = F32(text_size) / 20
  blames = Shop.all
    .filter(shop => is_blamed[Int(shop)])
    .map(shop => Blame { barrier: :shop(shop), amount: 1 })
  labels = lay_out(blames, :laundry, em)
  for k, label in labels {
    :shop(shop) = label.blame.barrier else panic("only shops are blamed")
    from_door = label.at - shop.doorway()
    expect from_door.x == 0 and from_door.y * F32(shop.facing()) > 3
    expect from_door.length() < 3.2 + F32(k) * 4.3 * em
    for other in labels[..k] {
      gap = (label.at - other.at).abs() / em
      expect gap.x > 13.9 or gap.y > 1.9
    }
  }
}
