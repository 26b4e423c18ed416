fn mix_of(rain: Size, hose: Size, hydrant: Size = 0) -> Mix {
  var mix = Mix()
  mix.add(:rain, rain)
  mix.add(:hose, hose)
  mix.add(:hydrant, hydrant)
  mix
}

test "pouring takes from each source in proportion" {
  var puddle = mix_of(900, 300), bucket = Mix()
  puddle.pour_into(edit bucket, 400)
  expect bucket == mix_of(300, 100) and puddle == mix_of(600, 200)
}

test "an amount that doesn't divide evenly is still moved whole" {
  var puddle = mix_of(1, 1, hydrant: 1), bucket = Mix()
  puddle.pour_into(edit bucket, 2)
  expect bucket.total == 2 and puddle.plus(bucket) == mix_of(1, 1, hydrant: 1)
}

test "pouring more than there is empties the puddle" {
  var puddle = mix_of(5, 7), bucket = mix_of(1, 0)
  puddle.pour_into(edit bucket, 1000)
  expect puddle == Mix() and bucket == mix_of(6, 7)
}

expect mix_of(1, 3).share(:hose) == 0.75
expect Mix().share(:hose) == 0.0

test "a source is among the main ones from exactly a hundredth, however much water there is" {
  expect mix_of(1, 99).main_sources() == [:hose, :rain] and mix_of(1, 100).main_sources() == [:hose]
  expect Mix().main_sources().is_empty()

  // As an F32, this share of rain rounds up to a hundredth.
  expect mix_of(200_000, 19_800_001).share(:rain) == 0.01
  expect mix_of(200_000, 19_800_001).main_sources() == [:hose]
}

type Spoonful = Int where 1 <= it <= 30
type Percent = Int where 1 <= it <= 99

test "however small the spoonfuls, half of the water takes half of each source's with it" (
  source: Source,
  other: Source,
  share: Percent,
  spoonful: Spoonful,
) {
  var water = Mix(), gone = Mix()
  water.add(source, share * 200)
  water.add(other, (100 - share) * 200)
  while gone.total < 10_000 { water.pour_into(edit gone, spoonful) }

  // Each source began with at least 200 mL, so one that never moved would be out by that much.
  for each in [source, other] { expect (water.part(each) - gone.part(each)).abs() < 100 }
}
