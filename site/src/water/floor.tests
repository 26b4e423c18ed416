fn puddle(amount: Size) -> Mix {
  var mix = Mix()
  mix.add(:hydrant, amount)
  mix
}

test "water that's level with the threshold stays outside, and one more drop comes in" {
  var floor = Floor(40_000), doorstep = puddle(40_000)
  floor.meet(edit doorstep)
  expect floor.water.total == 0

  doorstep.add(:hydrant, 1)
  floor.meet(edit doorstep)
  expect floor.water == puddle(1) and doorstep == puddle(40_000)
}

test "a deep flood runs back out as far as the threshold" {
  var floor = Floor(40_000)
  for _ in 0..2000 {
    var doorstep = puddle(100_000)
    floor.meet(edit doorstep)
  }

  expect floor.depth_inside() == 100_000
  for _ in 0..2000 {
    var doorstep = Mix()
    floor.meet(edit doorstep)
  }

  expect 40_000 <= floor.depth_inside() < 40_010
}

test "a shop remembers today's flood after it has been mopped up" {
  var floor = Floor(40_000), doorstep = puddle(42_000), sewer = Mix()
  floor.meet(edit doorstep)
  floor.mop(edit sewer)
  expect floor.water.total == 0 and floor.taken_in == puddle(500) and sewer == puddle(500)

  floor.start_day()
  expect floor.taken_in.total == 0
}
