test "a watered hollow flowers in its water's tint, and a dry one waits" {
  var watered = Cell(0, :hollow), thriving = Patch {}, waiting = Patch {}
  watered.puddle.add(:sprinkler, 100 * liter)
  for _ in 0..1200 {
    watered.soak()
    thriving.step(7, watered)
    waiting.step(7, Cell(0, :hollow))
  }

  expect thriving.growth == 1 and thriving.flower == :sprinkler
  expect waiting == Patch {}
}

test "paving dries out after the water has gone" {
  var patch = Patch { dampness: 1 }
  for _ in 0..600 { patch.step(7, Cell(0, :paving)) }
  expect patch.dampness == 0
}
