fn flooded(cover: Cover, amount: Size) -> Cell {
  var cell = Cell(0, cover)
  cell.puddle.add(:rain, amount)
  cell
}

test "a curb holds water back until it's overtopped" {
  var street = flooded(:paving, 80 * millimeter), curb = Cell(0, :curb)
  street.spill_into(edit curb, 50 * liter)
  expect curb.puddle.total == 0

  street.puddle.add(:hose, 3 * liter)
  street.spill_into(edit curb, 50 * liter)
  expect curb.puddle.total == 3 * liter
}

test "only open ground soaks up water" (cover: Cover) {
  var cell = flooded(cover, liter)
  cell.soak()
  expect (cell.soil.total > 0) == (cover is :soil | :hollow)
}

test "soil stops drinking when it's full" {
  var garden = flooded(:hollow, 230 * liter)
  for _ in 0..1000 { garden.soak() }
  expect (garden.soil.total, garden.puddle.total) == (220 * liter, 10 * liter)
}

test "a full drain takes only as much as its pipe has carried away" {
  var drain = flooded(:drain, 3000 * liter), groundwater = Mix(), sewer = Mix()
  for _ in 0..200 { drain.swallow() }
  expect drain.has_full_drain() and drain.puddle.total == 1000 * liter

  drain.pass_on(edit groundwater, edit sewer)
  expect not drain.has_full_drain()
  drain.swallow()
  expect (drain.puddle.total, sewer.total, groundwater.total) == (995 * liter, 5 * liter, 0)
}

// The claims share the code's rates, so the numbers are written out here.
test "in one step, soil takes 170 mL, a hollow 480 mL and a drain 16 L" {
  var soil = flooded(:soil, 100 * liter), hollow = flooded(:hollow, 100 * liter)
  var drain = flooded(:drain, 100 * liter)
  soil.soak()
  hollow.soak()
  drain.swallow()
  expect (soil.soil.total, hollow.soil.total, drain.sump.total) == (170, 480, 16_000)
}
