import ./cell { liter }

fn run(edit street: Street, steps: Int) -> Currents {
  var currents = Currents()
  for _ in 0..steps { currents.step(edit street) }
  currents
}

test "water in the gutter runs east" {
  var street = Street()
  street.pour(:hose, block.place(5, 14), 100 * liter)
  currents = run(edit street, 60)
  depths = street.cells.map(cell => cell.puddle.total)
  wettest = depths.find(depths.max() else 0) else 0
  expect block.column(wettest) > 6 and block.row(wettest) == 14
  expect currents.velocities()[wettest].x > 0.02
}

test "a pond settles level at the bottom of the street" {
  var street = Street()
  street.pour(:hose, block.place(40, 17), 8000 * liter)
  _ = run(edit street, 900)
  north = street.cells[block.place(45, 14)]
  expect north.puddle.total > 50 * millimeter
  for at in [block.place(45, 21), block.place(41, 15), block.place(47, 18)] {
    expect (street.cells[at].level() - north.level()).abs() < millimeter
  }
}

test "a ring of curbs keeps its water" {
  var street = Street()
  for (x, y) in [(9, 16), (11, 16), (10, 15), (10, 17)] {
    street.resurface(block.place(x, y), :curb)
  }

  street.pour(:hose, block.place(10, 16), 60 * liter)
  _ = run(edit street, 50)
  expect street.cells[block.place(10, 16)].puddle.total == 60 * liter
}
