// What a day's water has done on each cell so far: how deep it has stood, and which way it has run.
import ./block { Place }
import ./town { Town }
import ./water/currents { Drift }
import ./water/street { Street }

// The currents remember a little of earlier days, and `earlier` is that part.
pub type Watermarks { pub readonly deepest: List<Size>, earlier: List<Drift> }
  where deepest.size == block.cell_count

// Begins a day, before its first step.
pub fn Watermarks.new(town: Town) -> Watermarks {
  claim every at: Place { result.deepest[at] == 0 }

  Watermarks { deepest: List.filled(block.cell_count, 0), earlier: town.currents.drifts() }
}

// Call this after each step.
pub fn Watermarks.note(edit self, street: Street) {
  claim every at: Place {
    @deepest[at] == max((old @deepest)[at], street.cells[at].puddle.total)
  }

  for at, here in street.cells { @deepest[at] = max(@deepest[at], here.puddle.total) }
}

// The water that has run through each cell since dawn.
pub fn Watermarks.drifts(self, town: Town) -> List<Drift> {
  all = town.currents.drifts()
  List.filled_by(block.cell_count, at => Drift {
    east: all[at].east - @earlier[at].east,
    south: all[at].south - @earlier[at].south,
  })
}
