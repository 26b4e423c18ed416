// What a day's water has done on each cell so far: how deep it has stood, and which way it has run.
import ./block { Place, Shop }
import ./town { Town }
import ./water/cell { Micrometers }
import ./water/currents { Drift }
import ./water/street { Street }

// The currents remember a little of earlier days, and `earlier` is that part.
pub type Watermarks { pub readonly deepest: List<Micrometers>, earlier: List<Drift> }
  where deepest.size == block.cell_count

// Begins a day, before its first step.
pub fn Watermarks.new(town: Town) -> Watermarks {
  claim every at: Place { result.deepest[at] == 0 }

  Watermarks { deepest: List.filled(block.cell_count, 0), earlier: town.currents.drifts() }
}

// Call this after each step.
pub fn Watermarks.note(edit self, street: Street) {
  claim every at: Place { @deepest[at] == max((old @deepest)[at], street.depths()[at]) }

  // A mark never rises above the threshold of a shop whose floor is dry.
  claim every shop: Shop {
    (floor, at) = (street.floor(shop), shop.doorstep())
    floor.water.total > 0 or @deepest[at] <= max((old @deepest)[at], floor.threshold)
  }

  for at, depth in street.depths() { @deepest[at] = max(@deepest[at], depth) }
}

// Each shop that has flooded today has a mark above its threshold.
pub spec fn Watermarks.explains_floods(self, street: Street) -> Bool {
  every shop: Shop {
    street.floor(shop).taken_in.total == 0
      or @deepest[shop.doorstep()] > street.floor(shop).threshold
  }
}

// The water that has run through each cell since dawn.
pub fn Watermarks.drifts(self, town: Town) -> List<Drift> {
  all = town.currents.drifts()
  List.filled_by(block.cell_count, at => Drift {
    east: all[at].east - @earlier[at].east,
    south: all[at].south - @earlier[at].south,
  })
}
