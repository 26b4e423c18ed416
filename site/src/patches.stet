// The marks that water leaves on a cell: damp paving, and plants. They're only for show.
import shading { random, saturate }
import ./block { Place }
import ./water/cell { Cell, liter, millimeter }
import ./water/mix { Mix }
import ./water/sources { Source }

// `dampness` and `growth` run from 0.0 to 1.0. A plant flowers in the tint of the water it drank.
pub data Patch { dampness: F32 = 0, growth: F32 = 0, flower: Source = :rain }

pub fn Patch.step(edit self, at: Place, here: Cell) {
  @dampness = max(@dampness - 0.002, saturate(F32(here.puddle.total) / F32(millimeter)))
  if here.cover is not :soil | :hollow {
    @growth = 0
  } else if here.soil.total > 5 * liter {
    @growth = min(@growth + 0.001, 1)
    @flower = pick(here.soil, random(at))
  }
}

// As `chance` goes from 0.0 to 1.0, each source is picked for as long as its share.
fn pick(water: Mix, chance: F32) -> Source {
  var left = chance
  for source in Source.all {
    left -= water.share(source)
    if left < 0 { return source }
  }

  :rain
}
