// Everything that changes as time passes. It's all on the CPU, so losing the GPU loses nothing.
import ./block
import ./town { Town }
import ./water/cell { millimeter }
import ./weather { Weather }

const step_seconds = 1.0 / F64(weather.steps_per_second)

// The page opens on a festival that's already under way.
const opening_seconds = 10.0

// `dampness` is only for show. It runs from 0.0 to 1.0 for each cell, and fades after water leaves.
pub type World {
  pub readonly town: Town,
  pub readonly weather: Weather,
  pub readonly dampness: List<F32>,
  seconds: F64 = 0.0,
  unspent: F64 = step_seconds / 4.0,
}

pub fn World.new() -> World {
  var world = World {
    town: Town(),
    weather: Weather(),
    dampness: List.filled(block.cell_count, 0.0),
  }

  world.advance(opening_seconds)
  world
}

// The water's steps are all the same length, whatever the screen's rate.
pub fn World.advance(edit self, seconds: F64) {
  @seconds += seconds
  @unspent += seconds
  while @unspent >= step_seconds {
    @step()
    @unspent -= step_seconds
  }
}

fn World.step(edit self) {
  if @weather.step() { @town.start_day() }
  @town.step(@weather, none)
  for at, here in @town.street.cells {
    @dampness[at] = max(@dampness[at] - 0.002, min(F32(here.puddle.total) / F32(millimeter), 1))
  }
}

// Seconds for animations. It starts again each hour, before an F32 gets too coarse.
pub fn World.time(self) -> F32 { F32(@seconds % 3600.0) }
