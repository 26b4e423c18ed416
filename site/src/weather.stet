// The course of a day: a water festival, a cloudburst, the clearing up, and a short night.
import shading { smoothstep }
import ./water/cell { liter }

pub const steps_per_second = 30

// `starts` is in seconds since dawn.
pub table Phase | label: Str       | starts: Int {
  festival      | "Water festival" | 0
  cloudburst    | "Cloudburst"     | 26
  clearing      | "Clearing up"    | 52
  night         | "Night"          | 84
}

pub const day_seconds = 100
pub const day_steps = day_seconds * steps_per_second

// The rain at the height of each day's storm, in milliliters on a cell in a step. The week ends
// with a shower, which lets the street drain, and then begins again.
const storms: [Int; _] = [30, 24, 38, 27, 44, 52, 14]

const storm_fade_seconds = 7
const festival_hose_rate = 4 * liter

pub type Weather { pub readonly day: Int = 1, pub readonly steps: Size = 0 }
  claim @steps < day_steps

pub fn Weather.new() -> Weather { Weather {} }

// Returns true if a new day has dawned.
pub fn Weather.step(edit self) -> Bool {
  @steps = (@steps + 1) % day_steps
  if @steps == 0 { @day += 1 }
  @steps == 0
}

// The steps since the first dawn.
pub spec fn Weather.elapsed(self) -> Int { (@day - 1) * day_steps + @steps }

// How many more steps there are up to the last one of a day.
pub fn Weather.steps_left(self, day: Int) -> Int { (day - @day + 1) * day_steps - 1 - @steps }

pub fn Weather.seconds(self) -> F32 { F32(@steps) / F32(steps_per_second) }

pub fn Weather.phase(self) -> Phase {
  Phase.all.last_where(phase => phase.starts * steps_per_second <= @steps) else :festival
}

// Rises from 0.0 to 1.0 after `from`, and falls again before `to`, taking `fade` seconds each time.
fn Weather.swell(self, from: Int, to: Int, fade: F32) -> F32 {
  smoothstep(0, fade, @seconds() - F32(from)) * smoothstep(0, fade, F32(to) - @seconds())
}

// How hard it's raining, from 0.0 to 1.0 of today's storm.
pub fn Weather.downpour(self) -> F32 {
  @swell(Phase.cloudburst.starts, Phase.clearing.starts, F32(storm_fade_seconds))
}

// The festival's hoses are left running well into the rain.
pub fn Weather.festivity(self) -> F32 { @swell(0, Phase.cloudburst.starts + 14, 2) }

pub fn Weather.cloudiness(self) -> F32 {
  @swell(Phase.cloudburst.starts - 6, Phase.clearing.starts + 7, 10)
}

pub fn Weather.darkness(self) -> F32 { @swell(Phase.night.starts - 6, day_seconds, 8) }

fn Weather.storm(self) -> Int { storms[(@day - 1) % storms.size] }

// All of today's rain, in millimeters. The storm's rise and fall each bring half of their time's
// worth.
pub fn Weather.forecast(self) -> Int {
  seconds = Phase.clearing.starts - Phase.cloudburst.starts - storm_fade_seconds
  @storm() * seconds * steps_per_second / cell.millimeter
}

pub fn forecast(day: Int) -> Int { Weather { day }.forecast() }

// In milliliters on each cell in this step.
pub fn Weather.rain(self) -> Size {
  (@downpour() * F32(@storm())).round().to_int_clamped(0, 1000)
}

// In milliliters from each of the festival's hoses in this step.
pub fn Weather.hose_flow(self) -> Size {
  (@festivity() * F32(festival_hose_rate)).to_int_clamped(0, festival_hose_rate)
}
