// One square meter of the block, with the water that's on it, in its soil and in its drain.
import ./mix { Mix }
import ./sources { Source }

// Heights and depths are in micrometers, since a milliliter lies one micrometer deep on a square
// meter. One that's in whole millimeters has a name that ends in `_mm`.
pub type Micrometers = Size

pub const millimeter = 1000
pub const liter = 1000

pub const soil_capacity = 220 * liter
pub const drain_capacity = 2000 * liter

// These are the most water that can pass in one step: through a drain's grate, along its pipe to
// the sewer, and from the soil to the groundwater.
pub const grate_rate = 16 * liter
pub const pipe_rate = 5 * liter
pub const seep_rate = 90

// `rise` is how far the cover stands above the street, and `soak_rate` is how much water it lets
// into the soil in one step.
pub table Cover | rise: Int         | soak_rate: Size {
  paving        | 0                 | 0
  curb          | 80 * millimeter   | 0
  soil          | -5 * millimeter   | 170
  hollow        | -140 * millimeter | 480
  drain         | -25 * millimeter  | 0
  building      | 6000 * millimeter | 0
}

// `sump` is the chamber under a drain's grate.
pub type Cell {
  base: Int,
  pub cover: Cover,
  pub puddle: Mix = Mix(),
  pub readonly soil: Mix = Mix(),
  pub readonly sump: Mix = Mix(),
}
  claim @soil.total <= soil_capacity
  claim @sump.total <= drain_capacity

pub fn Cell.new(base: Int, cover: Cover) -> Cell {
  claim every source: Source { held(result, source) == 0 }
  claim result.sump.total == 0

  Cell { base, cover }
}

pub spec fn held(cell: Cell, source: Source) -> Int {
  cell.puddle.part(source) + cell.soil.part(source) + cell.sump.part(source)
}

// The two differ in nothing but their puddles.
pub spec fn is_same_ground(a: Cell, b: Cell) -> Bool {
  identical(a, Cell { ..b, puddle: a.puddle })
}

// The two differ in nothing but their covers.
pub spec fn is_same_water(a: Cell, b: Cell) -> Bool { identical(a, Cell { ..b, cover: a.cover }) }

// All that's on the cell, in its soil and in its drain.
pub fn Cell.water(self) -> Mix {
  claim every source: Source { result.part(source) == held(self, source) }

  @puddle.plus(@soil).plus(@sump)
}

pub fn Cell.ground(self) -> Int { @base + @cover.rise }

pub fn Cell.level(self) -> Int { @ground() + @puddle.total }

// Water runs to a neighbor, but only the part that stands above the ground of both cells.
pub fn Cell.spill_into(edit self, edit other: Cell, amount: Size) {
  spec above_sill = max(old @level() - max(old @ground(), old other.ground()), 0)
  claim @puddle.total == old @puddle.total - min(amount, above_sill)
  claim if old @level() <= other.ground() { other.puddle.total == old other.puddle.total }
  claim every source: Source {
    held(self, source) + held(other, source) == held(old self, source) + held(old other, source)
  }

  @puddle.pour_into(edit other.puddle, min(amount, max(@level() - other.ground(), 0)))
}

pub fn Cell.soak(edit self) {
  claim @puddle.total + @soil.total == old @puddle.total + old @soil.total
  claim @soil.total
    == min(old @soil.total + min(old @puddle.total, @cover.soak_rate), soil_capacity)
  claim if @cover is not :soil | :hollow { @soil.total == old @soil.total }
  claim every source: Source { held(self, source) == held(old self, source) }

  @puddle.pour_into(edit @soil, min(@cover.soak_rate, soil_capacity - @soil.total))
}

pub fn Cell.swallow(edit self) {
  spec offered = if old @cover == :drain { min(old @puddle.total, grate_rate) } else { 0 }
  claim @sump.total == min(old @sump.total + offered, drain_capacity)
  claim if old @sump.total == drain_capacity { identical(self, old self) }
  claim every source: Source { held(self, source) == held(old self, source) }

  if @cover != :drain { return }
  @puddle.pour_into(edit @sump, min(grate_rate, drain_capacity - @sump.total))
}

// The soil and the drain slowly pass their water on, even if they've been paved over since.
pub fn Cell.pass_on(edit self, edit groundwater: Mix, edit sewer: Mix) {
  claim sewer.total == old sewer.total + min(old @sump.total, pipe_rate)
  claim every source: Source {
    held(self, source) + groundwater.part(source) + sewer.part(source)
      == held(old self, source) + (old groundwater).part(source) + (old sewer).part(source)
  }

  @soil.pour_into(edit groundwater, seep_rate)
  @sump.pour_into(edit sewer, pipe_rate)
}

// How much a cell's soil and its drain hold after a step in which `water` reached them. Each first
// passes some on, and then takes what its rate and its room allow.
pub spec fn soil_after(cell: Cell, water: Int) -> Int {
  offered = if cell.cover is :soil | :hollow { min(water, cell.cover.soak_rate) } else { 0 }
  min(max(cell.soil.total - seep_rate, 0) + offered, soil_capacity)
}

pub spec fn sump_after(cell: Cell, water: Int) -> Int {
  offered = if cell.cover == :drain { min(water, grate_rate) } else { 0 }
  min(max(cell.sump.total - pipe_rate, 0) + offered, drain_capacity)
}

pub spec fn seeping(cell: Cell) -> Int { min(cell.soil.total, seep_rate) }

pub spec fn piping(cell: Cell) -> Int { min(cell.sump.total, pipe_rate) }

// The cell has had one turn to soak and drain, and its puddle gave all that they took.
pub spec fn has_sunk(before: Cell, after: Cell) -> Bool {
  after.soil.total == soil_after(before, before.puddle.total)
    and after.sump.total == sump_after(before, before.puddle.total)
    and after.puddle.total + after.soil.total + after.sump.total + seeping(before) + piping(before)
      == before.puddle.total + before.soil.total + before.sump.total
    and after.cover == before.cover
    and after.base == before.base
}

// The same turn, seen across a whole step, in which any amount of water may have come and gone. If
// some is left standing, the soil and the drain took all that they could.
pub spec fn has_had_turn(before: Cell, after: Cell) -> Bool {
  (most_soil, most_sump) = (soil_after(before, soil_capacity), sump_after(before, drain_capacity))
  soil_after(before, 0) <= after.soil.total <= most_soil
    and sump_after(before, 0) <= after.sump.total <= most_sump
    and (after.puddle.total == 0 or (after.soil.total, after.sump.total) == (most_soil, most_sump))
}

pub fn Cell.has_full_drain(self) -> Bool { @sump.total == drain_capacity }

pub fn Cell.has_water_in_chamber(self) -> Bool { @sump.total > 0 }
