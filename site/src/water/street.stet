// All of the water in the block. Other modules decide when it's poured and where it runs, but they
// can only move it through these methods, so the count holds whatever they ask for.
import ../block { Place, Shop }
import ./cell {
  Cell, Cover, Micrometers, has_sunk, piping, seeping, held, is_same_ground, is_same_water,
  millimeter,
}
import ./floor { Floor, mop_rate, square_meters }
import ./mix { Mix }
import ./sources { Source }

// A shopkeeper sponges this much off the doorstep in a step. Otherwise the rain that drips behind a
// barrier would build up from day to day.
const sponge_rate = 120

pub type Street {
  pub readonly cells: List<Cell>,
  pub readonly floors: List<Floor>,
  pub readonly groundwater: Mix = Mix(),
  pub readonly sewer: Mix = Mix(),
  pub readonly poured: Mix = Mix(),
} where cells.size == block.cell_count and floors.size == block.shop_count
  // Every milliliter that a source has poured is somewhere, and is still known to be that source's.
  claim every source: Source {
    @poured.part(source)
      == outdoors(@cells, source)
        + indoors(@floors, source)
        + @groundwater.part(source)
        + @sewer.part(source)
  }
  claim every shop: Shop {
    @floors[Int(shop)].threshold == shop.threshold_mm * millimeter
  }
  // Water that has met a door above its threshold has left the floor wet.
  claim every floor in @floors { floor.door_depth <= floor.threshold or floor.water.total > 0 }
  // No method that's added later can flood a shop, repave a cell or make up water either.
  claim every method except [visit, start_day] { identical(@floors, old @floors) }
  claim every method except [resurface] { has_same_covers(self, old self) }
  claim every method except [pour] { identical(@poured, old @poured) }

spec fn outdoors(cells: [Cell], source: Source) -> Int { cells.sum(cell => held(cell, source)) }

spec fn indoors(floors: [Floor], source: Source) -> Int {
  floors.sum(floor => floor.water.part(source))
}

pub spec fn has_same_covers(a: Street, b: Street) -> Bool {
  every at in 0..block.cell_count { a.cells[at].cover == b.cells[at].cover }
}

// The two differ in nothing but their cells.
pub spec fn differs_in_cells(a: Street, b: Street) -> Bool {
  identical(a, Street { ..b, cells: a.cells })
}

// The two differ in nothing but their cells' puddles.
pub spec fn differs_in_puddles(a: Street, b: Street) -> Bool {
  differs_in_cells(a, b)
    and every at in 0..block.cell_count { is_same_ground(a.cells[at], b.cells[at]) }
}

// Every cell is the same in both, apart from the listed ones.
pub spec fn is_same_except(a: Street, b: Street, places: [Int]) -> Bool {
  every at in 0..block.cell_count { places.has(at) or identical(a.cells[at], b.cells[at]) }
}

pub spec fn has_dry_buildings(street: Street) -> Bool {
  every at: Place {
    block.shop_at(at) is none or street.cells[at].puddle.total == 0
  }
}

pub fn Street.new() -> Street {
  claim has_dry_buildings(result)
  claim result.poured.total == 0 and every floor in result.floors { floor.taken_in.total == 0 }
  claim every at in 0..block.cell_count { result.cells[at].sump.total == 0 }
  claim every at in 0..block.cell_count { result.cells[at].cover == block.first_cover(at) }

  var cells = List<Cell>(), floors = List<Floor>()
  for at in 0..block.cell_count { cells.push(Cell(block.base(at), block.first_cover(at))) }
  for shop in Shop.all { floors.push(Floor(shop.threshold_mm * millimeter)) }
  Street { cells, floors }
}

pub fn Street.floor(self, shop: Shop) -> read Floor { @floors[Int(shop)] }

pub fn Street.covered_by(self, cover: Cover) -> List<Place> {
  var places = List<Place>()
  for at, cell in @cells {
    if cell.cover == cover { places.push(at) }
  }

  places
}

// How deep the doorstep's puddle is now. After a step that may be less than the floor's
// `door_depth`, since some has gone in or been sponged up.
pub fn Street.left_on_doorstep(self, shop: Shop) -> Micrometers {
  @cells[shop.doorstep()].puddle.total
}

// The depth that last met a shop's door, as the page gives it.
pub fn Street.door_depth_mm(self, shop: Shop) -> Int { shop.door_depth_mm(@floor(shop).door_depth) }

// How deep the water stood on each cell in the last step. A doorstep's is taken as it met the door,
// since that's what decides a flood.
pub fn Street.depths(self) -> List<Micrometers> {
  claim result.size == block.cell_count
  claim every shop: Shop { result[shop.doorstep()] == @floor(shop).door_depth }
  claim every at: Place {
    result[at] == @cells[at].puddle.total or any shop: Shop { at == shop.doorstep() }
  }

  var depths = @cells.map(cell => cell.puddle.total)
  for shop in Shop.all { depths[shop.doorstep()] = @floor(shop).door_depth }
  depths
}

pub fn Street.pour(edit self, source: Source, at: Place, amount: Size) {
  claim every each: Source {
    @poured.part(each) == (old @poured).part(each) + (if each == source { amount } else { 0 })
  }

  claim @poured.total == old @poured.total + amount
  claim @cells[at].puddle.total == (old @cells)[at].puddle.total + amount
  claim is_same_ground(@cells[at], (old @cells)[at]) and is_same_except(self, old self, [at])
  claim identical(self, Street { ..old self, cells: @cells, poured: @poured })
  claim if has_dry_buildings(old self) and block.shop_at(at) is none { has_dry_buildings(self) }

  @cells[at].puddle.add(source, amount)
  @poured.add(source, amount)
}

pub fn Street.spill(edit self, from: Place, to: Place, amount: Size) {
  require from != to
  spec sill = max((old @cells)[from].ground(), (old @cells)[to].ground())
  spec moved = min(amount, max((old @cells)[from].level() - sill, 0))
  claim @cells[from].puddle.total == (old @cells)[from].puddle.total - moved
  claim @cells[to].puddle.total == (old @cells)[to].puddle.total + moved
  claim differs_in_puddles(self, old self) and is_same_except(self, old self, [from, to])

  @cells.edit_two(from, to, (edit giver, edit taker) => giver.spill_into(edit taker, amount))
}

// Moves all of a cell's puddle, even uphill, as a builder's broom does.
pub fn Street.shove(edit self, from: Place, to: Place) {
  require from != to
  claim @cells[from].puddle.total == 0
  claim @cells[to].puddle.total == (old @cells)[to].puddle.total + (old @cells)[from].puddle.total
  claim differs_in_puddles(self, old self) and is_same_except(self, old self, [from, to])

  @cells.edit_two(
    from,
    to,
    (edit giver, edit taker) => giver.puddle.pour_into(edit taker.puddle, giver.puddle.total),
  )
}

// The water in each cell soaks into its soil and falls down its drain.
pub fn Street.sink(edit self) {
  claim every at in 0..block.cell_count { has_sunk((old @cells)[at], @cells[at]) }
  claim if has_dry_buildings(old self) { has_dry_buildings(self) }
  claim @groundwater.total == old @groundwater.total + (old @cells).sum(seeping)
  claim @sewer.total == old @sewer.total + (old @cells).sum(piping)
  claim identical(@floors, old @floors) and identical(@poured, old @poured)

  for edit cell in @cells {
    cell.pass_on(edit @groundwater, edit @sewer)
    cell.soak()
    cell.swallow()
  }
}

// This is the only way into a shop. The shopkeeper mops, water crosses the threshold, and then the
// doorstep is sponged.
pub fn Street.visit(edit self, shop: Shop) {
  spec was = (old self).floor(shop)
  spec door_depth = (old self).left_on_doorstep(shop)
  spec mopped = min(was.water.total, mop_rate)
  spec left = was.water.total - mopped

  // Water comes in just when it's above both the threshold and the depth inside, and is recorded.
  claim (@floor(shop).water.total > left)
    == (door_depth > max(shop.threshold_mm * millimeter, left / square_meters))
  claim @floor(shop).taken_in.total == was.taken_in.total + max(@floor(shop).water.total - left, 0)

  // A flood is only put down to sources whose water was on the doorstep.
  claim every source: Source {
    recorded = @floor(shop).taken_in.part(source) - was.taken_in.part(source)
    0 <= recorded <= (old @cells)[shop.doorstep()].puddle.part(source)
  }

  // The sewer gets what's mopped and sponged, and the rest stays on the doorstep.
  claim {
    unsponged = door_depth + left - @floor(shop).water.total
    @sewer.total == old @sewer.total + mopped + min(unsponged, sponge_rate)
      and @left_on_doorstep(shop) == max(unsponged - sponge_rate, 0)
  }

  claim is_same_ground(@cells[shop.doorstep()], (old @cells)[shop.doorstep()])
  claim is_same_except(self, old self, [shop.doorstep()])
  claim identical(@groundwater, old @groundwater)
  claim has_kept_threshold(was, self, shop) and @floor(shop).door_depth == door_depth
  claim (@door_depth_mm(shop) * millimeter - door_depth).abs() < millimeter

  claim every other: Shop {
    other == shop or identical(@floor(other), (old self).floor(other))
  }

  claim identical(@poured, old @poured)

  edit floor = @floors[Int(shop)]
  edit doorstep = @cells[shop.doorstep()].puddle
  floor.mop(edit @sewer)
  floor.meet(edit doorstep)
  doorstep.pour_into(edit @sewer, sponge_rate)
}

// The threshold's rule, seen across a whole step. A shop that took in water reads above its
// threshold, and is left with it at the brim, but for what was sponged. Water that's left above
// both the threshold and the depth inside has come in. The floor has gained nothing else.
pub spec fn has_kept_threshold(before: Floor, street: Street, shop: Shop) -> Bool {
  (after, standing) = (street.floor(shop), street.left_on_doorstep(shop))
  came_in = after.taken_in.total - before.taken_in.total
  came_in >= 0
    and (came_in == 0 or street.door_depth_mm(shop) > shop.threshold_mm)
    and (came_in == 0 or standing + sponge_rate >= shop.threshold_mm * millimeter)
    and (came_in > 0 or standing <= max(shop.threshold_mm * millimeter, after.depth_inside()))
    and after.water.total <= max(before.water.total - mop_rate, 0) + came_in
}

// The water that was on the cell stays there, until it runs off.
pub fn Street.resurface(edit self, at: Place, cover: Cover) {
  claim @cells[at].cover == cover and identical(self, Street { ..old self, cells: @cells })
  claim is_same_water(@cells[at], (old @cells)[at]) and is_same_except(self, old self, [at])

  @cells[at].cover = cover
}

pub fn Street.start_day(edit self) {
  claim identical(self, Street { ..old self, floors: @floors })
  claim every k in 0..block.shop_count { identical(@floors[k], (old @floors)[k].at_dawn()) }

  for edit floor in @floors { floor.start_day() }
}

// Where one source's water is now. The shops' floors are part of the surface.
pub data Tally { surface: Int, soil: Int, drains: Int }

pub fn Street.tally(self, source: Source) -> Tally {
  claim result.surface + result.soil + result.drains == @poured.part(source)
  claim result.soil == @groundwater.part(source) + @cells.sum(cell => cell.soil.part(source))
  claim result.drains == @sewer.part(source) + @cells.sum(cell => cell.sump.part(source))

  var tally = Tally {
    surface: @floors.sum(floor => floor.water.part(source)),
    soil: @groundwater.part(source),
    drains: @sewer.part(source),
  }

  for at, cell in @cells {
    invariant tally.surface + tally.soil + tally.drains + outdoors(@cells[at..], source)
      == @poured.part(source)

    tally.surface += cell.puddle.part(source)
    tally.soil += cell.soil.part(source)
    tally.drains += cell.sump.part(source)
  }

  tally
}
