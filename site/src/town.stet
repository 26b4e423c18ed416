// One step in the life of the block: water arrives, runs, sinks away and calls at the shops.
import ./block { Place, Shop }
import ./water/cell { Cover, has_had_turn, is_same_ground, is_same_water, liter }
import ./water/currents { Currents }
import ./water/sources { Source }
import ./water/street {
  Street, differs_in_cells, has_dry_buildings, has_kept_threshold, has_same_covers,
}
import ./weather { Weather }

// The roofs go on beyond the edge of the map.
pub const roof_square_meters = 260

pub const hose_rate = 9 * liter

// The cells where the festival's two jets come down.
pub const hydrant_splash = block.place(15, 11)
pub const sprinkler_splash = block.place(13, 29)

type Outdoors = Place where block.shop_at(it) is none

const under_the_sky: List<Outdoors> = open_places()

fn open_places() -> List<Outdoors> {
  var places = List<Outdoors>()
  for at in 0..block.cell_count {
    if block.shop_at(at) is none and block.porch_at(at) is none { places.push(at) }
  }

  places
}

pub type Town { pub readonly street: Street, pub readonly currents: Currents }
  claim every shop: Shop { @street.cells[shop.doorstep()].cover == :paving }
  claim every at: Place {
    block.shop_at(at) is none or @street.cells[at].cover == :building
  }
  // A shop's door is the only way in, so no water ever lies within its walls on the map.
  claim has_dry_buildings(@street)

pub fn Town.new() -> Town { Town { street: Street(), currents: Currents() } }

// `hose` is where the player is spraying.
pub fn Town.step(edit self, weather: Weather, hose: Place?) {
  claim every shop: Shop { has_kept_threshold((old @street).floor(shop), @street, shop) }
  claim every at in 0..block.cell_count { has_had_turn((old @street).cells[at], @street.cells[at]) }
  claim has_poured(old @street, @street, weather, hose)
  claim has_same_covers(@street, old @street)
  claim Street.shove never called

  @pour(weather, hose)
  @currents.step(edit @street)
  @street.sink()
  @visit_shops()
}

fn Town.pour(edit self, weather: Weather, hose: Place?) {
  claim has_same_floors_and_ground(@street, old @street)
  claim has_poured(old @street, @street, weather, hose)

  @rain(weather.rain())
  @street.pour(:hydrant, hydrant_splash, weather.hose_flow())
  @street.pour(:sprinkler, sprinkler_splash, weather.hose_flow())
  if hose is some(aim) { @street.pour(:hose, hose_splash(aim), hose_rate) }
}

// Where the hose's water reaches the street. On a shop, it comes down the spout.
pub fn hose_splash(aim: Place) -> Place {
  claim block.shop_at(result) is none

  if block.shop_at(aim) is some(shop) { shop.outlet() } else { aim }
}

// Each source has poured just what's due in one step.
pub spec fn has_poured(before: Street, after: Street, weather: Weather, hose: Place?) -> Bool {
  every source: Source {
    after.poured.part(source) == before.poured.part(source) + due(source, weather, hose)
  }
}

spec fn due(source: Source, weather: Weather, hose: Place?) -> Int {
  match source {
    :hydrant | :sprinkler => weather.hose_flow()
    :hose => if hose is not none { hose_rate } else { 0 }
    else => weather.rain() * catchment(source)
  }
}

// The square meters whose rain counts as a source's.
spec fn catchment(source: Source) -> Int {
  match source {
    :rain => under_the_sky.size
    :hydrant | :sprinkler | :hose => 0
    else => roof_square_meters
  }
}

spec fn has_same_floors_and_ground(a: Street, b: Street) -> Bool {
  identical(a.floors, b.floors)
    and every at in 0..block.cell_count { is_same_ground(a.cells[at], b.cells[at]) }
}

fn Town.rain(edit self, amount: Size) {
  claim every source: Source {
    @street.poured.part(source) == (old @street).poured.part(source) + amount * catchment(source)
  }

  claim has_same_floors_and_ground(@street, old @street)

  if amount == 0 { return }
  for k, at in under_the_sky {
    invariant has_same_floors_and_ground(@street, old @street) and has_dry_buildings(@street)
    invariant every source: Source {
      @street.poured.part(source)
        == (old @street).poured.part(source) + (if source == :rain { amount * k } else { 0 })
    }

    @street.pour(:rain, at, amount)
  }

  spec wetted = @street
  for k, shop in Shop.all {
    invariant every source: Source {
      is_done = Shop.all[..k].any(each => each.roof == source)
      @street.poured.part(source)
        == wetted.poured.part(source) + (if is_done { amount * roof_square_meters } else { 0 })
    }

    @street.pour(shop.roof, shop.outlet(), amount * roof_square_meters)
  }
}

fn Town.visit_shops(edit self) {
  claim every shop: Shop { has_kept_threshold((old @street).floor(shop), @street, shop) }
  claim differs_on_paving(@street, old @street) and identical(@street.poured, old @street.poured)

  for k, shop in Shop.all {
    invariant differs_on_paving(@street, old @street) and has_dry_buildings(@street)
    invariant every each: Shop {
      if Int(each) < k {
        has_kept_threshold((old @street).floor(each), @street, each)
      } else {
        identical(@street.floor(each), (old @street).floor(each))
      }
    }

    @street.visit(shop)
  }
}

// The cells differ only in the puddles that lie on paving.
spec fn differs_on_paving(a: Street, b: Street) -> Bool {
  every at in 0..block.cell_count {
    is_same_ground(a.cells[at], b.cells[at])
      and (b.cells[at].cover == :paving or identical(a.cells[at], b.cells[at]))
  }
}

// The water where a curb goes is swept toward the road first. Otherwise it would be lifted with the
// curb, and half of it would fall behind the very barrier that's being built.
pub fn Town.resurface(edit self, at: Place, cover: Cover) {
  proved require block.is_workable(at)
  claim is_repaved(old self, self, at, cover)
  claim every each: Place {
    (was, now) = ((old @street).cells[each], @street.cells[each])
    identical((now.soil, now.sump), (was.soil, was.sump))
  }

  claim every shop: Shop {
    @street.left_on_doorstep(shop) == (old @street).left_on_doorstep(shop)
  }

  // Only this cell's water moves, and only toward the road.
  claim every each: Place {
    gained = @street.cells[each].puddle.total - (old @street).cells[each].puddle.total
    (gained >= 0 or each == at) and (gained <= 0 or is_toward_road(at, each))
  }

  // None stays on a new curb if there's clear ground that way.
  claim if cover == :curb and (old @street).cells[at].cover != :curb {
    @street.cells[at].puddle.total == 0 or every each: Place {
      not is_toward_road(at, each) or @street.cells[each].cover is :curb | :building
    }
  }

  is_new_curb = cover == :curb and @street.cells[at].cover != :curb
  if is_new_curb and @clear_ground_past(at) is some(outside) { @street.shove(at, outside) }
  @street.resurface(at, cover)
}

// One cell has a new cover, and no water has moved unless that's a new curb.
pub spec fn is_repaved(before: Town, after: Town, at: Place, cover: Cover) -> Bool {
  is_new_curb = cover == :curb and before.street.cells[at].cover != :curb
  differs_in_cells(after.street, before.street)
    and (is_new_curb or has_same_water(after, before))
    and identical(after.currents, before.currents)
    and every each: Place {
      after.street.cells[each].cover
        == (if each == at { cover } else { before.street.cells[each].cover })
    }
}

// `to` is straight toward the middle of the road, and at most one cell over it.
spec fn is_toward_road(from: Place, to: Place) -> Bool {
  (start, end) = (block.row(from), block.row(to))
  middle = (block.road_top + block.road_bottom) / 2
  block.column(to) == block.column(from) and (start < end <= middle or middle - 1 <= end < start)
}

fn Town.clear_ground_past(self, at: Place) -> Place? {
  proved require block.is_workable(at)
  claim if result is some(next) {
    is_toward_road(at, next) and every shop: Shop { next != shop.doorstep() }
  } else {
    every each: Place {
      not is_toward_road(at, each) or @street.cells[each].cover is :curb | :building
    }
  }

  (x, y, middle) = (block.column(at), block.row(at), block.height / 2)
  (roadward, reach) = if y < middle { (1, middle - y) } else { (-1, y - middle + 1) }
  for distance in 1..=reach {
    next = block.place(x, y + roadward * distance)
    if @street.cells[next].cover is not :curb | :building { return next }
  }

  none
}

pub fn Town.start_day(edit self) {
  @street.start_day()
  @currents.start_day()
}

// This gives claims a name for the town that a step leaves.
pub fn stepped(town: Town, weather: Weather, hose: Place?) -> Town {
  var after = copy town
  after.step(weather, hose)
  after
}

// The two differ in nothing but their covers.
pub spec fn has_same_water(a: Town, b: Town) -> Bool {
  differs_in_cells(a.street, b.street)
    and identical(a.currents, b.currents)
    and every at in 0..block.cell_count { is_same_water(a.street.cells[at], b.street.cells[at]) }
}
