// One step in the life of the block: water arrives, runs, sinks away and calls at the shops.
import ./block { Place, Shop }
import ./water/cell { Cover, liter }
import ./water/currents { Currents }
import ./water/street { Street }
import ./weather { Weather }

// The roofs go on beyond the edge of the map.
pub const roof_square_meters = 260

pub const hose_rate = 9 * liter

// The cells where the festival's two jets come down.
pub const hydrant_splash = block.place(15, 11)
pub const sprinkler_splash = block.place(13, 29)

const under_the_sky: List<Place> = open_places()

fn open_places() -> List<Place> {
  var places = List<Place>()
  for at in 0..block.cell_count {
    if block.shop_at(at) is none and block.porch_at(at) is none { places.push(at) }
  }

  places
}

pub type Town { pub readonly street: Street, pub readonly currents: Currents }

pub fn Town.new() -> Town { Town { street: Street(), currents: Currents() } }

// `hose` is where the player is spraying.
pub fn Town.step(edit self, weather: Weather, hose: Place?) {
  @rain(weather.rain())
  @street.pour(:hydrant, hydrant_splash, weather.hose_flow())
  @street.pour(:sprinkler, sprinkler_splash, weather.hose_flow())
  if hose is some(at) and block.shop_at(at) is none { @street.pour(:hose, at, hose_rate) }

  @currents.step(edit @street)
  @street.sink()
  for shop in Shop.all { @street.visit(shop) }
}

fn Town.rain(edit self, amount: Size) {
  if amount == 0 { return }
  for at in under_the_sky { @street.pour(:rain, at, amount) }
  for shop in Shop.all {
    @street.pour(shop.roof, shop.outlet(), amount * roof_square_meters)
  }
}

// The water where a curb goes is swept toward the road first. Otherwise it would be lifted with the
// curb, and half of it would fall behind the very barrier that's being built.
pub fn Town.resurface(edit self, at: Place, cover: Cover) {
  if cover == :curb and @clear_ground_past(at) is some(outside) { @street.shove(at, outside) }
  @street.resurface(at, cover)
}

fn Town.clear_ground_past(self, at: Place) -> Place? {
  roadward = if block.row(at) < block.height / 2 { 1 } else { -1 }
  for distance in 1..block.road_bottom - block.road_top {
    next = try block.find(block.column(at), block.row(at) + roadward * distance)
    if @street.cells[next].cover is not :curb | :building { return next }
  }

  none
}

pub fn Town.start_day(edit self) {
  @street.start_day()
  @currents.start_day()
}
