// The plan of the block, in cells of one square meter. x runs east, which is downhill, and y runs
// south. From north to south there are shops, a sidewalk, the road, a sidewalk, and more shops
// beside the festival square.
import shading { Vec2, vec2 }
import ./water/cell { Cover, Micrometers, millimeter }
import ./water/sources { Source }

pub const width = 54
pub const height = 36
pub const cell_count = width * height
pub const size: Vec2 = vec2(F32(width), F32(height))

pub const north_fronts = 10
pub const road_top = 14
pub const road_bottom = 22
pub const south_fronts = 26

// The street falls as far as this column, and then rises again.
const lowest_column = 45

pub type Place = Int where 0 <= it < cell_count

pub fn place(x: Int, y: Int) -> Place { y * width + x }

pub fn column(at: Place) -> Int { at % width }

pub fn row(at: Place) -> Int { at / width }

pub fn center(at: Place) -> Vec2 { vec2(F32(column(at)) + 0.5, F32(row(at)) + 0.5) }

pub fn find(x: Int, y: Int) -> Place? {
  if 0 <= x < width and 0 <= y < height { place(x, y) } else { none }
}

pub fn under(point: Vec2) -> Place? {
  find(try point.x.floor().to_int(), try point.y.floor().to_int())
}

// `left`, `right`, `door` and `spout` are columns.
pub table Shop | label: Str | roof: Source | left: Int | right: Int | door: Int | spout: Int
    | threshold_mm: Size {
  laundry  | "Laundry"  | :laundry_roof  | 0  | 11 | 7  | 0  | 42
  bookshop | "Bookshop" | :bookshop_roof | 17 | 27 | 24 | 17 | 52
  bakery   | "Bakery"   | :bakery_roof   | 27 | 37 | 30 | 36 | 30
  florist  | "Florist"  | :florist_roof  | 42 | 54 | 46 | 53 | 50
  grocer   | "Grocer"   | :grocer_roof   | 29 | 41 | 37 | 29 | 30
  cafe     | "Café"     | :cafe_roof     | 41 | 54 | 45 | 53 | 40
}

pub const shop_count = 6

pub fn Shop.with_roof(source: Source) -> Shop? { Shop.all.first_where(shop => shop.roof == source) }

pub fn Shop.with_doorstep(at: Place) -> Shop? {
  Shop.all.first_where(shop => shop.doorstep() == at)
}

// Its name in the middle of a sentence.
pub fn Shop.noun(self) -> Text { @label.lower_ascii() }

// The way that a shop's door faces: 1 is south, and -1 is north.
pub fn Shop.facing(self) -> Int {
  if self is :grocer | :cafe { -1 } else { 1 }
}

fn Shop.front_row(self) -> Int {
  if @facing() == 1 { north_fronts } else { south_fronts - 1 }
}

// The cell just outside the door.
pub fn Shop.doorstep(self) -> Place {
  claim shop_at(result) is none and porch_at(result) == self

  place(@door, @front_row())
}

// The figure that the page gives for water that met this shop's door. It's rounded down, unless
// that would put water that's over the threshold level with it.
pub fn Shop.door_depth_mm(self, depth: Micrometers) -> Int {
  claim (result > @threshold_mm) == (depth > @threshold_mm * millimeter)
  claim (result * millimeter - depth).abs() < millimeter

  whole = depth / millimeter
  if whole == @threshold_mm { depth.ceil_div(millimeter) } else { whole }
}

// The middle of the threshold.
pub fn Shop.doorway(self) -> Vec2 { center(@doorstep()) - vec2(0, F32(@facing()) / 2) }

// The roof covers the back of the shop, and is drawn as beginning this many meters from the front.
pub const room_depth: F32 = 4.4

pub fn Shop.roof_center(self) -> Vec2 {
  back = (room_depth + F32(north_fronts)) / 2
  vec2(F32(@left + @right) / 2, @doorway().y - back * F32(@facing()))
}

// The cell that the roof's downspout empties on.
pub fn Shop.outlet(self) -> Place {
  claim shop_at(result) is none

  place(@spout, @front_row())
}

pub fn shop_at(at: Place) -> Shop? {
  Shop.all.first_where(shop => {
    shop.left <= column(at) < shop.right and (row(at) - shop.front_row()) * shop.facing() < 0
  })
}

// The shop whose porch this is. A porch is sheltered from the rain, and has to be kept clear.
pub fn porch_at(at: Place) -> Shop? {
  Shop.all.first_where(shop => row(at) == shop.front_row() and (column(at) - shop.door).abs() <= 1)
}

const town_drains: [(Int, Int); _] = [(26, 21), (41, 14), (45, 14), (45, 21)]

// What covers a cell before anyone has worked on it.
pub fn first_cover(at: Place) -> Cover {
  (x, y) = (column(at), row(at))
  is_garden = 11 <= x < 17 and y < 8
  is_lawn = x < 7 and y >= 31
  if shop_at(at) is not none { return :building }
  if town_drains.has((x, y)) { return :drain }
  if is_garden or is_lawn { :soil } else { :paving }
}

// Shops, their porches and the town's drains have to stay as they are.
pub spec fn is_workable(at: Place) -> Bool {
  shop_at(at) is none and porch_at(at) is none and first_cover(at) != :drain
}

// The height of the ground under a cell's cover.
pub fn base(at: Place) -> Int {
  (x, y) = (column(at), row(at))
  along = max((lowest_column - x) * 5, (x - lowest_column) * 8)
  (along + across(x, y)) * millimeter
}

// The street's cross-section, in millimeters. The road is crowned, with a gutter on each side. The
// north sidewalk has sunk toward the shops, so water runs past their doors until it reaches the
// ramp of the lane.
fn across(x: Int, y: Int) -> Int {
  is_ramp = 38 <= x < 41
  if y < north_fronts { return 40 + (north_fronts - y) * 8 }
  if y < road_top {
    return if is_ramp { 40 - (y - north_fronts) * 10 } else { 42 + (y - north_fronts) * 16 }
  }

  if y < road_bottom { return min(y - road_top, road_bottom - 1 - y) * 11 }
  45 + (y - road_bottom) * 4
}
