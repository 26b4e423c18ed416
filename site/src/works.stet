// What the neighborhood has built, and the fund that pays for it.
import ./block { Place, Shop }
import ./water/cell { Cover }
import ./water/street { Street }

pub const first_fund = 160

// Each shop that stays dry for a day gives this much.
pub const thanks = 6

pub table price(cover: Cover) -> Size {
  :soil   => 1
  :hollow => 2
  :curb   => 4
  :drain  => 40
  else    => 0
}

pub table Refusal  | message: Str {
  indoors          | "That's someone's shop. Work on the street around it."
  porch            | "A doorway has to stay clear for customers."
  town_drain       | "The town's own drains have to stay."
  too_dear         | "The fund can't cover that. Take something back, or keep shops dry to earn more."
  too_dear_to_undo | "The fund can't cover that undo, since a drain's coins wait until it's empty."
}

// `built` has only the cells that differ from how they began. `waiting` has those whose drains have
// gone, but whose coins wait for the chamber to empty.
pub type Works {
  built: Map<Place, Cover> = Map(),
  pub readonly waiting: Set<Place> = Set(),
  raised: Int = first_fund,
  pub readonly coins: Size = first_fund,
}
  // Every coin is in the fund, in a work or on its way back, and in only one of them.
  claim @coins + @built.values().sum(price) + @waiting.size * price(:drain) == @raised
  claim every at, cover in @built { block.is_workable(at) and cover != block.first_cover(at) }
  claim every at in @waiting { @built.get(at) != :drain }
  claim every method except [raise] { @raised == old @raised }

// The coins that a cell keeps out of the fund. Putting it back as it began is free, but a chamber
// that holds water keeps a drain's price, whatever covers it.
pub spec fn worth(at: Place, cover: Cover, holds_water: Bool) -> Int {
  (if cover == block.first_cover(at) { 0 } else { price(cover) })
    + (if holds_water and cover != :drain { price(:drain) } else { 0 })
}

pub fn Works.new() -> Works {
  claim result.coins == first_fund and result.waiting.is_empty()
  claim every at: Place { result.cover(at) == block.first_cover(at) }

  Works {}
}

pub fn Works.cover(self, at: Place) -> Cover { @built.get(at) else block.first_cover(at) }

pub fn Works.coins_on_their_way(self) -> Int { @waiting.size * price(:drain) }

pub spec fn Works.has_covers_of(self, other: Works) -> Bool {
  every at: Place { @cover(at) == other.cover(at) }
}

// The cells whose covers aren't what they were in `earlier`.
pub fn Works.changes_since(self, earlier: Works) -> List<Place> {
  claim every at: Place { result.has(at) == (@cover(at) != earlier.cover(at)) }
  claim every at in result { block.is_workable(at) }
  claim result.all_distinct(at => at)

  List.filled_by<Place>(block.cell_count, at => at).filter(at => @cover(at) != earlier.cover(at))
}

// What giving a cell this cover would take from the fund, which is negative for a refund.
// `holds_water` is whether there's any in a chamber under the cell.
pub fn Works.cost(self, at: Place, cover: Cover, holds_water: Bool) -> Int {
  proved require block.is_workable(at)
  claim result == worth(at, cover, holds_water) - worth(at, @cover(at), @waiting.has(at))

  waits = holds_water and cover != :drain
  refund = price(@built.get(at) else :paving) + (if @waiting.has(at) { price(:drain) } else { 0 })
  charge = if cover == block.first_cover(at) { 0 } else { price(cover) }
  charge + (if waits { price(:drain) } else { 0 }) - refund
}

pub fn Works.build(edit self, at: Place, cover: Cover, holds_water: Bool = false) {
  spec balance = old @coins
    + worth(at, (old self).cover(at), (old @waiting).has(at))
    - worth(at, cover, holds_water)
  claim succeeds == (block.is_workable(at) and balance >= 0)
  claim if succeeds {
    @coins == balance and @waiting.has(at) == (holds_water and cover != :drain)
  }

  claim every other: Place {
    other == at or @waiting.has(other) == (old @waiting).has(other)
  }

  claim every other: Place { other == at or @cover(other) == (old self).cover(other) }
  claim if fails { identical(self, old self) } else { @cover(at) == cover }
  claim if cover == (old self).cover(at) and @waiting.has(at) == (old @waiting).has(at) {
    identical(self, old self)
  }

  // A refusal gives the true reason.
  claim if fails :indoors { block.shop_at(at) is not none }
  claim if fails :porch { block.porch_at(at) is not none }
  claim if fails :town_drain { block.first_cover(at) == :drain }
  claim (fails :too_dear) == (block.is_workable(at) and balance < 0)

  first = block.first_cover(at)
  if first == :building { fail Refusal.indoors }
  if first == :drain { fail Refusal.town_drain }
  if block.porch_at(at) is not none { fail Refusal.porch }

  waits = holds_water and cover != :drain
  if cover == @cover(at) and waits == @waiting.has(at) { return }

  cost = @cost(at, cover, holds_water)
  if cost > @coins { fail Refusal.too_dear }

  @coins -= cost
  if waits { @waiting.add(at) } else { @waiting.swap_remove(at) }
  if cover == first { _ = @built.swap_remove(at) } else { @built[at] = cover }
}

pub fn Works.refund_emptied(edit self, street: Street) {
  claim every at: Place {
    @waiting.has(at) == ((old @waiting).has(at) and street.cells[at].has_water_in_chamber())
  }

  claim @coins + @coins_on_their_way() == old @coins + old @coins_on_their_way()
  claim @coins >= old @coins and identical(@built, old @built)

  before = @waiting.size
  @waiting.retain(at => street.cells[at].has_water_in_chamber())
  @coins += (before - @waiting.size) * price(:drain)
}

pub fn Works.raise(edit self, coins: Size) {
  claim @coins == old @coins + coins and identical((@built, @waiting), old (@built, @waiting))

  @coins += coins
  @raised += coins
}

// Curbs are judged in groups: those around each shop's door, and all the rest, the street's.
pub type Barrier = shop(Shop) | street

pub const barriers: [Barrier; _] = [
  :shop(:laundry), :shop(:bookshop), :shop(:bakery), :shop(:florist), :shop(:grocer), :shop(:cafe),
  :street,
]

// Its position in `barriers`, which settles a tie in blame.
pub spec fn Barrier.rank(self) -> Int {
  if self is :shop(shop) { Int(shop) } else { block.shop_count }
}

pub fn Works.curbs(self, barrier: Barrier) -> List<Place> {
  claim every at: Place {
    result.has(at) == (@cover(at) == :curb and barrier_at(at) == barrier)
  }

  claim every at in result { block.is_workable(at) }

  @built.keys().filter(at => @cover(at) == :curb and barrier_at(at) == barrier)
}

const barrier_reach: F32 = 5.5

// A curb belongs to the nearest door, if there's one within reach, and otherwise to the street.
// If two are equally near, it belongs to the shop that it stands in front of.
pub fn barrier_at(at: Place) -> Barrier {
  nearest = Shop.all.min_by(shop => {
    is_in_front = shop.left <= block.column(at) < shop.right
    ((shop.doorway() - block.center(at)).length(), not is_in_front)
  }) else panic("there are shops")

  if (nearest.doorway() - block.center(at)).length() <= barrier_reach {
    :shop(nearest)
  } else {
    :street
  }
}

// The cells that close off a shop's porch.
pub fn ring_around(shop: Shop) -> List<Place> {
  (door, outward) = (shop.doorstep(), shop.facing() * block.width)
  [door - 2, door + 2] + List.filled_by(5, k => door + outward + k - 2)
}
