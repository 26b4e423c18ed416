// Follows the water in one place back to the roofs and hoses that fed it.
import shading { Vec2 }
import ./block { Place, Shop }
import ./report { Blame, ShopReport }
import ./routes { Routes }
import ./town
import ./water/cell { held }
import ./water/mix { Mix, is_share, parts_add_up }
import ./water/sources { Source }
import ./water/street { Street }
import ./world { World }

pub type Target = puddle(Place) | doorway(Shop)

// A touch anywhere on a shop or its porch asks about its doorway.
pub fn Target.under(point: Vec2) -> Target? {
  at = try block.under(point)
  if block.shop_at(at) is some(shop) { return Target.doorway(shop) }
  if block.porch_at(at) is some(shop) { return Target.doorway(shop) }
  Target.puddle(at)
}

pub fn Target.place(self) -> Place {
  match self {
    :puddle(at) => at
    :doorway(shop) => shop.doorstep()
  }
}

// For a shop that has flooded today, it's all that came in, and for one that's still being mopped
// it's what is left on the floor. Anywhere else, it's what is there now.
fn Target.water(self, street: Street) -> Mix {
  claim every source: Source { result.part(source) == traced(street, self, source) }

  if self is :doorway(shop) {
    floor = street.floor(shop)
    if floor.taken_in.total > 0 { return floor.taken_in }
    if floor.water.total > 0 { return floor.water }
  }

  street.cells[@place()].water()
}

// One source's part of the traced water. Rain falls everywhere, so its route is empty.
pub data Feeder { key source: Source, amount: Int, share: F32, route: List<Place> }

// `feeders` has the largest first. A source that gave under a hundredth is left out of it.
// `street_curbs` is for placing that barrier's label.
pub data Trace {
  target: Target,
  total: Int,
  feeders: List<Feeder>,
  shop: ShopReport?,
  street_curbs: List<Place>,
}

// How much of the water that's asked about came from one source.
spec fn traced(street: Street, target: Target, source: Source) -> Int {
  match target {
    :puddle(at) => held(street.cells[at], source)
    :doorway(shop) if street.floor(shop).taken_in.total > 0 =>
      street.floor(shop).taken_in.part(source)
    :doorway(shop) if street.floor(shop).water.total > 0 => street.floor(shop).water.part(source)
    :doorway(shop) => held(street.cells[shop.doorstep()], source)
  }
}

pub fn Trace.of(world: World, target: Target) -> Trace {
  spec street = world.town.street
  claim result.target == target
  claim result.total == Source.all.sum(source => traced(street, target, source))

  // A source is named just when it gave a hundredth, and then once, with its own amount and share.
  claim every source: Source {
    gave = traced(street, target, source)
    result.feeders.any(feeder => feeder.source == source)
      == (gave > 0 and gave * 100 >= result.total)
  }

  claim every feeder in result.feeders {
    feeder.amount == traced(street, target, feeder.source)
      and is_share(feeder.share, feeder.amount, result.total)
  }

  claim every later, feeder in result.feeders {
    every earlier in result.feeders[..later] {
      earlier.source != feeder.source and earlier.amount >= feeder.amount
    }
  }

  // No source is said to have given more than it ever poured.
  claim if target is :puddle(_) {
    every feeder in result.feeders { feeder.amount <= street.poured.part(feeder.source) }
  }

  claim if target is :puddle(_) { result.shop is none }
  claim if target is :doorway(shop) { result.shop == ShopReport.of(world, shop) }

  water = target.water(world.town.street)
  proof parts_add_up(water)
  routes = Routes(world.town, target.place())
  feeders = water.main_sources().map(source => Feeder {
    source,
    amount: water.part(source),
    share: water.share(source),
    route: routes.from(outlets(world, source)),
  })

  Trace {
    target,
    total: water.total,
    feeders,
    shop: if target is :doorway(shop) { ShopReport.of(world, shop) } else { none },
    street_curbs: world.works.curbs(:street),
  }
}

// The cells where a source's water reaches the street.
fn outlets(world: World, source: Source) -> List<Place> {
  match source {
    :hydrant => [town.hydrant_splash]
    :sprinkler => [town.sprinkler_splash]
    :hose => world.splashes.places
    else => Shop.all.filter(shop => shop.roof == source).map(shop => shop.outlet())
  }
}

// The barriers that have made this flood worse.
pub fn Trace.blames(self) -> List<Blame> {
  claim if @shop is some(state) { result == state.blames } else { result.is_empty() }

  state = @shop else return []
  state.blames
}
