// Follows the water in one place back to the roofs and hoses that fed it.
import shading { Vec2 }
import ./block { Place, Shop }
import ./report { Blame, ShopReport }
import ./routes { Routes }
import ./town
import ./water/mix { Mix }
import ./water/sources { Source }
import ./water/street { Street }
import ./world { World }

pub type Target = puddle(Place) | doorway(Shop)

// A touch anywhere on a shop or its porch asks about its doorway.
pub fn Target.under(point: Vec2) -> Target? {
  at = try block.under(point)
  if block.shop_at(at) is some(shop) { return Target.doorway(shop) }
  if block.porch_at(at) is some(shop) { return Target.doorway(shop) }
  Target.puddle(at)
}

pub fn Target.place(self) -> Place {
  match self {
    :puddle(at) => at
    :doorway(shop) => shop.doorstep()
  }
}

// For a shop that has flooded today, it's all that came in. Anywhere else, it's what is there now.
fn Target.water(self, street: Street) -> Mix {
  if self is :doorway(shop) and street.floor(shop).taken_in.total > 0 {
    return street.floor(shop).taken_in
  }

  here = street.cells[@place()]
  here.puddle.plus(here.soil).plus(here.sump)
}

// One source's part of the traced water. Rain falls everywhere, so its route is empty.
pub data Feeder { key source: Source, amount: Int, share: F32, route: List<Place> }

// `feeders` has the largest first. A source that gave under a hundredth is left out of it.
pub data Trace { target: Target, total: Int, feeders: List<Feeder>, shop: ShopReport? }

pub fn Trace.of(world: World, target: Target) -> Trace {
  claim if target is :doorway(shop) { result.shop == ShopReport.of(world, shop) }

  water = target.water(world.town.street)
  routes = Routes(world.town, target.place())
  feeders = Source.all.filter(source => water.share(source) >= 0.01).map(source => Feeder {
    source,
    amount: water.part(source),
    share: water.share(source),
    route: routes.from(outlets(world, source)),
  })

  Trace {
    target,
    total: water.total,
    feeders: feeders.sorted_by(feeder => -feeder.amount),
    shop: if target is :doorway(shop) { ShopReport.of(world, shop) } else { none },
  }
}

// The cells where a source's water reaches the street.
fn outlets(world: World, source: Source) -> List<Place> {
  match source {
    :hydrant => [town.hydrant_splash]
    :sprinkler => [town.sprinkler_splash]
    :hose => world.hosed
    else => Shop.all.filter(shop => shop.roof == source).map(shop => shop.outlet())
  }
}

// The barriers that have made this flood worse.
pub fn Trace.blames(self) -> List<Blame> {
  state = @shop else return []
  state.blames
}
