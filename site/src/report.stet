// The figures that the page shows, taken from the world at one moment. Amounts are in milliliters.
import ./block { Shop }
import ./water/cell { liter }
import ./water/sources { Source }
import ./water/street { Tally }
import ./weather { Weather }
import ./works { Barrier }
import ./world { World }

// A barrier isn't blamed for less than a bucketful.
const least_blame = 10 * liter

// As a flood begins, a barrier that only brought it on a moment sooner seems to be all of its
// cause.
const least_scandal = 200 * liter

// How much more water has come into a shop today because of a barrier, which may be its own.
pub data Blame { key barrier: Barrier, amount: Int }

// `door_depth_mm` is the depth that last met its door, and `inside` is what's on its floor now.
// `kept_out` is what the shop's own barrier has spared it, and `blames` has the worst first.
pub data ShopReport {
  key shop: Shop,
  door_depth_mm: Int,
  inside: Int,
  taken_in: Int,
  kept_out: Int,
  blames: List<Blame>,
}

pub data SourceReport { key source: Source, poured: Int, tally: Tally }

pub data Report {
  weather: Weather,
  coins: Int,
  coins_on_their_way: Int,
  can_undo: Bool,
  dry_days: List<Int>,
  shops: List<ShopReport>,
  sources: List<SourceReport>,
}

pub fn Report.of(world: World) -> Report {
  claim result.coins == world.works.coins and result.dry_days == world.dry_days
  claim result.coins_on_their_way == world.works.waiting.size * works.price(:drain)
  claim result.can_undo == (world.history.before.size > 0)
  claim result.shops == Shop.all.map(shop => ShopReport.of(world, shop))

  // The ledger has a row for each source, with its own tally, which adds up to what it poured.
  claim result.sources.map(row => row.source) == Source.all
  claim every row in result.sources {
    row.tally == world.town.street.tally(row.source)
      and row.poured == world.town.street.poured.part(row.source)
      and row.tally.surface + row.tally.soil + row.tally.drains == row.poured
  }

  street = world.town.street
  Report {
    weather: world.weather,
    coins: world.works.coins,
    coins_on_their_way: world.works.coins_on_their_way(),
    can_undo: not world.history.before.is_empty(),
    dry_days: world.dry_days,
    shops: Shop.all.map(shop => ShopReport.of(world, shop)),
    sources: Source.all.map(source => SourceReport {
      source,
      poured: street.poured.part(source),
      tally: street.tally(source),
    }),
  }
}

pub fn ShopReport.of(world: World, shop: Shop) -> ShopReport {
  claim result.shop == shop and result.door_depth_mm == world.town.street.door_depth_mm(shop)
  claim result.taken_in == world.town.street.floor(shop).taken_in.total
  claim result.inside == world.town.street.floor(shop).water.total
  claim result.is_dry() == (result.taken_in == 0 and world.town.street.floor(shop).water.total == 0)
  claim result.kept_out == max(-world.what_if.effect(world.town, :shop(shop), shop), 0)

  // No dry shop is shown water above its threshold.
  claim if result.is_dry() { result.door_depth_mm <= shop.threshold_mm }

  // A barrier is named, with its own amount, just when it has sent in 10 L more.
  claim every barrier: Barrier {
    sent = world.what_if.effect(world.town, barrier, shop)
    result.blames.any(blame => blame.barrier == barrier) == (sent >= 10 * liter)
  }

  claim every blame in result.blames {
    blame.amount == world.what_if.effect(world.town, blame.barrier, shop)
  }

  // The worst comes first, and in a tie the street's curbs come last.
  claim every k in 1..result.blames.size {
    (worse, next) = (result.blames[k - 1], result.blames[k])
    worse.amount > next.amount or (worse.amount == next.amount and worse.barrier != :street)
  }

  // No barrier is named twice, or blamed for more than all of the flood.
  claim every later, blame in result.blames {
    blame.amount <= result.taken_in
      and result.blames[..later].all(other => other.barrier != blame.barrier)
  }

  // No barrier is both praised and blamed.
  claim if result.kept_out > 0 { result.blames.all(blame => blame.barrier != :shop(shop)) }

  effects = works.barriers.map(barrier => Blame {
    barrier,
    amount: world.what_if.effect(world.town, barrier, shop),
  })

  spec harms = effects.filter(each => each.amount >= least_blame)
  blames = effects.filter(each => each.amount >= least_blame).sorted_by(each => -each.amount)
  prove harms.all_distinct(each => each.barrier)
  proof permutation_distinct(harms, blames, each => each.barrier)
  ShopReport {
    shop,
    door_depth_mm: world.town.street.door_depth_mm(shop),
    inside: world.town.street.floor(shop).water.total,
    taken_in: world.town.street.floor(shop).taken_in.total,
    kept_out: max(-effects[Int(shop)].amount, 0),
    blames,
  }
}

pub fn ShopReport.is_flooded(self) -> Bool { @taken_in > 0 }

// A flood can outlast its day, so a shop that hasn't flooded today may still be wet.
pub fn ShopReport.is_dry(self) -> Bool { not @is_flooded() and @inside == 0 }

// The barrier that's behind most of this shop's flood, if there is one.
pub fn ShopReport.culprit(self) -> Barrier? {
  claim every barrier: Barrier {
    (result == barrier)
      == (@blames.first() is some(worst)
        and worst.barrier == barrier
        and worst.amount >= 200 * liter
        and worst.amount * 2 > @taken_in)
  }

  worst = try @blames.first()
  if worst.amount >= least_scandal and worst.amount * 2 > @taken_in { worst.barrier } else { none }
}

// This rounds up, so that a little water never reads as none.
pub fn liters(amount: Int) -> Text { "{amount.ceil_div(liter).with_commas()} L" }

pub fn exact_liters(amount: Int) -> Text {
  "{(amount / liter).with_commas()}.{(amount % liter).zero_pad(3)}"
}

pub fn percent(part: Int, whole: Int) -> F64 { F64(part) * 100.0 / F64(max(whole, 1)) }
