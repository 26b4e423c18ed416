// To tell what a barrier has done, the same day is lived twice: once in the real town, and once in
// a copy that has the same weather, hose and works, but not that barrier.
import ./block { Place, Shop }
import ./town { Town }
import ./water/cell { Cover }
import ./weather { Weather }
import ./works { Works }

type Twin { without: Shop, town: Town }

pub type WhatIf { twins: List<Twin> }

// Begins the comparison afresh from the town as it is now.
pub fn WhatIf.new(town: Town, works: Works) -> WhatIf {
  var twins = List<Twin>()
  for shop in Shop.all {
    barrier = works.barrier(shop)
    if barrier.is_empty() { continue }
    var twin = Twin { without: shop, town }
    for at in barrier { twin.town.resurface(at, block.first_cover(at)) }
    twins.push(twin)
  }

  WhatIf { twins }
}

pub fn WhatIf.step(edit self, weather: Weather, hose: Place?) {
  for edit twin in @twins { twin.town.step(weather, hose) }
}

// Call this before the real town is changed, since a shop's first curb is where its twin parts
// ways.
pub fn WhatIf.resurface(edit self, town: Town, at: Place, cover: Cover) {
  proved require block.is_workable(at)

  owner = if cover == :curb { works.barrier_owner(at) } else { none }
  if owner is some(shop) and not @twins.any(twin => twin.without == shop) {
    @twins.push(Twin { without: shop, town })
  }

  for edit twin in @twins {
    twin.town.resurface(at, if owner == twin.without { block.first_cover(at) } else { cover })
  }
}

// How much more water has come into a shop today because of one shop's barrier. It's negative if
// the barrier has kept water out.
pub fn WhatIf.effect(self, town: Town, barrier: Shop, shop: Shop) -> Int {
  twin = @twins.first_where(twin => twin.without == barrier) else return 0
  town.street.floor(shop).taken_in.total - twin.town.street.floor(shop).taken_in.total
}
