// To tell what a barrier has done, the same day is lived twice: once in the real town, and once in
// a copy that has the same weather, hose and works, but not that barrier.
import ./block { Place, Shop }
import ./town { Town, has_poured, has_same_water, is_repaved, stepped }
import ./water/cell { Cover }
import ./water/sources { Source }
import ./water/street { has_same_covers }
import ./weather { Weather }
import ./works { Barrier, Works, barriers }

type Twin { without: Barrier, town: Town }

pub type WhatIf { twins: List<Twin> }
  claim every i, a in @twins {
    every j, b in @twins { i == j or a.without != b.without }
  }

pub spec fn WhatIf.has_twin(self, barrier: Barrier) -> Bool {
  @twins.any(twin => twin.without == barrier)
}

// The town as it would be without a barrier. If there has been none today, that's the real one.
pub spec fn WhatIf.without(self, barrier: Barrier, town: Town) -> Town {
  if @twins.first_where(twin => twin.without == barrier) is some(twin) { twin.town } else { town }
}

// What a cell that has this cover in the real town has without a barrier.
pub spec fn cover_without(barrier: Barrier, at: Place, cover: Cover) -> Cover {
  if cover == :curb and works.barrier_at(at) == barrier { block.first_cover(at) } else { cover }
}

// The copy has all of the town's covers but for the barrier's curbs, and has been poured as much.
pub spec fn lacks_only(barrier: Barrier, other: Town, town: Town) -> Bool {
  every at: Place {
    other.street.cells[at].cover == cover_without(barrier, at, town.street.cells[at].cover)
  }
    and every source: Source {
      other.street.poured.part(source) == town.street.poured.part(source)
    }
}

// Begins the comparison afresh from the town as it is now.
pub fn WhatIf.new(town: Town, works: Works) -> WhatIf {
  proved require every at: Place { town.street.cells[at].cover == works.cover(at) }
  claim every barrier: Barrier { lacks_only(barrier, result.without(barrier, town), town) }
  claim every barrier: Barrier { has_same_water(result.without(barrier, town), town) }

  var twins = List<Twin>()
  for k, barrier in barriers {
    invariant every twin in twins {
      twin.without.rank() < k
        and lacks_only(twin.without, twin.town, town)
        and has_same_water(twin.town, town)
    }

    invariant every each: Barrier {
      each.rank() >= k or lacks_only(each, town, town) or twins.any(twin => twin.without == each)
    }

    curbs = works.curbs(barrier)
    if curbs.is_empty() { continue }
    var twin = Twin { without: barrier, town }
    for done, at in curbs {
      invariant twin.without == barrier and has_same_water(twin.town, town)
      invariant every each: Place {
        twin.town.street.cells[each].cover
          == (if curbs[..done].has(each) {
            block.first_cover(each)
          } else {
            town.street.cells[each].cover
          })
      }

      twin.town.resurface(at, block.first_cover(at))
    }

    twins.push(twin)
  }

  WhatIf { twins }
}

pub fn WhatIf.step(edit self, weather: Weather, hose: Place?) {
  claim @twins.size == old @twins.size
  claim every k, twin in old @twins {
    identical(@twins[k], Twin { ..twin, town: stepped(twin.town, weather, hose) })
      and has_poured(twin.town.street, @twins[k].town.street, weather, hose)
      and has_same_covers(@twins[k].town.street, twin.town.street)
  }

  for edit twin in @twins { twin.town.step(weather, hose) }
}

// Call this before the real town is changed, since a barrier's first curb is where its twin parts
// ways.
pub fn WhatIf.resurface(edit self, town: Town, at: Place, cover: Cover) {
  proved require block.is_workable(at)
  claim every barrier: Barrier {
    is_its_curb = cover == :curb and works.barrier_at(at) == barrier
    @has_twin(barrier) == ((old self).has_twin(barrier) or is_its_curb)
  }

  claim every twin in @twins {
    was = (old self).without(twin.without, town)
    is_repaved(was, twin.town, at, cover_without(twin.without, at, cover))
  }

  owner = if cover == :curb { works.barrier_at(at) } else { none }
  if owner is some(barrier) and not @twins.any(twin => twin.without == barrier) {
    @twins.push(Twin { without: barrier, town })
  }

  spec before = @twins
  for k, edit twin in @twins {
    invariant every j in 0..before.size { @twins[j].without == before[j].without }
    invariant every j in k..before.size { identical(@twins[j], before[j]) }
    invariant every j in 0..k {
      is_repaved(before[j].town, @twins[j].town, at, cover_without(before[j].without, at, cover))
    }

    twin.town.resurface(at, if owner == twin.without { block.first_cover(at) } else { cover })
  }
}

// How much more water has come into a shop today because of one barrier. It's negative if the
// barrier has kept water out.
pub fn WhatIf.effect(self, town: Town, barrier: Barrier, shop: Shop) -> Int {
  claim result
    == town.street.floor(shop).taken_in.total
      - @without(barrier, town).street.floor(shop).taken_in.total

  twin = @twins.first_where(twin => twin.without == barrier) else return 0
  town.street.floor(shop).taken_in.total - twin.town.street.floor(shop).taken_in.total
}
