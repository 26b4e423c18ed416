// Strokes, and undoing them. Covers go back, but time and water don't.
part of world

// A drag is worked a move at a time, and all the work since the last call is one stroke.
pub fn World.end_stroke(edit self) {
  claim identical(self, World { ..old self, history: @history })
  claim has_recorded(old @history, @history, @works)

  @history.record(@works)
}

// Undoes the last stroke, if there is one and no other is under way.
pub fn World.undo(edit self) {
  spec strokes = old @history.before
  spec is_due = strokes.size > 0 and (old @works).has_covers_of(old @history.latest)
  claim fails == (is_due and (old self).balance_with(strokes[strokes.size - 1]) < 0)

  // It's whole or not at all, and the latest stroke is taken off the list.
  claim if succeeds and is_due {
    found = strokes[strokes.size - 1]
    @works.has_covers_of(found)
      and @works.coins == (old self).balance_with(found)
      and identical(@history.before + [@history.latest], strokes)
      and @edition == old @edition + (old @works).changes_since(found).size
  } else {
    identical(self, old self)
  }

  claim has_kept_time_and_water(old self, self)

  if @history.is_behind(@works) { return }
  earlier = @history.before.last() else return
  @rebuild(earlier)
  @history.step_back()
}

// Gives every cell the cover that it had in `earlier`, or fails and changes none.
fn World.rebuild(edit self, earlier: Works) {
  claim fails == ((old self).balance_with(earlier) < 0)
  claim if fails {
    identical(self, old self)
  } else {
    @works.has_covers_of(earlier)
      and @works.coins == (old self).balance_with(earlier)
      and @edition == old @edition + (old @works).changes_since(earlier).size
  }

  claim has_kept_time_and_water(old self, self)

  changes = @changes_back_to(earlier)
  total = changes.sum(change => change.cost)
  if total > @works.coins { fail Refusal.too_dear_to_undo }

  for k, change in changes {
    invariant @works.coins - changes[k..].sum(each => each.cost) == old @works.coins - total
    invariant @edition == old @edition + k
    invariant has_kept_time_and_water(old self, self) and identical(@history, old @history)
    invariant every at: Place {
      @works.cover(at) == earlier.cover(at) or changes[k..].any(each => each.at == at)
    }

    invariant every j in k..changes.size {
      @works.cover(changes[j].at) == (old @works).cover(changes[j].at)
    }

    prove @balance(change.at, change.cover) == @works.coins - change.cost
    prove change.cost <= 0 or changes[k + 1..].sum(each => each.cost) >= 0
    prove @balance(change.at, change.cover) >= 0
    @build(change.at, change.cover)
  }
}

data Change { at: Place, cover: Cover, cost: Int }

// The refunds come first, so that a fund that covers the whole never runs out on the way.
fn World.changes_back_to(self, earlier: Works) -> List<Change> {
  claim every change in result {
    block.is_workable(change.at)
      and change.cover == earlier.cover(change.at)
      and change.cover != @works.cover(change.at)
      and change.cost == @works.coins - @balance(change.at, change.cover)
  }

  claim every at: Place {
    @works.cover(at) == earlier.cover(at) or result.any(change => change.at == at)
  }

  claim every j, later in result {
    every i in 0..j { result[i].at != later.at and result[i].cost <= later.cost }
  }

  claim result.sum(change => change.cost) == @works.coins - @balance_with(earlier)
  claim result.size == @works.changes_since(earlier).size

  var changes = List<Change>()
  for at in @works.changes_since(earlier) {
    cover = earlier.cover(at)
    cost = @works.cost(at, cover, @town.street.cells[at].has_water_in_chamber())
    changes.push(Change { at, cover, cost })
  }

  spec unsorted = changes
  prove unsorted.all_distinct(change => change.at)
  changes.sort_by(change => change.cost)
  proof permutation_distinct(unsorted, changes, change => change.at)
  changes
}

// What would be left in the fund if every cell had the cover that it had in `earlier`.
spec fn World.balance_with(self, earlier: Works) -> Int {
  @works.coins
    - @works.changes_since(earlier).sum(at => @works.coins - @balance(at, earlier.cover(at)))
}

// Water may have been swept along the surface, but none has come or gone, or met a door.
spec fn has_kept_time_and_water(before: World, after: World) -> Bool {
  (was, street) = (before.town.street, after.town.street)
  identical((after.weather, after.dry_days), (before.weather, before.dry_days))
    and differs_in_cells(street, was)
    and every at: Place {
      identical(
        (street.cells[at].soil, street.cells[at].sump),
        (was.cells[at].soil, was.cells[at].sump),
      )
    }
    and every shop: Shop { street.left_on_doorstep(shop) == was.left_on_doorstep(shop) }
}
