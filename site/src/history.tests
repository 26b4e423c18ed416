import ./block
import ./world { World }

const road = block.place(10, 17)

test "the baker's curbs, the hose and a stroke that changes nothing aren't strokes" {
  var world = World()
  world.hose = road
  world.advance(0.5)
  world.work(:restore, block.center(road), block.center(road + 5))
  world.end_stroke()
  expect world.history.before.is_empty()
}

test "all of a drag's moves are one stroke" {
  var world = World()
  for at in road..road + 4 { world.work(:curb, block.center(at), block.center(at + 1)) }
  world.end_stroke()
  [found] = world.history.before else { panic("there's one stroke") }
  expect world.works.changes_since(found) == [road, road + 1, road + 2, road + 3, road + 4]
}

test "only the last 20 strokes are kept, and one that ends as it began pushes none out" {
  var works = Works(), history = History(Works())
  for at in road..road + 21 {
    works.build(at, :curb)
    history.record(works)
  }

  works.build(road, :hollow)
  works.build(road, :curb)
  works.raise(6)
  history.record(works)
  expect history.before.map(found => found.changes_since(Works()).size)
    == List.filled_by(20, k => k + 1)
}
