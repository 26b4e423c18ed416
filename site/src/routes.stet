// The likeliest way that water came to one cell, going by how much has crossed each border. The
// amounts in a trace are exact, but its routes are only this estimate.
import ./block { Place }
import ./town { Town }
import ./water/cell { liter }

// For each cell, the next one on the way to the goal, and how unlikely that whole way is.
pub type Routes { next: List<Place?>, cost: List<Int> }

data Inflow { from: Place, cost: Int }

// This is Dijkstra's search, run backward from the goal.
pub fn Routes.new(town: Town, goal: Place) -> Routes {
  inflows = inflows_of(town)
  var routes = Routes {
    next: List.filled(block.cell_count, none),
    cost: List.filled(block.cell_count, Int.max_value()),
  }

  var frontier = Heap<(Int, Place)>()
  routes.cost[goal] = 0
  frontier.push((0, goal), is_cheaper)
  while frontier.pop(is_cheaper) is some((cost, at)) {
    if cost > routes.cost[at] { continue }
    for inflow in inflows[at] {
      if cost + inflow.cost >= routes.cost[inflow.from] { continue }
      routes.cost[inflow.from] = cost + inflow.cost
      routes.next[inflow.from] = at
      frontier.push((cost + inflow.cost, inflow.from), is_cheaper)
    }
  }

  routes
}

fn is_cheaper(a: (Int, Place), b: (Int, Place)) -> Bool { a.0 < b.0 }

fn inflows_of(town: Town) -> List<List<Inflow>> {
  var inflows = List.filled(block.cell_count, List<Inflow>())
  for border in town.currents.borders {
    inflows[border.to].push(Inflow {
      from: border.from,
      cost: crossing_cost(town, border.to, border.carried),
    })

    inflows[border.from].push(Inflow {
      from: border.to,
      cost: crossing_cost(town, border.from, -border.carried),
    })
  }

  inflows
}

// A busy border is cheap. Going against the flow is dear, but it happens as a pond is stirred.
fn crossing_cost(town: Town, into: Place, carried: Int) -> Int {
  if carried > 0 {
    return 1 + (3000.0 / (1.0 + F64(carried) / F64(liter)).sqrt()).to_int_clamped(0, 3000)
  }

  if town.street.cells[into].cover == :curb { 100_000 } else { 3000 }
}

// The cells from the likeliest of these starts to the goal. It's empty if there are no starts.
pub fn Routes.from(self, starts: [Place]) -> List<Place> {
  var route = List<Place>(), step: Place? = starts.min_by(at => @cost[at])
  while step is some(at) {
    route.push(at)
    step = @next[at]
  }

  route
}
