// How water runs between cells. It gathers speed down the slope of its own surface, and loses it to
// friction. These floats only propose what should move. The Street moves it, and keeps the count.
import shading { Vec2, vec2 }
import ../block { Place }
import ./cell { Cell, millimeter }
import ./street { Street, differs_in_puddles, has_dry_buildings }

// The speed that's gained in one step from a micrometer's difference in level.
const gravity = 1.3e-6

// In cells for each step. Below a quarter, a cell can't be asked for more water than it has.
const top_speed = 0.24

// Only this much of a deep pool's depth moves, or its waves would outrun the steps.
const moving_depth = 180 * millimeter

// The share of its speed that deep water loses in a step, and the depth at which it loses twice
// that.
const friction = 0.045
const film_depth = 4000.0

// The border between a cell and its neighbor to the east or the south. `speed` and `flow` are
// positive in that direction, and `carried` is the net amount that has crossed lately.
pub type Border {
  pub readonly from: Place,
  pub readonly to: Place,
  speed: F64 = 0.0,
  flow: Int = 0,
  pub readonly carried: Int = 0,
}
  claim block.shop_at(@from) is none and block.shop_at(@to) is none

pub type Currents { pub readonly borders: List<Border> }

pub fn Currents.new() -> Currents {
  var borders = List<Border>()
  for from in 0..block.cell_count {
    (x, y) = (block.column(from), block.row(from))
    for neighbor in [block.find(x + 1, y), block.find(x, y + 1)] {
      to = neighbor else continue
      if block.shop_at(from) is none and block.shop_at(to) is none {
        borders.push(Border { from, to })
      }
    }
  }

  Currents { borders }
}

// Every flow is chosen before any water moves, so that no direction is favored.
pub fn Currents.step(edit self, edit street: Street) {
  // Whatever the floats come to, water only runs from puddle to puddle, and never up a step.
  claim differs_in_puddles(street, old street)
  claim Street.shove never called
  claim if has_dry_buildings(old street) { has_dry_buildings(street) }

  for edit border in @borders {
    border.accelerate(street.cells[border.from], street.cells[border.to])
  }

  for edit border in @borders {
    if border.flow > 0 { street.spill(border.from, border.to, border.flow) }
    if border.flow < 0 { street.spill(border.to, border.from, -border.flow) }
    border.carried += border.flow
  }
}

fn Border.accelerate(edit self, from: Cell, to: Cell) {
  sill = max(from.ground(), to.ground())
  (from_depth, to_depth) = (max(from.level() - sill, 0), max(to.level() - sill, 0))
  pushed = @speed + F64(from.level() - to.level()) * gravity
  depth = F64(min(if pushed > 0.0 { from_depth } else { to_depth }, moving_depth))
  drag = friction * (1.0 + film_depth / max(depth, 1000.0))
  @speed = if depth == 0.0 { 0.0 } else { (pushed / (1.0 + drag)).clamp(-top_speed, top_speed) }
  @flow = (@speed * depth).round().to_int_clamped()
}

// The velocity of the water in each cell, in cells for each step.
pub fn Currents.velocities(self) -> List<Vec2> {
  var velocities = List.filled(block.cell_count, Vec2.zero())
  for border in @borders {
    half = F32(border.speed / 2.0)
    along = if border.to == border.from + 1 { vec2(half, 0) } else { vec2(0, half) }
    velocities[border.from] += along
    velocities[border.to] += along
  }

  velocities
}

// The net amount that has run through a cell, in milliliters.
pub data Drift { east: Int = 0, south: Int = 0 }

// What has lately run through each cell. That's the mean of what crossed its opposite borders.
pub fn Currents.drifts(self) -> List<Drift> {
  var drifts = List.filled(block.cell_count, Drift {})
  for border in @borders {
    for at in [border.from, border.to] {
      if border.to == border.from + 1 {
        drifts[at].east += border.carried / 2
      } else {
        drifts[at].south += border.carried / 2
      }
    }
  }

  drifts
}

// A little is remembered, so that yesterday's puddles can still be traced.
pub fn Currents.start_day(edit self) {
  for edit border in @borders { border.carried /= 8 }
}
