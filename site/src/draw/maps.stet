// The state of the cells as small textures, one pixel for each, so that shaders can blend them.
import gpu
import graphics { Frame, Texture }
import shading { Rgba, Vec2, rgba, saturate, sqrt, transparent, vec2 }
import ../block { size }
import ../water/cell { Cell }
import ../water/mix { Mix }
import ../world { World }

// The share of each source, in the order of their table, four to a color.
pub data Dyes { first: Rgba, second: Rgba, third: Rgba }

// `flow` has the square root of the depth, which blends into tighter shores than the depth would,
// the velocity in cells for each step, and then 1.0 wherever water can stand. `land` has 1.0 for
// open soil, 1.0 for a hollow, the dampness of the surface, and how full the soil is.
data Tile { flow: Rgba, land: Rgba, dyes: Dyes }

pub type Maps { flow: Texture, land: Texture, first: Texture, second: Texture, third: Texture }

pub fn Maps.new(edit frame: Frame, world: World) -> Maps {
  tiles = gpu.Buffer.of(
    List.filled_by(
      block.cell_count,
      at => tile(world.town.street.cells[at], world.velocities[at], world.patches[at].dampness),
    )
  )

  Maps {
    flow: layer(edit frame, tiles, tile => tile.flow),
    land: layer(edit frame, tiles, tile => tile.land),
    first: layer(edit frame, tiles, tile => tile.dyes.first),
    second: layer(edit frame, tiles, tile => tile.dyes.second),
    third: layer(edit frame, tiles, tile => tile.dyes.third),
  }
}

fn layer(edit frame: Frame, tiles: gpu.Buffer<Tile>, pick: pure fn(Tile) -> Rgba) -> Texture {
  frame.render_to_texture(block.width, block.height, transparent, (edit pass) => {
    pass.fill_with_alpha(
      :replace,
      pixel => pick(tiles.items()[pixel.row() * block.width + pixel.column()]),
    )
  })
}

fn tile(here: Cell, velocity: Vec2, dampness: F32) -> Tile {
  depth = shown_depth(here)
  is_wall = here.cover == :building or (here.cover == :curb and depth < 1)
  Tile {
    flow: if is_wall { transparent } else { rgba(sqrt(depth), velocity.x, velocity.y, 1) },
    land: rgba(
      if here.cover is :soil | :hollow { 1 } else { 0 },
      if here.cover == :hollow { 1 } else { 0 },
      dampness,
      F32(here.soil.total) / F32(cell.soil_capacity),
    ),
    // Deeper water counts for more where neighboring cells are blended.
    dyes: Dyes.of(here.puddle, sqrt(depth)),
  }
}

// In millimeters. What's below the rim of a hollow counts for little, or it would seem to spill
// out.
fn shown_depth(here: Cell) -> F32 {
  below_rim = if here.cover == :hollow { min(here.puddle.total, -here.cover.rise) } else { 0 }
  (F32(here.puddle.total) - F32(below_rim) * 0.88) / F32(cell.millimeter)
}

pub fn Dyes.of(water: Mix, weight: F32 = 1) -> Dyes {
  Dyes {
    first: rgba(
      water.share(:rain),
      water.share(:laundry_roof),
      water.share(:bookshop_roof),
      water.share(:bakery_roof),
    ) * weight,
    second: rgba(
      water.share(:florist_roof),
      water.share(:grocer_roof),
      water.share(:cafe_roof),
      water.share(:hydrant),
    ) * weight,
    third: rgba(water.share(:sprinkler), water.share(:hose), 0, 0) * weight,
  }
}

pub fn Dyes.amounts(self) -> [F32; 10] {
  (a, b, c) = (@first, @second, @third)
  [a.r, a.g, a.b, a.a, b.r, b.g, b.b, b.a, c.r, c.g]
}

// Four samples round off the corners that one would leave.
fn blurred(map: Texture, at: Vec2, reach: F32) -> Rgba {
  (falling, rising) = (vec2(reach, reach), vec2(reach, -reach))
  sum = map.sample((at + falling) / size)
    + map.sample((at - falling) / size)
    + map.sample((at + rising) / size)
    + map.sample((at - rising) / size)
  sum / 4
}

pub data Flow { depth: F32, velocity: Vec2 }

// Walls are left out of the blend, so that water comes right up to them.
pub fn Maps.flow_at(self, at: Vec2) -> Flow {
  sum = blurred(@flow, at, 0.3)
  Flow { depth: (sum.r / max(sum.a, 0.05)).powi(2), velocity: sum.gb() / max(sum.a, 0.05) }
}

pub data Land { soil: F32, hollow: F32, dampness: F32, soaked: F32 }

pub fn Maps.land_at(self, at: Vec2) -> Land {
  sum = blurred(@land, at, 0.2)
  Land { soil: sum.r, hollow: sum.g, dampness: sum.b, soaked: saturate(sum.a / max(sum.r, 0.05)) }
}

pub fn Maps.dyes_at(self, at: Vec2) -> Dyes {
  Dyes {
    first: @first.sample(at / size),
    second: @second.sample(at / size),
    third: @third.sample(at / size),
  }
}
