// Raised curbs, drawn as lengths of stone from each one to its neighbors.
import gpu
import graphics { RenderPass }
import shading { Quad, Rgb, Rgba, Vec2, noise, saturate, srgb, vec2 }
import ../block { Place }
import ../water/cell { millimeter }
import ../water/street { Street }
import ./paint { Paint, Scene, shadow_fall, stroke }

pub const stone = srgb(0xfbf6ea)
const stone_side = srgb(0x6e655c)
const radius: F32 = 0.42

// `drowned` goes from 0.0 to 1.0 as water runs over the top.
pub data Length { from: Vec2, to: Vec2, drowned: F32 }

pub fn lengths(street: Street, curbs: [Place]) -> List<Length> {
  var found = List<Length>()
  for at in curbs {
    from = block.center(at)
    drowned = saturate(F32(street.cells[at].puddle.total) / F32(8 * millimeter))
    found.push(Length { from, to: from, drowned })
    for dy in -1..=1 {
      for dx in -1..=1 {
        if not is_joined(street, at, dx, dy) { continue }
        found.push(Length { from, to: from + vec2(F32(dx), F32(dy)) / 2, drowned })
      }
    }
  }

  found
}

// Water can't pass between two walls that only touch at a corner, so those are joined too.
fn is_joined(street: Street, at: Place, dx: Int, dy: Int) -> Bool {
  if not is_wall(street, at, dx, dy) { return false }
  dx == 0 or dy == 0 or not (is_wall(street, at, dx, 0) or is_wall(street, at, 0, dy))
}

fn is_wall(street: Street, at: Place, dx: Int, dy: Int) -> Bool {
  neighbor = block.find(block.column(at) + dx, block.row(at) + dy) else return false
  street.cells[neighbor].cover is :curb | :building
}

pub fn Length.quad(self) -> Quad { Quad.square(@from, 1.6) }

// All of the sides are drawn before any of the tops, so that the lengths run together.
pub fn draw(edit pass: RenderPass, street: Street, curbs: [Place], color: Rgb, scene: Scene) {
  all = gpu.Buffer.of(lengths(street, curbs))
  pass.draw_quads(
    all,
    :premultiplied,
    each => each.quad(),
    (pixel, each) => each.side_at(pixel.position_2d(), scene),
  )
  pass.draw_quads(
    all,
    :premultiplied,
    each => each.quad(),
    (pixel, each) => each.top_at(pixel.position_2d(), color, scene),
  )
}

fn Length.side_at(self, at: Vec2, scene: Scene) -> Rgba {
  var paint = Paint(scene)
  paint.fill(stroke(at - shadow_fall * 0.15, @from, @to, radius + 0.04), stone_side)
  paint.color * (1 - @drowned * 0.85)
}

fn Length.top_at(self, at: Vec2, color: Rgb, scene: Scene) -> Rgba {
  var paint = Paint(scene)
  paint.fill(
    stroke(at + shadow_fall * 0.1, @from, @to, radius - 0.07),
    color * (0.86 + noise(at * 6) * 0.14),
  )
  paint.color * (1 - @drowned * 0.85)
}
