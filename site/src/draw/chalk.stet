// An outlook's marks. They're black and white, and still, since real water is tinted and
// moves, and a real flood's ring is red and beats.
import gpu
import graphics { RenderPass }
import shading { Quad, Rgba, Vec2, abs, srgb, vec2, white }
import ../block { Place, Shop }
import ../outlook { Band, Outlook }
import ../water/street { Street }
import ./paint { Paint, Scene, circle, outline, stroke }

const edge = srgb(0x101820)

// Half the width of a line.
const thin: F32 = 0.05

// Marks keep this far from the middle of a drain.
const drain_radius: F32 = 0.85

type Shape = dot | slash | cross | arrow | warning

// `along` is from the middle of an arrow to its tip.
data Mark { shape: Shape, at: Vec2, scale: F32 = 1, along: Vec2 = Vec2.zero() }

table shape_of(band: Band) -> Shape {
  :shallow => :dot
  :deep    => :slash
  :deepest => :cross
}

// These are drawn over the day's light, so that they can be read at night.
pub fn draw(edit pass: RenderPass, outlook: Outlook, street: Street, scene: Scene) {
  drains = gpu.Buffer.of(street.covered_by(:drain).map(block.center))
  pass.draw_quads(
    gpu.Buffer.of(marks(outlook, street)),
    :premultiplied,
    mark => Quad.square(mark.at, if mark.shape == :warning { 1.6 } else { 0.8 }),
    (pixel, mark) => {
      var shown: F32 = 1
      for drain in drains.items() {
        shown *= 1 - scene.inside(circle(pixel.position_2d() - drain, drain_radius))
      }

      mark.color_at(pixel.position_2d() - mark.at, scene) * shown
    },
  )
}

fn marks(outlook: Outlook, street: Street) -> List<Mark> {
  var marks = List<Mark>()
  for at, here in street.cells {
    // Marks would hide a curb, and are kept small among plants.
    if here.cover is :curb | :building { continue }
    scale: F32 = if here.cover is :soil | :hollow { 0.45 } else { 1 }
    if has_room_for_arrow(at) and here.cover != :hollow and outlook.drift(at) is some(drift) {
      marks.push(Mark {
        shape: :arrow,
        at: block.center(at),
        along: drift.normalize_or_zero() * 0.42,
      })
    }

    if outlook.band(at) is some(band) {
      marks.push(Mark { shape: shape_of(band), at: block.center(at), scale })
    }
  }

  // A door's mark is inside the shop, clear of its porch and of a real flood's ring.
  for shop in Shop.all {
    if outlook.flood(shop) == 0 { continue }
    marks.push(Mark { shape: :warning, at: shop.doorway() - vec2(0, F32(shop.facing()) * 1.8) })
  }

  marks
}

// One cell in four, staggered so that every row has some.
fn has_room_for_arrow(at: Place) -> Bool { (block.column(at) + 2 * block.row(at)) % 4 == 2 }

fn Mark.color_at(self, at: Vec2, scene: Scene) -> Rgba {
  var paint = Paint(scene)
  radius = max(thin, scene.pixel * 0.5)
  if @shape == :warning {
    paint.fill(triangle(at) - 0.25, edge)
    paint.fill(outline(triangle(at), 0.2), white)
    paint.fill(
      min(stroke(at, vec2(0, -0.35), vec2(0, 0.05), 0.09), circle(at - vec2(0, 0.36), 0.1)),
      white,
    )
  } else {
    shape = @line(at / @scale) * @scale - radius
    (ink, rim) = if @shape == :arrow { (edge, white) } else { (white, edge) }
    paint.wash(rim, scene.inside(shape - radius * 1.4) * 0.75)
    paint.fill(shape, ink)
  }

  paint.color
}

// The distance to the middle of the mark's strokes.
fn Mark.line(self, at: Vec2) -> F32 {
  rising = stroke(at, vec2(-0.36, 0.36), vec2(0.36, -0.36), 0)
  barb = @along.perpendicular() * 0.6
  match @shape {
    :dot => circle(at, 0.08)
    :slash => rising
    :cross => min(rising, stroke(at, vec2(-0.36, -0.36), vec2(0.36, 0.36), 0))
    else => min(
      stroke(at, @along * -1, @along, 0),
      min(stroke(at, @along * 0.3 + barb, @along, 0), stroke(at, @along * 0.3 - barb, @along, 0)),
    )
  }
}

fn triangle(at: Vec2) -> F32 { max(at.y - 0.7, abs(at.x) * 0.866 - at.y * 0.5 - 0.5) }
