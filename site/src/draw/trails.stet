// A trace's routes, as ribbons that run side by side from each source to the place that was
// touched.
import gpu
import graphics { RenderPass }
import shading { Quad, Rgb, Rgba, Vec2, black, fract, smoothstep, vec2, white }
import ../block { Shop }
import ../trace { Feeder, Trace }
import ../water/sources { Source }
import ./jets
import ./paint { Paint, Scene, stroke }
import ./puddles
import ./rooms

const lane_width: F32 = 0.36

// `to_go` is the distance along the trail from `from` to its end.
data Piece { from: Vec2, to: Vec2, to_go: F32, radius: F32, color: Rgb }

// The trails grow backward from the touch, and `reach` is how many meters they've got.
pub fn draw(edit pass: RenderPass, trace: Trace, reach: F32, scene: Scene) {
  // The lanes are in the sources' own order, so they don't swap as the shares change.
  routed = trace.feeders
    .filter(feeder => not feeder.route.is_empty())
    .sorted_by(feeder => Int(feeder.source))
  var pieces = List<Piece>()
  for lane, feeder in routed {
    offset = (F32(lane) - F32(routed.size - 1) / 2) * lane_width
    add_pieces(
      edit pieces,
      feeder,
      shifted(smoothed(smoothed(smoothed(waypoints(feeder)))), offset),
    )
  }

  shown = gpu.Buffer.of(pieces.filter(piece => piece.to_go < reach))
  pass.draw_quads(
    shown,
    :premultiplied,
    piece => piece.quad(),
    (pixel, piece) => piece.edge_at(pixel.position_2d(), scene),
  )
  pass.draw_quads(
    shown,
    :premultiplied,
    piece => piece.quad(),
    (pixel, piece) => piece.color_at(pixel.position_2d(), scene),
  )
}

// Where a source's trail begins, and its share is shown.
pub fn origin(feeder: Feeder) -> Vec2? { waypoints(feeder).first() }

// Leaving out every other cell straightens the staircases that a grid's route has.
fn waypoints(feeder: Feeder) -> List<Vec2> {
  var points = lead_in(feeder.source)
  for k, at in feeder.route {
    if k % 2 == 0 or k == feeder.route.size - 1 { points.push(block.center(at)) }
  }

  points
}

// The way that water takes before it reaches the street.
fn lead_in(source: Source) -> List<Vec2> {
  if source == :hydrant { return [jets.hydrant_at] }
  shop = Shop.with_roof(source) else return []
  eaves = shop.doorway().y - rooms.depth * F32(shop.facing())
  (middle, spout) = (shop.roof_center(), block.center(shop.outlet()))
  [middle, vec2(middle.x, eaves), vec2(middle.x, eaves), vec2(spout.x, eaves), vec2(spout.x, eaves)]
}

// Cuts each corner, and keeps the ends.
fn smoothed(points: [Vec2]) -> List<Vec2> {
  var cut: List<Vec2> = [points[0]]
  for k in 1..points.size {
    if points[k] == points[k - 1] { continue }
    cut.push(points[k - 1].mix(points[k], 0.25))
    cut.push(points[k - 1].mix(points[k], 0.75))
  }

  cut + [points[points.size - 1]]
}

fn shifted(points: [Vec2], offset: F32) -> List<Vec2> {
  List.filled_by(points.size, k => {
    heading = points[min(k + 3, points.size - 1)] - points[max(k - 3, 0)]
    points[k] + heading.normalize_or_zero().perpendicular() * offset
  })
}

fn add_pieces(edit pieces: List<Piece>, feeder: Feeder, points: [Vec2]) {
  (radius, color) = (0.06 + feeder.share.sqrt() * 0.13, puddles.tint(feeder.source))
  var to_go: F32 = 0
  for k in reverse 1..points.size {
    to_go += (points[k] - points[k - 1]).length()
    pieces.push(Piece { from: points[k - 1], to: points[k], to_go, radius, color })
  }
}

fn Piece.quad(self) -> Quad {
  Quad.square(@from.mix(@to, 0.5), (@to - @from).length() / 2 + 0.5)
}

fn Piece.edge_at(self, at: Vec2, scene: Scene) -> Rgba {
  var paint = Paint(scene)
  paint.fill(stroke(at, @from, @to, @radius + 0.07), @color * 0.06)
  paint.color
}

// Pulses of light run the way that the water did.
fn Piece.color_at(self, at: Vec2, scene: Scene) -> Rgba {
  var paint = Paint(scene)
  to_go = @to_go - (at - @from).dot((@to - @from).normalize_or_zero())
  pulse = smoothstep(0.45, 0, fract(to_go / 3 + scene.clock * 1.2))
  paint.fill(stroke(at, @from, @to, @radius), @color.mix(white, pulse * 0.85))
  paint.color
}
