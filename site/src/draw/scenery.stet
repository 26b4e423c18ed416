// Trees and the festival's trimmings. They all hang over the street, so none is in the water's way.
import gpu
import graphics { RenderPass }
import math { tau }
import shading {
  Quad, Rgb, Rgba, Vec2, abs, black, direction, fract, noise, random, sin, smoothstep, srgb, vec2,
}
import ./paint { Paint, Scene, box, circle, shadow_fall, stroke }
import ./rooms { bright_color }

const shade_leaf = srgb(0x235c38)
const sun_leaf = srgb(0x8cc653)
const canvas = srgb(0xfaf4e6)
const cord = srgb(0x3b3430)

type Kind = tree | parasol | stall

data Canopy { kind: Kind, at: Vec2, radius: F32, color: Rgb = black }

const canopies = [
  Canopy { kind: :tree, at: vec2(13.2, 1.6), radius: 2.3 },
  Canopy { kind: :tree, at: vec2(39.6, 1.4), radius: 1.9 },
  Canopy { kind: :tree, at: vec2(1.8, 33.6), radius: 2.5 },
  Canopy { kind: :tree, at: vec2(26.2, 34), radius: 2.1 },
  Canopy { kind: :parasol, at: vec2(2.6, 27.8), radius: 1.4, color: bright_color(0.5) },
  Canopy { kind: :parasol, at: vec2(6.2, 28.8), radius: 1.2, color: bright_color(0.1) },
  Canopy { kind: :stall, at: vec2(10.4, 34.6), radius: 1.7, color: bright_color(0.3) },
  Canopy { kind: :stall, at: vec2(15.2, 34.6), radius: 1.7, color: bright_color(0.1) },
  Canopy { kind: :stall, at: vec2(20, 34.6), radius: 1.7, color: bright_color(0.5) },
]

// The street lamps. The bunting is strung between the first few.
pub const lamps = [
  vec2(3, 13.5), vec2(8, 22.5), vec2(13, 13.5), vec2(18, 22.5), vec2(23, 13.5),
  vec2(33, 22.5), vec2(36, 13.5), vec2(49, 22.5), vec2(50, 13.5), vec2(7.6, 32), vec2(21.5, 30.5),
]

const bunting_spans = 4
const flags_per_span = 13

// One flag, with the piece of cord that it hangs from.
data Flag { from: Vec2, to: Vec2, tip: Vec2, color: Rgb }

pub fn draw(edit pass: RenderPass, scene: Scene) {
  pass.draw_quads(
    gpu.Buffer.of(canopies),
    :premultiplied,
    each => Quad.square(each.at, each.radius + 2),
    (pixel, each) => each.color_at(pixel.position_2d() - each.at, scene),
  )
  pass.draw_quads(
    gpu.Buffer.of(flags(scene)),
    :premultiplied,
    flag => Quad.square(flag.from, 2.2),
    (pixel, flag) => flag.color_at(pixel.position_2d(), scene),
  )
  pass.draw_quads(
    gpu.Buffer.of(lamps),
    :premultiplied,
    lamp => Quad.square(lamp, 1.6),
    (pixel, lamp) => lamp_at(pixel.position_2d() - lamp, scene),
  )
}

fn Canopy.color_at(self, at: Vec2, scene: Scene) -> Rgba {
  var paint = Paint(scene)
  match @kind {
    :tree => @paint_tree(edit paint, at, scene)
    :parasol => @paint_parasol(edit paint, at)
    :stall => @paint_stall(edit paint, at)
  }

  paint.color
}

// Clumps of leaves spiral inward, and the inner ones are higher and catch more sun.
fn Canopy.paint_tree(self, edit paint: Paint, at: Vec2, scene: Scene) {
  paint.shadow(circle(at - shadow_fall * 2, @radius * 0.9), 0.5)
  leaves = noise((at + @at) * 5)
  for k in 0..16 {
    height = F32(k) / 15
    sway = sin(scene.time * 1.6 + F32(k)) * (0.03 + scene.rain * 0.09)
    clump = at - direction(F32(k) * 2.4 + @at.x) * ((1 - height).sqrt() * @radius * 0.68) - sway
    light = height * 0.55 - clump.dot(shadow_fall) * 0.7 + leaves * 0.25
    paint.fill(
      circle(clump, @radius * 0.32 + leaves * 0.16),
      shade_leaf.mix(sun_leaf, smoothstep(-0.2, 1.1, light)),
    )
  }
}

fn Canopy.paint_parasol(self, edit paint: Paint, at: Vec2) {
  gore = at.y.atan2(at.x) / tau * 10
  paint.shadow(circle(at - shadow_fall * 1.6, @radius), 0.2)
  cloth = if fract(gore / 2) < 0.5 { @color } else { canvas }
  paint.fill(
    circle(at, @radius * (0.95 + abs(fract(gore) - 0.5) * 0.1)),
    cloth * (0.88 - at.dot(shadow_fall) * 0.2),
  )
  paint.fill(circle(at, 0.1), cord)
}

fn Canopy.paint_stall(self, edit paint: Paint, at: Vec2) {
  paint.shadow(box(at - shadow_fall * 1.6, vec2(@radius, 1)), 0.2)
  cloth = if fract(at.x * 1.3) < 0.5 { @color } else { canvas }
  paint.fill(
    box(at, vec2(@radius, 1 + abs(sin(at.x * 1.3 * tau)) * 0.1), 0.05),
    cloth * (if at.y < 0 { 1 } else { 0.72 }),
  )
}

fn flags(scene: Scene) -> List<Flag> {
  List.filled_by(bunting_spans * flags_per_span, k => {
    (span, place) = (k / flags_per_span, k % flags_per_span)
    (from, to) = (along_cord(span, place, scene), along_cord(span, place + 1, scene))
    flutter = sin(scene.time * (4 + random(k) * 2) + F32(k)) * (0.1 + scene.rain * 0.15)
    Flag {
      from,
      to,
      tip: from.mix(to, 0.5) + vec2(0.62, (if span % 2 == 0 { -0.3 } else { 0.3 }) + flutter),
      color: bright_color(fract(F32(k) * 0.2 + 0.1)),
    }
  })
}

fn along_cord(span: Int, place: Int, scene: Scene) -> Vec2 {
  along = F32(place) / F32(flags_per_span)
  billow = along * (1 - along) * (2.2 + sin(scene.time * 1.3 + F32(span)) * (0.3 + scene.rain))
  lamps[span].mix(lamps[span + 1], along) + vec2(billow, 0)
}

fn Flag.color_at(self, at: Vec2, scene: Scene) -> Rgba {
  var paint = Paint(scene)
  paint.wash(black, smoothstep(0.1, -0.1, @cloth(at - shadow_fall * 2)) * 0.2)
  paint.fill(@cloth(at), @color)
  paint.fill(stroke(at, @from, @to, 0.025), cord)
  paint.color
}

fn Flag.cloth(self, at: Vec2) -> F32 {
  (a, b) = (@from.mix(@to, 0.12), @from.mix(@to, 0.88))
  max(beyond(at, a, b, @tip), max(beyond(at, b, @tip, a), beyond(at, @tip, a, b)))
}

// How far a point is past one side of a triangle.
fn beyond(at: Vec2, from: Vec2, to: Vec2, opposite: Vec2) -> F32 {
  normal = (to - from).perpendicular().normalize_or_zero()
  (at - from).dot(if (opposite - from).dot(normal) > 0 { normal * -1 } else { normal })
}

fn lamp_at(at: Vec2, scene: Scene) -> Rgba {
  var paint = Paint(scene)
  paint.shadow(stroke(at, Vec2.zero(), shadow_fall * 2, 0.08), 0.1)
  paint.fill(circle(at, 0.3), cord)
  paint.fill(circle(at, 0.18), canvas)
  paint.color
}
