// People and ducks, as they look from above. Each is drawn facing along its own x axis.
import gpu
import graphics { RenderPass }
import math { tau }
import shading {
  Quad, Rgb, Rgba, Vec2, abs, direction, fract, mix, sin, smoothstep, srgb, vec2, white,
}
import ../block { Shop }
import ../ducks { Duck }
import ../people { Person }
import ../water/cell { millimeter }
import ../water/street { Street }
import ../world { World }
import ./paint { Paint, Scene, box, circle, outline, shadow_fall, stroke }
import ./rooms { bright_color }

const dark_skin = srgb(0x7a4a2e)
const light_skin = srgb(0xf2c9a2)
const dark_hair = srgb(0x241a16)
const light_hair = srgb(0xc78a3b)
const mop_handle = srgb(0x8a5a2b)
const rubber = srgb(0xffd91a)
const beak = srgb(0xff6a1a)

// `umbrella` and `presence` go from 0.0 to 1.0 as it opens and as they come out.
data Figure {
  at: Vec2,
  heading: Vec2,
  size: F32 = 1.25,
  looks: F32,
  stride: F32,
  umbrella: F32 = 0,
  presence: F32 = 1,
  is_wading: Bool = false,
  has_mop: Bool = false,
}

pub fn draw_ducks(edit pass: RenderPass, world: World, scene: Scene) {
  pass.draw_quads(
    gpu.Buffer.of(world.flock.ducks),
    :premultiplied,
    duck => Quad.square(duck.at, 0.9),
    (pixel, duck) => duck_at(duck, pixel.position_2d() - duck.at, scene),
  )
}

pub fn draw_people(edit pass: RenderPass, world: World, scene: Scene) {
  figures = world.crowd.people.map(person => neighbor(person, world))
    + Shop.all.map(shop => shopkeeper(shop, world.town.street, scene.time))
  pass.draw_quads(
    gpu.Buffer.of(figures),
    :premultiplied,
    figure => Quad.square(figure.at, 1.7),
    (pixel, figure) => figure.color_at(pixel.position_2d() - figure.at, scene),
  )
}

// Most people go home at night, and the children first.
fn neighbor(person: Person, world: World) -> Figure {
  bedtime = if person.is_child { 0.2 } else { 0.3 + person.looks }
  Figure {
    at: person.at,
    heading: person.heading,
    size: if person.is_child { 0.9 } else { 1.25 },
    looks: person.looks,
    stride: fract(person.walked * 0.7),
    umbrella: if person.is_child {
      0
    } else {
      smoothstep(0, 0.1, world.weather.downpour() - person.looks * 0.3)
    },
    presence: smoothstep(bedtime + 0.15, bedtime, world.weather.darkness()),
    is_wading: people.depth_at(person.at, world.town.street) > 4 * millimeter,
  }
}

// A shopkeeper potters to and fro, and scrubs from side to side while the floor is wet.
fn shopkeeper(shop: Shop, street: Street, time: F32) -> Figure {
  (middle, half) = rooms.bounds(shop)
  has_mop = street.floor(shop).water.total > 0
  lap = time * 0.3 + F32(Int(shop)) * 2
  scrub = if has_mop { sin(time * 7) * 0.6 } else { 0 }
  oval = vec2(half.x - 2, 0.35)
  Figure {
    at: middle + vec2(0, F32(shop.facing()) * 0.7) + direction(lap) * oval,
    heading: (direction(lap).perpendicular() * oval).normalize_or_zero().rotate(direction(scrub)),
    looks: F32(Int(shop)) * 0.17,
    stride: fract(time * 0.6),
    has_mop,
  }
}

fn facing(offset: Vec2, heading: Vec2) -> Vec2 { vec2(offset.dot(heading), offset.cross(heading)) }

fn Figure.color_at(self, offset: Vec2, scene: Scene) -> Rgba {
  var paint = Paint(scene)
  at = facing(offset, @heading) / @size
  if @is_wading {
    paint.wash(white, scene.inside(outline(circle(at, 0.4 + @stride * 0.6), 0.08)) * (1 - @stride))
  }

  paint.shadow(stroke(offset, Vec2.zero(), shadow_fall * @size, 0.26 + @umbrella * 0.45), 0.15)
  if @has_mop {
    paint.fill(stroke(at, vec2(0.2, 0.2), vec2(0.95, 0), 0.04), mop_handle)
    paint.fill(box(at - vec2(1, 0), vec2(0.12, 0.3), 0.1), white)
  }

  @paint_body(edit paint, at)
  @paint_umbrella(edit paint, at)
  paint.color * @presence
}

fn Figure.paint_body(self, edit paint: Paint, at: Vec2) {
  skin = dark_skin.mix(light_skin, fract(@looks * 13))
  swing = sin(@stride * tau) * (if at.y > 0 { 0.2 } else { -0.2 })
  side = vec2(at.x, abs(at.y))
  paint.fill(circle(side - vec2(-swing * 1.3, 0.13), 0.1), dark_hair)
  paint.fill(circle(side - vec2(swing, 0.37), 0.09), skin)
  paint.fill(
    stroke(side, Vec2.zero(), vec2(swing * 0.4, 0.25), 0.17),
    bright_color(fract(@looks * 7)),
  )
  paint.fill(circle(at - vec2(0.07, 0), 0.17), skin)
  paint.fill(circle(at, 0.18), dark_hair.mix(light_hair, fract(@looks * 29).powi(3)))
}

fn Figure.paint_umbrella(self, edit paint: Paint, at: Vec2) {
  gore = at.y.atan2(at.x) / tau * 8
  edge = @umbrella * (0.74 + abs(fract(gore) - 0.5) * 0.14) - 0.1
  paint.fill(circle(at, edge + 0.04), white)
  paint.fill(
    circle(at, edge),
    bright_color(fract(@looks * 11)) * (if fract(gore / 2) < 0.5 { 1 } else { 0.65 }),
  )
  paint.fill(circle(at, @umbrella * 0.16 - 0.1), white)
}

fn duck_at(duck: Duck, offset: Vec2, scene: Scene) -> Rgba {
  var paint = Paint(scene)
  bob = 1 + sin(duck.age * 4) * 0.04
  at = facing(offset, duck.heading) / (max(smoothstep(0, 0.3, duck.age), 0.01) * bob)
  body = min(circle(at, 0.3), stroke(at, Vec2.zero(), vec2(-0.28, 0), 0.15))
  paint.shadow(body - 0.03, 0.1)
  paint.fill(body, rubber * 0.8)
  paint.fill(circle(at - vec2(0.41, 0), 0.1), beak)
  paint.fill(circle(at - vec2(0.2, 0), 0.19), rubber.mix(white, 0.12))
  paint.fill(circle(vec2(at.x - 0.28, abs(at.y) - 0.11), 0.03), dark_hair)
  paint.color
}
