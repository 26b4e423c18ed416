// During a trace the block is dimmed, and the sources, the touched place and any barrier that's to
// blame are lit.
import gpu
import graphics { RenderPass }
import shading {
  Quad, Rgb, Vec2, exp, fract, mix, rgb, saturate, sin, smoothstep, srgb, vec2, white,
}
import ../block { Shop }
import ../trace { Feeder, Target, Trace }
import ../world { World }
import ./curbs
import ./paint { Paint, Scene, box, circle, outline }
import ./puddles
import ./rooms
import ./trails

const shade = rgb(0.2, 0.23, 0.32)
const blame = srgb(0xff2d20)

// How fast the trails grow, in meters a second.
const trail_speed: F32 = 45

// A lit box with round corners. `glow` is the light that's added along its edge.
data Spot { at: Vec2, half_size: Vec2, rounding: F32, glow: Rgb }

fn Spot.distance(self, point: Vec2) -> F32 { box(point - @at, @half_size, @rounding) }

fn Spot.round(at: Vec2, radius: F32, glow: Rgb) -> Spot {
  Spot { at, half_size: vec2(radius, radius), rounding: radius, glow }
}

// `age` is the seconds since the touch.
pub fn draw(edit pass: RenderPass, world: World, trace: Trace, age: F32, scene: Scene) {
  fade = smoothstep(0, 0.25, age)
  spots = gpu.Buffer.of(trace.feeders.filter_map(source_spot) + target_spots(trace.target))
  pass.fill_with_alpha(:multiply, pixel => {
    var light: F32 = 0
    for spot in spots.items() {
      light = max(light, smoothstep(0.8, 0, spot.distance(pixel.position_2d())))
    }

    shade.mix(white, max(light, 1 - fade)).opaque()
  })

  pass.draw_quads(
    spots,
    :add,
    spot => Quad.rectangle(spot.at, spot.half_size * 2 + 5, 0),
    (pixel, spot) => {
      distance = spot.distance(pixel.position_2d())
      spot.glow.with_alpha((exp(-distance.abs() * 3) + scene.inside(distance) * 0.3) * fade)
    },
  )

  for culprit in trace.blames() {
    alarm = blame * (0.8 + sin(scene.clock * 4) * 0.2)
    curbs.draw(edit pass, world.town.street, world.works.curbs(culprit.barrier), alarm, scene)
  }

  trails.draw(edit pass, trace, age * trail_speed, scene)
  draw_rings(edit pass, [block.center(trace.target.place())], white, scene)
}

// A source glows more brightly for a larger share.
fn source_spot(feeder: Feeder) -> Spot? {
  glow = puddles.tint(feeder.source) * (0.3 + feeder.share * 0.9)
  if Shop.with_roof(feeder.source) is some(shop) {
    half_size = vec2(F32(shop.right - shop.left), F32(block.north_fronts) - rooms.depth) / 2
    return Spot { at: shop.roof_center(), half_size, rounding: 0.2, glow }
  }

  Spot.round(try trails.origin(feeder), 1.4, glow)
}

fn target_spots(target: Target) -> List<Spot> {
  around = Spot.round(block.center(target.place()), 2.2, white * 0)
  :doorway(shop) = target else return [around]
  (at, half_size) = rooms.bounds(shop)
  [around, Spot { at, half_size, rounding: 0.2, glow: white * 0 }]
}

// A ring beats at the door of each shop that has flooded today, to invite a touch.
pub fn draw_alarms(edit pass: RenderPass, world: World, scene: Scene) {
  flooded = Shop.all.filter(shop => world.town.street.floor(shop).taken_in.total > 0)
  draw_rings(edit pass, flooded.map(shop => shop.doorway()), blame, scene)
}

fn draw_rings(edit pass: RenderPass, centers: [Vec2], color: Rgb, scene: Scene) {
  pass.draw_quads(
    gpu.Buffer.of(centers),
    :premultiplied,
    center => Quad.square(center, 2),
    (pixel, center) => {
      var paint = Paint(scene)
      (at, beat) = (pixel.position_2d() - center, fract(scene.clock * 0.7))
      paint.wash(white, scene.inside(outline(circle(at, 0.6 + beat * 1.2), 0.12)) * (1 - beat))
      paint.fill(outline(circle(at, 0.55), 0.34), white)
      paint.fill(outline(circle(at, 0.55), 0.2), color)
      paint.color
    },
  )
}
