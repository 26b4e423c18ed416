// Water in the air, from hoses and downspouts. It's only for show, and the time alone says where
// each drop is.
import gpu
import graphics { RenderPass }
import math { tau }
import shading { Quad, Rgb, Rgba, Vec2, direction, fract, random, sin, srgb, vec2, white }
import ../block { Shop }
import ../town
import ../water/sources { Source }
import ../world { World }
import ./paint { Paint, Scene, circle, shadow_fall, stroke }
import ./puddles

const metal = srgb(0x3c4148)

pub const hydrant_at: Vec2 = vec2(10.6, 13.1)
pub const sprinkler_at: Vec2 = block.center(town.sprinkler_splash)

// `spread` is the radius of the patch where its drops land, and `arc` is how high they fly.
data Jet { source: Source, from: Vec2, to: Vec2, spread: F32, arc: F32, drops: F32 }

data Drop { at: Vec2, tail: Vec2, radius: F32, color: Rgb }

data Nozzle { at: Vec2, aim: Vec2, color: Rgb }

pub fn draw(edit pass: RenderPass, world: World, scene: Scene) {
  hoses = hose_jets(world, scene.time)
  var drops = List<Drop>()
  for jet in hoses + spout_jets(world, scene.rain) { jet.add_drops(edit drops, scene.time) }

  nozzles = hoses.map(jet => Nozzle {
    at: jet.from,
    aim: (jet.to - jet.from).normalize_or_zero(),
    color: puddles.tint(jet.source),
  })

  pass.draw_quads(
    gpu.Buffer.of(nozzles),
    :premultiplied,
    nozzle => Quad.square(nozzle.at, 1.4),
    (pixel, nozzle) => nozzle.color_at(pixel.position_2d() - nozzle.at, scene),
  )
  pass.draw_quads(
    gpu.Buffer.of(drops),
    :alpha,
    drop => Quad.square(drop.at, 0.5),
    (pixel, drop) => {
      drop.color.with_alpha(
        scene.inside(stroke(pixel.position_2d(), drop.at, drop.tail, drop.radius)) * 0.9
      )
    },
  )
}

fn hose_jets(world: World, time: F32) -> List<Jet> {
  flow = world.weather.festivity()
  splash = block.center(town.hydrant_splash) + vec2(0, sin(time * 1.7) * 0.3)
  var jets: List<Jet> = [
    Jet {
      source: :hydrant,
      from: hydrant_at,
      to: splash,
      spread: 0.8,
      arc: 1.3,
      drops: flow * 170,
    },
    Jet {
      source: :sprinkler,
      from: sprinkler_at,
      to: sprinkler_at,
      spread: 3,
      arc: 1.6,
      drops: flow * 300,
    },
  ]

  if world.hose is some(at) {
    to = block.center(at)
    jets.push(Jet {
      source: :hose,
      from: to + vec2(-3.2, 1.6),
      to,
      spread: 0.8,
      arc: 1.1,
      drops: 200,
    })
  }

  jets
}

// A spout's jets share their paths, so the hose's has more drops than a roof's, and is drawn first.
fn spout_jets(world: World, rain: F32) -> List<Jet> {
  var jets = List<Jet>()
  if world.hosed_shop() is some(shop) { jets.push(spout_jet(shop, :hose, 80)) }
  jets + Shop.all.map(shop => spout_jet(shop, shop.roof, rain * 40))
}

fn spout_jet(shop: Shop, source: Source, drops: F32) -> Jet {
  (outlet, outward) = (block.center(shop.outlet()), vec2(0, F32(shop.facing())))
  Jet {
    source,
    from: outlet - outward * 0.2,
    to: outlet + outward * 0.9,
    spread: 0.7,
    arc: 0,
    drops,
  }
}

fn Jet.add_drops(self, edit drops: List<Drop>, time: F32) {
  for k in 0..@drops.to_int_clamped(0, 500) {
    age = fract(time * 1.1 + random(k * 3))

    // The drops of a jet that goes straight up leave in six arms, which turn.
    angle = if @from == @to {
      F32(k % 6) * tau / 6 + time * 1.2 - age * 1.1
    } else {
      random(k * 3 + 1) * tau
    }

    reach = if @from == @to { 0.8 + random(k * 3 + 2) * 0.2 } else { random(k * 3 + 2) }
    landing = @to + direction(angle) * (@spread * reach)
    drops.push(Drop {
      at: @flight(landing, age),
      tail: @flight(landing, max(age - 0.03, 0)),
      radius: 0.04 + random(k + 999) * 0.05,
      color: puddles.tint(@source).mix(white, random(k + 1999).powi(3) * 0.9),
    })
  }
}

fn Jet.flight(self, landing: Vec2, age: F32) -> Vec2 {
  @from.mix(landing, age) - vec2(0, age * (1 - age) * 4 * @arc)
}

fn Nozzle.color_at(self, at: Vec2, scene: Scene) -> Rgba {
  var paint = Paint(scene)
  paint.shadow(circle(at - shadow_fall * 0.4, 0.55), 0.15)
  paint.fill(stroke(at, @aim * -0.6, @aim * 0.6, 0.18), metal)
  paint.fill(circle(at, 0.52), metal)
  paint.fill(circle(at, 0.42), @color)
  paint.fill(circle(at, 0.15), metal)
  paint.color
}
