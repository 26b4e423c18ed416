// Rushes in the hollows and flowers in the grass, which grow as they drink.
import gpu
import graphics { RenderPass }
import math { tau }
import shading {
  Quad, Rgb, Rgba, Vec2, cos, direction, fract, mix, random, sin, smoothstep, srgb, vec2, white,
}
import ../block
import ../patches { Patch }
import ../water/street { Street }
import ./paint { Paint, Scene, circle, shadow_fall, stroke }
import ./puddles

const dark_leaf = srgb(0x24672f)
const light_leaf = srgb(0x9ad45a)
const pollen = srgb(0xffd23e)

data Plant { at: Vec2, radius: F32, bloom: F32, petals: Rgb, turn: F32 }

pub fn draw(edit pass: RenderPass, street: Street, patches: [Patch], scene: Scene) {
  var plants = List<Plant>()
  for at, patch in patches {
    cover = street.cells[at].cover
    is_planted = cover == :hollow or (cover == :soil and random(at * 3) < 0.5)
    if not is_planted { continue }
    plants.push(Plant {
      at: block.center(at) + vec2(random(at * 3 + 1) - 0.5, random(at * 3 + 2) - 0.5) * 0.5,
      radius: mix(0.5, 1, patch.growth) * (if cover == :hollow { 0.72 } else { 0.4 }),
      bloom: smoothstep(0.3, 0.9, patch.growth),
      petals: if patch.flower == :rain { white } else { puddles.tint(patch.flower) },
      turn: random(at) * tau,
    })
  }

  pass.draw_quads(
    gpu.Buffer.of(plants),
    :premultiplied,
    plant => Quad.square(plant.at, 1),
    (pixel, plant) => plant.color_at(pixel.position_2d() - plant.at, scene),
  )
}

fn Plant.color_at(self, at: Vec2, scene: Scene) -> Rgba {
  var paint = Paint(scene)
  paint.shadow(circle(at - shadow_fall * 0.2, @radius * 0.55), 0.2)

  sway = sin(scene.time * 1.8 + @at.x * 0.5 + @turn) * (0.06 + scene.rain * 0.14)
  for k in 0..7 {
    tip = direction(@turn + F32(k) * 0.9 + sway) * (@radius * (0.7 + fract(F32(k) * 0.618) * 0.3))
    along = at.length() / @radius
    paint.fill(
      stroke(at, Vec2.zero(), tip, 0.11 * (1.15 - along)),
      dark_leaf.mix(light_leaf, along),
    )
  }

  head = at - vec2(sway, 0) * 0.4
  paint.fill(
    circle(head, (0.23 + cos(head.y.atan2(head.x) * 5 + @turn) * 0.06) * @bloom - 0.02),
    @petals,
  )
  paint.fill(circle(head, 0.09 * @bloom - 0.02), pollen)
  paint.color
}
