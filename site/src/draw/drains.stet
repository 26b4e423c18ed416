// Drains. The ring around a grate shows how full it is, and turns red when it can take no more.
import gpu
import graphics { RenderPass }
import math { tau }
import shading { Quad, Rgba, Vec2, abs, fract, saturate, sin, smoothstep, srgb, vec2, white }
import ../block
import ../water/cell
import ../water/street { Street }
import ./maps { Maps }
import ./paint { Paint, Scene, circle, from_lines, outline }

const iron = srgb(0x596069)
const pit = srgb(0x11161c)
const gauge = srgb(0x7fe9ff)
const alarm = srgb(0xff3b30)

data Drain { at: Vec2, fullness: F32, is_full: Bool }

pub fn draw(edit pass: RenderPass, street: Street, maps: Maps, scene: Scene) {
  drains = street.covered_by(:drain).map(at => Drain {
    at: block.center(at),
    fullness: F32(street.cells[at].sump.total) / F32(cell.drain_capacity),
    is_full: street.cells[at].has_full_drain(),
  })

  pass.draw_quads(
    gpu.Buffer.of(drains),
    :premultiplied,
    drain => Quad.square(drain.at, 2),
    (pixel, drain) => drain.color_at(pixel.position_2d() - drain.at, maps, scene),
  )
}

fn Drain.color_at(self, at: Vec2, maps: Maps, scene: Scene) -> Rgba {
  var paint = Paint(scene)

  // The angle is in turns, clockwise from the top.
  (distance, angle) = (at.length(), fract(at.x.atan2(-at.y) / tau))

  // Water spirals into a drain that has room, and wells up around one that hasn't.
  spiral = sin(angle * tau * 3 + distance * 7 + scene.time * 8)
  swell = sin(distance * 9 - scene.time * 5)
  nearness = smoothstep(1.8, 0.7, distance) * smoothstep(1, 4, maps.flow_at(@at + at).depth)
  paint.wash(white, smoothstep(0.5, 1, if @is_full { swell } else { spiral }) * nearness * 0.6)

  paint.fill(circle(at, 0.8), pit)
  paint.fill(circle(at, 0.52), iron)
  paint.fill(max(circle(at, 0.42), from_lines(at.x, 0.22) - 0.055), pit)
  ring = outline(circle(at, 0.66), 0.2)
  paint.fill(ring, if @is_full { alarm } else if angle < @fullness { gauge } else { iron * 0.6 })
  paint.color
}
