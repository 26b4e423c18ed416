// An outline of the cells that the player's tool is aimed at.
import gpu
import graphics { RenderPass }
import shading { Quad, Vec2, black, white }
import ../tools { Tool }
import ./paint { Paint, Scene, box, outline }

pub fn draw(edit pass: RenderPass, tool: Tool, point: Vec2, scene: Scene) {
  half = F32(tool.width) / 2
  pass.draw_quads(
    gpu.Buffer.of([tool.corner(point) + half]),
    :premultiplied,
    center => Quad.square(center, half + 0.5),
    (pixel, center) => {
      var paint = Paint(scene)
      square = box(pixel.position_2d() - center, Vec2.zero() + half, 0.2)
      paint.wash(black, scene.inside(outline(square, scene.pixel * 5)) * 0.6)
      paint.fill(outline(square, scene.pixel * 2), white)
      paint.color
    },
  )
}
