// One frame of the world, from the ground up.
import browser
import gpu
import graphics { Frame, RenderPass }
import shading { Camera2d, Vec2, srgb }
import ../tools { Tool }
import ../world { World }
import ../block { Shop }
import ./brush
import ./buildings { Building }
import ./curbs
import ./drains
import ./ground
import ./jets
import ./maps { Maps }
import ./paint { Scene, box }
import ./plants
import ./puddles
import ./scenery
import ./sky

const backdrop = srgb(0x18222d)

pub fn draw(world: World, canvas: HTMLCanvasElement, camera: Camera2d, tool: Tool, aim: Vec2?) {
  var frame = Frame.new(canvas)
  scene = Scene {
    time: world.time(),
    pixel: camera.size.y / F32(frame.height),
    rain: world.weather.downpour(),
  }

  cells = Maps.new(edit frame, world.town, world.patches)

  frame.render_to_screen(backdrop, (edit pass) => {
    pass.camera = camera
    pass.fill(pixel => {
      at = pixel.position_2d()
      ground.color_at(at, cells.land_at(at), scene)
    })

    pass.fill_with_alpha(
      :premultiplied,
      pixel => puddles.color_at(pixel.position_2d(), cells, scene),
    )

    draw_works(edit pass, world, cells, scene)
    draw_buildings(edit pass, world, scene)

    jets.draw(edit pass, world, scene)
    scenery.draw(edit pass, scene)
    sky.draw_light(edit pass, world.weather, cells, scene)
    sky.draw_rain(edit pass, scene)
    if aim is some(point) { brush.draw(edit pass, tool, point, scene) }

    // The block is cut out like a model, with whatever overhangs its edge.
    pass.fill_with_alpha(:alpha, pixel => {
      backdrop.with_alpha(
        1 - scene.inside(box(pixel.position_2d() - block.size / 2, block.size / 2, 0.7))
      )
    })
  })
}

fn draw_works(edit pass: RenderPass, world: World, cells: Maps, scene: Scene) {
  street = world.town.street
  plants.draw(edit pass, street, world.patches, scene)
  drains.draw(edit pass, street, cells, scene)
  curbs.draw(edit pass, street, scene)
}

fn draw_buildings(edit pass: RenderPass, world: World, scene: Scene) {
  shops = gpu.Buffer.of(Shop.all.map(shop => Building.of(shop, world.town.street)))
  pass.draw_quads(
    shops,
    :alpha,
    shop => shop.quad(),
    (pixel, shop) => shop.shadow_at(pixel.position_2d()),
  )
  pass.draw_quads(
    shops,
    :premultiplied,
    shop => shop.quad(),
    (pixel, shop) => shop.color_at(pixel.position_2d(), scene),
  )
}
