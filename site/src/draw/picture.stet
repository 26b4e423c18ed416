// One frame of the world, from the ground up.
import browser
import graphics { Frame, RenderPass }
import shading { Camera2d, Vec2, srgb }
import ../outlook { Outlook }
import ../tools { Tool }
import ../trace { Trace }
import ../world { World }
import ../block
import ./brush
import ./buildings
import ./chalk
import ./curbs
import ./drains
import ./figures
import ./ground
import ./jets
import ./maps { Maps }
import ./paint { Scene, box }
import ./plants
import ./puddles
import ./scenery
import ./sky
import ./spotlight

const backdrop = srgb(0x18222d)

// How the player is looking at the world. `trace_age` is the seconds since they asked for the
// trace.
pub data Viewer {
  camera: Camera2d,
  clock: F32,
  tool: Tool,
  aim: Vec2?,
  trace: Trace?,
  trace_age: F32,
  outlook: Frozen<Outlook>?,
}

pub fn draw(world: World, canvas: HTMLCanvasElement, viewer: Viewer) {
  var frame = Frame.new(canvas)
  cells = Maps.new(edit frame, world)
  scene = Scene {
    time: world.time(),
    clock: viewer.clock,
    pixel: viewer.camera.size.y / F32(frame.height),
    rain: world.weather.downpour(),
  }

  frame.render_to_screen(backdrop, (edit pass) => {
    pass.camera = viewer.camera
    draw_street(edit pass, world, cells, scene)
    buildings.draw(edit pass, world.town.street, world.hosed_shop(), scene)
    figures.draw_people(edit pass, world, scene)
    jets.draw(edit pass, world, scene)
    scenery.draw(edit pass, scene)
    sky.draw_light(edit pass, world.weather, cells, scene)
    sky.draw_rain(edit pass, scene)
    draw_marks(edit pass, world, viewer, scene)
    cut_out_block(edit pass, scene)
  })
}

fn draw_street(edit pass: RenderPass, world: World, cells: Maps, scene: Scene) {
  street = world.town.street
  pass.fill(
    pixel => ground.color_at(pixel.position_2d(), cells.land_at(pixel.position_2d()), scene)
  )
  pass.fill_with_alpha(:premultiplied, pixel => puddles.color_at(pixel.position_2d(), cells, scene))
  plants.draw(edit pass, street, world.patches, scene)

  // Ducks gather at the drains, and would hide their rings if they were drawn later.
  figures.draw_ducks(edit pass, world, scene)
  drains.draw(edit pass, street, cells, scene)
  curbs.draw(edit pass, street, street.covered_by(:curb), curbs.stone, scene)
}

fn draw_marks(edit pass: RenderPass, world: World, viewer: Viewer, scene: Scene) {
  if viewer.trace is some(found) {
    spotlight.draw(edit pass, world, found, viewer.trace_age, scene)
  } else {
    if viewer.outlook is some(outlook) {
      chalk.draw(edit pass, outlook.value, world.town.street, scene)
    }

    spotlight.draw_alarms(edit pass, world, scene)
  }

  if viewer.aim is some(point) { brush.draw(edit pass, viewer.tool, point, scene) }
}

// The block is cut out like a model, with whatever overhangs its edge.
fn cut_out_block(edit pass: RenderPass, scene: Scene) {
  half = block.size / 2
  pass.fill_with_alpha(
    :alpha,
    pixel => backdrop.with_alpha(1 - scene.inside(box(pixel.position_2d() - half, half, 0.7))),
  )
}
