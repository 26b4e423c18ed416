// Runs the world: on each frame it carries out the player's orders, moves time on and draws.
import browser
import gpu
import graphics
import widgets/toasts
import ../block
import ../draw/picture
import ../report { Report }
import ../works { Refusal }
import ../world { World }
import ./hands { Order }

// A hidden tab gets no frames, so the time that one frame can stand for is limited.
const longest_frame_seconds = 0.25
const report_milliseconds = 150.0
const hurry = 4.0

pub var has_gpu: Bool? = none
pub var is_paused = false
pub var is_hurried = false
pub var latest: Report? = none

var screen: HTMLCanvasElement? = none

pub fn draw_on(canvas: HTMLCanvasElement) { @screen = canvas }

pub fn toggle_pause() { @is_paused = not @is_paused }

pub fn toggle_hurry() { (@is_hurried, @is_paused) = (not @is_hurried, false) }

// A browser may take its GPU away, as after a long sleep, and then have none for a while.
task find_gpu {
  loop {
    @has_gpu = await gpu.start()
    if @has_gpu == true {
      await gpu.lost()
      @has_gpu = none
    }

    await sleep(2s)
  }
}

task play {
  run while @screen is some(canvas)

  var world = World()
  @latest = Report.of(world)
  var last_frame = await Window.next_frame(), last_report = last_frame
  loop {
    now = await Window.next_frame()
    seconds = min((now - last_frame) / 1000.0, longest_frame_seconds)
    last_frame = now

    orders = hands.take_orders()
    for order in orders { obey(edit world, order) }
    world.hose = if hands.spraying_at() is some(point) { block.under(point) } else { none }
    if not @is_paused {
      world.advance(if @is_hurried { seconds * hurry } else { seconds })
    }

    // Figures that changed on every frame would be hard to read.
    if not orders.is_empty() or now - last_report >= report_milliseconds {
      (@latest, last_report) = (Report.of(world), now)
    }

    show(world, canvas)
  }
}

fn obey(edit world: World, order: Order) {
  match order {
    :work(tool, from, to) => world.work(tool, from, to) catch refusal { explain(refusal) }
  }
}

// A drag may be refused at every move, and once is enough to say so.
action explain(refusal: Refusal) {
  skip if running for refusal

  toasts.show(refusal.message, duration: 4s)
  await sleep(4s)
}

fn show(world: World, canvas: HTMLCanvasElement) {
  hands.resize(F64(max(canvas.client_width, 1)), F64(max(canvas.client_height, 1)))
  if @has_gpu != true { return }
  graphics.resize_to_display(canvas)
  picture.draw(world, canvas, hands.view_of.camera(), hands.tool, hands.aim)
}
