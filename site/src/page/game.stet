// Runs the world: on each frame it carries out the player's orders, moves time on and draws.
import browser
import gpu
import graphics
import widgets/toasts
import ../block
import ../draw/picture { Viewer }
import ../report { Report }
import ../trace { Trace }
import ../works { Refusal }
import ../world { World }
import ./aim
import ./foresight
import ./hands
import ./map
import ./news
import ./orders
import ./toolbox

// A hidden tab gets no frames, so the time that one frame can stand for is limited.
const longest_frame_seconds = 0.25
const report_milliseconds = 150.0
const hurry = 4.0

pub var has_gpu: Bool? = none
pub var is_paused = false
pub var is_hurried = false
pub var latest: Report? = none
pub var found: Trace? = none

var screen: HTMLCanvasElement? = none

pub fn draw_on(canvas: HTMLCanvasElement) { @screen = canvas }

pub fn toggle_pause() { @is_paused = not @is_paused }

pub fn toggle_hurry() { (@is_hurried, @is_paused) = (not @is_hurried, false) }

// A browser may take its GPU away, as after a long sleep, and then have none for a while.
task find_gpu {
  loop {
    @has_gpu = await gpu.start()
    if @has_gpu == true {
      await gpu.lost()
      @has_gpu = none
    }

    await sleep(2s)
  }
}

// Frame times are in milliseconds.
task play {
  run while @screen is some(canvas)

  var world = World()
  publish(world)
  var last_frame = await Window.next_frame(), last_report = last_frame, touched = last_frame
  loop {
    now = await Window.next_frame()
    given = orders.take_all()
    for order in given {
      match order {
        :work(tool, from, to) => world.work(tool, from, to) catch refusal { explain(refusal) }
        :end_stroke => world.end_stroke()
        :undo => world.undo() catch refusal { explain(refusal) }
        :look_ahead => foresight.open(world)
      }
    }

    pass_time(edit world, min((now - last_frame) / 1000.0, longest_frame_seconds))
    last_frame = now
    foresight.follow(world)

    // Figures that changed on every frame would be hard to read.
    is_new_trace = toolbox.target != @found?.target
    if is_new_trace { touched = now }
    if is_new_trace or not given.is_empty() or now - last_report >= report_milliseconds {
      publish(world)
      last_report = now
    }

    show(world, canvas, now, touched)
  }
}

fn pass_time(edit world: World, seconds: F64) {
  world.hose = if hands.spraying_at() is some(point) { block.under(point) } else { none }
  if not @is_paused {
    world.advance(if @is_hurried { seconds * hurry } else { seconds })
  }
}

fn publish(world: World) {
  figures = Report.of(world)
  news.follow(figures)
  @latest = figures
  @found = toolbox.target.map(target => Trace.of(world, target))
}

// A drag may be refused at every move, and once is enough to say so.
action explain(refusal: Refusal) {
  skip if running for refusal

  toasts.show(refusal.message, duration: 4s)
  await sleep(4s)
}

fn show(world: World, canvas: HTMLCanvasElement, now: F64, touched: F64) {
  map.resize(F64(max(canvas.client_width, 1)), F64(max(canvas.client_height, 1)))
  if @has_gpu != true { return }
  graphics.resize_to_display(canvas)
  picture.draw(world, canvas, Viewer {
    camera: map.framing.camera(),
    clock: F32(now / 1000.0 % 3600.0),
    tool: toolbox.tool,
    aim: aim.point,
    trace: @found,
    trace_age: F32((now - touched) / 1000.0),
    outlook: foresight.current?.now,
  })
}
