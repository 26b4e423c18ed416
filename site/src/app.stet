// The page: it steps the world, and draws it on each frame.
import browser
import gpu
import graphics
import shading { Camera2d, vec2 }
import ./draw/picture
import ./world { World }

var screen: HTMLCanvasElement? = none
var has_gpu: Bool? = none

// A browser may take its GPU away, as after a long sleep, and then have none for a while.
task find_gpu {
  loop {
    @has_gpu = await gpu.start()
    if @has_gpu == true {
      await gpu.lost()
      @has_gpu = none
    }

    await sleep(2s)
  }
}

task play {
  run while @screen is some(canvas)

  var world = World()
  var last_frame = await Window.next_frame()
  loop {
    now = await Window.next_frame()

    // A hidden tab gets no frames, so the gap is limited.
    world.advance(min((now - last_frame) / 1000.0, 0.25))
    last_frame = now
    if @has_gpu == true {
      graphics.resize_to_display(canvas)
      picture.draw(world, canvas, Camera2d { top_left: vec2(0, 0), size: vec2(54, 36) })
    }
  }
}

view Page() {
  <main>
    <canvas
      role="img"
      aria-label="A city block, seen from above."
      on.mount={@screen = element}
    ></canvas>
    if @has_gpu == false { <p>"This page needs WebGPU."</p> }
  </main>
}
