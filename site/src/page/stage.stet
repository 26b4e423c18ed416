// The canvas, and what lies over it.
import browser
import extra/zoomable/buttons
import ../viewport
import ./aim
import ./game
import ./hands
import ./map
import ./signs { Signs }
import ./toolbox

pub view Stage() {
  <div class="stage tool-{toolbox.tool.name}">
    // The signs are inside the map, so that a gesture can begin on one.
    <div
      class="map"
      on.pointerdown={hands.press(event)}
      on.pointermove={hands.move(event)}
      on.pointerup={hands.lift(event)}
      on.pointercancel={hands.cancel(event)}
      on.pointerleave={aim.leave_map(event)}
      on.wheel={map.turn_wheel(event)}
    >
      <canvas
        id="street"
        role="application"
        aria-label="A city block seen from above, with water running down its street. The arrow keys aim your tool, and Enter uses it."
        tabindex="0"
        on.mount={game.draw_on(element)}
        on.keydown={hands.press_key(event)}
        on.keyup={if event.key == "Enter" { hands.release_enter() }}
        on.blur={hands.release_enter()}
      ></canvas>
      <Signs found={game.found}/>
    </div>
    if game.has_gpu == false {
      <p class="alert warning no-gpu">"This page needs WebGPU."</p>
    }
    <div class="zoom">
      <buttons.Buttons
        can_zoom_in={map.framing.zoom.scale < viewport.most_zoom}
        can_zoom_out={map.framing.zoom.scale > 1.0}
        on.zoom={map.zoom_by(value)}
      />
    </div>
  </div>
}
