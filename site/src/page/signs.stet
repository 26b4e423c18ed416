// Words that are pinned to places in the block: the shops' names, and each traced source's share.
import shading { Vec2, vec2 }
import viewport
import ../block { Shop }
import ../draw/trails
import ../labels
import ../report { liters }
import ../trace { Trace }
import ./findings { share_text }
import ./hands
import ./swatch { Swatch }

// A trace's text, in pixels. It's set here and not in the styles, since labels are laid out by it.
live text_size = (F64(viewport.width) * 0.011).clamp(9.0, 14.0)

pub view Signs(found: Trace?) {
  for shop in Shop.all {
    at = shop.roof_center() - vec2(0, F32(shop.facing()) * 1.7)
    <Pin at={at}>
      // A click gives the focus too, and panning then would move the sign from under the pointer.
      <button
        class="plain sign"
        on.click={hands.ask_about(:doorway(shop))}
        on.keyup={if event.key == "Tab" { hands.look_at(at) }}
      >
        {shop.label}
      </button>
    </Pin>
  }

  if found is some(traced) {
    <div style.font-size="{@text_size}px"><Shares found={traced}/></div>
  }
}

view Shares(found: Trace) {
  for feeder in found.feeders {
    origin = trails.origin(feeder) else continue
    <Pin at={origin}>
      <span class="share" class.beside={feeder.source is :hydrant | :sprinkler | :hose}>
        <Swatch source={feeder.source}/>
        {share_text(feeder)}
      </span>
    </Pin>
  }

  state = found.shop else return

  for label in labels.lay_out(
    state.blames,
    state.shop,
    found.street_curbs,
    hands.view_of.meters(@text_size),
  )
      key label.blame.barrier {
    <Pin at={label.room.at}>
      <span class="share culprit">"Sent {liters(label.blame.amount)} more"</span>
    </Pin>
  }
}

view Pin(at: Vec2, children: view()) {
  (x, y) = hands.view_of.pixel_of(at)

  <div class="pin" style.left="{x}px" style.top="{y}px">children()</div>
}
