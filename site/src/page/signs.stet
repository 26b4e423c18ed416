// Words that are pinned to places in the block: the shops' names, and each traced source's share.
import shading { Vec2 }
import viewport
import ../block { Shop }
import ../labels
import ../report { liters }
import ../trace { Trace }
import ./findings { share_text }
import ./hands
import ./map
import ./swatch { Swatch }

// A trace's text, in pixels. It's set here and not in the styles, since labels are laid out by it.
live text_size = (F64(viewport.width) * 0.011).clamp(9.0, 14.0)

pub view Signs(found: Trace?) {
  for shop in Shop.all {
    at = labels.sign_at(shop)
    <Pin at={at}>
      // A click gives the focus too, and panning then would move the sign from under the pointer.
      <button
        class="plain sign"
        on.click={hands.click_sign(shop, event)}
        on.keyup={if event.key == "Tab" { map.look_at(at) }}
      >
        {shop.label}
      </button>
    </Pin>
  }

  if found is some(traced) {
    <div style.font-size="{@text_size}px"><Captions found={traced}/></div>
  }
}

view Captions(found: Trace) {
  em = map.framing.meters(@text_size)

  for k, label in labels.lay_out(labels.captions(found), found.street_curbs, em) key k {
    <Pin at={label.room.at}>
      match label.caption {
        :share(feeder, _) => <span class="share">
          <Swatch source={feeder.source}/>{share_text(feeder)}
        </span>
        :blame(blame, _) => <span class="share culprit">"Sent {liters(blame.amount)} more"</span>
      }
    </Pin>
  }
}

view Pin(at: Vec2, children: view()) {
  (x, y) = map.framing.pixel_of(at)

  <div class="pin" style.left="{x}px" style.top="{y}px">children()</div>
}
