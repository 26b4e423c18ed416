// The map on the page: where it lies in the window, and which part of the block it shows.
import page
import shading { Vec2 }
import extra/gestures { Motion }
import ../viewport { Viewport }

// The map's size, and how far it's zoomed and panned.
pub var framing = Viewport {}

// Where the map's top left corner is in the window.
var corner = (0.0, 0.0)

// Nothing says when the map has moved, so call this whenever it may have.
pub fn find_corner() {
  if page.rect(".map") is some(box) { @corner = (box.x, box.y) }
}

// The point of the block that's under a pixel of the window.
pub fn point_under(x: F64, y: F64) -> Vec2 { @framing.point_at(x - @corner.0, y - @corner.1) }

pub fn resize(width: F64, height: F64) {
  if (width, height) == (@framing.width, @framing.height) { return }
  @framing = Viewport { ..@framing, width, height }
  find_corner()
}

pub fn follow(motion: Motion) { @framing.follow(motion) }

pub fn zoom_by(scale: F64) {
  follow(Motion { x: @framing.width / 2.0, y: @framing.height / 2.0, scale })
}

pub fn turn_wheel(event: PointerEvent) {
  event.prevent_default()
  follow(gestures.wheel(event, always_zooms: true))
}

// The keyboard has no drag, so the map follows it.
pub fn look_at(point: Vec2) { @framing.bring_into_view(point) }
