// Which part of the block the canvas shows. Pixels are CSS pixels from its top left corner.
import shading { Camera2d, Vec2, vec2 }
import extra/gestures { Motion }
import extra/zoomable/zoom { Extent, Zoom }
import ./block

pub const most_zoom = 4.0

// What's brought into view is given this many meters on each side, as far as the block goes.
const margin: F32 = 3

pub data Viewport { width: F64 = 900.0, height: F64 = 600.0, zoom: Zoom = Zoom() }

// With no zoom, the whole block just fits.
fn Viewport.extents(self) -> (Extent, Extent) {
  fit = min(@width / F64(block.width), @height / F64(block.height))
  (Extent(@width, fit * F64(block.width)), Extent(@height, fit * F64(block.height)))
}

pub fn Viewport.follow(edit self, motion: Motion) {
  (across, down) = @extents()
  @zoom.follow(motion, across, down, most_zoom)
}

// Pans no farther than it has to.
pub fn Viewport.bring_into_view(edit self, point: Vec2) {
  seen = @camera()
  nearest = point.max(seen.top_left + margin).min(seen.top_left + seen.size - margin)
  (from, to) = (@pixel_of(point), @pixel_of(nearest))
  @follow(Motion { x: to.0, y: to.1, dx: to.0 - from.0, dy: to.1 - from.1 })
}

pub fn Viewport.middle(self) -> Vec2 { @point_at(@width / 2.0, @height / 2.0) }

pub fn Viewport.point_at(self, x: F64, y: F64) -> Vec2 {
  (across, down) = @extents()
  vec2(
    F32(zoom.point_at(x, @zoom.x, @zoom.scale, across)),
    F32(zoom.point_at(y, @zoom.y, @zoom.scale, down)),
  ) * block.size
}

pub fn Viewport.pixel_of(self, point: Vec2) -> (F64, F64) {
  (across, down) = @extents()
  share = (point / block.size).to_f64()
  (
    zoom.drawn_at(share.x, @zoom.x, @zoom.scale, across),
    zoom.drawn_at(share.y, @zoom.y, @zoom.scale, down),
  )
}

// How much of the block this many pixels span.
pub fn Viewport.meters(self, pixels: F64) -> F32 {
  @point_at(pixels, 0.0).x - @point_at(0.0, 0.0).x
}

pub fn Viewport.camera(self) -> Camera2d {
  top_left = @point_at(0.0, 0.0)
  Camera2d { top_left, size: @point_at(@width, @height) - top_left }
}
