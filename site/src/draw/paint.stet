// Flat shapes for shaders. A shape is a distance in meters from a point to its outline, which is
// negative inside it.
import shading {
  Rgb, Rgba, Vec2, abs, black, floor, random, saturate, smoothstep, transparent, vec2,
}

// What every shader may need to know. `time` is the world's seconds, and `clock` runs on during a
// pause. `pixel` is the width of one in meters, and `rain` runs from 0.0 to 1.0.
pub data Scene { time: F32, clock: F32, pixel: F32, rain: F32 }

// The sun is in the northwest, so a thing that's one meter high casts its shadow this far.
pub const shadow_fall: Vec2 = vec2(0.32, 0.4)

// How much of a pixel a shape covers.
pub fn Scene.inside(self, shape: F32) -> F32 { saturate(0.5 - shape / @pixel) }

// The color of one pixel, built up in layers. It's premultiplied.
pub type Paint { scene: Scene, pub readonly color: Rgba = transparent }

pub fn Paint.new(scene: Scene) -> Paint { Paint { scene } }

pub fn Paint.wash(edit self, color: Rgb, opacity: F32) {
  @color = @color.mix(color.opaque(), opacity)
}

pub fn Paint.lay(edit self, premultiplied: Rgba) {
  @color = @color * (1 - premultiplied.a) + premultiplied
}

pub fn Paint.fill(edit self, shape: F32, color: Rgb) { @wash(color, @scene.inside(shape)) }

pub fn Paint.shadow(edit self, shape: F32, blur: F32) {
  @wash(black, smoothstep(blur, -blur, shape) * 0.42)
}

pub fn circle(at: Vec2, radius: F32) -> F32 { at.length() - radius }

pub fn box(at: Vec2, half_size: Vec2, rounding: F32 = 0) -> F32 {
  beyond = at.abs() - half_size + rounding
  beyond.max(Vec2.zero()).length() + min(max(beyond.x, beyond.y), 0) - rounding
}

pub fn stroke(at: Vec2, from: Vec2, to: Vec2, radius: F32) -> F32 {
  along = saturate((at - from).dot(to - from) / max((to - from).length_squared(), 0.0001))
  circle(at - from.mix(to, along), radius)
}

pub fn outline(shape: F32, width: F32) -> F32 { abs(shape) - width / 2 }

// The distance to the nearest multiple of `spacing`.
pub fn from_lines(x: F32, spacing: F32) -> F32 { abs(x - floor(x / spacing + 0.5) * spacing) }

// A random number from 0.0 to 1.0 for each square of a grid.
pub fn lot(at: Vec2) -> F32 {
  (x, y) =
    (floor(at.x).to_int_clamped(-20_000, 20_000), floor(at.y).to_int_clamped(-20_000, 20_000))
  random(x + y * 40_009)
}
