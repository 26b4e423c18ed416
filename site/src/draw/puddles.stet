// Standing and running water. Its sources show as marbled ribbons, each about as wide as its share.
import shading {
  Rgb, Rgba, Vec2, abs, black, floor, fract, mix, noise, saturate, smoothstep, srgb, transparent,
  vec2, white,
}
import ../water/sources { Source }
import ./maps { Dyes, Flow, Maps }
import ./paint { Scene, lot }

const tints: [Rgb; sources.count] = all_tints()

fn all_tints() -> [Rgb; sources.count] {
  var colors = [black; sources.count]
  for source in Source.all { colors[Int(source)] = srgb(source.tint) }
  colors
}

pub fn tint(source: Source) -> Rgb { tints[Int(source)] }

// A film that's thinner than this many millimeters only darkens the ground.
const shore_depth: F32 = 3.2

pub fn color_at(at: Vec2, maps: Maps, scene: Scene) -> Rgba {
  flow = maps.flow_at(at + wobble(at))
  if flow.depth < shore_depth * 0.7 { return transparent }

  grain = drifting_grain(at, flow.velocity, scene.time)
  surface(at, flow.depth, marbled(maps.dyes_at(at + wobble(at)), grain), grain, scene)
}

// This hides the grid that the shores would otherwise follow.
fn wobble(at: Vec2) -> Vec2 {
  vec2(noise(at * 1.1) - 0.5, noise(at * 1.1 + 37) - 0.5) * 0.45
}

// Water of some depth and color, with its shine and the rings that raindrops make. It's
// premultiplied.
pub fn surface(at: Vec2, depth: F32, color: Rgb, grain: F32, scene: Scene) -> Rgba {
  wet = smoothstep(shore_depth * 0.8, shore_depth, depth)
  deep = smoothstep(15, 160, depth)
  shore = smoothstep(shore_depth * 1.4, shore_depth, depth)
  shine = max(ripples(at, grain, scene.time) * 0.42, raindrop_rings(at, scene) * 0.6)

  // A pale tint is clearer than a strong one, so plain rain doesn't hide the street.
  strength = smoothstep(0.4, 0.2, min(color.r, min(color.g, color.b)))
  body = mix(0.12, 0.5, strength) + smoothstep(3, 26, depth) * 0.3 + deep * 0.15
  water = (color * mix(1, 0.6, deep) * (0.8 + grain * 0.4)).opaque() * body
  water.mix(color.mix(white, 0.65).opaque(), max(shine, shore * mix(0.1, 0.4, strength))) * wet
}

// A net of light that sways with the current, from 0.0 to 1.0.
fn ripples(at: Vec2, grain: F32, time: F32) -> F32 {
  one = noise(at * 1.3 + vec2(grain * 4, time * 0.5))
  other = noise(vec2(at.y, -at.x) * 1.6 - vec2(time * 0.4, grain * 3))
  (1 - abs(one - other)).powi(22) * smoothstep(0.25, 0.8, one)
}

// A pattern from 0.0 to 1.0 that's carried along by the water. It would soon be stretched to
// nothing, so three copies take turns to fade in, drift and fade out.
pub fn drifting_grain(at: Vec2, velocity: Vec2, time: F32) -> F32 {
  var sum: F32 = 0
  for k in 0..3 {
    turn = time / 2.4 + F32(k) / 3
    age = fract(turn)
    origin = at - velocity * ((age - 0.5) * 44) + vec2(F32(k) * 19, fract(floor(turn) * 0.37) * 50)
    sum += (noise(origin * vec2(0.45, 0.8)) - 0.5) * (1 - abs(age * 2 - 1))
  }

  sum + 0.5
}

// The sources are laid end to end by their shares, and the grain picks a place along them.
pub fn marbled(dyes: Dyes, grain: F32) -> Rgb {
  amounts = dyes.amounts()
  var total: F32 = 0.0001
  for k in 0..sources.count { total += amounts[k] }

  pick = 0.04 + abs(fract(grain * 2) * 2 - 1) * 0.92
  var ribbon = black, blend = black, start: F32 = 0
  for k in 0..sources.count {
    end = start + amounts[k] / total
    ribbon += tints[k]
      * (smoothstep(-0.04, 0.04, end - pick) - smoothstep(-0.04, 0.04, start - pick))
    blend += tints[k] * (end - start)
    start = end
  }

  ribbon.mix(blend, 0.25)
}

fn raindrop_rings(at: Vec2, scene: Scene) -> F32 {
  if scene.rain == 0 { return 0 }
  beat = scene.time * 1.5 + lot(at) * 9
  drop = lot(at + floor(beat % 50) * 61)
  offset = at.map(fract) - 0.5 - vec2(fract(drop * 31) - 0.5, fract(drop * 77) - 0.5) * 0.3
  ring = smoothstep(0.03 + scene.pixel, 0, abs(offset.length() - fract(beat) * 0.33))
  if drop < scene.rain * 0.8 { ring * saturate(1.2 - fract(beat) * 1.2) } else { 0 }
}
