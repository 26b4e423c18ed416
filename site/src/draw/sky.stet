// The light that falls on the block, and the rain that falls through it.
import gpu
import graphics { RenderPass }
import shading {
  Quad, Rgb, Vec2, exp, floor, fract, mix, noise, random, rgb, smoothstep, vec2, white,
}
import ../block { Shop }
import ../weather { Weather }
import ./maps { Maps }
import ./paint { Scene, box, stroke }
import ./rooms
import ./scenery { lamps }

const sunlight = rgb(1, 0.98, 0.93)
const stormlight = rgb(0.52, 0.6, 0.74)
const sunset = rgb(0.95, 0.6, 0.46)
const moonlight = rgb(0.11, 0.15, 0.33)
const lamplight = rgb(1, 0.76, 0.42)

const shop_rooms: [(Vec2, Vec2); block.shop_count] = all_rooms()

fn all_rooms() -> [(Vec2, Vec2); block.shop_count] {
  var found = [(Vec2.zero(), Vec2.zero()); block.shop_count]
  for shop in Shop.all { found[Int(shop)] = rooms.bounds(shop) }
  found
}

pub fn draw_light(edit pass: RenderPass, weather: Weather, maps: Maps, scene: Scene) {
  (cloud, dark) = (weather.cloudiness(), weather.darkness())
  ambient = sunlight
    .mix(stormlight, cloud)
    .mix(sunset, smoothstep(0, 0.4, dark))
    .mix(moonlight, smoothstep(0.25, 1, dark))
  switched_on = max(smoothstep(0.2, 0.6, dark), smoothstep(0.5, 0.9, cloud) * 0.55)
  pass.fill_with_alpha(:multiply, pixel => {
    at = pixel.position_2d()
    daylight = ambient * cloud_shadow(at, cloud, scene.time)
    lit = daylight + (white - daylight) * lamplight * (lamp_glow(at) * switched_on)

    // Water keeps more of its brightness, so that its tints can be told apart in any light.
    lit.mix(white, smoothstep(3, 20, maps.flow_at(at).depth) * 0.4).opaque()
  })
}

fn cloud_shadow(at: Vec2, cloudiness: F32, time: F32) -> F32 {
  drifted = at - vec2(1.3, 0.4) * time
  cover = noise(drifted * 0.07) * 0.7 + noise(drifted * 0.19) * 0.3
  mix(1, 0.8, smoothstep(0.6, 0.72, cover + cloudiness * 0.15))
}

// From 0.0 to 1.0. The shops' own light spills out of their fronts, but doesn't reach their roofs.
fn lamp_glow(at: Vec2) -> F32 {
  var glow: F32 = 0
  for lamp in lamps { glow += exp((at - lamp).length_squared() * -0.09) * 0.8 }
  for (middle, half) in shop_rooms {
    outside = box(at - middle, half)
    is_street = F32(block.north_fronts) < at.y < F32(block.south_fronts)
    glow += if is_street { exp(-max(outside, 0) * 0.8) * 0.5 } else { smoothstep(0, -0.2, outside) }
  }

  min(glow, 1)
}

const most_streaks = 900
const slant: Vec2 = vec2(0.35, 0.94)

data Streak { at: Vec2, opacity: F32 }

pub fn draw_rain(edit pass: RenderPass, scene: Scene) {
  streaks = List.filled_by((scene.rain * F32(most_streaks)).to_int_clamped(0, most_streaks), k => {
    beat = scene.time * 2.4 + random(k)
    seed = (floor(beat).to_int_clamped(0, 100_000) * most_streaks + k) * 2
    landing = vec2(random(seed), random(seed + 1)) * block.size
    Streak { at: landing - slant * ((1 - fract(beat)) * 5), opacity: fract(beat) * 0.45 }
  })

  pass.draw_quads(
    gpu.Buffer.of(streaks),
    :alpha,
    streak => Quad.stroke(streak.at - slant, streak.at, 0.12),
    (pixel, streak) => {
      line = stroke(pixel.position_2d(), streak.at - slant, streak.at, 0.015)
      white.with_alpha(scene.inside(line) * pixel.uv.x * streak.opacity)
    },
  )
}
