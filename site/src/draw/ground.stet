// The road, the sidewalks, the square and whatever soil has been opened in them.
import shading { Rgb, Vec2, abs, floor, fract, mix, noise, smoothstep, srgb, vec2 }
import ../block
import ./maps { Land }
import ./paint { Scene, box, from_lines, lot, outline }

const asphalt = srgb(0x7d8089)
const road_paint = srgb(0xf2eee2)
const slab = srgb(0xdcd2bf)
const curbstone = srgb(0xefe9dc)
const cobble = srgb(0xcfb9a0)
const grass = srgb(0x86b455)
const earth = srgb(0x6b5138)
const moss = srgb(0x47763f)
const pebble = srgb(0xcfc6b4)

const road_middle = F32(block.road_top + block.road_bottom) / 2
const road_half_width = F32(block.road_bottom - block.road_top) / 2
const square_center: Vec2 = vec2(13.5, 29.5)

pub fn color_at(at: Vec2, land: Land, scene: Scene) -> Rgb {
  paved = paving(at, scene) * (0.94 + noise(at * 0.35) * 0.08 + noise(at * 9) * 0.04)
  wetness = smoothstep(0.3, 0.42, land.dampness * (0.7 + noise(at * 1.9) * 0.6)) * land.dampness
  damp = paved * mix(1, 0.72, wetness)
  if land.soil < 0.2 { return damp }

  bed = 0.5 - land.soil
  edged = damp.mix(earth, scene.inside(bed - 0.04))
  edged.mix(garden(at, land, scene), scene.inside(bed + 0.06))
}

fn paving(at: Vec2, scene: Scene) -> Rgb {
  from_road = abs(at.y - road_middle) - road_half_width
  if from_road < 0 { return road(at, -from_road, scene) }
  if from_road < 0.3 { return stones(curbstone, vec2(at.x / 1.5, 0.5), 0.03, scene) }
  if from_road < 4 { return stones(slab, vec2(at.x, at.y), 0.025, scene) }
  if at.y < road_middle { return bricks(cobble, at * vec2(1.4, 2.4), scene) }

  // The square's cobbles are laid in rings.
  offset = at - square_center
  ring = offset.length() * 1.8
  tone = if fract(floor(ring) / 5) < 0.1 { slab } else { cobble }
  stones(tone, vec2(offset.y.atan2(offset.x) * (floor(ring) + 0.5) * 0.8, ring), 0.05, scene)
}

fn road(at: Vec2, from_curb: F32, scene: Scene) -> Rgb {
  if from_curb < 0.7 {
    gutter = bricks(asphalt * 1.25, vec2(at.x * 1.8, from_curb / 0.35), scene)
    return gutter * mix(0.6, 1, smoothstep(0, 0.25, from_curb))
  }

  dash = box(vec2(from_lines(at.x - 2, 4), at.y - road_middle), vec2(1, 0.09))
  crossing = box(vec2(at.x - 14, from_lines(at.y + 0.05, 1.24)), vec2(1.6, 0.32))
  marking = if abs(at.x - 14) < 2.6 { max(crossing, 0.9 - from_curb) } else { dash }
  asphalt.mix(road_paint, scene.inside(marking) * (0.55 + noise(at * 5) * 0.35))
}

fn bricks(color: Rgb, at: Vec2, scene: Scene) -> Rgb {
  stones(color, vec2(at.x + floor(at.y) * 0.5, at.y), 0.06, scene)
}

// One stone for each square of the grid that `at` is measured in, with a joint around it.
fn stones(color: Rgb, at: Vec2, joint: F32, scene: Scene) -> Rgb {
  from_joint = min(from_lines(at.x, 1), from_lines(at.y, 1))
  color * (0.93 + lot(at) * 0.12) * mix(0.8, 1, smoothstep(0, joint + scene.pixel, from_joint))
}

fn garden(at: Vec2, land: Land, scene: Scene) -> Rgb {
  lawn = grass * (0.72 + noise(at * 1.3) * 0.3 + noise(at * vec2(11, 6)) * 0.22)
  bottom = earth.mix(moss, smoothstep(0.3, 0.7, noise(at * 2.2)))
  dug = lawn.mix(bottom, smoothstep(0.5, 0.7, land.hollow))
  pebbles = outline(land.hollow - 0.62, noise(at * 7) * 0.3 - 0.08)
  dug.mix(pebble, scene.inside(pebbles)) * mix(1, 0.55, land.soaked)
}
