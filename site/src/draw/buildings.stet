// The shops: a front room with whatever water has got in, and behind it a roof in its source's
// tint.
import gpu
import graphics { RenderPass }
import shading {
  Quad, Rgb, Rgba, Vec2, abs, black, floor, fract, mix, noise, smoothstep, sqrt, srgb, vec2, white,
}
import ../block { Shop }
import ../water/cell { liter }
import ../water/street { Street }
import ./maps { Dyes }
import ./paint { Paint, Scene, box, circle, from_lines, lot, outline, shadow_fall, stroke }
import ./puddles
import ./rooms

const plaster = srgb(0xf6efe2)
const masonry = srgb(0x594d48)
const slate = srgb(0x8a8280)
const glass = srgb(0xaed8e6)
const brass = srgb(0xd8a53c)
const hose_tint = puddles.tint(:hose)

const length = F32(block.north_fronts)

// `corner` is the west end of the front wall. `door` and `spout` are measured from there.
data Building {
  shop: Shop,
  corner: Vec2,
  width: F32,
  facing: F32,
  door: F32,
  spout: F32,
  tint: Rgb,
  flood_liters: F32,
  dyes: Dyes,
  is_hosed: Bool,
}

pub fn draw(edit pass: RenderPass, street: Street, hosed: Shop?, scene: Scene) {
  shops = gpu.Buffer.of(Shop.all.map(shop => Building.of(shop, street, hosed == shop)))
  pass.draw_quads(
    shops,
    :alpha,
    shop => shop.quad(),
    (pixel, shop) => shop.shadow_at(pixel.position_2d()),
  )
  pass.draw_quads(
    shops,
    :premultiplied,
    shop => shop.quad(),
    (pixel, shop) => shop.color_at(pixel.position_2d(), scene),
  )
}

fn Building.of(shop: Shop, street: Street, is_hosed: Bool) -> Building {
  flood = street.floor(shop).water
  Building {
    shop,
    corner: vec2(F32(shop.left), shop.doorway().y),
    width: F32(shop.right - shop.left),
    facing: F32(shop.facing()),
    door: F32(shop.door - shop.left) + 0.5,
    spout: F32(shop.spout - shop.left) + 0.5,
    tint: puddles.tint(shop.roof),
    flood_liters: F32(flood.total) / F32(liter),
    dyes: Dyes.of(flood),
    is_hosed,
  }
}

// This has room for the shadow.
fn Building.quad(self) -> Quad {
  Quad.rectangle(@corner + vec2(@width, -length * @facing) / 2, vec2(@width + 5, length + 5), 0)
}

// Meters east of the corner, and back from the front.
fn Building.local(self, at: Vec2) -> Vec2 { (at - @corner) * vec2(1, -@facing) }

fn Building.footprint(self, at: Vec2) -> F32 {
  box(at - vec2(@width / 2, length), vec2(@width / 2, length))
}

fn Building.shadow_at(self, at: Vec2) -> Rgba {
  near = @footprint(@local(at - shadow_fall * 0.8))
  far = @footprint(@local(at - shadow_fall * 2.2))
  black.with_alpha(smoothstep(0.35, -0.3, min(near, far)) * 0.3)
}

fn Building.color_at(self, point: Vec2, scene: Scene) -> Rgba {
  var paint = Paint(scene)
  at = @local(point)
  if @footprint(at) < 0.1 and at.y < rooms.depth { @paint_room(edit paint, at, scene) }
  @paint_front(edit paint, at)
  @paint_roof(edit paint, at)
  @paint_gutter(edit paint, at, scene)
  paint.color
}

fn Building.paint_room(self, edit paint: Paint, at: Vec2, scene: Scene) {
  room = box(at - vec2(@width, rooms.depth) / 2, vec2(@width, rooms.depth) / 2 - 0.28)
  paint.fill(@footprint(at), rooms.flooring(@shop, at))
  paint.fill(box(at - vec2(@door, 0.75), vec2(0.7, 0.35), 0.08), @tint * 0.35)

  // The flood spreads from the door, and deepens once it has reached the walls.
  from_door = at - vec2(@door, 0)
  reach = sqrt(@flood_liters / 14) - from_door.length() * (0.8 + noise(at * 0.9) * 0.4)
  if reach > 0 {
    grain = puddles.drifting_grain(at + @corner, from_door.normalize_or_zero() * 0.012, scene.time)
    color = puddles.marbled(@dyes, grain)
    indoors = Scene { ..scene, rain: 0 }
    paint.lay(puddles.surface(at, min(reach * 30, 18 + @flood_liters / 40), color, grain, indoors))
  }

  rooms.furnish(edit paint, @shop, at, @width, scene.time)
  paint.wash(black, smoothstep(-0.6, 0, room) * 0.3 * scene.inside(@footprint(at)))
  paint.fill(max(@footprint(at), -room), masonry)
}

fn Building.paint_front(self, edit paint: Paint, at: Vec2) {
  paint.fill(box(at - vec2(@door, 0.12), vec2(0.95, 0.17), 0.04), brass)

  // The window and its awning take up the longer side of the front.
  (from, to) = if @door > @width / 2 { (F32(2), @door - 2) } else { (@door + 2, @width - 2.2) }
  across = vec2(at.x - (from + to) / 2, at.y)
  paint.fill(box(across - vec2(0, 0.15), vec2((to - from) / 2, 0.07)), glass)

  scallop = circle(vec2(from_lines(at.x - 0.25, 0.5), at.y + 0.3), 0.25)
  awning = max(min(max(at.y, -0.3 - at.y), scallop), max(abs(across.x) - (to - from) / 2, at.y))
  paint.fill(awning, (if fract(at.x) < 0.5 { @tint } else { plaster }) * (1 + at.y * 0.3))
}

fn Building.paint_roof(self, edit paint: Paint, at: Vec2) {
  ridge: F32 = 8.2
  roof = max(@footprint(at) - 0.02, rooms.depth - 0.1 - at.y)
  if roof > 0.1 { return }

  course = abs(at.y - ridge) / 0.48
  tile = vec2(at.x / 0.55 + floor(course) / 2, course)
  lap = fract(course) + (fract(tile.x) - 0.5).powi(2) * 1.1
  sunward: F32 = if (at.y - ridge) * @facing > 0 { 1.0 } else { 0.74 }
  color = @tint.mix(slate, 0.3) * sunward
  paint.fill(roof, color * (0.86 + lot(tile) * 0.16) * mix(0.72, 1.05, fract(lap)))
  paint.fill(max(roof, abs(at.y - ridge) - 0.13), color * 0.6)
  paint.fill(outline(roof + 0.08, 0.2), masonry)

  chimney = at - vec2(mix(@width - 1.4, 1.4, @spout / @width), 8.9)
  paint.shadow(box(chimney - shadow_fall * vec2(1, -@facing), vec2(0.65, 0.45)), 0.12)
  paint.fill(box(chimney, vec2(0.6, 0.38), 0.05), plaster * 0.7)
  paint.fill(circle(vec2(abs(chimney.x) - 0.27, chimney.y), 0.17), masonry * 0.4)
}

// The gutter runs along the eaves to a downspout, which crosses the room to reach the street.
fn Building.paint_gutter(self, edit paint: Paint, at: Vec2, scene: Scene) {
  bend = vec2(@spout, rooms.depth)
  gutter = stroke(at, vec2(0.3, rooms.depth), vec2(@width - 0.3, rooms.depth), 0.17)
  pipe = min(gutter, stroke(at, bend, vec2(@spout, -0.25), 0.17))
  paint.fill(pipe - 0.03, masonry)
  paint.fill(pipe + 0.04, slate * 1.6)

  to_go = abs(at.x - @spout) + at.y
  pulse = smoothstep(0.5, 1, fract(to_go * 0.7 + scene.time * 2.5))
  (tint, flow) = if @is_hosed {
    (hose_tint, F32(1))
  } else {
    (@tint, smoothstep(0, 0.2, scene.rain))
  }

  paint.wash(tint.mix(white, pulse * 0.6), scene.inside(pipe + 0.04) * flow)
}
