// The shops' front rooms, which are drawn with their ceilings off. `at.x` is measured from a shop's
// west wall, and `at.y` back from its front.
import shading { Rgb, Vec2, abs, direction, floor, fract, mix, smoothstep, srgb, vec2, white }
import ../block { Shop }
import ./paint { Paint, box, circle, from_lines, lot, outline }

pub const depth = block.room_depth

const boards = srgb(0xd9b382)
const tiles = srgb(0xf3ede0)
const timber = srgb(0x7a4e30)
const crust = srgb(0xd9933e)
const steel = srgb(0x8b97a3)
const leaf = srgb(0x3f8a44)

const bright: [Rgb; 5] = [
  srgb(0xe0493c), srgb(0xf5c033), srgb(0x3f86c9), srgb(0xf08fb4), srgb(0x6fb545),
]

pub fn bright_color(chance: F32) -> Rgb { bright[(chance * 5).to_int_clamped(0, 4)] }

// The middle of a shop's room in the block, and half of its size.
pub fn bounds(shop: Shop) -> (Vec2, Vec2) {
  half = vec2(F32(shop.right - shop.left), depth) / 2
  (vec2(F32(shop.left) + half.x, shop.doorway().y - half.y * F32(shop.facing())), half)
}

pub fn flooring(shop: Shop, at: Vec2) -> Rgb {
  if shop is :bookshop | :cafe | :grocer {
    board = vec2(at.x / 2.2 + floor(at.y / 0.3) * 0.37, at.y / 0.3)
    return boards * (0.82 + lot(board) * 0.25)
      * mix(0.8, 1, smoothstep(0, 0.03, from_lines(at.y, 0.3)))
  }

  is_dark = fract((floor(at.x / 0.55) + floor(at.y / 0.55)) / 2) > 0.25
  tiles * (if is_dark { 0.76 } else { 1 })
}

// Each shop has a row of its own wares along the back wall.
pub fn furnish(edit paint: Paint, shop: Shop, at: Vec2, width: F32, time: F32) {
  bays = floor((width - 1) / 1.5)
  along = (at.x - width / 2) / 1.5 + bays / 2
  if along < 0 or along >= bays { return }

  in_bay = vec2((fract(along) - 0.5) * 1.5, at.y - depth + 1)
  chance = lot(vec2(along, 3))
  if shop == :cafe {
    return cafe_table(edit paint, in_bay + vec2(0, fract(floor(along) / 2) * 1.2))
  }

  paint.shadow(box(in_bay, vec2(0.7, 0.65)), 0.15)
  match shop {
    :laundry => washer(edit paint, in_bay, time * (2 + chance * 4), bright_color(chance))
    :bookshop => bookcase(edit paint, in_bay, at.x)
    :bakery => loaves(edit paint, in_bay)
    else => crate(edit paint, in_bay, bright_color(fract(floor(along) * 0.21)), shop == :florist)
  }
}

fn washer(edit paint: Paint, at: Vec2, turn: F32, laundry: Rgb) {
  paint.fill(box(at, vec2(0.62, 0.6), 0.12), white)
  paint.fill(circle(at, 0.46), steel)
  paint.fill(circle(at, 0.36), steel * 0.25)
  paint.fill(circle(at - direction(turn) * 0.14, 0.19), laundry)
}

fn bookcase(edit paint: Paint, at: Vec2, x: F32) {
  paint.fill(box(at, vec2(0.72, 0.62)), timber)
  book = vec2(x / 0.17, at.y / 0.6)
  spine = box(
    vec2(from_lines(x + 0.085, 0.17), abs(at.y) - 0.29),
    vec2(0.07, 0.15 + lot(book + 9) * 0.09),
  )
  paint.fill(max(spine, abs(at.x) - 0.64), bright_color(lot(book)) * 0.85)
}

fn loaves(edit paint: Paint, at: Vec2) {
  paint.fill(box(at, vec2(0.7, 0.6), 0.06), timber)
  loaf = vec2(from_lines(at.x, 0.42), at.y)
  shape = max(box(loaf, vec2(0.16, 0.48), 0.16), abs(at.x) - 0.63)
  paint.fill(shape, crust)
  paint.fill(max(shape + 0.05, from_lines(at.y + loaf.x, 0.24) - 0.03), tiles)
}

fn crate(edit paint: Paint, at: Vec2, color: Rgb, has_flowers: Bool) {
  rim = box(at, vec2(0.64, 0.6), if has_flowers { 0.55 } else { 0.04 })
  paint.fill(rim, if has_flowers { leaf } else { timber })
  piece = vec2(from_lines(at.x, 0.36), from_lines(at.y, 0.36))
  paint.fill(max(circle(piece, 0.16), rim + 0.07), color * (1.15 - piece.length() * 2))
}

fn cafe_table(edit paint: Paint, at: Vec2) {
  paint.shadow(circle(at, 0.55), 0.15)
  paint.fill(circle(vec2(at.x, abs(at.y) - 0.62), 0.24), timber)
  paint.fill(circle(at, 0.5), bright[0])
  paint.fill(outline(circle(at, 0.42), 0.05), tiles)
  paint.fill(circle(at - 0.1, 0.12), white)
}
