// Where the labels of the barriers that are to blame go. Lengths are in the block's meters, and
// `em` is the size of their text on the map, which is larger on a smaller screen.
import shading { Vec2, vec2 }
import ./block { Place, Shop }
import ./report { Blame }

// The room that a label is given, in ems. It's enough for five digits in a wide font.
pub const label_size: Vec2 = vec2(14, 2)

// This doesn't divide a room's height, so rounding can't make a label twitch as the map is panned.
const nudge: F32 = 0.3

// The part of the map that some words are given. `at` is its middle.
pub data Room { at: Vec2, size: Vec2 }

pub data Label { blame: Blame, room: Room }

fn Room.overlaps(self, other: Room) -> Bool {
  (@at.x - other.at.x).abs() * 2 < @size.x + other.size.x
    and (@at.y - other.at.y).abs() * 2 < @size.y + other.size.y
}

// Moves south if `way` is 1, or north if it's -1, as far as it has to.
fn Room.moved_clear(self, taken: [Room], way: Int, em: F32) -> Room {
  claim every other in taken { not result.overlaps(other) }

  var room = self
  while taken.any(other => room.overlaps(other)) { room.at.y += F32(way) * nudge * em }
  room
}

// Moves `gap` to the north or the south, and then farther if it has to. The better side is the one
// that's on the block, is nearer and hides fewer of these curbs, and otherwise it's the north.
fn Room.moved_aside(self, gap: F32, taken: [Room], curbs: [Place], em: F32) -> Room {
  claim every other in taken { not result.overlaps(other) }

  half = @size / 2
  x = min(max(@at.x, half.x), block.size.x - half.x)
  north = Room { ..self, at: vec2(x, @at.y - gap) }.moved_clear(taken, -1, em)
  south = Room { ..self, at: vec2(x, @at.y + gap) }.moved_clear(taken, 1, em)
  if south.drawback(@at, curbs) + 0.1 < north.drawback(@at, curbs) { south } else { north }
}

fn Room.drawback(self, wanted: Vec2, curbs: [Place]) -> F32 {
  is_on_block = @size.y / 2 <= @at.y <= block.size.y - @size.y / 2
  hidden = curbs.count(at => @overlaps(Room { at: block.center(at), size: Vec2.zero() }))
  (@at.y - wanted.y).abs() + F32(hidden) + (if is_on_block { 0 } else { 1000 })
}

// The street's label is placed last, so that it's the one that gives way.
fn in_turn(blames: [Blame]) -> List<Blame> {
  claim is_permutation(result, blames)

  blames.sorted_by(blame => blame.barrier == :street)
}

pub fn lay_out(blames: [Blame], traced: Shop, street_curbs: [Place], em: F32) -> List<Label> {
  claim result.map(label => label.blame) == in_turn(blames)
  claim every later in 0..result.size {
    every earlier in 0..later { not result[later].room.overlaps(result[earlier].room) }
  }

  var labels = List<Label>()
  for blame in in_turn(blames) {
    taken = labels.map(label => label.room)
    room = match blame.barrier {
      :shop(shop) => room_before(shop, taken, em)
      :street => room_by_street_curbs(traced, street_curbs, taken, em)
    }

    prove every other in taken { not room.overlaps(other) }
    labels.push(Label { blame, room })
  }

  labels
}

// In front of a shop's door, and then out into the road.
fn room_before(shop: Shop, taken: [Room], em: F32) -> Room {
  at = shop.doorway() + vec2(0, F32(shop.facing()) * 3.1)
  Room { at, size: label_size * em }.moved_clear(taken, shop.facing(), em)
}

fn room_by_street_curbs(traced: Shop, curbs: [Place], taken: [Room], em: F32) -> Room {
  nearest = curbs.min_by(at => (block.center(at) - traced.doorway()).length())
    else return room_before(traced, taken, em)
  room = Room { at: block.center(nearest), size: label_size * em }
  room.moved_aside((room.size.y + 1) / 2, taken, curbs, em)
}
