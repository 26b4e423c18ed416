// Where the words on the map go. Lengths are in the block's meters, and `em` is the size of a
// trace's text on the map, which is larger on a smaller screen.
import shading { Vec2, vec2 }
import ./block { Place, Shop }
import ./draw/trails
import ./report { Blame }
import ./trace { Feeder, Trace }
import ./water/sources { Source }

// The room that each is given, in ems. It's enough for a wide font, and for five digits of blame.
const sign_size: Vec2 = vec2(8, 1.75)
const share_size: Vec2 = vec2(6, 1.75)
pub const blame_size: Vec2 = vec2(14, 2)

// This doesn't divide a room's height, so rounding can't make a label twitch as the map is panned.
const nudge: F32 = 0.3

// The part of the map that some words are given. `at` is its middle.
pub data Room { at: Vec2, size: Vec2 }

// What a trace writes on the map: a source's share where its trail begins, or a barrier's blame.
pub type Caption = share(Feeder, origin: Vec2) | blame(Blame, soaked: Shop)

pub data Label { caption: Caption, room: Room }

// A shop's sign never moves.
pub fn sign_at(shop: Shop) -> Vec2 { shop.roof_center() - vec2(0, F32(shop.facing()) * 1.7) }

fn sign_rooms(em: F32) -> List<Room> {
  Shop.all.map(shop => Room { at: sign_at(shop), size: sign_size * em })
}

fn Room.overlaps(self, other: Room) -> Bool {
  (@at.x - other.at.x).abs() * 2 < @size.x + other.size.x
    and (@at.y - other.at.y).abs() * 2 < @size.y + other.size.y
}

// Moves south if `way` is 1, or north if it's -1, as far as it has to.
fn Room.moved_clear(self, taken: [Room], way: Int, em: F32) -> Room {
  claim every other in taken { not result.overlaps(other) }

  var room = self
  while taken.any(other => room.overlaps(other)) { room.at.y += F32(way) * nudge * em }
  room
}

// Moves `gap` to the north or the south, and then farther if it has to. The better side is the one
// that's on the block, is nearer and hides fewer of these curbs, and otherwise it's the north.
fn Room.moved_aside(self, gap: F32, taken: [Room], curbs: [Place], em: F32) -> Room {
  claim every other in taken { not result.overlaps(other) }

  half = @size / 2
  x = min(max(@at.x, half.x), block.size.x - half.x)
  north = Room { ..self, at: vec2(x, @at.y - gap) }.moved_clear(taken, -1, em)
  south = Room { ..self, at: vec2(x, @at.y + gap) }.moved_clear(taken, 1, em)
  if south.drawback(@at, curbs) + 0.1 < north.drawback(@at, curbs) { south } else { north }
}

fn Room.drawback(self, wanted: Vec2, curbs: [Place]) -> F32 {
  is_on_block = @size.y / 2 <= @at.y <= block.size.y - @size.y / 2
  hidden = curbs.count(at => @overlaps(Room { at: block.center(at), size: Vec2.zero() }))
  (@at.y - wanted.y).abs() + F32(hidden) + (if is_on_block { 0 } else { 1000 })
}

// Rain has no share on the map, since it falls everywhere.
pub fn captions(found: Trace) -> List<Caption> {
  claim if found.shop is some(state) {
    every blame in state.blames { result.has(:blame(blame, soaked: state.shop)) }
  }

  shares =
    found.feeders.filter_map(feeder => Caption.share(feeder, origin: try trails.origin(feeder)))
  state = found.shop else return shares
  shares + state.blames.map(blame => Caption.blame(blame, soaked: state.shop))
}

// What's placed later gives way: the roofs' shares are first, then the shops' barriers, the
// street's curbs, and the hoses' shares.
fn in_turn(all: [Caption]) -> List<Caption> {
  claim is_permutation(result, all)

  all.sorted_by(caption => match caption {
    :share(feeder, _) => if Shop.with_roof(feeder.source) is none { 3 } else { 0 }
    :blame(blame, _) => if blame.barrier == :street { 2 } else { 1 }
  })
}

pub fn lay_out(all: [Caption], street_curbs: [Place], em: F32) -> List<Label> {
  claim identical(result.map(label => label.caption), in_turn(all))
  claim every label in result {
    every sign in sign_rooms(em) { not label.room.overlaps(sign) }
  }

  claim every later in 0..result.size {
    every earlier in 0..later { not result[later].room.overlaps(result[earlier].room) }
  }

  var labels = List<Label>()
  for caption in in_turn(all) {
    taken = sign_rooms(em) + labels.map(label => label.room)
    labels.push(Label { caption, room: caption.room(street_curbs, taken, em) })
  }

  labels
}

fn Caption.room(self, street_curbs: [Place], taken: [Room], em: F32) -> Room {
  claim every other in taken { not result.overlaps(other) }

  match self {
    :share(feeder, origin) => room_for_share(feeder.source, origin, taken, em)
    :blame(blame, soaked) => match blame.barrier {
      :shop(shop) => room_before(shop, taken, em)
      :street => room_by_street_curbs(soaked, street_curbs, taken, em)
    }
  }
}

// A roof's share moves from under its sign toward the street. A hose's stands clear of its nozzle.
fn room_for_share(source: Source, origin: Vec2, taken: [Room], em: F32) -> Room {
  room = Room { at: origin, size: share_size * em }
  shop = Shop.with_roof(source) else return room.moved_aside(2 * em, taken, [], em)
  room.moved_clear(taken, shop.facing(), em)
}

// In front of a shop's door, and then out into the road.
fn room_before(shop: Shop, taken: [Room], em: F32) -> Room {
  at = shop.doorway() + vec2(0, F32(shop.facing()) * 3.1)
  Room { at, size: blame_size * em }.moved_clear(taken, shop.facing(), em)
}

fn room_by_street_curbs(traced: Shop, curbs: [Place], taken: [Room], em: F32) -> Room {
  nearest = curbs.min_by(at => (block.center(at) - traced.doorway()).length())
    else return room_before(traced, taken, em)
  room = Room { at: block.center(nearest), size: blame_size * em }
  room.moved_aside((room.size.y + 1) / 2, taken, curbs, em)
}
