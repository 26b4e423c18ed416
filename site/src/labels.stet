// Where the labels of the barriers that are to blame go. Lengths are in the block's meters.
import shading { Vec2, vec2 }
import ./block { Shop }
import ./report { Blame }

// The room that a label is given, in ems. It's enough for five digits in a wide font.
pub const room: Vec2 = vec2(14, 2)

// This doesn't divide the room's height, so rounding can't make a label twitch as the map is
// panned.
const nudge: F32 = 0.3

// `at` is the label's middle.
pub data Label { blame: Blame, at: Vec2 }

fn Label.covers(self, other: Label, em: F32) -> Bool {
  (@at.x - other.at.x).abs() < room.x * em and (@at.y - other.at.y).abs() < room.y * em
}

// Each label goes in front of its shop's door, or the traced one, and then out into the road until
// it's clear of those before it. `em` is the size of their text on the map, which is larger on a
// smaller screen.
pub fn lay_out(blames: [Blame], traced: Shop, em: F32) -> List<Label> {
  claim result.map(label => label.blame) == blames
  claim every later in 0..result.size {
    every earlier in 0..later { not result[later].covers(result[earlier], em) }
  }

  var labels = List<Label>()
  for blame in blames {
    shop = if blame.barrier is :shop(owner) { owner } else { traced }
    outward = vec2(0, F32(shop.facing()))
    var label = Label { blame, at: shop.doorway() + outward * 3.1 }
    while labels.any(other => label.covers(other, em)) { label.at += outward * (nudge * em) }
    labels.push(label)
  }

  labels
}
