// The world belongs to the task that runs it, so handlers leave their orders here for its next
// frame.
import shading { Vec2 }
import ../tools { Tool }

pub type Order = work(Tool, from: Vec2, to: Vec2) | end_stroke | undo | look_ahead

var waiting: List<Order> = []

pub fn give(take order: Order) { @waiting.push(order) }

// They come in the order that they were given.
pub fn take_all() -> List<Order> { replace(edit @waiting, []) }
