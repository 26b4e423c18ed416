// Where the tool is aimed. Every way for an aim to begin or end is in this file.
import shading { Vec2, vec2 }
import ../block
import ./map

// A pointer keeps its pixel of the window as the map moves, and the keys keep their point of the
// block.
type Aim = nowhere | pointer(x: F64, y: F64) | keys(Vec2)

var current = Aim.nowhere

// In the block's meters.
pub live point: Vec2? = match @current {
  :nowhere => none
  :pointer(x, y) => map.point_under(x, y)
  :keys(at) => at
}

// ## The pointer takes the aim with a press on the map, or a real move over it

pub fn take_by_pointer(event: PointerEvent) {
  @current = :pointer(event.client_x, event.client_y)
  map.find_corner()
}

// A browser may report a move when it's only what lies under the mouse that has changed, and that
// mustn't take the aim from the keys.
pub fn follow_pointer(event: PointerEvent) {
  if event.dx != 0.0 or event.dy != 0.0 or @current is not :keys(_) { take_by_pointer(event) }
}

// ## The pointer's aim ends when it has left the map

// A mouse that has only been covered, as by a notice, goes on aiming until it moves.
pub fn leave_map(event: PointerEvent) {
  is_within = 0.0 <= event.x < event.width and 0.0 <= event.y < event.height
  if @current is :pointer(..) and (event.touch or event.pen or not is_within) {
    @current = :nowhere
  }

  watch_mouse(event)
}

// Call this for a move anywhere on the page. If it's on the map, the aim has already followed it,
// to a fraction of a pixel that a mouse's event leaves out.
pub fn watch_mouse(event: PointerEvent) {
  :pointer(x, y) = @current else return
  if (event.client_x - x).abs() >= 1.0 or (event.client_y - y).abs() >= 1.0 { @current = :nowhere }
}

// ## The keys take the aim with an arrow, and keep it until the pointer takes it back

// The keys aim this far into a cell, and not at its very middle. That would be a tie between four
// squares for a wide tool, and rounding would choose among them.
const inset: F32 = 0.4

// With no aim, the keys start from the middle of the view.
fn start_for_keys() -> Vec2 { @point else map.framing.middle().map(F32.round) + inset }

pub fn step(by: Vec2) {
  (first_cell, last_cell) = (vec2(0, 0), block.size - 1)
  aim_keys_at((start_for_keys() + by).max(first_cell + inset).min(last_cell + inset))
}

// Gives the point where Enter uses the tool. The keys take the aim, unless the pointer has it.
pub fn press_enter() -> Vec2 {
  at = start_for_keys()
  if @current is not :pointer(..) { aim_keys_at(at) }
  at
}

fn aim_keys_at(at: Vec2) {
  @current = :keys(at)
  map.look_at(at)
}
