// The player's hands: the tool that they hold, and what their pointer and keys do to the canvas.
import shading { Vec2, vec2 }
import extra/gestures { Motion }
import ../block { Shop }
import ../tools { Tool }
import ../trace { Target }
import ../viewport { Viewport }

// The world belongs to the task that runs it, so handlers leave their orders here.
pub type Order = work(Tool, from: Vec2, to: Vec2) | end_stroke | undo | look_ahead

pub var tool = Tool.trace
pub var view_of = Viewport {}

// Where the tool is aimed, in the block's meters.
pub var aim: Vec2? = none

pub var target: Target? = none

var pointers = gestures.Pointers.new()

// The finger that's left when a pinch ends shouldn't start to build.
var has_pinched = false
var is_key_held = false

// Whether a drag has begun a stroke, which lasts until it's let go.
var is_mid_stroke = false
var orders: List<Order> = []

// A trace dims the street, which would be a nuisance with any other tool.
pub fn choose(chosen: Tool) {
  @tool = chosen
  if chosen != :trace { stop_tracing() }
}

// Asking about the same place again puts the trace away.
pub fn ask_about(asked: Target?) {
  (@tool, @target) = (:trace, if asked == @target { none } else { asked })
}

pub fn trace_doorway(shop: Shop) { (@tool, @target) = (:trace, Target.doorway(shop)) }

pub fn stop_tracing() { @target = none }

pub fn look_ahead() { @orders.push(:look_ahead) }

pub fn undo() {
  if @pointers.count() == 0 { @orders.push(:undo) }
}

pub fn take_orders() -> List<Order> { replace(edit @orders, []) }

pub fn spraying_at() -> Vec2? {
  is_pressed = @pointers.count() == 1 and not @has_pinched
  if @tool == :hose and (is_pressed or @is_key_held) { @aim } else { none }
}

pub fn resize(width: F64, height: F64) {
  if (width, height) != (@view_of.width, @view_of.height) {
    @view_of = Viewport { ..@view_of, width, height }
  }
}

pub fn zoom_by(scale: F64) {
  @view_of.follow(Motion { x: @view_of.width / 2.0, y: @view_of.height / 2.0, scale })
}

// ## The pointer

pub fn press(event: PointerEvent) {
  if event.button != 0 { return }
  @pointers.press(event)
  @has_pinched = @pointers.count() > 1
  @aim = @view_of.point_at(event.x, event.y)
}

// Nothing is built until a press has become a drag or a tap, since it may be the start of a pinch.
pub fn move(event: PointerEvent) {
  @aim = @view_of.point_at(event.x, event.y)
  motion = @pointers.move(event) else return
  if @has_pinched or @tool == :trace {
    @view_of.follow(motion)
  } else if @tool.builds() and @tool != :drain {
    from = @view_of.point_at(motion.x - motion.dx, motion.y - motion.dy)
    @orders.push(:work(@tool, from: from, to: @view_of.point_at(motion.x, motion.y)))
    @is_mid_stroke = true
  }
}

pub fn lift(event: PointerEvent) {
  if @pointers.lift(event) { tap(@view_of.point_at(event.x, event.y)) }
  end_drag()
}

pub fn cancel(event: PointerEvent) {
  @pointers.cancel(event)
  end_drag()
}

fn end_drag() {
  if not @is_mid_stroke or @pointers.count() > 0 { return }
  @orders.push(:end_stroke)
  @is_mid_stroke = false
}

pub fn leave() { @aim = none }

pub fn turn_wheel(event: PointerEvent) {
  event.prevent_default()
  @view_of.follow(gestures.wheel(event, always_zooms: true))
}

fn tap(point: Vec2) {
  if @tool == :trace { ask_about(Target.under(point)) }
  if not @tool.builds() { return }
  @orders.push(:work(@tool, from: point, to: point))
  if not @is_mid_stroke { @orders.push(:end_stroke) }
}

// ## The keyboard

// The arrows aim the tool, and Enter uses it.
pub fn press_key(event: KeyEvent) {
  from = @aim else @view_of.middle().map(F32.round) + 0.4
  if event.key == "Enter" {
    if not @is_key_held { tap(from) }
    @is_key_held = true
    aim_at(from)
  } else if arrow(event.key) is some(step) {
    event.prevent_default()
    aim_at((from + step).max(vec2(0.4, 0.4)).min(block.size - 0.6))
  }
}

fn aim_at(point: Vec2) {
  @aim = point
  look_at(point)
}

// The keyboard has no drag, so the map follows it.
pub fn look_at(point: Vec2) { @view_of.bring_into_view(point) }

pub fn release_key() { @is_key_held = false }

table arrow(name: Str) -> Vec2? {
  "ArrowLeft"  => vec2(-1, 0)
  "ArrowRight" => vec2(1, 0)
  "ArrowUp"    => vec2(0, -1)
  "ArrowDown"  => vec2(0, 1)
  else         => none
}
