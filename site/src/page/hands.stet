// The player's hands: what their pointer and keys do to the map.
import browser
import page
import shading { Vec2, vec2 }
import extra/gestures { Motion }
import ../block { Shop }
import ../trace { Target }
import ../viewport { Viewport }
import ./orders
import ./toolbox

pub var view_of = Viewport {}

// A pointer keeps its pixel of the window as the map moves, and the keys keep their point of the
// block.
type Aiming = pointer(x: F64, y: F64) | keys(Vec2)

var aiming: Aiming? = none

// Where the map's top left corner is in the window.
var corner = (0.0, 0.0)

// Where the tool is aimed, in the block's meters.
pub live aim: Vec2? = match @aiming {
  some(:pointer(x, y)) => @view_of.point_at(x - @corner.0, y - @corner.1)
  some(:keys(point)) => point
  none => none
}

var pointers = gestures.Pointers.new()

// What the latest press on the map has turned out to be, so far. A pinch stays one to the end,
// since the finger that's left shouldn't start to build.
type Gesture = tap | sign_tap | drag | pinch

var gesture = Gesture.tap
var is_key_held = false

pub fn undo() {
  if @pointers.count() == 0 { orders.give(:undo) }
}

pub fn spraying_at() -> Vec2? {
  is_pressed = @pointers.count() == 1 and @gesture != :pinch
  if toolbox.tool == :hose and (is_pressed or @is_key_held) { @aim } else { none }
}

pub fn resize(width: F64, height: F64) {
  if (width, height) != (@view_of.width, @view_of.height) {
    @view_of = Viewport { ..@view_of, width, height }
    if @aiming is some(:pointer(..)) and page.rect(".map") is some(map) { @corner = (map.x, map.y) }
  }
}

pub fn zoom_by(scale: F64) {
  @view_of.follow(Motion { x: @view_of.width / 2.0, y: @view_of.height / 2.0, scale })
}

// ## The pointer

pub fn press(event: PointerEvent) {
  if event.button != 0 { return }
  @pointers.press(event)
  is_on_sign = browser.event_of(event.handle)?.target?.as<HTMLButtonElement>() is not none
  @gesture = if @pointers.count() > 1 { :pinch } else if is_on_sign { :sign_tap } else { :tap }
  aim_by_pointer(event)
}

fn aim_by_pointer(event: PointerEvent) {
  @aiming = :pointer(event.client_x, event.client_y)
  @corner = (event.client_x - event.x, event.client_y - event.y)
}

// Call this for a press anywhere on the page, since one of a pinch's fingers may miss the map. Only
// a finger that comes down alone is primary.
pub fn watch_for_pinch(event: PointerEvent) {
  if event.touch
      and browser.event_of(event.handle)?.as<browser.PointerEvent>()?.is_primary == false {
    @gesture = :pinch
  }
}

// Nothing is built until a press has become a drag or a tap, since it may be the start of a pinch.
pub fn move(event: PointerEvent) {
  // A browser may report a move when it's only what lies under the mouse that has changed.
  if event.dx != 0.0 or event.dy != 0.0 or @aiming is not some(:keys(_)) { aim_by_pointer(event) }
  motion = @pointers.move(event) else return

  // A mouse gives the keys to what it's pressed on, and in a drag they belong to the map.
  if @gesture == :sign_tap and not event.touch { Window.focus("street") }
  if @gesture != :pinch { @gesture = :drag }
  if @gesture == :pinch or toolbox.tool == :trace {
    @view_of.follow(motion)
  } else if toolbox.tool.builds() and toolbox.tool != :drain {
    from = @view_of.point_at(motion.x - motion.dx, motion.y - motion.dy)
    orders.give(:work(toolbox.tool, from: from, to: @view_of.point_at(motion.x, motion.y)))
  }
}

pub fn lift(event: PointerEvent) {
  if @pointers.lift(event) and @gesture == :tap { tap(@view_of.point_at(event.x, event.y)) }
  end_stroke()
}

pub fn cancel(event: PointerEvent) {
  @pointers.cancel(event)
  end_stroke()
}

// A stroke lasts for as long as anything is down on the map.
fn end_stroke() {
  if @pointers.count() == 0 { orders.give(:end_stroke) }
}

// A browser may end a drag with a click too. One that's made by the keys has no count.
pub fn click_sign(shop: Shop, event: PointerEvent) {
  if event.click_count == 0 or @gesture is not :drag | :pinch { toolbox.ask_about(:doorway(shop)) }
}

// A mouse that has only been covered, as by a notice, goes on aiming until it moves.
pub fn leave(event: PointerEvent) {
  is_within = 0.0 <= event.x < event.width and 0.0 <= event.y < event.height
  if @aiming is some(:pointer(..)) and (event.touch or event.pen or not is_within) {
    @aiming = none
  }

  watch_mouse(event)
}

// Call this for a move anywhere on the page. If it's on the map, the aim has already followed it,
// to a fraction of a pixel that a mouse's event leaves out.
pub fn watch_mouse(event: PointerEvent) {
  some(:pointer(x, y)) = @aiming else return
  if (event.client_x - x).abs() >= 1.0 or (event.client_y - y).abs() >= 1.0 { @aiming = none }
}

pub fn turn_wheel(event: PointerEvent) {
  event.prevent_default()
  @view_of.follow(gestures.wheel(event, always_zooms: true))
}

fn tap(point: Vec2) {
  if toolbox.tool == :trace { toolbox.ask_about(Target.under(point)) }
  if toolbox.tool.builds() { orders.give(:work(toolbox.tool, from: point, to: point)) }
}

// ## The keyboard

// The arrows aim the tool, and Enter uses it.
pub fn press_key(event: KeyEvent) {
  from = @aim else @view_of.middle().map(F32.round) + 0.4
  if event.key == "Enter" {
    if not @is_key_held {
      tap(from)
      end_stroke()
    }

    @is_key_held = true
    if @aiming is not some(:pointer(..)) { aim_by_keys(from) }
  } else if arrow(event.key) is some(step) {
    event.prevent_default()
    aim_by_keys((from + step).max(vec2(0.4, 0.4)).min(block.size - 0.6))
  }
}

fn aim_by_keys(point: Vec2) {
  @aiming = :keys(point)
  look_at(point)
}

// The keyboard has no drag, so the map follows it.
pub fn look_at(point: Vec2) { @view_of.bring_into_view(point) }

pub fn release_key() { @is_key_held = false }

table arrow(name: Str) -> Vec2? {
  "ArrowLeft"  => vec2(-1, 0)
  "ArrowRight" => vec2(1, 0)
  "ArrowUp"    => vec2(0, -1)
  "ArrowDown"  => vec2(0, 1)
  else         => none
}
