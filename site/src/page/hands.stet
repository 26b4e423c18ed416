// The player's hands: what a press, a drag, a pinch or a key on the map does with the tool.
import browser
import shading { Vec2, vec2 }
import extra/gestures
import ../block { Shop }
import ../trace { Target }
import ./aim
import ./map
import ./orders
import ./toolbox

// What the latest press on the map has turned out to be, so far. A pinch stays one to the end,
// since the finger that's left shouldn't start to build.
type Gesture = tap | sign_tap | drag | pinch

var pointers = gestures.Pointers.new()
var gesture = Gesture.tap
var is_enter_held = false

// ## Using the tool

fn tap(point: Vec2) {
  if toolbox.tool == :trace { toolbox.ask_about(Target.under(point)) }
  if toolbox.tool.builds() { orders.give(:work(toolbox.tool, from: point, to: point)) }
}

// A stroke lasts for as long as anything is down on the map.
fn end_stroke() {
  if @pointers.count() == 0 { orders.give(:end_stroke) }
}

pub fn undo() {
  if @pointers.count() == 0 { orders.give(:undo) }
}

pub fn spraying_at() -> Vec2? {
  is_pressed = @pointers.count() == 1 and @gesture != :pinch
  if toolbox.tool == :hose and (is_pressed or @is_enter_held) { aim.point } else { none }
}

// ## The pointer

pub fn press(event: PointerEvent) {
  if event.button != 0 { return }
  @pointers.press(event)
  is_on_sign = browser.event_of(event.handle)?.target?.as<HTMLButtonElement>() is not none
  @gesture = if @pointers.count() > 1 { :pinch } else if is_on_sign { :sign_tap } else { :tap }
  aim.take_by_pointer(event)
}

// Call this for a press anywhere on the page, since one of a pinch's fingers may miss the map. Only
// a finger that comes down alone is primary.
pub fn watch_for_pinch(event: PointerEvent) {
  if event.touch
      and browser.event_of(event.handle)?.as<browser.PointerEvent>()?.is_primary == false {
    @gesture = :pinch
  }
}

// Nothing is built until a press has become a drag or a tap, since it may be the start of a pinch.
pub fn move(event: PointerEvent) {
  aim.follow_pointer(event)
  motion = @pointers.move(event) else return

  // A mouse gives the keys to what it's pressed on, and in a drag they belong to the map.
  if @gesture == :sign_tap and not event.touch { Window.focus("street") }
  if @gesture != :pinch { @gesture = :drag }
  if @gesture == :pinch or toolbox.tool == :trace {
    map.follow(motion)
  } else if toolbox.tool.builds_along_a_drag() {
    from = map.framing.point_at(motion.x - motion.dx, motion.y - motion.dy)
    orders.give(:work(toolbox.tool, from: from, to: map.framing.point_at(motion.x, motion.y)))
  }
}

pub fn lift(event: PointerEvent) {
  if @pointers.lift(event) and @gesture == :tap { tap(map.framing.point_at(event.x, event.y)) }
  end_stroke()
}

pub fn cancel(event: PointerEvent) {
  @pointers.cancel(event)
  end_stroke()
}

// A browser may end a drag with a click too. One that's made by the keys has no count.
pub fn click_sign(shop: Shop, event: PointerEvent) {
  if event.click_count == 0 or @gesture is not :drag | :pinch { toolbox.ask_about(:doorway(shop)) }
}

// ## The keyboard

// The arrows aim the tool, and Enter uses it.
pub fn press_key(event: KeyEvent) {
  if event.key == "Enter" {
    press_enter()
  } else if arrow(event.key) is some(step) {
    event.prevent_default()
    aim.step(step)
  }
}

// A key that's held repeats, and only its first press is a tap.
fn press_enter() {
  point = aim.press_enter()
  if @is_enter_held { return }
  @is_enter_held = true
  tap(point)
  end_stroke()
}

pub fn release_enter() { @is_enter_held = false }

table arrow(name: Str) -> Vec2? {
  "ArrowLeft"  => vec2(-1, 0)
  "ArrowRight" => vec2(1, 0)
  "ArrowUp"    => vec2(0, -1)
  "ArrowDown"  => vec2(0, 1)
  else         => none
}
