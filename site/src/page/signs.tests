import test_tabs { BrowserTab, css, wait }

import ../block { Shop }
import ./helpers {
  Spot, aim, desktop, is_near, middle_of, move_mouse, open_paused, open_running, phone, pinch,
  resize, run_for, sign, small_desktop, spot, survey, touch,
}
import ../tools { Tool }

with test_tabs

// The fund, the tool, and whether anything can be undone or is being traced.
fn outcome(tab: BrowserTab) -> List<Text> {
  tab.texts(css(".fund, .tool[aria-pressed=true] span, .undo:enabled, .findings h2"))
}

test "a tap or Enter on a sign traces its doorway, and a second tap puts that away" {
  set_time_limit(300s)
  tab = open_paused(window: phone)
  tab.click("Curb")
  tab.tap(sign("Bakery"))
  wait(500ms)
  expect outcome(tab) == ["Trace", "132 coins", "The bakery is dry"]

  tab.tap(sign("Bakery"))
  wait(500ms)
  expect outcome(tab) == ["Trace", "132 coins"]

  tab.press_in(sign("Café"), "enter")
  wait(500ms)
  expect outcome(tab) == ["Trace", "132 coins", "The café is dry"]
}

test "a pinch with a finger on a sign zooms and builds nothing, whichever finger comes first" {
  set_time_limit(300s)
  tab = open_paused(window: phone)
  tab.click("Curb")
  (on_sign, from, to) =
    (middle_of(tab.bounding_box(sign("Bookshop"))), spot(tab, 22.5, 12.5), spot(tab, 22.5, 23.5))
  for is_first in [true, false] {
    pinch(tab, on_sign, from, to, still_is_first: is_first)
    expect outcome(tab) == ["Curb", "132 coins"] and not tab.is_disabled("Zoom out")
    tab.click("Show all")
  }
}

test "a pinch from a zoom button builds nothing, and one from a sign takes nothing back" {
  set_time_limit(300s)
  tab = open_paused(window: phone)
  tab.click("Curb")
  pinch(tab, middle_of(tab.bounding_box("Zoom out")), spot(tab, 22.5, 12.5), spot(tab, 22.5, 23.5))
  expect outcome(tab) == ["Curb", "132 coins"]

  tab.click("Take back")
  pinch(
    tab,
    middle_of(tab.bounding_box(sign("Bakery"))),
    spot(tab, 28.5, 8.5),
    spot(tab, 28.5, 19.5),
  )
  expect outcome(tab) == ["Take back", "132 coins"]
}

test "the wheel zooms over a sign and a drag pans from it, but a click still traces its doorway" {
  set_time_limit(300s)
  tab = open_paused()
  whole = survey(tab).scale
  tab.scroll_by(sign("Laundry"), 0.0, -300.0)
  expect survey(tab).scale > whole * 1.2

  before = middle_of(tab.bounding_box(sign("Laundry")))
  tab.hover(sign("Laundry"))
  tab.pointer_down()
  tab.point_at(css("main"), before.x - 20.0, before.y - 8.0)
  tab.pointer_up()
  wait(500ms)
  expect (middle_of(tab.bounding_box(sign("Laundry"))).x - before.x + 20.0).abs() < 1.0
  expect outcome(tab) == ["Trace", "132 coins"]

  tab.click("Curb")
  tab.click(sign("Laundry"))
  wait(500ms)
  expect outcome(tab) == ["Trace", "132 coins", "The laundry is dry"]

  tab.click("Hose")
  tab.point_at(css("main"), before.x - 20.0, before.y - 8.0)
  tab.pointer_down()
  run_for(tab, 1s)
  tab.pointer_up()
  wait(500ms)
  expect tab.texts(css(".source b"))[9] == "270 L" and outcome(tab) == ["Hose", "132 coins"]
}

// Takes back whatever a gesture did.
fn start_over(tab: BrowserTab) {
  for name in ["z", "escape"] { tab.press(name) }
  if not tab.is_disabled("Show all") { tab.click("Show all") }
}

test "no pinch builds or removes anything, wherever on the page its other finger is" {
  set_time_limit(600s)
  tab = open_paused(window: phone)

  // A refusal raises a notice. That's last on the page, and is tried first, before it goes.
  tab.click("Curb")
  touch(tab, 24.5, 10.5)
  things =
    tab.bounding_boxes(css(".toast, .sign, .zoom button, .toolbar > *, .panel h1")).reversed()
  spots = things.map(middle_of) + [spot(tab, 20.5, 30.5), Spot { x: 3.0, y: 100.0 }]
  expect spots.size == 18

  // One finger rests on a curb of the baker's, or slides from it onto the sidewalk.
  (from, to) = (spot(tab, 28.5, 11.5), spot(tab, 32.5, 13.5))
  tools = Tool.all.filter(tool => tool.builds())
  var built = List<(Int, Tool)>()
  for k, still in spots {
    for turn in 0..2 {
      tool = tools[(k + turn) % tools.size]
      tab.press("{Int(tool) + 1}")
      pinch(
        tab,
        still,
        from,
        if turn == 0 { to } else { from },
        still_is_first: (k + turn) % 2 == 0,
      )
      if outcome(tab) != [tool.label, "132 coins"] { built.push((k, tool)) }
      start_over(tab)
    }
  }

  expect built == []
}

type Gesture = mouse_drag | finger_drag | pinch

// Makes a gesture that begins at `at` and ends at `to`, and gives all that came of it.
fn try_out(tab: BrowserTab, gesture: Gesture, at: Spot, to: Spot) -> List<Text> {
  match gesture {
    :mouse_drag => {
      move_mouse(tab, at)
      tab.pointer_down()
      move_mouse(tab, to)
      tab.pointer_up()
    }
    :finger_drag => {
      tab.finger_down(css("main"), at.x, at.y)
      tab.finger_move(css("main"), to.x, to.y)
      tab.finger_up()
    }
    :pinch => pinch(tab, at, Spot { ..at, y: (at.y + to.y) / 2.0 }, to)
  }

  wait(500ms)
  seen = outcome(tab) + [survey(tab).scale.to_fixed(0), "{tab.is_focused(css("canvas"))}"]
  start_over(tab)
  seen
}

test "a drag, a pinch or the wheel does on each sign what it does on the roof beside it" {
  set_time_limit(600s)
  tab = open_paused()
  tab.scroll_by(css("canvas"), 0.0, -300.0)
  wheeled = survey(tab).scale
  start_over(tab)

  for k, shop in Shop.all {
    on_sign = middle_of(tab.bounding_box(sign(shop.label)))
    on_roof = Spot { ..on_sign, y: on_sign.y + 25.0 * F64(shop.facing()) }
    road = Spot { ..on_sign, y: spot(tab, 0.0, 17.5).y }
    for turn, gesture in Gesture.all {
      tool = Tool.all[(k * 3 + turn) % Tool.all.size]
      [from_sign, from_roof] = [on_sign, on_roof].map(at => {
        tab.click(tool.label)
        try_out(tab, gesture, at, road)
      }) else {
        panic("there are two")
      }

      expect from_sign == from_roof
    }

    tab.press("1")
    tab.scroll_by(sign(shop.label), 0.0, -300.0)
    expect (survey(tab).scale - wheeled).abs() < 0.01
    start_over(tab)
  }
}

test "a shop's sign doesn't keep the hose off its roof" {
  set_time_limit(300s)
  tab = open_running()
  tab.click("Hose")
  aim(tab, 22.0, 1.1)
  tab.pointer_down()
  wait(1s)
  tab.pointer_up()
  wait(500ms)
  expect tab.texts(css(".source b"))[9] == "270 L" and tab.count(css(".findings")) == 0
}

// Where a point of the block belongs when all of the block just fits in the middle of the canvas.
// The other tests find their places by the signs, so the signs are checked against this.
fn fitted(tab: BrowserTab, x: F64, y: F64) -> Spot {
  canvas = tab.bounding_box(css("canvas"))
  (middle, scale) = (middle_of(canvas), min(canvas.width / 54.0, canvas.height / 36.0))
  Spot { x: middle.x + (x - 27.0) * scale, y: middle.y + (y - 18.0) * scale }
}

test "each shop's sign is on its own roof, so places can be found by the signs in any window" {
  set_time_limit(300s)
  tab = open_paused()
  for (name, x, y) in [("Laundry", 5.5, 1.1), ("Bakery", 32.0, 1.1), ("Café", 47.5, 34.9)] {
    expect is_near(middle_of(tab.bounding_box(sign(name))), fitted(tab, x, y), 2.0)
  }

  // The page rounds the canvas's size to whole pixels.
  for window in [desktop, small_desktop, phone] {
    resize(tab, window)
    for (x, y) in [(0.0, 0.0), (54.0, 36.0)] {
      expect is_near(spot(tab, x, y), fitted(tab, x, y), 0.5)
    }
  }
}
