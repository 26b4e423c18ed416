import test_tabs { BrowserTab, css, wait }

import ../helpers { middle_of, open_paused, open_phone, pinch, run_for, scale, sign, spot }

with test_tabs

// The fund, the tool, and whether anything can be undone or is being traced.
fn outcome(tab: BrowserTab) -> List<Text> {
  tab.texts(css(".fund, .tool[aria-pressed=true] span, .undo:enabled, .findings h2"))
}

test "a pinch with a finger on a sign zooms and builds nothing, whichever finger comes first" {
  set_time_limit(300s)
  tab = open_phone()
  tab.click("Curb")
  (on_sign, from, to) =
    (middle_of(tab, sign("Bookshop")), spot(tab, 22.5, 12.5), spot(tab, 22.5, 23.5))
  for is_first in [true, false] {
    pinch(tab, on_sign, from, to, still_is_first: is_first)
    expect outcome(tab) == ["Curb", "132 coins"] and not tab.is_disabled("Zoom out")
    tab.click("Show all")
  }
}

test "a pinch from a zoom button builds nothing, and one from a sign takes nothing back" {
  set_time_limit(300s)
  tab = open_phone()
  tab.click("Curb")
  pinch(tab, middle_of(tab, "Zoom out"), spot(tab, 22.5, 12.5), spot(tab, 22.5, 23.5))
  expect outcome(tab) == ["Curb", "132 coins"]

  tab.click("Take back")
  pinch(tab, middle_of(tab, sign("Bakery")), spot(tab, 28.5, 8.5), spot(tab, 28.5, 19.5))
  expect outcome(tab) == ["Take back", "132 coins"]
}

test "the wheel zooms over a sign and a drag pans from it, but a click still traces its doorway" {
  set_time_limit(300s)
  tab = open_paused()
  tab.resize(1280, 720)
  wait(500ms)
  whole = scale(tab)
  tab.scroll_by(sign("Laundry"), 0.0, -300.0)
  expect scale(tab) > whole * 1.2

  before = middle_of(tab, sign("Laundry"))
  tab.hover(sign("Laundry"))
  tab.pointer_down()
  tab.point_at(css("main"), before.x - 20.0, before.y - 8.0)
  tab.pointer_up()
  wait(500ms)
  expect (middle_of(tab, sign("Laundry")).x - before.x + 20.0).abs() < 1.0
  expect outcome(tab) == ["Trace", "132 coins"]

  tab.click("Curb")
  tab.click(sign("Laundry"))
  wait(500ms)
  expect outcome(tab) == ["Trace", "132 coins", "The laundry is dry"]

  tab.click("Hose")
  tab.point_at(css("main"), before.x - 20.0, before.y - 8.0)
  tab.pointer_down()
  run_for(tab, 1s)
  tab.pointer_up()
  wait(500ms)
  expect tab.texts(css(".source b"))[9] == "270 L" and outcome(tab) == ["Hose", "132 coins"]
}
