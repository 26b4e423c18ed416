import test_tabs { BrowserTab, css, wait }

import ../helpers { brightness, draw, look_ahead, open_world, stroke }

with test_tabs

fn coins(tab: BrowserTab) -> Text { tab.texts(css(".fund"))[0] }

fn reading(tab: BrowserTab) -> Text { tab.texts(css(".aimed"))[0] }

// Whether a cell has the outline, going by the middle of its west side.
fn is_outlined(tab: BrowserTab, x: F64, y: F64) -> Bool { brightness(tab, x, y + 0.5) > 700 }

test "after zooming out under a still mouse, the outline and the figure are of the cell under it" {
  set_time_limit(300s)
  tab = open_world()
  tab.press("p")
  tab.resize(1280, 720)
  look_ahead(tab)
  tab.press("6")
  while not tab.is_disabled("Zoom in") { tab.click("Zoom in") }
  tab.point_at(css("main"), 792.0, 284.0)
  while not tab.is_disabled("Zoom out") { tab.scroll_by(css("canvas"), 0.0, 300.0) }
  draw(tab)
  expect reading(tab).starts_with("Here: 105 mm at its deepest")
  expect is_outlined(tab, 45.0, 15.0) and not is_outlined(tab, 31.0, 17.0)

  tab.press("l")
  tab.pointer_down()
  tab.pointer_up()
  wait(500ms)
  expect coins(tab) == "92 coins"
  stroke(tab, "Take back", 45.0, 15.0, 45.0, 15.0)
  expect coins(tab) == "132 coins"
}
