import test_tabs { BrowserTab, css, wait }

import ./helpers {
  color, draw, holds, is_near, middle_of, open_paused, open_running, phone, sign, small_desktop,
  spot, survey, touch,
}

with test_tabs

test "zooming in enlarges the picture, and a touch still lands under the pointer" {
  set_time_limit(300s)
  tab = open_running(has_gpu: true)
  whole = survey(tab).scale
  tab.click("Zoom in")

  // It's twice the scale, about the block's middle.
  zoomed = survey(tab)
  expect (zoomed.scale - 2.0 * whole).abs() < 0.01
  expect is_near(zoomed.spot(27.0, 18.0), middle_of(zoomed.canvas), 0.5)

  tab.click("Drain")
  touch(tab, 31.5, 18.5)
  tab.click("Show all")
  draw(tab)
  expect color(tab, 31.5, 18.5).r < 90 and color(tab, 36.5, 19.5).r > 100
  tab.click("Zoom in")
  draw(tab)
  expect color(tab, 31.5, 18.5).r < 90
}

fn is_on_map(tab: BrowserTab, name: Str) -> Bool {
  tab.bounding_box(sign(name)).overlaps(tab.bounding_box(css(".stage")))
}

test "the arrows can reach a corner of the block that's been zoomed out of view" {
  set_time_limit(300s)
  tab = open_running()
  tab.click("Zoom in")
  expect not is_on_map(tab, "Laundry")
  for _ in 0..22 {
    for name in ["left", "up"] { tab.press_in(css("canvas"), name) }
  }

  expect is_on_map(tab, "Laundry")
}

test "tabbing to a sign that's out of view doesn't push the map out of its frame" {
  set_time_limit(300s)
  tab = open_running()
  tab.click("Zoom in")
  tab.focus(css("canvas"))
  for _ in 0..6 { tab.press("tab") }
  expect tab.is_focused(sign("Café")) and is_on_map(tab, "Café")
  expect tab.bounding_box(css("canvas")) == tab.bounding_box(css(".stage"))
}

// Whether the canvas fills its frame, and has this point of the block on it.
fn is_in_view(tab: BrowserTab, x: F64, y: F64) -> Bool {
  [frame, canvas] = tab.bounding_boxes(css(".stage, canvas")) else { panic("there's one of each") }
  canvas == frame and holds(frame, spot(tab, x, y))
}

test "at any zoom, on a phone too, whatever the keyboard is on is in view" {
  set_time_limit(300s)
  for (window, zooms) in [(small_desktop, 1), (small_desktop, 2), (phone, 2)] {
    tab = open_paused(window: window)
    for _ in 0..zooms { tab.click("Zoom in") }
    wait(500ms)

    var x = 27.4, y = 18.4
    for (name, dx, dy, presses) in [
      ("left", -1.0, 0.0, 27), ("up", 0.0, -1.0, 18), ("right", 1.0, 0.0, 53),
      ("down", 0.0, 1.0, 35),
    ] {
      for _ in 0..presses {
        tab.press_in(css("canvas"), name)
        (x, y) = (x + dx, y + dy)
        expect is_in_view(tab, x, y)
      }
    }

    signs = [(5.5, 1.1), (22.0, 1.1), (32.0, 1.1), (48.0, 1.1), (35.0, 34.9), (47.5, 34.9)]
    for k, (across, down) in signs + signs[..5].reversed() {
      tab.press(if k < signs.size { "tab" } else { "shift+tab" })
      expect is_in_view(tab, across, down)
    }

    tab.close()
  }
}
