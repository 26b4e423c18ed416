import test_tabs { BoundingBox, BrowserTab, css, open_tab, wait }

import ./page/helpers {
  Spot, aim, brightness, coins, color, desktop, draw, holds, hue, is_near, middle_of, open_paused,
  open_running, open_with_curbs, phone, phone_on_its_side, resize, sign, skip, small_desktop, spot,
  stroke, survey, touch,
}
import ./tools { Tool }

with test_tabs

test "each tool changes the street where it's used, and is paid for" {
  set_time_limit(300s)
  tab = open_running(has_gpu: true)
  expect coins(tab) == "132 coins"
  stroke(tab, "Curb", (2, 16), (6, 16))
  tab.click("Lift paving")
  touch(tab, 22.0, 17.0)
  tab.click("Hollow")
  touch(tab, 27.0, 17.0)
  tab.press("6")
  touch(tab, 32.5, 16.5)
  draw(tab)
  expect coins(tab) == "60 coins"
  expect color(tab, 4.5, 16.45).r > 220 and color(tab, 8.5, 16.45).r < 150
  expect hue(color(tab, 22.0, 17.0)) == "green" and color(tab, 32.5, 16.5).r < 90
  expect color(tab, 27.0, 17.0).b < 90 and color(tab, 27.0, 17.0).g < color(tab, 22.0, 17.0).g

  stroke(tab, "Take back", (1, 16), (7, 16))
  draw(tab)
  expect coins(tab) == "80 coins" and color(tab, 4.5, 16.45).r < 150
}

test "a full drain's coins are shown on their way, without moving the map, until they've come" {
  set_time_limit(300s)
  tab = open_running()
  tab.click("Drain")
  touch(tab, 44.5, 21.5)
  skip(tab, 40s)
  tab.press("p")
  tab.click("Take back")
  expect tab.has_text(css(".hint"), "A drain's coins wait until it's empty.")
  expect coins(tab) == "92 coins"

  frames = map_frames(tab)
  touch(tab, 44.5, 21.5)
  expect coins(tab) == "92 coins, 40 on their way"
  expect map_frames(tab) == frames

  skip(tab, 14s)
  expect coins(tab) == "132 coins"
}

fn map_frames(tab: BrowserTab) -> List<BoundingBox> {
  [desktop, phone, phone_on_its_side, small_desktop].map(window => {
    resize(tab, window)
    tab.bounding_box(css("canvas"))
  })
}

test "the hint for Take back isn't cut short" {
  set_time_limit(300s)
  tab = open_running()
  tab.click("Take back")
  for window in [desktop, small_desktop, phone] {
    resize(tab, window)
    expect tab.bounding_box(css(".hint span")).height <= tab.bounding_box(css(".hint")).height
  }
}

test "a shop's sign doesn't keep the hose off its roof" {
  set_time_limit(300s)
  tab = open_running()
  tab.click("Hose")
  aim(tab, 22.0, 1.1)
  tab.pointer_down()
  wait(1s)
  tab.pointer_up()
  wait(500ms)
  expect tab.texts(css(".source b"))[9] == "270 L" and tab.count(css(".findings")) == 0
}

test "a doorway can't be built on, and the page says why" {
  set_time_limit(300s)
  tab = open_running(has_gpu: true)
  tab.click("Curb")
  touch(tab, 24.5, 10.5)
  expect tab.is_visible("A doorway has to stay clear for customers.")
  expect coins(tab) == "132 coins"
}

test "the keyboard can build too" {
  tab = open_tab("/")
  tab.press("3")
  for name in ["enter", "right", "enter"] { tab.press_in(css("canvas"), name) }
  wait(500ms)
  expect coins(tab) == "124 coins"
}

test "the keyboard shows where each tool is aimed" {
  set_time_limit(1200s)
  tab = open_paused(has_gpu: true)
  draw(tab)
  expect brightness(tab, 27.0, 18.5) < 450
  tab.press_in(css("canvas"), "left")
  unseen = Tool.all.filter(tool => {
    tab.press("{Int(tool) + 1}")
    draw(tab)
    brightness(tab, 27.0, 18.5) <= 650
  })

  expect unseen == []
}

test "holding P leaves the game paused" {
  tab = open_running()
  tab.key_down("p")
  tab.key_repeat("p")
  tab.key_up("p")
  expect tab.attribute("Pause", "aria-pressed") == "true"
}

test "a shortcut that's held down acts once" {
  set_time_limit(300s)
  for command in commands() {
    tab = open_running()
    name = command.keys.strip_prefix("mod+") else command.keys
    if name != command.keys { tab.key_down("ctrl") }
    tab.key_down(name)
    pressed = tab.texts(css("[aria-pressed=true]"))
    tab.key_repeat(name)
    expect tab.texts(css("[aria-pressed=true]")) == pressed
    tab.close()
  }
}

// The buttons of the map and the toolbar that the first day's notice covers, in a window this big.
fn buttons_under_notice(tab: BrowserTab, width: Int, height: Int) -> Int {
  tab.resize(width, height)
  notice = tab.bounding_box(css(".toast"))
  tab.bounding_boxes(css(".zoom button, .toolbar button")).count(button => button.overlaps(notice))
}

test "a notice covers none of the map's or the toolbar's buttons" {
  set_time_limit(300s)
  tab = open_running()
  skip(tab, 30s)
  windows = [
    (1920, 1080), (1280, 720), (1260, 700), (1000, 560), (700, 500), (844, 390), (568, 320),
    (768, 1024), (390, 800), (320, 568),
  ]

  expect windows.filter(((width, height)) => buttons_under_notice(tab, width, height) > 0) == []
}

// The names, shares, labels and prices that something overlaps, or that the map's frame cuts off.
fn hard_to_read(tab: BrowserTab) -> List<Text> {
  words = css(".sign, .share, .tool small")
  (boxes, frame) = (tab.bounding_boxes(words), tab.bounding_box(css(".stage")))
  others = tab.bounding_boxes(css(".tool svg, .tool span, .zoom button, .toast"))
  pinned = tab.count(css(".pin"))
  var hidden = List<Text>()
  for k, text in tab.texts(words) {
    box = boxes[k]
    is_covered = (boxes + others).count(other => other.overlaps(box)) > 1
    if is_covered or (k < pinned and not is_within(box, frame)) { hidden.push(text) }
  }

  hidden
}

fn is_within(box: BoundingBox, frame: BoundingBox) -> Bool {
  frame.x <= box.x <= frame.x + frame.width - box.width
    and frame.y <= box.y <= frame.y + frame.height - box.height
}

test "on a phone, a trace leaves every name, roof's percentage and price readable" {
  set_time_limit(300s)
  tab = open_with_curbs((13, 10), (13, 13), has_gpu: true)
  skip(tab, 44s)
  tab.press("p")
  tab.click(sign("Florist"))
  for window in [phone, phone_on_its_side] {
    resize(tab, window)
    expect tab.count(css(".sign")) == 6 and tab.texts(css(".share")) == ["88%", "4%"]
    expect tab.count(css(".toast")) == 1 and hard_to_read(tab) == []
  }
}

test "on a phone, the outlook's figures are in view with the map and the tools, and hide no words" {
  set_time_limit(300s)
  tab = open_running()
  skip(tab, 30s)
  tab.press("p")

  // It comes into view even if the panel had been scrolled away.
  resize(tab, phone)
  tab.scroll_by(css(".panel"), 0.0, 400.0)
  tab.press("l")
  stroke(tab, "Take back", (28, 11), (32, 11))
  wait(1s)
  expect tab.count(css(".prospect strong")) >= 3 and tab.count(css(".toast")) == 1

  for is_tracing in [false, true] {
    if is_tracing { tab.click(sign("Bookshop")) }
    for (width, height) in [phone, phone_on_its_side, (844, 390), desktop] {
      resize(tab, (width, height))
      window = BoundingBox { x: 0.0, y: 0.0, width: F64(width), height: F64(height) }
      panel = tab.bounding_box(css(".panel"))
      figures = tab.bounding_boxes(css(".prospect > *, .morning, .aimed, [role=tab]"))
      expect figures.all(box => is_within(box, panel))
      expect tab.bounding_boxes(css(".panel, canvas, .toolbar button"))
        .all(box => is_within(box, window))
      expect not tab.overflows_horizontally(css("html, .panel, .prospect, .prospect > *, .aimed"))
      expect hard_to_read(tab) == []

      // On a phone that's on its side, a notice lies over the panel.
      notice = tab.bounding_box(css(".toast"))
      expect height < 480 or not figures.any(box => box.overlaps(notice))
    }
  }
}

test "Undo is in view by the tools, with its name, and looks unlike Take back" {
  set_time_limit(300s)
  tab = open_running()
  for window in [phone, phone_on_its_side, (320, 568), (844, 390), (800, 600), desktop] {
    resize(tab, window)
    (undo, name) = (tab.bounding_box("Undo"), tab.bounding_box(css(".undo span")))
    expect is_within(undo, tab.bounding_box(css(".toolbar")))
    expect is_within(undo, tab.bounding_box(css("html"))) and is_within(name, undo)
    expect name.width > 20.0 and undo.height >= 32.0 and hard_to_read(tab) == []
    expect tab.bounding_boxes(css(".toolbar > *")).count(box => box.overlaps(undo)) == 1
  }

  // A larger phone on its side still has all of the buttons in one row.
  resize(tab, (844, 390))
  expect tab.bounding_box(css(".toolbar")).height == 32.0

  (arrow, eraser) =
    (css(".undo path:first-child"), css("[aria-label='Take back'] path:first-child"))
  expect tab.attribute(arrow, "d") != tab.attribute(eraser, "d")
}

test "whatever is traced, on any phone or a larger screen, no words hide any others" {
  set_time_limit(300s)
  tab = open_with_curbs((18, 10), (18, 13))
  skip(tab, 36s)

  // The hose is left beside two names, and on the roof whose spout is at the map's edge.
  tab.click("Hose")
  for (x, y) in [(11.5, 4.5), (28.5, 35.5), (3.5, 5.5)] {
    aim(tab, x, y)
    tab.pointer_down()
    wait(500ms)
    tab.pointer_up()
  }

  tab.press("p")
  tab.click("Trace")
  var hidden = List<((Int, Int), Text)>()
  for (x, y) in [(7.5, 10.4), (24.5, 10.4), (45.5, 25.6), (44.5, 17.5), (11.5, 4.5), (28.5, 35.5)] {
    resize(tab, small_desktop)
    touch(tab, x, y)
    expect tab.count(css(".share")) > 0
    for window in [phone, (320, 568), phone_on_its_side, (667, 375), (844, 390), desktop] {
      resize(tab, window)
      hidden += hard_to_read(tab).map(text => (window, text))
    }
  }

  expect hidden == []
}

test "on a phone it all fits, and a pinch zooms without building anything" {
  set_time_limit(300s)
  tab = open_running(window: phone)
  tab.click("Curb")
  expect not tab.overflows_horizontally(css("html"))
    and not tab.overflows_horizontally(css(".panel"))

  tab.finger_down(css("canvas"), 170.0, 130.0)
  tab.finger_down(css("canvas"), 200.0, 130.0, finger: 2)
  tab.finger_move(css("canvas"), 260.0, 130.0, finger: 2)
  tab.finger_up(finger: 2)
  tab.finger_move(css("canvas"), 160.0, 130.0)
  tab.finger_up()
  wait(500ms)
  expect not tab.is_disabled("Zoom out") and coins(tab) == "132 coins"
}

test "zooming in enlarges the picture, and a touch still lands under the pointer" {
  set_time_limit(300s)
  tab = open_running(has_gpu: true)
  whole = survey(tab).scale
  tab.click("Zoom in")

  // It's twice the scale, about the block's middle.
  zoomed = survey(tab)
  expect (zoomed.scale - 2.0 * whole).abs() < 0.01
  expect is_near(zoomed.spot(27.0, 18.0), middle_of(zoomed.canvas), 0.5)

  tab.click("Drain")
  touch(tab, 31.5, 18.5)
  tab.click("Show all")
  draw(tab)
  expect color(tab, 31.5, 18.5).r < 90 and color(tab, 36.5, 19.5).r > 100
  tab.click("Zoom in")
  draw(tab)
  expect color(tab, 31.5, 18.5).r < 90
}

fn is_on_map(tab: BrowserTab, name: Str) -> Bool {
  tab.bounding_box(sign(name)).overlaps(tab.bounding_box(css(".stage")))
}

test "the arrows can reach a corner of the block that's been zoomed out of view" {
  set_time_limit(300s)
  tab = open_running()
  tab.click("Zoom in")
  expect not is_on_map(tab, "Laundry")
  for _ in 0..22 {
    for name in ["left", "up"] { tab.press_in(css("canvas"), name) }
  }

  expect is_on_map(tab, "Laundry")
}

test "tabbing to a sign that's out of view doesn't push the map out of its frame" {
  set_time_limit(300s)
  tab = open_running()
  tab.click("Zoom in")
  tab.focus(css("canvas"))
  for _ in 0..6 { tab.press("tab") }
  expect tab.is_focused(sign("Café")) and is_on_map(tab, "Café")
  expect tab.bounding_box(css("canvas")) == tab.bounding_box(css(".stage"))
}

// Whether the canvas fills its frame, and has this point of the block on it.
fn is_in_view(tab: BrowserTab, x: F64, y: F64) -> Bool {
  [frame, canvas] = tab.bounding_boxes(css(".stage, canvas")) else { panic("there's one of each") }
  canvas == frame and holds(frame, spot(tab, x, y))
}

test "at any zoom, on a phone too, whatever the keyboard is on is in view" {
  set_time_limit(300s)
  for (window, zooms) in [(small_desktop, 1), (small_desktop, 2), (phone, 2)] {
    tab = open_paused(window: window)
    for _ in 0..zooms { tab.click("Zoom in") }
    wait(500ms)

    var x = 27.4, y = 18.4
    for (name, dx, dy, presses) in [
      ("left", -1.0, 0.0, 27), ("up", 0.0, -1.0, 18), ("right", 1.0, 0.0, 53),
      ("down", 0.0, 1.0, 35),
    ] {
      for _ in 0..presses {
        tab.press_in(css("canvas"), name)
        (x, y) = (x + dx, y + dy)
        expect is_in_view(tab, x, y)
      }
    }

    signs = [(5.5, 1.1), (22.0, 1.1), (32.0, 1.1), (48.0, 1.1), (35.0, 34.9), (47.5, 34.9)]
    for k, (across, down) in signs + signs[..5].reversed() {
      tab.press(if k < signs.size { "tab" } else { "shift+tab" })
      expect is_in_view(tab, across, down)
    }

    tab.close()
  }
}

test "nothing that's clicked at random breaks the page" {
  set_time_limit(300s)
  open_running().run_random_steps(25)
}

// Where a point of the block belongs when all of the block just fits in the middle of the canvas.
// The other tests find their places by the signs, so the signs are checked against this.
fn fitted(tab: BrowserTab, x: F64, y: F64) -> Spot {
  canvas = tab.bounding_box(css("canvas"))
  (middle, scale) = (middle_of(canvas), min(canvas.width / 54.0, canvas.height / 36.0))
  Spot { x: middle.x + (x - 27.0) * scale, y: middle.y + (y - 18.0) * scale }
}

test "each shop's sign is on its own roof, so places can be found by the signs in any window" {
  set_time_limit(300s)
  tab = open_paused()
  for (name, x, y) in [("Laundry", 5.5, 1.1), ("Bakery", 32.0, 1.1), ("Café", 47.5, 34.9)] {
    expect is_near(middle_of(tab.bounding_box(sign(name))), fitted(tab, x, y), 2.0)
  }

  // The page rounds the canvas's size to whole pixels.
  for window in [desktop, small_desktop, phone] {
    resize(tab, window)
    for (x, y) in [(0.0, 0.0), (54.0, 36.0)] {
      expect is_near(spot(tab, x, y), fitted(tab, x, y), 0.5)
    }
  }
}
