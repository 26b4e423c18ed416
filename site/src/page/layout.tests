// That the page fits its window, and that nothing covers its words or buttons, on phones too.
import test_tabs { BoundingBox, BrowserTab, css, wait }

import ./helpers {
  aim, desktop, open_running, open_with_curbs, phone, phone_on_its_side, resize, sign, skip,
  small_desktop, stroke, touch,
}

with test_tabs

test "on a phone, neither the page nor the panel is too wide" {
  set_time_limit(300s)
  tab = open_running(window: phone)
  tab.click("Curb")
  wait(500ms)
  expect not tab.overflows_horizontally(css("html"))
    and not tab.overflows_horizontally(css(".panel"))
}

// The names, shares, labels and prices that something overlaps, or that the map's frame cuts off.
fn hard_to_read(tab: BrowserTab) -> List<Text> {
  words = css(".sign, .share, .tool small")
  (boxes, frame) = (tab.bounding_boxes(words), tab.bounding_box(css(".stage")))
  others = tab.bounding_boxes(css(".tool svg, .tool span, .zoom button, .toast"))
  pinned = tab.count(css(".pin"))
  var hidden = List<Text>()
  for k, text in tab.texts(words) {
    box = boxes[k]
    is_covered = (boxes + others).count(other => other.overlaps(box)) > 1
    if is_covered or (k < pinned and not is_within(box, frame)) { hidden.push(text) }
  }

  hidden
}

fn is_within(box: BoundingBox, frame: BoundingBox) -> Bool {
  frame.x <= box.x <= frame.x + frame.width - box.width
    and frame.y <= box.y <= frame.y + frame.height - box.height
}

test "on a phone, a trace leaves every name, roof's percentage and price readable" {
  set_time_limit(300s)
  tab = open_with_curbs((13, 10), (13, 13), has_gpu: true)
  skip(tab, 44s)
  tab.press("p")
  tab.click(sign("Florist"))
  for window in [phone, phone_on_its_side] {
    resize(tab, window)
    expect tab.count(css(".sign")) == 6 and tab.texts(css(".share")) == ["88%", "4%"]
    expect tab.count(css(".toast")) == 1 and hard_to_read(tab) == []
  }
}

test "whatever is traced, on any phone or a larger screen, no words hide any others" {
  set_time_limit(300s)
  tab = open_with_curbs((18, 10), (18, 13))
  skip(tab, 36s)

  // The hose is left beside two names, and on the roof whose spout is at the map's edge.
  tab.click("Hose")
  for (x, y) in [(11.5, 4.5), (28.5, 35.5), (3.5, 5.5)] {
    aim(tab, x, y)
    tab.pointer_down()
    wait(500ms)
    tab.pointer_up()
  }

  tab.press("p")
  tab.click("Trace")
  var hidden = List<((Int, Int), Text)>()
  for (x, y) in [(7.5, 10.4), (24.5, 10.4), (45.5, 25.6), (44.5, 17.5), (11.5, 4.5), (28.5, 35.5)] {
    resize(tab, small_desktop)
    touch(tab, x, y)
    expect tab.count(css(".share")) > 0
    for window in [phone, (320, 568), phone_on_its_side, (667, 375), (844, 390), desktop] {
      resize(tab, window)
      hidden += hard_to_read(tab).map(text => (window, text))
    }
  }

  expect hidden == []
}

test "on a phone, the outlook's figures are in view with the map and the tools, and hide no words" {
  set_time_limit(300s)
  tab = open_running()
  skip(tab, 30s)
  tab.press("p")

  // It comes into view even if the panel had been scrolled away.
  resize(tab, phone)
  tab.scroll_by(css(".panel"), 0.0, 400.0)
  tab.press("l")
  stroke(tab, "Take back", (28, 11), (32, 11))
  wait(1s)
  expect tab.count(css(".prospect strong")) >= 3 and tab.count(css(".toast")) == 1

  for is_tracing in [false, true] {
    if is_tracing { tab.click(sign("Bookshop")) }
    for (width, height) in [phone, phone_on_its_side, (844, 390), desktop] {
      resize(tab, (width, height))
      window = BoundingBox { x: 0.0, y: 0.0, width: F64(width), height: F64(height) }
      panel = tab.bounding_box(css(".panel"))
      figures = tab.bounding_boxes(css(".prospect > *, .morning, .aimed, [role=tab]"))
      expect figures.all(box => is_within(box, panel))
      expect tab.bounding_boxes(css(".panel, canvas, .toolbar button"))
        .all(box => is_within(box, window))
      expect not tab.overflows_horizontally(css("html, .panel, .prospect, .prospect > *, .aimed"))
      expect hard_to_read(tab) == []

      // On a phone that's on its side, a notice lies over the panel.
      notice = tab.bounding_box(css(".toast"))
      expect height < 480 or not figures.any(box => box.overlaps(notice))
    }
  }
}

test "Undo is in view by the tools, with its name, and looks unlike Take back" {
  set_time_limit(300s)
  tab = open_running()
  for window in [phone, phone_on_its_side, (320, 568), (844, 390), (800, 600), desktop] {
    resize(tab, window)
    (undo, name) = (tab.bounding_box("Undo"), tab.bounding_box(css(".undo span")))
    expect is_within(undo, tab.bounding_box(css(".toolbar")))
    expect is_within(undo, tab.bounding_box(css("html"))) and is_within(name, undo)
    expect name.width > 20.0 and undo.height >= 32.0 and hard_to_read(tab) == []
    expect tab.bounding_boxes(css(".toolbar > *")).count(box => box.overlaps(undo)) == 1
  }

  // A larger phone on its side still has all of the buttons in one row.
  resize(tab, (844, 390))
  expect tab.bounding_box(css(".toolbar")).height == 32.0

  (arrow, eraser) =
    (css(".undo path:first-child"), css("[aria-label='Take back'] path:first-child"))
  expect tab.attribute(arrow, "d") != tab.attribute(eraser, "d")
}

test "the hint for Take back isn't cut short" {
  set_time_limit(300s)
  tab = open_running()
  tab.click("Take back")
  for window in [desktop, small_desktop, phone] {
    resize(tab, window)
    expect tab.bounding_box(css(".hint span")).height <= tab.bounding_box(css(".hint")).height
  }
}

// The buttons of the map and the toolbar that the first day's notice covers, in a window this big.
fn buttons_under_notice(tab: BrowserTab, width: Int, height: Int) -> Int {
  tab.resize(width, height)
  notice = tab.bounding_box(css(".toast"))
  tab.bounding_boxes(css(".zoom button, .toolbar button")).count(button => button.overlaps(notice))
}

test "a notice covers none of the map's or the toolbar's buttons" {
  set_time_limit(300s)
  tab = open_running()
  skip(tab, 30s)
  windows = [
    (1920, 1080), (1280, 720), (1260, 700), (1000, 560), (700, 500), (844, 390), (568, 320),
    (768, 1024), (390, 800), (320, 568),
  ]

  expect windows.filter(((width, height)) => buttons_under_notice(tab, width, height) > 0) == []
}
