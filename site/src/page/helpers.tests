// Steps and questions for the page's tests. A place is given in one of three ways: a point of the
// block is two floats in meters, a cell is its whole column and row, and a `Spot` is in the window.
import test_tabs { BoundingBox, BrowserTab, TestColor, css, open_blank_tab, wait }

import ../block { Shop }

// ## Opening a game

// A window's width and height.
pub const desktop = (1280, 720)
pub const phone = (390, 800)
pub const phone_on_its_side = (568, 320)
pub const small_desktop = (1000, 560)

// A new game, 10 seconds into day 1 and paused before the water's next step. It has four frames a
// second. Only a test that reads pixels needs a GPU, which is drawn in software and is slow, so its
// window is small unless one is given.
pub fn open_paused(has_gpu: Bool = false, window: (Int, Int)? = none) -> BrowserTab {
  tab = open_blank_tab()
  (width, height) = window else (if has_gpu { small_desktop } else { desktop })
  tab.resize(width, height)
  tab.set_frame_rate(4)
  if has_gpu {
    tab.add_gpu()
    tab.set_gpu_drawing(false)
  }

  tab.visit("/")
  tab.press("p")
  wait(500ms)
  tab
}

// The same game, just set going.
pub fn open_running(has_gpu: Bool = false, window: (Int, Int)? = none) -> BrowserTab {
  tab = open_paused(has_gpu: has_gpu, window: window)
  tab.press("p")
  tab
}

// The same again, with a line of curbs that was raised before the water's next step.
pub fn open_with_curbs(from: (Int, Int), to: (Int, Int), has_gpu: Bool = false) -> BrowserTab {
  tab = open_paused(has_gpu: has_gpu)
  stroke(tab, "Curb", from, to)
  tab.click("Trace")
  tab.press("p")
  tab
}

// The map follows its window on the next frame.
pub fn resize(tab: BrowserTab, window: (Int, Int)) {
  tab.resize(window.0, window.1)
  wait(500ms)
}

// ## Time

// Lets a paused street run for just this long, which has to be whole frames.
pub fn run_for(tab: BrowserTab, time: Duration) {
  tab.press("p")
  wait(time)
  tab.press("p")
}

// Hurries through this much of the day, in a quarter of the frames, and leaves the street running.
pub fn skip(tab: BrowserTab, time: Duration) {
  tab.press("h")
  wait(time / 4)
  tab.press("h")
}

// ## Places

// In pixels from the window's top left corner. A step takes it as a point of <main>, which fills
// the window.
pub data Spot { x: F64, y: F64 }

pub fn middle_of(box: BoundingBox) -> Spot {
  Spot { x: box.x + box.width / 2.0, y: box.y + box.height / 2.0 }
}

pub fn is_near(a: Spot, b: Spot, pixels: F64) -> Bool {
  (a.x - b.x).abs() < pixels and (a.y - b.y).abs() < pixels
}

pub fn holds(box: BoundingBox, at: Spot) -> Bool {
  box.x <= at.x < box.x + box.width and box.y <= at.y < box.y + box.height
}

pub fn sign(name: Str) -> Text { css(".sign", text: name) }

// How the block lies in the window: the canvas, the block's top left corner, and the pixels in a
// meter.
pub data Survey { canvas: BoundingBox, corner: Spot, scale: F64 }

// This holds at any zoom, since it goes by where two signs are pinned. The laundry's is at
// (5.5, 1.1) and the café's is 42 m farther east, as signs.tests checks.
pub fn survey(tab: BrowserTab) -> Survey {
  boxes = tab.bounding_boxes(css("canvas, .pin:has(.sign)"))
  (laundry, cafe) = (middle_of(boxes[1]), middle_of(boxes[6]))
  scale = (cafe.x - laundry.x) / 42.0
  corner = Spot { x: laundry.x - 5.5 * scale, y: laundry.y - 1.1 * scale }
  Survey { canvas: boxes[0], corner, scale }
}

pub fn Survey.spot(self, x: F64, y: F64) -> Spot {
  Spot { x: @corner.x + x * @scale, y: @corner.y + y * @scale }
}

// Where a point of the block is now.
pub fn spot(tab: BrowserTab, x: F64, y: F64) -> Spot { survey(tab).spot(x, y) }

// ## The mouse, fingers and keys

pub fn move_mouse(tab: BrowserTab, to: Spot) { tab.point_at(css("main"), to.x, to.y) }

pub fn aim(tab: BrowserTab, x: F64, y: F64) { move_mouse(tab, spot(tab, x, y)) }

pub fn touch(tab: BrowserTab, x: F64, y: F64) {
  aim(tab, x, y)
  tab.pointer_down()
  tab.pointer_up()
  wait(500ms)
}

// Chooses a tool, and drags it from the middle of one cell to the middle of another.
pub fn stroke(tab: BrowserTab, tool: Str, from: (Int, Int), to: (Int, Int)) {
  tab.click(tool)
  aim(tab, F64(from.0) + 0.5, F64(from.1) + 0.5)
  tab.pointer_down()
  aim(tab, F64(to.0) + 0.5, F64(to.1) + 0.5)
  tab.pointer_up()

  // This is long enough for an open outlook to be renewed.
  wait(1s)
}

// Works on the five cells in front of a shop's porch, and then on the one at each of its ends.
pub fn ring(tab: BrowserTab, tool: Str, shop: Shop) {
  (left, right, porch) = (shop.door - 2, shop.door + 2, block.row(shop.doorstep()))
  stroke(tab, tool, (left, porch + shop.facing()), (right, porch + shop.facing()))
  for x in [left, right] { stroke(tab, tool, (x, porch), (x, porch)) }
}

// Holds the hose on a point while a paused street runs.
pub fn hose_for(tab: BrowserTab, x: F64, y: F64, time: Duration) {
  tab.click("Hose")
  aim(tab, x, y)
  tab.pointer_down()
  run_for(tab, time)
  tab.pointer_up()
}

// One finger stays still while the other slides, and they're lifted in the order that they came.
pub fn pinch(tab: BrowserTab, still: Spot, from: Spot, to: Spot, still_is_first: Bool = true) {
  fingers = if still_is_first { [(1, still), (2, from)] } else { [(2, from), (1, still)] }
  for (finger, at) in fingers { tab.finger_down(css("main"), at.x, at.y, finger: finger) }
  tab.finger_move(css("main"), to.x, to.y, finger: 2)
  for (finger, _) in fingers { tab.finger_up(finger: finger) }
  wait(500ms)
}

pub fn look_ahead(tab: BrowserTab) {
  tab.press("l")
  wait(1s)
}

// ## What the page says

// The fund, as in "92 coins" or "92 coins, 40 on their way".
pub fn coins(tab: BrowserTab) -> Text { tab.texts(css(".fund > :not(svg)")).join(", ") }

// What the panel says of each shop, as in "Dry" or "1,034 L in".
pub fn shop_figures(tab: BrowserTab) -> List<Text> { tab.texts(css(".shop b")) }

// What the outlook says of the cell that's aimed at.
pub fn deepest_here(tab: BrowserTab) -> Text { tab.texts(css(".aimed"))[0] }

pub fn deepest_at(tab: BrowserTab, x: F64, y: F64) -> Text {
  aim(tab, x, y)
  deepest_here(tab)
}

// ## What the page draws

pub fn draw(tab: BrowserTab) {
  tab.set_gpu_drawing(true)
  wait(500ms)
  tab.set_gpu_drawing(false)
}

pub fn color(tab: BrowserTab, x: F64, y: F64) -> TestColor {
  map = survey(tab)
  at = map.spot(x, y)
  tab.color_at(css("canvas"), at.x - map.canvas.x, at.y - map.canvas.y)
}

pub fn brightness(tab: BrowserTab, x: F64, y: F64) -> Int {
  found = color(tab, x, y)
  Int(found.r) + found.g + found.b
}

// Names a color roughly, as a person would.
pub fn hue(color: TestColor) -> Str {
  (r, g, b) = (Int(color.r), Int(color.g), Int(color.b))
  (most, spread) = (max(r, max(g, b)), max(r, max(g, b)) - min(r, min(g, b)))
  if spread * 5 < most { return "gray" }

  turn = if most == r {
    60 * (g - b)
  } else if most == g {
    120 * spread + 60 * (b - r)
  } else {
    240 * spread + 60 * (r - g)
  }

  match (turn / spread).floor_mod(360) {
    15..=42 => "orange"
    43..=69 => "yellow"
    70..=149 => "green"
    150..=189 => "teal"
    190..=244 => "blue"
    245..=284 => "violet"
    285..=344 => "pink"
    else => "red"
  }
}

// Whether a small or moving thing of this color is within a meter of a point.
pub fn any_hue(tab: BrowserTab, x: F64, y: F64, wanted: Str) -> Bool {
  for k in 0..81 {
    if hue(color(tab, x + F64(k % 9 - 4) / 4.0, y + F64(k / 9 - 4) / 4.0)) == wanted { return true }
  }

  false
}
