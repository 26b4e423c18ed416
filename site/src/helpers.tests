// Steps for the page's tests. Places are in the block's meters.
import test_tabs { BrowserTab, TestColor, css, open_blank_tab, open_tab, wait }

// A tab with a GPU. It's small and has few frames, since the GPU is drawn in software.
pub fn open_world() -> BrowserTab {
  tab = open_blank_tab()
  tab.add_gpu()
  tab.resize(1000, 560)
  tab.set_frame_rate(4)
  tab.set_gpu_drawing(false)
  tab.visit("/")
  tab
}

// Hurrying takes a quarter of the frames.
pub fn skip(tab: BrowserTab, time: Duration) {
  tab.press("h")
  wait(time / 4)
  tab.press("h")
}

pub fn draw(tab: BrowserTab) {
  tab.set_gpu_drawing(true)
  wait(500ms)
  tab.set_gpu_drawing(false)
}

// Where a point of the block is on the canvas, when all of the block is in view.
pub fn pixel_at(tab: BrowserTab, x: F64, y: F64) -> (F64, F64) {
  frame = tab.bounding_box(css("canvas"))
  scale = min(frame.width / 54.0, frame.height / 36.0)
  (frame.width / 2.0 + (x - 27.0) * scale, frame.height / 2.0 + (y - 18.0) * scale)
}

pub fn color(tab: BrowserTab, x: F64, y: F64) -> TestColor {
  (across, down) = pixel_at(tab, x, y)
  tab.color_at(css("canvas"), across, down)
}

// Names a color roughly, as a person would.
pub fn hue(color: TestColor) -> Str {
  (r, g, b) = (Int(color.r), Int(color.g), Int(color.b))
  (most, spread) = (max(r, max(g, b)), max(r, max(g, b)) - min(r, min(g, b)))
  if spread * 5 < most { return "gray" }

  turn = if most == r {
    60 * (g - b)
  } else if most == g {
    120 * spread + 60 * (b - r)
  } else {
    240 * spread + 60 * (r - g)
  }

  match (turn / spread).floor_mod(360) {
    15..=42 => "orange"
    43..=69 => "yellow"
    70..=149 => "green"
    150..=189 => "teal"
    190..=244 => "blue"
    245..=284 => "violet"
    285..=344 => "pink"
    else => "red"
  }
}

pub fn aim(tab: BrowserTab, x: F64, y: F64) {
  (across, down) = pixel_at(tab, x, y)
  tab.point_at(css("canvas"), across, down)
}

pub fn touch(tab: BrowserTab, x: F64, y: F64) { drag(tab, x, y, x, y) }

pub fn drag(tab: BrowserTab, x: F64, y: F64, to_x: F64, to_y: F64) {
  aim(tab, x, y)
  tab.pointer_down()
  aim(tab, to_x, to_y)
  tab.pointer_up()
  wait(500ms)
}

// Raises a line of curbs between two cells. Call it as the page opens, before the water's next
// step.
pub fn raise_curbs(tab: BrowserTab, x: F64, y: F64, to_x: F64, to_y: F64) {
  tab.press("p")
  wait(500ms)
  tab.click("Curb")
  drag(tab, x + 0.5, y + 0.5, to_x + 0.5, to_y + 0.5)
  tab.click("Trace")
  tab.press("p")
}

// A tab with no GPU, which is much quicker, and is enough for reading the panel.
pub fn open_panel() -> BrowserTab {
  tab = open_tab("/")
  tab.set_frame_rate(4)
  wait(500ms)
  tab
}

// Whether a small or moving thing of this color is within a meter of a point.
pub fn any_hue(tab: BrowserTab, x: F64, y: F64, wanted: Str) -> Bool {
  for k in 0..81 {
    if hue(color(tab, x + F64(k % 9 - 4) / 4.0, y + F64(k / 9 - 4) / 4.0)) == wanted { return true }
  }

  false
}

pub fn brightness(tab: BrowserTab, x: F64, y: F64) -> Int {
  found = color(tab, x, y)
  Int(found.r) + found.g + found.b
}

// A new game, paused before the water's next step.
pub fn open_paused() -> BrowserTab {
  tab = open_tab("/")
  tab.press("p")
  tab.set_frame_rate(4)
  wait(500ms)
  tab
}

// Lets the street run for just this long, which has to be whole frames.
pub fn run_for(tab: BrowserTab, time: Duration) {
  tab.press("p")
  wait(time)
  tab.press("p")
}

pub fn look_ahead(tab: BrowserTab) {
  tab.press("l")
  wait(1s)
}

pub fn stroke(tab: BrowserTab, tool: Str, x: F64, y: F64, to_x: F64, to_y: F64) {
  tab.click(tool)
  drag(tab, x + 0.5, y + 0.5, to_x + 0.5, to_y + 0.5)
  wait(500ms)
}

pub fn open_phone() -> BrowserTab {
  tab = open_paused()
  tab.resize(390, 800)
  wait(500ms)
  tab
}

pub fn sign(name: Str) -> Text { css(".sign", text: name) }

// A place in the window, in pixels. It's given to a step as a point of <main>, which fills that.
pub data Spot { x: F64, y: F64 }

pub fn middle_of(tab: BrowserTab, target: Str) -> Spot {
  box = tab.bounding_box(target)
  Spot { x: box.x + box.width / 2.0, y: box.y + box.height / 2.0 }
}

// The pixels in a meter at any zoom, going by two signs that are 42 m apart.
pub fn scale(tab: BrowserTab) -> F64 {
  (middle_of(tab, sign("Café")).x - middle_of(tab, sign("Laundry")).x) / 42.0
}

// Where a point of the block is now, going by the laundry's sign.
pub fn spot(tab: BrowserTab, x: F64, y: F64) -> Spot {
  (laundry, meter) = (middle_of(tab, sign("Laundry")), scale(tab))
  Spot { x: laundry.x + (x - 5.5) * meter, y: laundry.y + (y - 1.1) * meter }
}

// One finger stays still while the other slides, and they're lifted in the order that they came.
pub fn pinch(tab: BrowserTab, still: Spot, from: Spot, to: Spot, still_is_first: Bool = true) {
  fingers = if still_is_first { [(1, still), (2, from)] } else { [(2, from), (1, still)] }
  for (finger, at) in fingers { tab.finger_down(css("main"), at.x, at.y, finger: finger) }
  tab.finger_move(css("main"), to.x, to.y, finger: 2)
  for (finger, _) in fingers { tab.finger_up(finger: finger) }
  wait(500ms)
}
