import random
import test_tabs { BrowserTab, css, wait }

import ../block
import ./helpers {
  Spot, Survey, brightness, coins, deepest_here, desktop, draw, holds, look_ahead, middle_of,
  move_mouse, open_paused, resize, run_for, small_desktop, spot, stroke, survey, touch,
}
import ../outlook { Outlook }
import ../world { World }
import ../tools { Tool }

with test_tabs

// Whether a cell has the outline, going by the middle of its west side.
fn is_outlined(tab: BrowserTab, x: F64, y: F64) -> Bool { brightness(tab, x, y + 0.5) > 700 }

test "after zooming out under a still mouse, the outline and the figure are of the cell under it" {
  set_time_limit(300s)
  tab = open_paused(has_gpu: true, window: desktop)
  look_ahead(tab)
  tab.press("6")
  while not tab.is_disabled("Zoom in") { tab.click("Zoom in") }
  tab.point_at(css("main"), 792.0, 284.0)
  while not tab.is_disabled("Zoom out") { tab.scroll_by(css("canvas"), 0.0, 300.0) }
  draw(tab)
  expect deepest_here(tab).starts_with("Here: 105 mm at its deepest")
  expect is_outlined(tab, 45.0, 15.0) and not is_outlined(tab, 31.0, 17.0)

  tab.press("l")
  tab.pointer_down()
  tab.pointer_up()
  wait(500ms)
  expect coins(tab) == "92 coins"
  stroke(tab, "Take back", (45, 15), (45, 15))
  expect coins(tab) == "132 coins"
}

// The column and row at a place in the window, going by where the signs are.
fn cell_at(tab: BrowserTab, at: Spot) -> (Int, Int) {
  Survey { corner, scale, .. } = survey(tab)
  (
    ((at.x - corner.x) / scale).floor().to_int_clamped(-99, 99),
    ((at.y - corner.y) / scale).floor().to_int_clamped(-99, 99),
  )
}

// What the outlook should say while this cell is aimed at.
fn words_for(outlook: Outlook, cell: (Int, Int)) -> Text {
  if block.find(cell.0, cell.1) is some(at) and block.shop_at(at) is none {
    heading = if outlook.heading(at) is some(way) { ", runs {way.name}" } else { "" }
    return "Here: {outlook.deepest_mm(at)} mm at its deepest{heading}"
  }

  "Aim at the street for its deepest water."
}

// The ways to move the map that don't take the mouse.
type Shift = wheel_in | wheel_out | zoom_in | zoom_out | tab_to_sign | resize

fn shift_map(tab: BrowserTab, shift: Shift, choice: Int) {
  match shift {
    :wheel_in => tab.scroll_by(css("canvas"), 0.0, -300.0)
    :wheel_out => tab.scroll_by(css("canvas"), 0.0, 300.0)
    :zoom_in => tab.press_in("Zoom in", "enter")
    :zoom_out => tab.press_in("Zoom out", "enter")
    :tab_to_sign => {
      tab.focus(css("canvas"))
      for _ in 0..=choice % 6 { tab.press("tab") }
    }
    :resize => resize(tab, [desktop, small_desktop, (800, 1000)][choice % 3])
  }
}

test "however the map is moved, the mouse aims at the cell that's under it" {
  set_time_limit(600s)
  outlook = Outlook.of(World().course(), 1)
  tab = open_paused()
  look_ahead(tab)

  var chance = random.new(4)
  for _ in 0..12 {
    // This is on the map in each of the windows. A drag pans, if the map is zoomed in.
    mouse = Spot { x: F64(300 + chance.below(300)), y: F64(180 + chance.below(120)) }
    tab.point_at(css("main"), mouse.x + 60.0, mouse.y - 40.0)
    tab.pointer_down()
    move_mouse(tab, mouse)
    tab.pointer_up()
    expect deepest_here(tab) == words_for(outlook, cell_at(tab, mouse))

    // Using the tool by the keys isn't aiming by them.
    for name in ["enter", "escape"] { tab.press(name) }
    for _ in 0..4 {
      shift_map(tab, Shift.all[chance.below(Shift.all.size)], chance.below(6))
      expect deepest_here(tab) == words_for(outlook, cell_at(tab, mouse))
    }
  }
}

fn press_all(tab: BrowserTab, name: Str, times: Int) {
  for _ in 0..times { tab.press(name) }
}

// Whether the mouse's place at (12, 31) is under a notice.
fn is_covered(tab: BrowserTab) -> Bool {
  at = spot(tab, 12.5, 31.5)
  tab.bounding_boxes(css(".toast")).any(box => holds(box, at))
}

// A new game, with the mouse resting on (12, 31) and Drain aimed at the laundry's doorstep by the
// keys.
fn open_aimed() -> BrowserTab {
  tab = open_paused()
  touch(tab, 12.5, 31.5)
  tab.press("6")
  press_all(tab, "left", 5)
  press_all(tab, "up", 21)
  tab
}

// Presses Down and Enter, and gives the fund after that and after taking back what's on (7, 11).
fn sink_below(tab: BrowserTab) -> List<Text> {
  for name in ["down", "enter"] { tab.press(name) }
  wait(500ms)
  sunk = coins(tab)
  stroke(tab, "Take back", (7, 11), (7, 11))
  [sunk, coins(tab)]
}

test "a refusal that opens under the mouse leaves the keyboard's aim where it was" {
  set_time_limit(300s)
  tab = open_aimed()
  tab.press("enter")
  wait(500ms)
  expect tab.is_visible("A doorway has to stay clear for customers.") and is_covered(tab)
  expect coins(tab) == "132 coins" and sink_below(tab) == ["92 coins", "132 coins"]
}

test "the morning's notice leaves the keyboard's aim where it was too" {
  set_time_limit(300s)
  tab = open_aimed()
  run_for(tab, 91s)
  expect tab.is_visible("3 shops stayed dry, and gave 18 coins.") and is_covered(tab)
  expect sink_below(tab) == ["110 coins", "150 coins"]
}

// What the player last aimed at.
type Meant = nothing | under_mouse | cell(Int, Int)

type Step = arrow | move_mouse | same_place | refusal | ledger | time | shift

test "whatever opens, closes or moves, the aim is where the player last put it" {
  set_time_limit(600s)
  tab = open_paused()

  // With the fund spent, Enter raises a notice and changes nothing.
  var world = World()
  for x in [2, 4, 6] {
    stroke(tab, "Drain", (x, 17), (x, 17))
    world.build(block.place(x, 17), :drain)
  }

  outlook = Outlook.of(world.course(), 1)
  look_ahead(tab)
  places = [
    spot(tab, 12.5, 31.5),
    spot(tab, 16.5, 31.5),
    spot(tab, 40.5, 16.5),
    middle_of(tab.bounding_box(css(".panel"))),
  ]
  shifts = Shift.all.filter(shift => shift != :resize)
  var chance = random.new(3), mouse = spot(tab, 6.5, 17.5), meant = Meant.under_mouse
  for _ in 0..150 {
    match Step.all[chance.below(Step.all.size)] {
      :arrow => {
        (name, dx, dy) =
          [("left", -1, 0), ("right", 1, 0), ("up", 0, -1), ("down", 0, 1)][chance.below(4)]
        (x, y) = cell_meant(tab, meant, mouse) else middle_cell(tab)
        tab.press_in(css("canvas"), name)
        meant = :cell((x + dx).clamp(0, 53), (y + dy).clamp(0, 35))
      }
      :move_mouse => {
        others = places.filter(place => place != mouse)
        mouse = others[chance.below(others.size)]
        move_mouse(tab, mouse)
        is_on_map = not tab.bounding_boxes(css(".toast, .panel")).any(box => holds(box, mouse))
        if is_on_map { meant = :under_mouse } else if meant == :under_mouse { meant = :nothing }
      }
      // Some browsers report a move when what's under the mouse has changed.
      :same_place => if meant != :nothing { move_mouse(tab, mouse) }
      :refusal => if meant != :nothing {
        tab.press_in(css("canvas"), "enter")
        wait(500ms)
      }
      :ledger => {
        tab.press_in("Count every drop", "enter")
        wait(500ms)
        tab.press("escape")
      }
      :time => wait(5s)
      :shift => shift_map(tab, shifts[chance.below(shifts.size)], chance.below(6))
    }

    expect deepest_here(tab) == words_for(outlook, cell_meant(tab, meant, mouse) else (-1, -1))
  }
}

fn cell_meant(tab: BrowserTab, meant: Meant, mouse: Spot) -> (Int, Int)? {
  match meant {
    :nothing => none
    :under_mouse => cell_at(tab, mouse)
    :cell(x, y) => (x, y)
  }
}

// With no aim, the arrows start from the cell whose corner is nearest the middle of the view.
fn middle_cell(tab: BrowserTab) -> (Int, Int) {
  (middle, half) = (middle_of(survey(tab).canvas), survey(tab).scale / 2.0)
  cell_at(tab, Spot { x: middle.x + half, y: middle.y + half })
}

test "a finger's aim ends as it's lifted, and the mouse's when the map shrinks from under it" {
  set_time_limit(300s)
  tab = open_paused()
  look_ahead(tab)
  (pond, unaimed) = (spot(tab, 45.5, 15.5), "Aim at the street for its deepest water.")
  tab.press_in(css("canvas"), "left")
  tab.finger_down(css("main"), pond.x, pond.y)
  expect deepest_here(tab).starts_with("Here: 105 mm")
  tab.finger_up()
  expect deepest_here(tab) == unaimed

  tab.click("Zoom in")
  tab.point_at(css("main"), 700.0, 284.0)
  expect deepest_here(tab).starts_with("Here: ")
  resize(tab, small_desktop)
  expect deepest_here(tab) == unaimed
}

test "the keyboard shows where each tool is aimed" {
  set_time_limit(1200s)
  tab = open_paused(has_gpu: true)
  draw(tab)
  expect brightness(tab, 27.0, 18.5) < 450
  tab.press_in(css("canvas"), "left")
  unseen = Tool.all.filter(tool => {
    tab.press("{Int(tool) + 1}")
    draw(tab)
    brightness(tab, 27.0, 18.5) <= 650
  })

  expect unseen == []
}
