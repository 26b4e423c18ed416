// Undo as the player meets it, and where a stroke begins and ends.
import random
import test_tabs { BrowserTab, css, wait }

import ./helpers {
  aim, brightness, coins, color, draw, hose_for, look_ahead, move_mouse, open_paused, run_for,
  shop_figures, sign, spot, stroke, touch,
}

with test_tabs

// Gives the fund that's left.
fn press_z(tab: BrowserTab) -> Text {
  tab.press("z")
  wait(500ms)
  coins(tab)
}

// The brightness of two points in each of 22 cells, since bunting may hide one. The pointer's
// outline is moved away first.
fn look_along(tab: BrowserTab, row: Int, from: Int) -> List<(Int, Int)> {
  aim(tab, 3.5, 3.5)
  draw(tab)
  List.filled_by(22, k => from + k).flat_map(x => {
    [0.3, 0.55].map(down => (x, brightness(tab, F64(x) + 0.5, F64(row) + down)))
  })
}

// The columns where two such pictures differ by more than a neighbor's shadow.
fn differences(a: [(Int, Int)], b: [(Int, Int)]) -> List<Int> {
  var columns = List<Int>()
  for k, (x, found) in a {
    if (found - b[k].1).abs() > 50 and not columns.has(x) { columns.push(x) }
  }

  columns
}

fn florist(tab: BrowserTab) -> Text { tab.texts(css(".prospect"))[3] }

test "one Z undoes all of a drag and renews the outlook, but leaves the baker's curbs" {
  set_time_limit(1200s)
  tab = open_paused(has_gpu: true)
  first = look_along(tab, 11, 28)
  expect tab.is_disabled("Undo")
    and press_z(tab) == "132 coins"
    and look_along(tab, 11, 28) == first

  look_ahead(tab)
  tab.click("Curb")
  aim(tab, 44.5, 11.5)
  tab.pointer_down()
  for x in [45.5, 46.5, 48.5] {
    aim(tab, x, 11.5)
    wait(250ms)
  }

  tab.pointer_up()
  wait(1s)
  expect coins(tab) == "112 coins" and florist(tab) == "Florist 3,063 L was 2,914 L Worse"
  expect not tab.is_disabled("Undo")

  expect press_z(tab) == "132 coins" and tab.is_disabled("Undo")
  wait(500ms)
  expect florist(tab) == "Florist 2,914 L"
  tab.press("l")
  expect look_along(tab, 11, 28) == first
}

// The cells of columns 34 to 37 in row 20, as they're drawn.
fn garden(tab: BrowserTab) -> List<Text> {
  aim(tab, 3.5, 3.5)
  draw(tab)
  [34.5, 35.5, 36.5, 37.5].map(x => {
    found = color(tab, x, 20.45)
    if found.r > 220 { "curb" } else if found.b < 90 { "hollow" } else { "paving" }
  })
}

test "curbs that slipped across a hollow give it back, and the next undo takes that too" {
  set_time_limit(300s)
  tab = open_paused(has_gpu: true)
  tab.click("Hollow")
  touch(tab, 36.0, 20.0)
  expect coins(tab) == "124 coins"
  stroke(tab, "Curb", (34, 20), (37, 20))
  expect coins(tab) == "112 coins" and garden(tab) == ["curb", "curb", "curb", "curb"]

  tab.click("Undo")
  expect garden(tab) == ["paving", "hollow", "hollow", "paving"] and coins(tab) == "124 coins"
  tab.click("Undo")
  expect garden(tab) == ["paving", "paving", "paving", "paving"] and coins(tab) == "132 coins"
}

test "the baker's curbs that were taken back stand again, and are blamed as before" {
  set_time_limit(1200s)
  tab = open_paused(has_gpu: true)
  first = look_along(tab, 11, 28)
  stroke(tab, "Take back", (28, 11), (32, 11))
  expect coins(tab) == "152 coins"
    and differences(look_along(tab, 11, 28), first) == [28, 29, 30, 31, 32]
  expect press_z(tab) == "132 coins" and look_along(tab, 11, 28) == first

  run_for(tab, 44s)
  tab.click(sign("Bookshop"))
  wait(500ms)
  expect tab.texts(css(".blame")) == ["The bakery's barrier has sent 1,034 L more in here today."]
  expect shop_figures(tab)[2] == "Dry"
}

// The time, the shops' floods and the ledger.
fn time_and_water(tab: BrowserTab) -> List<Text> {
  tab.click("Count every drop")
  wait(500ms)
  seen = tab.texts(css(".day, .shop, .ledger td"))
  tab.click("Close")
  seen + [tab.attribute(css(".timeline i"), "style") else panic("the time has a place")]
}

test "neither time nor the water goes back" {
  set_time_limit(300s)
  tab = open_paused()
  stroke(tab, "Take back", (28, 11), (32, 11))
  run_for(tab, 30s)
  wait(500ms)
  expect shop_figures(tab)[1..4] == ["108 L in", "1,368 L in", "375 L in"]
  before = time_and_water(tab)
  expect press_z(tab) == "132 coins" and time_and_water(tab) == before and before.size == 58

  run_for(tab, 59750ms)
  expect shop_figures(tab) == ["Dry", "709 L in", "1,410 L in", "2,629 L in", "Dry", "2,008 L in"]
  run_for(tab, 500ms)
  expect tab.texts(css(".day h2")) == ["Day 2: Water festival"] and coins(tab) == "144 coins"
}

test "yesterday's strokes are undone latest first, and the thanks stay" {
  set_time_limit(1200s)
  tab = open_paused(has_gpu: true)
  stroke(tab, "Curb", (44, 11), (48, 11))
  for x in [44.5, 48.5] { touch(tab, x, 10.5) }
  expect coins(tab) == "104 coins"
  run_for(tab, 90s)
  expect coins(tab) == "128 coins"

  for (fund, row, gone) in [
    (132, 10, List.filled(1, 48)),
    (136, 10, [44]),
    (156, 11, [44, 45, 46, 47, 48]),
  ] {
    before = look_along(tab, row, 28)
    expect press_z(tab) == "{fund} coins" and differences(look_along(tab, row, 28), before) == gone
  }

  expect tab.texts(css(".day h2")) == ["Day 2: Water festival"]
}

test "a drag that ran out of coins is a stroke, but a refusal, plain paving and the hose aren't" {
  set_time_limit(300s)
  tab = open_paused(has_gpu: true)
  first = look_along(tab, 17, 5)
  tab.click("Drain")
  for x in [10.5, 12.5, 14.5] { touch(tab, x, 20.5) }
  expect coins(tab) == "12 coins"
  stroke(tab, "Curb", (10, 17), (20, 17))
  expect coins(tab) == "0 coins" and differences(look_along(tab, 17, 5), first) == [10, 11, 12]

  touch(tab, 32.5, 4.5)
  stroke(tab, "Take back", (5, 17), (5, 17))
  stroke(tab, "Hose", (20, 18), (20, 18))
  expect press_z(tab) == "12 coins" and look_along(tab, 17, 5) == first
  expect press_z(tab) == "52 coins"
  draw(tab)
  expect [10.5, 12.5, 14.5].map(x => color(tab, x, 20.5).r < 90) == [true, true, false]
}

test "of 21 presses of Enter, the last 20 can be undone" {
  set_time_limit(300s)
  tab = open_paused(has_gpu: true)
  first = look_along(tab, 17, 5)
  tab.click("Curb")
  aim(tab, 5.5, 17.5)
  for _ in 0..21 {
    for name in ["enter", "right"] { tab.press_in(css("canvas"), name) }
  }

  wait(500ms)
  expect coins(tab) == "48 coins"
  for k in 1..=20 {
    expect not tab.is_disabled("Undo") and press_z(tab) == "{48 + 4 * k} coins"
  }

  expect tab.is_disabled("Undo") and differences(look_along(tab, 17, 5), first) == [5]
  expect press_z(tab) == "128 coins" and differences(look_along(tab, 17, 5), first) == [5]
}

test "Ctrl+Z and Cmd+Z undo too, once however long they're held, and nothing redoes" {
  set_time_limit(300s)
  tab = open_paused()
  tab.click("Curb")
  for x in [5.5, 6.5, 7.5, 8.5] { touch(tab, x, 17.5) }
  for keys in ["ctrl+z", "meta+z", "ctrl+shift+z"] { tab.press(keys) }
  tab.key_down("z")
  tab.key_repeat("z")
  tab.key_up("z")
  wait(500ms)
  expect coins(tab) == "128 coins"
}

test "undoing works with any tool as the street runs, and leaves the tool and the trace" {
  set_time_limit(300s)
  tab = open_paused()
  tab.click("Curb")
  for k in 0..7 { touch(tab, F64(k) + 5.5, 17.5) }
  tab.press("p")
  for k in reverse 1..=7 {
    tab.press("{k}")
    if k == 1 { tab.click(sign("Bakery")) }
    chosen = tab.texts(css("[aria-pressed=true]"))
    tab.click("Undo")
    wait(500ms)
    expect coins(tab) == "{136 - 4 * k} coins" and tab.texts(css("[aria-pressed=true]")) == chosen
  }

  expect tab.texts(css(".findings h2")) == ["The bakery is dry"]

  // The button that had the focus is now disabled, and the keys still work.
  expect tab.is_disabled("Undo")
  tab.press("p")
  expect tab.attribute("Pause", "aria-pressed") == "true"
}

test "Undo does nothing in the middle of a drag, with any tool, and isn't saved for after it" {
  set_time_limit(300s)
  tab = open_paused()
  stroke(tab, "Curb", (5, 17), (7, 17))
  for tool in ["Trace", "Hose", "Curb", "Drain"] {
    tab.click(tool)
    aim(tab, 5.5, 17.5)
    tab.pointer_down()
    aim(tab, 7.5, 17.5)
    expect press_z(tab) == "120 coins"
    tab.pointer_up()
    wait(500ms)
    expect coins(tab) == "120 coins"
  }

  expect press_z(tab) == "132 coins"
}

test "a drag is one stroke through Z, Enter and a change of tool, and may end off the map" {
  set_time_limit(300s)
  tab = open_paused()
  stroke(tab, "Curb", (5, 20), (5, 20))
  aim(tab, 5.5, 17.5)
  tab.pointer_down()
  aim(tab, 7.5, 17.5)
  expect press_z(tab) == "116 coins"
  tab.press("6")
  tab.press_in(css("canvas"), "enter")
  tab.press("3")
  aim(tab, 5.5, 17.5)
  tab.press("1")
  tab.hover(css(".panel h1"))
  tab.pointer_up()
  wait(500ms)
  expect coins(tab) == "116 coins"
  expect press_z(tab) == "128 coins" and press_z(tab) == "132 coins"
}

test "a drag that ends in a pinch is a stroke of its own" {
  set_time_limit(300s)
  tab = open_paused()
  stroke(tab, "Curb", (5, 20), (5, 20))
  (from, to) = (spot(tab, 5.5, 17.5), spot(tab, 7.5, 17.5))
  tab.finger_down(css("main"), from.x, from.y)
  tab.finger_move(css("main"), to.x, to.y)
  tab.finger_down(css("main"), to.x + 50.0, to.y, finger: 2)
  tab.finger_up()
  expect press_z(tab) == "116 coins"
  tab.finger_up(finger: 2)
  expect press_z(tab) == "128 coins" and press_z(tab) == "132 coins"
}

test "a drag that the browser cuts short can be undone" {
  set_time_limit(300s)
  tab = open_paused()
  tab.click("Curb")
  (from, to) = (spot(tab, 5.5, 17.5), spot(tab, 7.5, 17.5))
  tab.finger_down(css("main"), from.x, from.y)
  tab.finger_move(css("main"), to.x, to.y)
  tab.cancel_touch()
  wait(500ms)
  expect coins(tab) == "120 coins" and press_z(tab) == "132 coins"
}

test "strokes and undos keep their order within one frame" {
  set_time_limit(300s)
  tab = open_paused()
  aim(tab, 5.5, 17.5)
  for name in ["6", "enter", "z", "3", "enter", "right", "enter", "z"] {
    tab.press_in(css("canvas"), name)
  }

  wait(500ms)
  expect coins(tab) == "128 coins" and press_z(tab) == "132 coins" and tab.is_disabled("Undo")
}

test "an undo that has to wait for a drain's coins says so, and works once they've come" {
  set_time_limit(300s)
  tab = open_paused()
  stroke(tab, "Curb", (2, 17), (26, 17))
  stroke(tab, "Take back", (2, 17), (6, 17))
  stroke(tab, "Drain", (3, 14), (3, 14))
  hose_for(tab, 3.5, 14.5, 1s)

  notice = "The fund can't cover that undo, since a drain's coins wait until it's empty."
  expect press_z(tab) == "12 coins, 40 on their way" and not tab.is_visible(notice)
  expect press_z(tab) == "12 coins, 40 on their way" and tab.is_visible(notice)
  run_for(tab, 2s)
  expect coins(tab) == "52 coins" and press_z(tab) == "32 coins"
}

test "Enter is part of a drag, even before its first move or with Drain, but not with the mouse up" {
  set_time_limit(300s)
  tab = open_paused()
  tab.click("Curb")
  aim(tab, 5.5, 17.5)
  tab.pointer_down()
  tab.press("enter")
  aim(tab, 8.5, 17.5)
  tab.pointer_up()
  wait(500ms)
  expect coins(tab) == "116 coins" and press_z(tab) == "132 coins" and tab.is_disabled("Undo")

  tab.click("Drain")
  for is_down in [true, false] {
    aim(tab, 5.5, 17.5)
    if is_down { tab.pointer_down() }
    for x in [8.5, 11.5] {
      aim(tab, x, 17.5)
      tab.press_in(css("canvas"), "enter")
    }

    if is_down { tab.pointer_up() }
    wait(500ms)
    expect coins(tab) == "52 coins"
    if not is_down { expect press_z(tab) == "92 coins" }
    expect press_z(tab) == "132 coins" and tab.is_disabled("Undo")
  }
}

test "one Undo takes back all that's built from a press to its release, whatever is done between" {
  set_time_limit(600s)
  tab = open_paused()
  stroke(tab, "Curb", (5, 22), (5, 22))
  var chance = random.new(5), strokes = 0
  for round in 0..28 {
    is_finger = chance.below(2) == 0
    tab.press("{round % 7 + 1}")
    tab.focus(css("canvas"))
    from = spot(tab, 10.5, 17.5)
    if is_finger {
      tab.finger_down(css("main"), from.x, from.y)
    } else {
      aim(tab, 10.5, 17.5)
      tab.pointer_down()
    }

    for _ in 0..6 {
      to = spot(tab, 10.5 + F64(chance.below(5)), 15.5 + F64(chance.below(5)))
      match chance.below(6) {
        0 if is_finger => tab.finger_move(css("main"), to.x, to.y)
        0 => move_mouse(tab, to)
        1 => tab.press("{chance.below(7) + 1}")
        2 => tab.press("right")
        3 => tab.press("z")
        else => tab.press("enter")
      }
    }

    if is_finger { tab.finger_up() } else { tab.pointer_up() }
    wait(500ms)
    if coins(tab) != "128 coins" {
      expect press_z(tab) == "128 coins"
      strokes += 1
    }
  }

  // The stroke from before them is next in line, so none was split or run together with it.
  expect strokes >= 14 and press_z(tab) == "132 coins" and tab.is_disabled("Undo")
}
