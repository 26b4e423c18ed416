import test_tabs { css, open_tab, wait }

import ./helpers {
  coins, color, draw, hue, open_paused, open_running, phone, run_for, stroke, touch,
}

with test_tabs

test "each tool changes the street where it's used, and is paid for" {
  set_time_limit(300s)
  tab = open_running(has_gpu: true)
  expect coins(tab) == "132 coins"
  stroke(tab, "Curb", (2, 16), (6, 16))
  tab.click("Lift paving")
  touch(tab, 22.0, 17.0)
  tab.click("Hollow")
  touch(tab, 27.0, 17.0)
  tab.press("6")
  touch(tab, 32.5, 16.5)
  draw(tab)
  expect coins(tab) == "60 coins"
  expect color(tab, 4.5, 16.45).r > 220 and color(tab, 8.5, 16.45).r < 150
  expect hue(color(tab, 22.0, 17.0)) == "green" and color(tab, 32.5, 16.5).r < 90
  expect color(tab, 27.0, 17.0).b < 90 and color(tab, 27.0, 17.0).g < color(tab, 22.0, 17.0).g

  stroke(tab, "Take back", (1, 16), (7, 16))
  draw(tab)
  expect coins(tab) == "80 coins" and color(tab, 4.5, 16.45).r < 150
}

test "a doorway can't be built on, and the page says why" {
  set_time_limit(300s)
  tab = open_running(has_gpu: true)
  tab.click("Curb")
  touch(tab, 24.5, 10.5)
  expect tab.is_visible("A doorway has to stay clear for customers.")
  expect coins(tab) == "132 coins"
}

test "a shop, a town's drain and a short fund each refuse a work with their own notice" {
  set_time_limit(300s)
  tab = open_paused()
  stroke(tab, "Take back", (22, 4), (22, 4))
  expect tab.count(css(".toast")) == 0
  stroke(tab, "Curb", (22, 4), (22, 4))
  expect tab.is_visible("That's someone's shop. Work on the street around it.")
  stroke(tab, "Curb", (45, 14), (45, 14))
  expect tab.is_visible("The town's own drains have to stay.")
  expect coins(tab) == "132 coins" and tab.is_disabled("Undo")

  too_dear = "The fund can't cover that. Take something back, or keep shops dry to earn more."
  for x in [5, 8, 11, 14] {
    expect not tab.is_visible(too_dear)
    stroke(tab, "Drain", (x, 17), (x, 17))
  }

  expect tab.is_visible(too_dear) and coins(tab) == "12 coins"
}

test "a right click builds nothing" {
  set_time_limit(300s)
  tab = open_paused(window: phone)
  tab.click("Curb")
  tab.right_click(css("canvas"))
  wait(500ms)
  expect coins(tab) == "132 coins"

  tab.click(css("canvas"))
  wait(500ms)
  expect coins(tab) == "128 coins"
}

test "Enter holds the hose until it's let go, or the keys leave the map" {
  set_time_limit(300s)
  tab = open_paused()
  tab.click("Hose")
  tab.focus(css("canvas"))
  tab.key_down("enter")
  run_for(tab, 2s)
  tab.key_up("enter")
  run_for(tab, 1s)
  expect tab.texts(css(".source"))[9] == "Your hose 540 L"

  tab.key_down("enter")
  run_for(tab, 1s)
  tab.press("tab")
  run_for(tab, 1s)
  expect tab.texts(css(".source"))[9] == "Your hose 810 L"
}

test "the keyboard can build too" {
  tab = open_tab("/")
  tab.press("3")
  for name in ["enter", "right", "enter"] { tab.press_in(css("canvas"), name) }
  wait(500ms)
  expect coins(tab) == "124 coins"
}

test "on a phone, a pinch zooms without building anything" {
  set_time_limit(300s)
  tab = open_running(window: phone)
  tab.click("Curb")
  tab.finger_down(css("canvas"), 170.0, 130.0)
  tab.finger_down(css("canvas"), 200.0, 130.0, finger: 2)
  tab.finger_move(css("canvas"), 260.0, 130.0, finger: 2)
  tab.finger_up(finger: 2)
  tab.finger_move(css("canvas"), 160.0, 130.0)
  tab.finger_up()
  wait(500ms)
  expect not tab.is_disabled("Zoom out") and coins(tab) == "132 coins"
}
