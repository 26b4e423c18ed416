// What the street looks like, read back from the canvas's pixels.
import test_tabs { BrowserTab, css, wait }

import ../page/helpers {
  aim, any_hue, brightness, color, draw, hue, open_paused, open_running, skip, touch,
}

with test_tabs

test "the first screen has the road, the lawn, each roof and the festival's water" {
  set_time_limit(300s)
  tab = open_running(has_gpu: true)
  draw(tab)
  expect hue(color(tab, 5.0, 16.5)) == "gray" and hue(color(tab, 5.8, 35.0)) == "green"
  expect [5.0, 22.0, 33.0, 48.0].map(x => hue(color(tab, x, 3.5)))
    == ["orange", "violet", "yellow", "pink"]
  expect [35.0, 48.0].map(x => hue(color(tab, x, 32.5))) == ["green", "red"]
  expect hue(color(tab, 18.5, 10.9)) == "teal"
}

test "the festival has its trimmings, and at night the lamps and shops are lit" {
  set_time_limit(300s)
  tab = open_running(has_gpu: true)
  draw(tab)
  expect hue(color(tab, 39.6, 1.4)) == "green" and hue(color(tab, 15.4, 34.2)) == "red"
  expect hue(color(tab, 10.3, 13.1)) == "teal"
  expect any_hue(tab, 11.5, 29.0, "pink") and any_hue(tab, 6.0, 18.6, "blue")
  by_day = color(tab, 14.5, 32.5)

  skip(tab, 78s)
  draw(tab)
  expect color(tab, 14.5, 32.5).r < by_day.r / 2 and color(tab, 4.5, 8.5).r > 170
  expect color(tab, 3.5, 12.5).r > 150 and not any_hue(tab, 11.5, 29.0, "pink")
}

test "a cloudburst tints the street by its roofs, and floods the florist's floor" {
  set_time_limit(300s)
  tab = open_running(has_gpu: true)
  draw(tab)
  expect hue(color(tab, 43.0, 9.2)) == "gray" and hue(color(tab, 4.0, 11.0)) == "gray"
  skip(tab, 36s)
  draw(tab)
  expect hue(color(tab, 43.0, 9.2)) == "pink" and hue(color(tab, 4.0, 11.0)) == "orange"
}

test "the bakery has a pale barrier, and a drain's ring turns red when it's full" {
  set_time_limit(300s)
  tab = open_running(has_gpu: true)
  draw(tab)
  expect color(tab, 30.5, 11.45).b > 200 and color(tab, 30.5, 10.5).b < 200
  expect color(tab, 45.5, 14.5).r < 90 and hue(color(tab, 46.15, 14.55)) != "red"
  skip(tab, 38s)
  draw(tab)
  expect hue(color(tab, 46.15, 14.55)) == "red"
}

test "rain streaks the roofs, and a drain's ring fills clockwise" {
  set_time_limit(300s)
  tab = open_running(has_gpu: true)
  draw(tab)
  expect streaks_on_cafe_roof(tab) == 0 and color(tab, 27.0, 21.05).b < 120
  skip(tab, 27s)
  draw(tab)
  expect streaks_on_cafe_roof(tab) > 0
  expect color(tab, 27.0, 21.05).b > 170 and color(tab, 26.05, 21.0).b < 120
}

// The roof is red, so it has little green but where a streak crosses it.
fn streaks_on_cafe_roof(tab: BrowserTab) -> Int {
  List
    .filled_by(200, k => color(tab, 43.0 + F64(k % 100) / 10.0, 31.5 + F64(k / 100)))
    .count(found => Int(found.g) * 100 > Int(found.r) * 52)
}

test "the hose pours blue water while it's held" {
  set_time_limit(300s)
  tab = open_running(has_gpu: true)
  tab.click("Hose")
  aim(tab, 4.5, 15.5)
  tab.pointer_down()
  wait(4s)
  draw(tab)
  expect hue(color(tab, 7.5, 14.8)) == "blue" and color(tab, 7.5, 14.8).b > 180
}

test "a hose on a roof runs down that shop's spout in blue, and is counted as the hose's" {
  set_time_limit(300s)
  tab = open_paused(has_gpu: true)
  tab.click("Hose")
  draw(tab)
  expect blue_in_spout(tab, 17.5) == 0 and not any_hue(tab, 17.5, 11.3, "blue")

  // While it's paused there's no blue puddle yet, so this is the spout's own jet.
  aim(tab, 22.5, 4.5)
  tab.pointer_down()
  draw(tab)
  expect blue_in_spout(tab, 17.5) >= 5 and any_hue(tab, 17.5, 11.3, "blue")
  expect blue_in_spout(tab, 36.5) == 0 and not any_hue(tab, 36.5, 11.3, "blue")

  tab.press("p")
  wait(10s)
  tab.pointer_up()
  draw(tab)
  expect blue_in_spout(tab, 17.5) == 0 and hue(color(tab, 19.5, 10.6)) == "blue"
  poured = tab.texts(css(".source b"))
  expect poured[9] == "2,700 L" and poured[2] == "0 L"
}

// A spout crosses its shop's front room.
fn blue_in_spout(tab: BrowserTab, x: F64) -> Int {
  List.filled_by(6, k => color(tab, x, 6.5 + F64(k) / 2.0)).count(found => hue(found) == "blue")
}

test "a hollow in the sprinkler's stream fills, and then flowers in its tint" {
  set_time_limit(300s)
  tab = open_running(has_gpu: true)
  tab.click("Hollow")
  touch(tab, 22.0, 21.0)
  aim(tab, 33.0, 18.9)
  draw(tab)
  expect brightness(tab, 32.0, 19.0) > 650 and brightness(tab, 33.0, 19.0) < 450

  skip(tab, 60s)
  draw(tab)
  expect any_hue(tab, 22.0, 21.0, "pink") and any_hue(tab, 22.0, 21.0, "green")
}
