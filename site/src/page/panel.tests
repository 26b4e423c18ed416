import test_tabs { BrowserTab, css, wait }

import ./helpers {
  coins, deepest_at, hose_for, look_ahead, open_paused, open_running, ring, run_for, shop_figures,
  sign, skip, stroke, touch,
}

with test_tabs

test "the panel follows the day, and says which shops were flooded" {
  set_time_limit(300s)
  tab = open_running()
  expect tab.texts(css(".day h2")) == ["Day 1: Water festival"] and tab.is_visible("17 mm of rain")
  expect shop_figures(tab).all(text => text == "Dry")
  skip(tab, 40s)
  expect tab.texts(css(".day h2")) == ["Day 1: Cloudburst"]
  expect shop_figures(tab).map(text => text == "Dry") == [true, false, true, false, true, false]

  expect tab.count(css(".gauge.over")) == 3

  tab.click("Hurry")
  wait(13s)
  expect tab.texts(css(".day h2")) == ["Day 2: Water festival"]
  expect tab.is_visible("3 of 6 shops stayed dry yesterday.") and tab.is_visible("150 coins")
  expect tab.is_visible("3 shops stayed dry, and gave 18 coins.")
}

test "a shop isn't called dry until yesterday's flood has been mopped up" {
  set_time_limit(300s)
  tab = open_running()
  skip(tab, 92s)
  wait(500ms)
  tab.press("p")
  tab.click(sign("Florist"))
  wait(500ms)
  expect tab.texts(css(".day h2")) == ["Day 2: Water festival"]
  expect shop_figures(tab) == ["Dry", "Dry", "Dry", "833 L left", "Dry", "588 L left"]
  expect tab.texts(css(".findings h2")) == ["833 L is left in the florist"]

  skip(tab, 29s)
  expect tab.texts(css(".findings h2")) == ["The florist is dry"]
}

fn first_number(text: Str) -> Int {
  text.words().list().filter_map(word => word.to_int()).first() else panic("there's no figure")
}

fn traced_depth(tab: BrowserTab) -> Int { first_number(tab.texts(css(".findings p.muted"))[0]) }

// `row` is the shop's place in the panel, from 1.
fn is_over(tab: BrowserTab, row: Int) -> Bool {
  tab.count(css(".shop:nth-of-type({row}) .gauge.over")) == 1
}

// The panel is given time to catch up.
fn run_and_look(tab: BrowserTab, time: Duration) {
  run_for(tab, time)
  wait(500ms)
}

test "a flood of two liters is shown above its threshold, in the outlook, the trace and the gauge" {
  set_time_limit(300s)
  tab = open_paused()
  look_ahead(tab)
  stroke(tab, "Curb", (15, 10), (15, 13))
  expect coins(tab) == "116 coins" and tab.texts(css(".prospect b"))[0] == "2 L"
  expect first_number(deepest_at(tab, 7.5, 10.5)) == 43

  tab.click("Trace")
  touch(tab, 7.5, 10.5)
  run_and_look(tab, 31s)
  expect tab.is_visible("43 mm stands at its 42 mm threshold.") and is_over(tab, 1)
  run_and_look(tab, 11s)
  expect traced_depth(tab) < 42 and not is_over(tab, 1)

  run_and_look(tab, 47s)
  expect shop_figures(tab) == ["2 L in", "939 L in", "Dry", "2,807 L in", "Dry", "2,255 L in"]
  run_and_look(tab, 1s)
  expect tab.texts(css(".day h2, .fund")) == ["128 coins", "Day 2: Water festival"]
}

test "left alone, the bookshop reads above its threshold as it floods, and the laundry never does" {
  set_time_limit(300s)
  tab = open_paused()
  look_ahead(tab)
  expect first_number(deepest_at(tab, 7.5, 10.5)) <= 42
    and first_number(deepest_at(tab, 24.5, 10.5)) > 52
  touch(tab, 24.5, 10.5)

  // This is the 637th step since the page opened, and the flood's third.
  run_and_look(tab, 21250ms)
  expect tab.is_visible("53 mm stands at its 52 mm threshold.") and is_over(tab, 2)
  always(() => traced_depth(tab) > 52 and is_over(tab, 2), () => run_for(tab, 21750ms))

  tab.visit("/")
  wait(500ms)
  touch(tab, 7.5, 10.5)
  always(() => traced_depth(tab) <= 42 and not is_over(tab, 1), () => wait(88s))
  expect shop_figures(tab)[..2] == ["Dry", "1,034 L in"]
}

test "a shop that's deep in yesterday's flood reads above its threshold, with none coming in" {
  set_time_limit(1200s)
  tab = open_paused()
  ring(tab, "Curb", :grocer)
  run_for(tab, 70s)
  hose_for(tab, 37.5, 25.5, 15s)
  run_for(tab, 6s)
  tab.click("Trace")
  touch(tab, 37.5, 25.5)
  expect tab.texts(css(".day h2")) == ["Day 2: Water festival"]
  expect tab.texts(css(".findings h2")) == ["2,494 L is left in the grocer"]
  expect tab.is_visible("62 mm stands at its 30 mm threshold.") and is_over(tab, 5)
  expect shop_figures(tab)[4] == "2,494 L left"
}
