import test_tabs { BrowserTab, css, wait }

import ./helpers {
  coins, hose_for, open_paused, open_running, open_with_curbs, ring, run_for, shop_figures, skip,
  stroke, touch,
}

with test_tabs

test "the page speaks up when a barrier soaks the shop next door" {
  set_time_limit(300s)
  tab = open_running()
  tab.click("Curb")
  skip(tab, 30s)
  expect tab.is_visible("The bakery's barrier is soaking the bookshop.")
  tab.click("Show me")
  wait(500ms)
  expect tab.has_text(css(".findings h2"), "got into the bookshop")
}

test "the page speaks up when the street's curbs soak a shop" {
  set_time_limit(300s)
  tab = open_with_curbs((18, 10), (18, 13), has_gpu: true)
  notice = "The street's curbs are soaking the laundry."
  skip(tab, 32s)
  expect not tab.is_visible(notice)
  skip(tab, 3s)
  expect tab.is_visible(notice)
}

test "the morning's notice cheers when every shop has stayed dry" {
  set_time_limit(1200s)
  tab = open_paused()
  for shop in [Shop.bookshop, :florist, :cafe] { ring(tab, "Curb", shop) }

  // Each touch digs two columns of rows 19 and 20.
  tab.click("Hollow")
  for x in 37..=47 by 2 { touch(tab, F64(x), 20.0) }
  expect coins(tab) == "0 coins"

  run_for(tab, 90s)
  expect tab.is_visible("Every shop stayed dry! The neighborhood gives 36 coins.")
  expect tab.is_visible("6 of 6 shops stayed dry yesterday.") and coins(tab) == "36 coins"
}

// Takes back the baker's ring, and dams the sidewalk just downhill of three doors.
fn dam_three_doors(tab: BrowserTab) {
  ring(tab, "Take back", :bakery)
  for x in [9, 26, 32] { stroke(tab, "Curb", (x, 10), (x, 12)) }
}

test "the morning's notice thanks a single dry shop" {
  set_time_limit(1200s)
  tab = open_paused()
  dam_three_doors(tab)
  expect coins(tab) == "124 coins"

  run_for(tab, 89750ms)
  expect shop_figures(tab)
    == ["2,635 L in", "2,506 L in", "202 L in", "1,959 L in", "Dry", "1,457 L in"]
  run_for(tab, 250ms)
  expect tab.is_visible("1 shop stayed dry, and gave 6 coins.") and coins(tab) == "130 coins"
}

test "the morning's notice consoles when every shop has flooded" {
  set_time_limit(1200s)
  tab = open_paused()
  dam_three_doors(tab)
  ring(tab, "Curb", :grocer)
  expect coins(tab) == "96 coins"

  hose_for(tab, 37.5, 25.5, 1s)
  run_for(tab, 88750ms)
  expect shop_figures(tab)[4] == "173 L in"
  run_for(tab, 250ms)
  expect tab.is_visible("Every shop was flooded. Today is another day.")
    and coins(tab) == "96 coins"
}
