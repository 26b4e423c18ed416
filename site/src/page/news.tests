import test_tabs { css, wait }

import ./helpers { open_running, open_with_curbs, skip }

with test_tabs

test "the page speaks up when a barrier soaks the shop next door" {
  set_time_limit(300s)
  tab = open_running()
  tab.click("Curb")
  skip(tab, 30s)
  expect tab.is_visible("The bakery's barrier is soaking the bookshop.")
  tab.click("Show me")
  wait(500ms)
  expect tab.has_text(css(".findings h2"), "got into the bookshop")
}

test "the page speaks up when the street's curbs soak a shop" {
  set_time_limit(300s)
  tab = open_with_curbs((18, 10), (18, 13), has_gpu: true)
  notice = "The street's curbs are soaking the laundry."
  skip(tab, 32s)
  expect not tab.is_visible(notice)
  skip(tab, 3s)
  expect tab.is_visible(notice)
}
