// Plays the first game in README.md, step by step. Change the two together.
import test_tabs { css, wait }

import ./page/helpers { coins, look_ahead, open_running, ring, shop_figures, sign, skip }

with test_tabs

test "the first game goes as README.md tells it" {
  set_time_limit(1200s)
  tab = open_running()
  expect coins(tab) == "132 coins"
  skip(tab, 30s)
  expect tab.is_visible("The bakery's barrier is soaking the bookshop.")

  skip(tab, 45s)
  tab.press("p")
  expect tab.texts(css(".day h2")) == ["Day 1: Night"]
  expect shop_figures(tab) == ["Dry", "1,034 L in", "Dry", "2,914 L in", "Dry", "2,312 L in"]

  tab.click(sign("Bookshop"))
  wait(500ms)
  expect tab.texts(css(".findings h2, .blame")) == [
    "1,034 L got into the bookshop",
    "The bakery's barrier has sent 1,034 L more in here today.",
  ]

  look_ahead(tab)
  expect tab.is_visible("Outlook for day 2") and tab.texts(css(".prospect"))[1] == "Bookshop 776 L"

  ring(tab, "Curb", :bookshop)
  rows = tab.texts(css(".prospect"))
  expect coins(tab) == "104 coins" and rows[1] == "Bookshop No flood was 776 L Better"
  expect rows[5] == "Café 230 L was 161 L Worse"

  skip(tab, 114s)
  expect tab.texts(css(".day h2")) == ["Day 2: Night"] and shop_figures(tab)[1] == "Dry"
  skip(tab, 2s)
  expect tab.is_visible("4 shops stayed dry, and gave 24 coins.") and coins(tab) == "146 coins"
}
