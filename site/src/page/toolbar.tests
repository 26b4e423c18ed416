import test_tabs { BoundingBox, BrowserTab, css }

import ./helpers {
  coins, desktop, open_running, phone, phone_on_its_side, resize, skip, small_desktop, touch,
}

with test_tabs

test "a full drain's coins are shown on their way, without moving the map, until they've come" {
  set_time_limit(300s)
  tab = open_running()
  tab.click("Drain")
  touch(tab, 44.5, 21.5)
  skip(tab, 40s)
  tab.press("p")
  tab.click("Take back")
  expect tab.has_text(css(".hint"), "A drain's coins wait until it's empty.")
  expect coins(tab) == "92 coins"

  frames = map_frames(tab)
  touch(tab, 44.5, 21.5)
  expect coins(tab) == "92 coins, 40 on their way"
  expect map_frames(tab) == frames

  skip(tab, 14s)
  expect coins(tab) == "132 coins"
}

fn map_frames(tab: BrowserTab) -> List<BoundingBox> {
  [desktop, phone, phone_on_its_side, small_desktop].map(window => {
    resize(tab, window)
    tab.bounding_box(css("canvas"))
  })
}
