import test_tabs { css, open_blank_tab, open_tab, wait }

with test_tabs

test "a browser with no GPU is told so" {
  tab = open_tab("/")
  wait(100ms)
  expect tab.is_visible("This page needs WebGPU.")
}

test "the road is gray, and the hydrant's water runs yellow along the sidewalk" {
  set_time_limit(120s)
  tab = open_blank_tab()
  tab.add_gpu()
  tab.resize(540, 360)
  tab.visit("/")
  wait(50ms)
  road = tab.color_at(css("canvas"), 50.0, 165.0)
  expect 100 < road.r < 150 and road.r <= road.b < 160
  water = tab.color_at(css("canvas"), 200.0, 106.0)
  expect water.r > 200 and water.g > 170 and water.b < 150
}
