import test_tabs { open_tab, wait }

import ./helpers { color, draw, hue, open_paused }

with test_tabs

test "a browser with no GPU is told so" {
  tab = open_tab("/")
  wait(100ms)
  expect tab.is_visible("This page needs WebGPU.")
}

test "people and ducks are drawn where they are, even after the GPU has been lost" {
  set_time_limit(300s)
  tab = open_paused(has_gpu: true)
  tab.lose_gpu()
  wait(10s)
  draw(tab)

  // The page was paused at once, so it still shows a new world. A few may be under the bunting.
  world = World()
  ducks = world.flock.ducks.map(duck => duck.at.to_f64())
  expect ducks.size == 6 and ducks.count(at => hue(color(tab, at.x, at.y)) == "yellow") >= 5
  heads = world.crowd.people.map(person => person.at.to_f64())
  expect heads.count(at => color(tab, at.x, at.y).b < 75) >= 22
}
