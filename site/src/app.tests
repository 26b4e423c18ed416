// The shortcuts, and the page as a whole. Each of its parts has its tests in page/.
import test_tabs { css }

import ./page/helpers { open_running }

with test_tabs

test "holding P leaves the game paused" {
  tab = open_running()
  tab.key_down("p")
  tab.key_repeat("p")
  tab.key_up("p")
  expect tab.attribute("Pause", "aria-pressed") == "true"
}

test "a shortcut that's held down acts once" {
  set_time_limit(300s)
  for command in commands() {
    tab = open_running()
    name = command.keys.strip_prefix("mod+") else command.keys
    if name != command.keys { tab.key_down("ctrl") }
    tab.key_down(name)
    pressed = tab.texts(css("[aria-pressed=true]"))
    tab.key_repeat(name)
    expect tab.texts(css("[aria-pressed=true]")) == pressed
    tab.close()
  }
}

test "nothing that's clicked at random breaks the page" {
  set_time_limit(300s)
  open_running().run_random_steps(25)
}
