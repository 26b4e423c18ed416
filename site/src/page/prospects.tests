import test_tabs { BrowserTab, css, role, wait }

import ./helpers {
  aim, brightness, coins, deepest_at, desktop, draw, look_ahead, open_paused, open_running, ring,
  run_for, shop_figures, sign, skip, stroke, touch,
}

with test_tabs

// The rows that say more than "No flood".
fn rows(tab: BrowserTab) -> List<Text> {
  all = tab.texts(css(".prospect"))
  expect all.size == 6
  all.filter(row => not row.ends_with("No flood"))
}

fn morning(tab: BrowserTab) -> Text { tab.texts(css(".morning")).join("") }

fn day(tab: BrowserTab) -> List<Text> { tab.texts(css(".outlook header > *")) }

fn is_working(tab: BrowserTab) -> Bool {
  morning(tab) == "Working it out" and tab.count(css(".prospect b")) == 0
}

const first_day: List<Text> = ["Bookshop 1,034 L", "Florist 2,914 L", "Café 2,312 L"]
const second_day: List<Text> = ["Bookshop 776 L", "Florist 917 L", "Café 161 L"]

test "the outlook starts off, says how the day will end, and keeps to it as the day runs" {
  set_time_limit(300s)
  tab = open_paused()
  expect tab.attribute("Look ahead", "aria-pressed") == "false" and tab.count(css(".outlook")) == 0
  tab.click("Look ahead")
  wait(1s)
  expect tab.attribute("Look ahead", "aria-pressed") == "true"
  expect day(tab) == ["Outlook for day 1", "17 mm of rain"]
  expect shop_figures(tab).all(text => text == "Dry")

  tab.press("h")
  always(
    () => rows(tab) == first_day and morning(tab) == "150 coins the morning after",
    () => wait(22s),
  )
  expect shop_figures(tab) == ["Dry", "1,034 L in", "Dry", "2,914 L in", "Dry", "2,312 L in"]

  wait(2s)
  expect tab.texts(css(".day h2, .fund")) == ["150 coins", "Day 2: Water festival"]
  expect day(tab) == ["Outlook for day 2", "13 mm of rain"] and rows(tab) == second_day
}

test "taking back the baker's curbs is better for three shops and worse for his, until it's reopened" {
  set_time_limit(300s)
  tab = open_paused()
  look_ahead(tab)
  ring(tab, "Take back", :bakery)
  expect rows(tab) == [
    "Bookshop No flood was 1,034 L Better",
    "Bakery 2,185 L was no flood Worse",
    "Florist 2,844 L was 2,914 L Better",
    "Café 1,988 L was 2,312 L Better",
  ]
  expect morning(tab) == "178 coins the morning after"

  // It's closed and opened between two frames.
  tab.press("l")
  expect tab.count(css(".outlook")) == 0
  look_ahead(tab)
  expect rows(tab) == ["Bakery 2,185 L", "Florist 2,844 L", "Café 1,988 L"]
  expect morning(tab) == "178 coins the morning after"
}

test "a straight curb is worse for the florist, and a closed one saves it but soaks the café" {
  set_time_limit(300s)
  tab = open_paused()
  look_ahead(tab)
  stroke(tab, "Curb", (44, 11), (48, 11))
  expect rows(tab) == ["Bookshop 1,034 L", "Florist 3,063 L was 2,914 L Worse", "Café 2,306 L"]

  // This goes over the same line again, which changes nothing.
  always(() => not is_working(tab), () => stroke(tab, "Curb", (44, 11), (48, 11)))
  for x in [44, 48] { stroke(tab, "Curb", (x, 10), (x, 10)) }
  expect rows(tab)
    == ["Bookshop 1,034 L", "Florist No flood was 2,914 L Better", "Café 2,663 L was 2,312 L Worse"]
  expect morning(tab) == "128 coins the morning after"
}

test "a far day can be chosen, and its figures are never shown as another's" {
  set_time_limit(1200s)
  tab = open_paused()
  look_ahead(tab)
  expect tab.texts(role(:tab)) == ["Today", "Day 2", "Day 3", "Day 4", "Day 5", "Day 6", "Day 7"]
  tab.click("Day 6")
  expect day(tab) == ["Outlook for day 6", "29 mm of rain"] and is_working(tab)
  wait(1s)
  expect rows(tab)
    == ["Laundry 900 L", "Bookshop 1,720 L", "Florist 4,460 L", "Grocer 3,382 L", "Café 4,571 L"]
  expect morning(tab) == "204 coins the morning after"
  expect deepest_at(tab, 45.5, 14.5).starts_with("Here: 193 mm at its deepest")
  expect coins(tab) == "132 coins" and tab.count(css(".toast")) == 0

  // The sixth day is being worked out afresh as the second is chosen.
  tab.press("l")
  look_ahead(tab)
  tab.set_frame_rate(60)
  wait(250ms)
  tab.click("Day 6")
  wait(50ms)
  expect is_working(tab)
  tab.click("Day 2")
  expect is_working(tab)
  always(() => is_working(tab) or rows(tab) == second_day, () => wait(2s))
  expect rows(tab) == second_day and morning(tab) == "168 coins the morning after"

  tab.press("left")
  expect day(tab)[0] == "Outlook for day 1" and rows(tab) == first_day
}

test "it's working while the hose is held, and then says what the hose has done" {
  set_time_limit(300s)
  tab = open_paused()
  look_ahead(tab)
  tab.click("Hose")
  aim(tab, 22.5, 4.5)
  tab.pointer_down()
  expect is_working(tab)
  always(() => is_working(tab), () => run_for(tab, 10s))
  tab.pointer_up()
  expect is_working(tab)
  wait(1s)
  expect rows(tab) == [
    "Bookshop 1,293 L was 1,034 L Worse",
    "Florist 3,112 L was 2,914 L Worse",
    "Café 2,435 L was 2,312 L Worse",
  ]
  expect tab.texts(css(".source b"))[9] == "2,700 L"
}

test "the morning's fund counts a drain's coins, which can't be spent yet" {
  set_time_limit(300s)
  tab = open_paused()
  stroke(tab, "Drain", (44, 21), (44, 21))
  run_for(tab, 40s)
  look_ahead(tab)
  expect rows(tab) == ["Bookshop 1,034 L", "Florist 1,628 L", "Café 541 L"]
  expect morning(tab) == "110 coins the morning after"

  stroke(tab, "Take back", (44, 21), (44, 21))
  expect rows(tab)
    == ["Bookshop 1,034 L", "Florist 1,759 L was 1,628 L Worse", "Café 840 L was 541 L Worse"]
  expect morning(tab) == "150 coins the morning after"
  expect coins(tab) == "92 coins, 40 on their way"
}

test "at night it opens on tomorrow, and the comparison begins again at dawn" {
  set_time_limit(300s)
  tab = open_paused()
  run_for(tab, 75s)
  look_ahead(tab)
  expect day(tab)[0] == "Outlook for day 2" and rows(tab) == second_day

  ring(tab, "Curb", :bookshop)
  expect rows(tab)
    == ["Bookshop No flood was 776 L Better", "Florist 912 L", "Café 230 L was 161 L Worse"]
  expect morning(tab) == "146 coins the morning after"

  run_for(tab, 16s)
  expect day(tab)[0] == "Outlook for day 2" and tab.texts(css("[aria-selected=true]")) == ["Today"]
  expect rows(tab) == ["Florist 912 L", "Café 230 L"]
  expect morning(tab) == "146 coins the morning after"
}

test "a stroke is compared only if it came after the switch, even within one frame" {
  set_time_limit(300s)
  tab = open_paused()
  tab.click("Take back")
  for (x, is_compared) in [(28.5, false), (32.5, true)] {
    if is_compared { tab.press("l") }
    aim(tab, x, 10.5)
    tab.pointer_down()
    tab.pointer_up()
    if not is_compared { tab.press("l") }
    wait(1s)
    expect not is_working(tab) and (tab.count(css(".prospect strong")) > 0) == is_compared
    tab.press("l")
  }
}

// The ledger, the fund, the shops, the time, a trace with its blame, and the notices.
fn real_street(tab: BrowserTab) -> List<Text> {
  tab.click(sign("Bookshop"))
  tab.click("Count every drop")
  wait(500ms)
  tab.texts(css(".ledger td, .fund, .shop, .day, .findings, .share, .toast"))
    + [tab.attribute(css(".timeline i"), "style") else ""]
}

test "looking ahead changes nothing in the real street" {
  set_time_limit(1200s)
  [plain, watched] = [false, true].map(looks => {
    tab = open_paused()
    if looks { look_ahead(tab) }
    stroke(tab, "Curb", (26, 10), (26, 12))
    if looks { tab.click("Day 2") }
    run_for(tab, 44s)
    seen = real_street(tab)
    expect tab.count(css(".prospect b")) == (if looks { 6 } else { 0 })
    tab.close()
    seen
  }) else {
    panic("there are two")
  }

  expect plain == watched and plain.size > 60
}

test "aiming at a street cell, by pointer or keys, gives its deepest water" {
  set_time_limit(300s)
  tab = open_paused()
  look_ahead(tab)
  expect deepest_at(tab, 45.5, 14.5).starts_with("Here: 141 mm at its deepest")
  expect deepest_at(tab, 24.5, 10.5).starts_with("Here: 60 mm at its deepest")
  expect deepest_at(tab, 30.5, 10.5) == "Here: 0 mm at its deepest"
  expect deepest_at(tab, 22.5, 4.5) == "Aim at the street for its deepest water."
  expect deepest_at(tab, 20.5, 11.5) == "Here: 39 mm at its deepest, runs east"
  for name in ["up", "right", "right", "right", "right"] { tab.press_in(css("canvas"), name) }
  expect tab.has_text(css(".aimed"), "Here: 60 mm")
  expect tab.texts(css(".chalk li"))
    == ["30+ mm", "50+ mm", "100+ mm", "Water runs", "Door will flood"]
}

// The middle of a cell, and then points on its rising and its falling diagonal.
fn probe(x: Int, y: Int) -> List<(F64, F64)> {
  [(0.5, 0.5), (0.8, 0.2), (0.2, 0.2)].map(((across, down)) => (F64(x) + across, F64(y) + down))
}

fn brightnesses(tab: BrowserTab, points: [(F64, F64)]) -> List<Int> {
  points.map(((x, y)) => brightness(tab, x, y))
}

// The triangle's lower side, inside each shop's door.
const doors = [(7.5, 8.9), (24.5, 8.9), (30.5, 8.9), (46.5, 8.9), (37.5, 28.5), (45.5, 28.5)]

// Cells of the road that are under 30 mm, and then from 30, 50 and 100. None has an arrow.
const road = [(9, 16), (33, 16), (41, 17), (45, 20)]

test "the map marks each band, the way that water runs and the doors that will flood, even at dusk" {
  set_time_limit(1200s)
  tab = open_running(has_gpu: true, window: desktop)
  skip(tab, 72s)
  tab.press("p")
  draw(tab)

  // These are the baker's curb, a drain's grate and its ring.
  works = [(30.5, 11.5), (45.5, 14.5), (46.15, 14.55)]
  points = road.flat_map(((x, y)) => probe(x, y)) + doors
  (plain, plain_works) = (brightnesses(tab, points), brightnesses(tab, works))
  plain_arrow = brightnesses(tab, barbs)

  look_ahead(tab)
  draw(tab)
  is_chalked = brightnesses(tab, points).map(found => found > 640)
  expect is_chalked[..12].chunks(3).map(cell => cell.count(it => it)) == [0, 1, 2, 3]
  expect is_chalked[12..] == [false, true, false, true, false, true]
  expect brightnesses(tab, works) == plain_works

  // The arrow at column 8, row 11 has its barbs at the east end.
  arrow = brightnesses(tab, barbs)
  expect arrow[0] != plain_arrow[0] and arrow[1] == plain_arrow[1]

  // They go while it's being worked out.
  tab.click("Hose")
  aim(tab, 3.5, 3.5)
  tab.pointer_down()
  draw(tab)
  expect is_working(tab) and brightnesses(tab, points) == plain
}

const barbs = [(8.63, 11.25), (8.37, 11.25)]

test "a trace is just as it is with the outlook off, and the marks wait until it's put away" {
  set_time_limit(1200s)
  tab = open_running(has_gpu: true, window: desktop)
  skip(tab, 44s)
  tab.press("p")
  points = road.flat_map(((x, y)) => probe(x, y)) + doors[3..]
  tab.click(sign("Bookshop"))
  draw(tab)
  (plain, words) = (brightnesses(tab, points), tab.texts(css(".findings, .share")))
  tab.press("escape")

  look_ahead(tab)
  draw(tab)
  marked = brightnesses(tab, points)
  expect marked.count(found => found > 640) == 8 and rows(tab) == first_day
  always(
    () => rows(tab) == first_day,
    () => {
      tab.click(sign("Bookshop"))
      draw(tab)
      expect brightnesses(tab, points) == plain and tab.texts(css(".findings, .share")) == words
      expect tab.count(css(".chalk")) == 0

      tab.press("escape")
      draw(tab)
      expect brightnesses(tab, points) == marked and tab.count(css(".chalk")) == 1
    },
  )
}

test "a hollow's plants can be seen around its marks" {
  set_time_limit(300s)
  tab = open_running(has_gpu: true, window: desktop)
  skip(tab, 60s)
  tab.press("p")
  tab.click("Hollow")
  touch(tab, 45.0, 18.0)
  tab.click("Trace")
  aim(tab, 3.5, 3.5)
  draw(tab)
  edges = [(44.15, 17.15), (44.85, 17.15), (44.5, 17.1), (45.15, 18.85)]
  plain = brightnesses(tab, edges)
  look_ahead(tab)
  draw(tab)
  expect brightness(tab, 44.5, 17.5) > 640 and brightnesses(tab, edges) == plain
}
