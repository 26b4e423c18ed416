import test_tabs { BrowserTab, css, wait }

import ./helpers {
  any_hue, brightness, coins, color, draw, hue, is_near, middle_of, open_paused, open_running,
  open_with_curbs, phone, resize, run_for, sign, skip, small_desktop, spot, stroke, touch,
}
import ../labels
import ../water/sources { Source }
import ../world { World }

with test_tabs

test "a puddle, dry ground and a dry shop can each be asked about" {
  set_time_limit(300s)
  tab = open_running()
  touch(tab, 16.5, 26.5)
  expect tab.texts(css(".feeder span")) == ["", "Festival sprinkler", "100%"]
  touch(tab, 30.5, 18.5)
  expect tab.texts(css(".findings h2")) == ["This spot is dry"]

  tab.click(sign("Bakery"))
  skip(tab, 56s)
  expect tab.texts(css(".findings h2")) == ["The bakery is dry"]

  // This is what the bakery takes in on a first day that has no barriers.
  expect tab.texts(css(".praise")) == ["Its own barrier has kept out 2,165 L today."]
}

test "a drain's trace lists its sources, and is put away by a touch, its button or another tool" {
  set_time_limit(300s)
  tab = open_paused()
  run_for(tab, 30s)
  touch(tab, 45.5, 14.5)
  expect tab.texts(css(".findings h2")) == ["1,232 L at this spot"]
  expect tab.texts(css(".feeder")) == [
    "Rain on the street 37% 460 L",
    "Florist roof 20% 249 L",
    "Bakery roof 17% 205 L",
    "Festival hydrant 13% 156 L",
    "Bookshop roof 9% 113 L",
    "Grocer roof 3% 40 L",
  ]

  touch(tab, 45.5, 14.5)
  expect tab.count(css(".findings")) == 0
  for button in ["Stop tracing", "Curb"] {
    touch(tab, 45.5, 14.5)
    expect tab.count(css(".findings")) == 1
    tab.click(button)
    wait(500ms)
    expect tab.count(css(".findings")) == 0
  }
}

test "touching a flooded doorway lights its sources, and the barrier next door" {
  set_time_limit(300s)
  tab = open_running(has_gpu: true)
  skip(tab, 56s)
  tab.press("p")
  draw(tab)
  expect hue(color(tab, 25.05, 10.0)) == "red" and hue(color(tab, 30.5, 11.5)) == "gray"
  (laundry, florist) = (brightness(tab, 8.0, 4.0), brightness(tab, 50.0, 4.0))

  touch(tab, 24.5, 10.4)
  wait(2s)
  draw(tab)
  expect brightness(tab, 8.0, 4.0) > laundry and brightness(tab, 50.0, 4.0) < florist * 2 / 3
  expect hue(color(tab, 30.5, 11.5)) == "red"

  // Nothing but the laundry's trail is this bright where it crosses the dimmed sidewalk.
  expect List.filled_by(20, k => color(tab, 14.0, 9.5 + F64(k) / 10.0)).any(found => found.r > 240)
  expect any_hue(tab, 13.0, 12.3, "teal")
  expect tab.texts(css(".findings h2")) == ["1,034 L got into the bookshop"]
  expect tab.texts(css(".blame")) == ["The bakery's barrier has sent 1,034 L more in here today."]
  expect tab.texts(css(".feeder span:nth-child(2)"))[..2] == ["Bookshop roof", "Laundry roof"]

  // These are worked out from the bookshop's own record, and not from a trace.
  var world = World()
  world.advance(56.0)
  flood = world.town.street.floor(:bookshop).taken_in
  parts = [Source.bookshop_roof, :laundry_roof, :rain, :hydrant].map(source => flood.part(source))
  expect tab.texts(css(".feeder b")) == parts.map(part => "{part.ceil_div(1000)} L")
  expect tab.texts(css(".feeder .muted"))
    == parts.map(part => "{(part * 100 + flood.total / 2) / flood.total}%")
  expect tab.count(css(".share")) == 4 and tab.is_visible("Sent 1,034 L more")

  tab.press("escape")
  draw(tab)
  expect brightness(tab, 50.0, 4.0) == florist and tab.count(css(".share")) == 0
}

test "a barrier that soaks its own shop is announced once, named, labeled and lit" {
  set_time_limit(300s)
  tab = open_with_curbs((9, 10), (9, 12), has_gpu: true)
  notice = css(".toast", showing: "The laundry's own barrier is soaking it.")
  skip(tab, 30s)
  expect tab.count(notice) == 1

  // The other notice is the bookshop's.
  tab.click(css(".toast:last-child button", text: "Show me"))
  for _ in 0..10 {
    skip(tab, 5s)
    expect tab.count(notice) == 0
  }

  draw(tab)
  expect tab.texts(css(".day h2")) == ["Day 1: Night"]
  expect tab.texts(css(".findings h2")) == ["2,635 L got into the laundry"]
  expect tab.texts(css(".blame")) == ["Its own barrier has sent 2,635 L more in here today."]
  expect tab.count(css(".praise")) == 0 and tab.texts(css(".culprit")) == ["Sent 2,635 L more"]
  expect [10.5, 11.5, 12.5].all(y => hue(color(tab, 9.5, y)) == "red")
  expect hue(color(tab, 30.5, 11.5)) != "red"
}

test "a barrier that's been taken back is still blamed for today, but has no curbs to light" {
  set_time_limit(300s)
  tab = open_with_curbs((9, 10), (9, 12), has_gpu: true)
  skip(tab, 80s)
  touch(tab, 7.5, 10.4)
  draw(tab)
  expect lit_curbs_by_laundry(tab) == 3

  stroke(tab, "Take back", (9, 10), (9, 12))
  tab.click("Trace")
  touch(tab, 7.5, 10.4)
  draw(tab)
  expect coins(tab) == "132 coins"
  expect tab.texts(css(".blame")) == ["Its own barrier has sent 2,635 L more in here today."]
  expect lit_curbs_by_laundry(tab) == 0
}

// The laundry's orange water has a reddish hue at night, but far more green than a lit curb.
fn lit_curbs_by_laundry(tab: BrowserTab) -> Int {
  [10.5, 11.5, 12.5].map(y => color(tab, 9.5, y)).count(found => found.g < found.r / 2)
}

test "two neighbors' barriers are both red, and both labels can be read, on a phone too" {
  set_time_limit(300s)
  tab = open_with_curbs((26, 10), (26, 12), has_gpu: true)
  skip(tab, 80s)
  tab.press("p")
  touch(tab, 24.5, 10.4)
  draw(tab)
  expect tab.texts(css(".blame")) == [
    "Its own barrier has sent 2,243 L more in here today.",
    "The bakery's barrier has sent 68 L more in here today.",
  ]
  expect hue(color(tab, 26.5, 11.5)) == "red" and hue(color(tab, 30.5, 11.5)) == "red"
  expect tab.texts(css(".culprit")) == ["Sent 2,243 L more", "Sent 68 L more"]

  for (window, em) in [
    (small_desktop, 11.0),
    ((1600, 900), 14.0),
    (phone, 9.0),
    ((320, 568), 9.0),
    ((844, 390), 9.284),
  ] {
    resize(tab, window)
    [own, bakers] = tab.bounding_boxes(css(".culprit")) else { panic("there are two labels") }
    expect not own.overlaps(bakers) and own.x < bakers.x
    expect own.width < F64(labels.blame_size.x) * em and own.height < F64(labels.blame_size.y) * em
    expect 2.0 * em - 0.1 < bakers.y - own.y < 2.3 * em
  }
}

test "curbs in front of the bakery turn red along with the baker's own" {
  set_time_limit(300s)
  tab = open_with_curbs((27, 10), (27, 12), has_gpu: true)
  skip(tab, 80s)
  touch(tab, 24.5, 10.4)
  draw(tab)
  expect tab.texts(css(".blame")) == ["The bakery's barrier has sent 2,261 L more in here today."]
  expect [10.5, 11.5, 12.5].all(y => hue(color(tab, 27.5, y)) == "red")
  expect hue(color(tab, 30.5, 11.5)) == "red"
}

test "the street's curbs are named, labeled and lit, but only in a flood that they've added to" {
  set_time_limit(300s)
  tab = open_with_curbs((13, 10), (13, 13), has_gpu: true)
  for _ in 0..8 {
    skip(tab, 10s)
    expect tab.count(css(".toast", showing: "laundry")) == 0
  }

  tab.press("p")
  touch(tab, 7.5, 10.4)
  draw(tab)
  expect tab.texts(css(".findings h2")) == ["45 L got into the laundry"]
  expect tab.texts(css(".blame")) == [
    "The street's curbs have sent 45 L more in here today.",
    "The bakery's barrier has sent 24 L more in here today.",
  ]
  expect tab.texts(css(".culprit")).sorted() == ["Sent 24 L more", "Sent 45 L more"]
  expect lit_curbs_in_dam(tab) == 4 and hue(color(tab, 30.5, 11.5)) == "red"

  // The label is just north of the dam's end.
  label = middle_of(tab.bounding_box(css(".culprit", text: "Sent 45 L more")))
  expect is_near(label, spot(tab, 13.5, 9.1), 2.0)

  touch(tab, 24.5, 10.4)
  draw(tab)
  expect tab.texts(css(".findings h2")) == ["992 L got into the bookshop"]
  expect tab.count(css(".blame")) == 1 and tab.has_text(css(".blame"), "The bakery's barrier")
  expect lit_curbs_in_dam(tab) == 0 and hue(color(tab, 30.5, 11.5)) == "red"
}

fn lit_curbs_in_dam(tab: BrowserTab) -> Int {
  [10.5, 11.5, 12.5, 13.5].map(y => color(tab, 13.5, y)).count(found => found.g < found.r / 2)
}
