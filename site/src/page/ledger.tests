import test_tabs { css, wait }

import ./helpers { open_paused, open_running, skip }
import ../report
import ../water/sources { Source }
import ../world { World }

with test_tabs

test "the ledger's places add up to what each source poured" {
  set_time_limit(300s)
  tab = open_running()
  skip(tab, 50s)
  tab.press("p")
  tab.click("Count every drop")
  wait(500ms)
  cells = tab.texts(css(".ledger td"))
  expect cells.size == 50
  for row in cells.chunks(5) {
    amounts = row[1..].map(
      text => text.replace(",", "").replace(".", "").to_int() else panic("not a number")
    )
    expect amounts[0] + amounts[1] + amounts[2] == amounts[3]
  }

  // 17.1 mm fell on the 260 square meters of the café's roof, and none of it reached any soil.
  expect cells[30] == "Café roof" and cells[32] == "0.000" and cells[34] == "4,446.000"
  expect tab.texts(css(".source b"))[6] == "4,446 L"
  expect tab.attribute(css(".source:nth-of-type(7) .soil"), "style") == "width: 0%;"
  expect tab.attribute(css(".source:nth-of-type(2) .soil"), "style") != "width: 0%;"
  wait(5s)
  expect tab.texts(css(".ledger td")) == cells
}

test "each of the ledger's figures is under its own heading" {
  set_time_limit(300s)
  tab = open_paused()
  tab.click("Count every drop")
  wait(500ms)

  // The page was paused at once, so it still shows a new world.
  street = World().town.street
  expect tab.texts(css(".ledger th"))
    == ["Source", "On the surface", "In the soil", "Down the drains", "Poured"]
  expect tab.texts(css(".ledger td")) == Source.all.flat_map(source => {
    tally = street.tally(source)
    amounts = [tally.surface, tally.soil, tally.drains, street.poured.part(source)]
    ["{source.label}"] + amounts.map(report.exact_liters)
  })

  // No two columns could be swapped unnoticed.
  sprinkled = street.tally(:sprinkler)
  expect sprinkled.surface > sprinkled.drains > sprinkled.soil
}
