fn at_second(second: Int) -> Weather {
  var weather = Weather()
  for _ in 0..second * steps_per_second { _ = weather.step() }
  weather
}

test "the festival comes first, and then the rain" {
  (morning, storm, after) = (at_second(10), at_second(42), at_second(60))
  expect (morning.phase(), morning.rain(), morning.hose_flow()) == (:festival, 0, 4000)
  expect (storm.phase(), storm.rain(), storm.hose_flow()) == (:cloudburst, 30, 0)
  expect (after.phase(), after.rain(), after.hose_flow()) == (:clearing, 0, 0)
}

test "each day has its own storm, and the week repeats" {
  expect at_second(99).day == 1 and at_second(100).day == 2
  expect at_second(140).rain() == 24 and at_second(540).rain() == 52 and at_second(740).rain() == 30
}

test "the forecast is the rain that falls" {
  var weather = Weather(), fallen = 0
  while not weather.step() { fallen += weather.rain() }
  expect Weather().forecast() == 17 and fallen / cell.millimeter == 17
}
