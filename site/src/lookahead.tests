import shading { vec2 }
import ./helpers { build_all, take_steps }
import ./report { liters }
import ./works

fn answer(ahead: Lookahead, question: Question, world: World) -> Outlook {
  Outlook.of(ahead.course_for(question, world), question.day)
}

fn catch_up(edit ahead: Lookahead, world: World) -> Comparison {
  ahead.follow(world)
  for question in ahead.questions() { ahead.learn(answer(ahead, question, world)) }
  ahead.current() else panic("all is answered")
}

fn verdicts(found: Comparison) -> List<Verdict?> { Shop.all.map(shop => found.verdict(shop)) }

test "a change is mentioned from 10 L, or if just one day has a flood" {
  expect verdict(20_000, 29_999) is none and verdict(29_999, 20_000) is none
  expect verdict(20_000, 30_000) == :better and verdict(30_000, 20_000) == :worse
  expect verdict(0, 1) == :better and verdict(1, 0) == :worse and verdict(0, 0) is none
}

test "it opens on tomorrow from the first step of the night, and a choice lasts out its day" {
  set_time_limit(120s)
  var world = World()
  take_steps(edit world, 2219)
  var dusk = Lookahead(world)
  take_steps(edit world, 1)
  dusk.follow(world)
  expect dusk.day == 1 and Lookahead(world).day == 2

  var far = copy dusk
  for day in [7, 8, 0] { far.choose(day) }
  take_steps(edit world, 479)
  dusk.follow(world)
  expect dusk.day == 1 and far.day == 7

  take_steps(edit world, 1)
  dusk.follow(world)
  far.follow(world)
  expect dusk.day == 2 and far.day == 7
  far.choose(8)
  expect far.day == 8
}

test "neither time nor a stroke that changes nothing sends it back to working" {
  set_time_limit(120s)
  var world = World(), ahead = Lookahead(world)
  first = catch_up(edit ahead, world)
  take_steps(edit world, 30)
  world.work(:curb, vec2(28.5, 11.5), vec2(32.5, 11.5))
  world.work(:restore, vec2(5.5, 17.5), vec2(15.5, 17.5))
  expect world.work(:curb, vec2(24.5, 10.5), vec2(24.5, 10.5)) fails _
  ahead.follow(world)
  expect ahead.current() == first

  // A curb that's raised and taken back has swept its cell's water away.
  world.work(:curb, vec2(18.5, 10.5), vec2(18.5, 10.5))
  world.work(:restore, vec2(18.5, 10.5), vec2(18.5, 10.5))
  ahead.follow(world)
  expect ahead.current() is none
}

test "an answer that comes late isn't taken for the current one" {
  set_time_limit(120s)
  var world = World()
  world.advance(70.0)
  var ahead = Lookahead(world)
  world.build(block.place(5, 17), :curb)
  ahead.follow(world)
  late = ahead.questions().map(question => answer(ahead, question, world))

  var other_day = copy ahead
  other_day.choose(2)
  world.build(block.place(6, 17), :curb)
  ahead.follow(world)
  for outlook in late {
    ahead.learn(outlook)
    other_day.learn(outlook)
  }

  expect late.size == 2 and ahead.current() is none and other_day.current() is none
  expect ahead.questions() == [Question { day: 1, edition: world.edition }]
}

test "another day is compared from the same starting point" {
  set_time_limit(120s)
  var world = World(), ahead = Lookahead(world)
  build_all(edit world, works.ring_around(:bakery), :paving)
  ahead.choose(2)
  found = catch_up(edit ahead, world)
  expect Shop.all.map(shop => liters(found.before.flood(shop)))
    == ["0 L", "776 L", "0 L", "917 L", "0 L", "161 L"]
  expect verdicts(found)[1..3] == [:better, :worse]
}

test "a hose that's held through the dawn is compared with one that stopped at that very step" {
  set_time_limit(120s)
  var world = World()
  world.advance(88.0)
  var ahead = Lookahead(world)
  world.hose = block.place(30, 18)
  while world.weather.steps_left(1) > 0 { take_steps(edit world, 1) }
  stopped = Outlook.of(world.course(), 2)

  take_steps(edit world, 5)
  world.hose = none
  found = catch_up(edit ahead, world)
  expect found.before.value == stopped and found.now.deepest != stopped.deepest
}
