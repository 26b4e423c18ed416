// The day that the player is looking ahead to, and the outlooks that have been worked out for it.
// It only ever reads the world.
import ./block { Shop }
import ./course { Course }
import ./outlook { Outlook }
import ./water/cell { liter }
import ./world { World }

pub const days_in_view = 7

const least_change = 10 * liter

// Time passing changes no outlook, so these two settle what one says.
pub data Question { day: Int, edition: Int }

// `today` and `edition` are the world's. `start` is the course that the player's work is compared
// with.
pub type Lookahead {
  pub readonly today: Int,
  pub readonly day: Int,
  pub readonly edition: Int,
  start: Frozen<Course>,
  known: List<Frozen<Outlook>> = [],
}
  claim @today <= @day < @today + days_in_view

pub fn Lookahead.new(world: World) -> Lookahead {
  claim result.follows(world) and identical(result.start.value, world.course())
  claim result.day == result.today + (if world.weather.phase() == :night { 1 } else { 0 })

  today = world.weather.day
  Lookahead {
    today,
    day: if world.weather.phase() == :night { today + 1 } else { today },
    edition: world.edition,
    start: Frozen.of(world.course()),
  }
}

pub fn Lookahead.follows(self, world: World) -> Bool {
  @today == world.weather.day and @edition == world.edition
}

// Call this whenever the world has changed.
pub fn Lookahead.follow(edit self, world: World) {
  require world.weather.day >= @today
  claim @follows(world) and @day == max(old @day, world.weather.day)
  claim identical(@start.value, if @today == old @today { old @start.value } else { world.eve })

  if world.weather.day != @today { @start = Frozen.of(world.eve) }
  (@today, @day, @edition) = (world.weather.day, max(@day, world.weather.day), world.edition)
  (today, editions) = (@today, [@edition, @start.edition])
  @known.retain(outlook => outlook.day >= today and editions.has(outlook.edition))
}

pub fn Lookahead.choose(edit self, day: Int) {
  claim @day == (if @today <= day <= @today + 6 { day } else { old @day })
  claim identical(self, Lookahead { ..old self, day: @day })

  if @today <= day < @today + days_in_view { @day = day }
}

// What still has to be worked out.
pub fn Lookahead.questions(self) -> List<Question> {
  editions = if @edition == @start.edition {
    List.filled(1, @edition)
  } else {
    [@edition, @start.edition]
  }

  editions.filter(edition => @find(edition) is none).map(edition => Question { day: @day, edition })
}

// The course to work one of those out from.
pub fn Lookahead.course_for(self, question: Question, world: World) -> Course {
  claim if @follows(world) and @questions().has(question) { result.edition == question.edition }

  if question.edition == world.edition { world.course() } else { @start.value }
}

// An answer may come late, or out of turn, since each says what it's about.
pub fn Lookahead.learn(edit self, take outlook: Outlook) { @known.push(Frozen.of(outlook)) }

fn Lookahead.find(self, edition: Int) -> Frozen<Outlook>? {
  @known.first_where(outlook => outlook.day == @day and outlook.edition == edition)
}

// `before` is the same day without the player's latest work.
pub data Comparison { now: Frozen<Outlook>, before: Frozen<Outlook> }

pub fn Lookahead.current(self) -> Comparison? {
  claim (result is none) == not @questions().is_empty()

  // An outlook that's out of date, or is another day's, is never given.
  claim if result is some(found) {
    (found.now.day, found.now.edition) == (@day, @edition)
      and (found.before.day, found.before.edition) == (@day, @start.edition)
  }

  Comparison { now: try @find(@edition), before: try @find(@start.edition) }
}

pub table Verdict | label: Str {
  better          | "Better"
  worse           | "Worse"
}

// What the player's work has done for a shop, if it's enough to mention.
pub fn Comparison.verdict(self, shop: Shop) -> Verdict? {
  spec now = @now.flood(shop)
  spec before = @before.flood(shop)
  claim (result == :better) == (now <= before - 10 * liter or (now == 0 and before > 0))
  claim (result == :worse) == (now >= before + 10 * liter or (now > 0 and before == 0))

  verdict(@now.flood(shop), @before.flood(shop))
}

fn verdict(now: Size, before: Size) -> Verdict? {
  if (now - before).abs() < least_change and (now == 0) == (before == 0) { return none }
  if now < before { :better } else { :worse }
}
