// The course that the street takes if it's left alone. It has just what decides the water and the
// fund: no people, no hose and no copies to judge barriers by.
import ./block { Shop }
import ./town { Town }
import ./watermarks { Watermarks }
import ./weather { Weather }
import ./works { Works }

// `edition` counts the times that the player has changed the course, by building or hosing.
pub type Course {
  pub readonly town: Town,
  pub readonly works: Works,
  pub readonly weather: Weather,
  pub readonly watermarks: Watermarks,
  pub readonly edition: Int,
}
  claim @watermarks.explains_floods(@town.street)

pub fn Course.new(
  town: Town,
  works: Works,
  weather: Weather,
  watermarks: Watermarks,
  edition: Int,
) -> Course {
  proved require watermarks.explains_floods(town.street)

  Course { town, works, weather, watermarks, edition }
}

pub fn Course.step(edit self) {
  claim @weather.elapsed() == old @weather.elapsed() + 1 and @edition == old @edition

  if @weather.step() {
    dry = Shop.all.count(shop => @town.street.floor(shop).taken_in.total == 0)
    @works.raise(dry * works.thanks)
    @town.start_day()
    @watermarks = Watermarks(@town)
  }

  @town.step(@weather, none)
  @works.refund_emptied(@town.street)
  @watermarks.note(@town.street)
}

pub fn Course.next(self) -> Course {
  claim result.weather.elapsed() == @weather.elapsed() + 1 and result.edition == @edition

  var next = copy self
  next.step()
  next
}

pub spec fn Course.after(self, steps: Int) -> Course {
  if steps <= 0 { self } else { @next().after(steps - 1) }
}

pub spec fn Course.end_of(self, day: Int) -> Course {
  @after(day * weather.day_steps - 1 - @weather.elapsed())
}

// A day ends the same way from whichever step it's foreseen, so time alone dates no outlook.
pub proof fn time_changes_no_ending(course: Course, day: Int) {
  claim if course.next() returns next {
    next.weather.day > day or identical(next.end_of(day), course.end_of(day))
  }
}
