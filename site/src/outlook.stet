// How one day will turn out if nothing more is built and the hose stays off.
import ./block { Place, Shop }
import ./course { Course }
import ./water/currents { Drift }

// `floods` has all that comes into each shop that day, and `coins` is the fund as the next begins.
// `edition` is that of the course that it was worked out from.
pub type Outlook {
  pub readonly day: Int,
  pub readonly edition: Int,
  floods: List<Size>,
  pub readonly coins: Int,
  pub readonly deepest: List<Size>,
  pub readonly drifts: List<Drift>,
}

// This takes every step until then, so it's slow.
pub fn Outlook.of(course: Course, day: Int) -> Outlook {
  require day >= course.weather.day
  claim result.day == day and result.edition == course.edition
  claim result.tells_of(course.after(course.weather.steps_left(day)))

  var ahead = copy course
  steps = course.weather.steps_left(day)
  for done in 0..steps {
    invariant identical(ahead.after(steps - done), course.after(steps))

    ahead.step()
  }

  Outlook {
    day,
    edition: course.edition,
    floods: Shop.all.map(shop => ahead.town.street.floor(shop).taken_in.total),
    coins: ahead.next().works.coins,
    deepest: ahead.watermarks.deepest,
    drifts: ahead.watermarks.drifts(ahead.town),
  }
}

// The figures are those of a day whose last step left the street like this.
pub spec fn Outlook.tells_of(self, last: Course) -> Bool {
  every shop: Shop { @flood(shop) == last.town.street.floor(shop).taken_in.total }
    and @coins == last.next().works.coins
    and @deepest == last.watermarks.deepest
}

pub fn Outlook.flood(self, shop: Shop) -> Size { @floods[Int(shop)] }
