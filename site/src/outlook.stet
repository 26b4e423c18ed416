// How one day will turn out if nothing more is built and the hose stays off.
import math { tau }
import shading { Vec2, direction, vec2 }
import ./block { Place, Shop }
import ./course { Course }
import ./water/cell { Micrometers, liter, millimeter }
import ./water/currents { Drift }

// `floods` has all that comes into each shop that day, and `coins` is the fund as the next begins.
// `edition` is that of the course that it was worked out from.
pub type Outlook {
  pub readonly day: Int,
  pub readonly edition: Int,
  floods: List<Size>,
  pub readonly coins: Int,
  pub readonly deepest: List<Micrometers>,
  pub readonly drifts: List<Drift>,
}

// This takes every step until then, so it's slow.
pub fn Outlook.of(course: Course, day: Int) -> Outlook {
  require day >= course.weather.day
  claim result.day == day and result.edition == course.edition
  claim result.tells_of(course.end_of(day))

  // A shop that will flood has its doorstep above the threshold.
  claim every shop: Shop {
    result.flood(shop) == 0 or result.deepest_mm(shop.doorstep()) > shop.threshold_mm
  }

  // That's the very last step of the day that was asked for.
  claim course.end_of(day).weather.day == day and course.end_of(day).next().weather.day == day + 1

  var ahead = copy course
  steps = course.weather.steps_left(day)
  for done in 0..steps {
    invariant identical(ahead.after(steps - done), course.after(steps))
    invariant ahead.weather.elapsed() == course.weather.elapsed() + done

    ahead.step()
  }

  Outlook {
    day,
    edition: course.edition,
    floods: Shop.all.map(shop => ahead.town.street.floor(shop).taken_in.total),
    coins: ahead.next().works.coins,
    deepest: ahead.watermarks.deepest,
    drifts: ahead.watermarks.drifts(ahead.town),
  }
}

// The figures are those of a day whose last step left the street like this.
pub spec fn Outlook.tells_of(self, last: Course) -> Bool {
  every shop: Shop { @flood(shop) == last.town.street.floor(shop).taken_in.total }
    and @coins == last.next().works.coins
    and @deepest == last.watermarks.deepest
}

pub fn Outlook.flood(self, shop: Shop) -> Size { @floods[Int(shop)] }

pub table Band | from_mm: Int {
  shallow      | 30
  deep         | 50
  deepest      | 100
}

// The deepest that water stands on a cell, rounded down. On a doorstep it's the deepest that meets
// the door, and is rounded as that shop's other figures are.
pub fn Outlook.deepest_mm(self, at: Place) -> Int {
  claim every shop: Shop {
    at != shop.doorstep() or result == shop.door_depth_mm(@deepest[at])
  }

  if Shop.with_doorstep(at) is some(shop) { return shop.door_depth_mm(@deepest[at]) }
  @deepest[at] / millimeter
}

pub fn Outlook.band(self, at: Place) -> Band? {
  spec depth = @deepest[at]
  claim (result is none) == (depth < 30_000) and (result == :deepest) == (depth >= 100_000)
  claim (result == :shallow) == (30_000 <= depth < 50_000)

  Band.all.last_where(band => band.from_mm <= @deepest_mm(at))
}

// Less than this is hardly more than the rain that falls on a cell.
const least_drift: F32 = 50

// The liters that run through a cell toward the east and the south, if they're enough to mention.
pub fn Outlook.drift(self, at: Place) -> Vec2? {
  drift = vec2(F32(@drifts[at].east), F32(@drifts[at].south)) / F32(liter)
  if drift.length() >= least_drift { drift } else { none }
}

pub type Heading = east | southeast | south | southwest | west | northwest | north | northeast

pub fn Outlook.heading(self, at: Place) -> Heading? {
  drift = try @drift(at)
  Heading.all.max_by(heading => direction(F32(Int(heading)) * tau / 8).dot(drift))
}
