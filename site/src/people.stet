// The neighbors. Grown-ups stroll toward dry ground, and children make for the water.
import random { Rng }
import shading { Vec2, vec2 }
import ./block
import ./town
import ./water/street { Street }
import ./weather { Weather }

const crowd_size = 26

// `looks` is a number from 0.0 to 1.0 that chooses their clothes, and `walked` is in meters.
pub data Person { at: Vec2, goal: Vec2, heading: Vec2, is_child: Bool, looks: F32, walked: F32 = 0 }

pub type Crowd { pub readonly people: List<Person>, dice: Rng }

pub fn Crowd.new() -> Crowd {
  var dice = random.new(7), people = List<Person>()
  for k in 0..crowd_size {
    is_child = k % 5 < 2
    at = if is_child { near(town.sprinkler_splash, edit dice) } else { somewhere(edit dice) }
    people.push(Person { at, goal: at, heading: vec2(1, 0), is_child, looks: F32(dice.float()) })
  }

  Crowd { people, dice }
}

pub fn Crowd.move(edit self, street: Street, today: Weather, seconds: F32) {
  for edit person in @people {
    if (person.goal - person.at).length() < 1 {
      person.goal = person.next_goal(edit @dice, street, today)
    }

    person.walk(
      seconds * (if person.is_child { 2.6 } else { 1.1 + person.looks * 0.4 + today.downpour() })
    )
  }
}

fn Person.walk(edit self, meters: F32) {
  // Turning by a step to the side, and not straight toward the goal, lets them turn right around.
  wanted = (@goal - @at).normalize_or_zero()
  turn = if @heading.dot(wanted) < 0 { @heading.perpendicular() } else { wanted }
  @heading = (@heading + turn * (meters * 2.5)).normalize_or_zero()
  for step in [vec2(@heading.x * meters, 0), vec2(0, @heading.y * meters)] {
    if is_open(@at + step) { @at += step }
  }

  @walked += meters
}

fn Person.next_goal(self, edit dice: Rng, street: Street, today: Weather) -> Vec2 {
  if @is_child and today.festivity() > 0.5 {
    splash = if @looks < 0.25 {
      town.hydrant_splash + block.width * 2
    } else {
      town.sprinkler_splash
    }

    return near(splash, edit dice)
  }

  (one, other) = (somewhere(edit dice), somewhere(edit dice))
  if (depth_at(one, street) > depth_at(other, street)) == @is_child { one } else { other }
}

pub fn depth_at(point: Vec2, street: Street) -> Int {
  street.cells[block.under(point) else return 0].puddle.total
}

// People keep to the street and the square, and a little way from the walls.
fn is_open(point: Vec2) -> Bool {
  is_street = point.y < F32(block.south_fronts) - 0.7
  is_square = point.x < F32(block.Shop.grocer.left) - 0.7 and point.y < 33
  0.5 < point.x < block.size.x - 0.5
    and point.y > F32(block.north_fronts) + 0.7
    and (is_street or is_square)
}

fn near(at: block.Place, edit dice: Rng) -> Vec2 {
  block.center(at) + vec2(F32(dice.float()) * 10 - 4, F32(dice.float()) * 5 - 2.5)
}

fn somewhere(edit dice: Rng) -> Vec2 {
  loop {
    point = vec2(F32(dice.float()), F32(dice.float())) * block.size
    if is_open(point) { return point }
  }
}
