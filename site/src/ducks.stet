// Rubber ducks from the festival. They ride the currents, and so show where the water is going.
import shading { Vec2, direction, random, smoothstep, vec2 }
import ./block
import ./town
import ./water/cell { millimeter }
import ./water/street { Street }
import ./weather { Weather }

const flock_size = 16
const seconds_between_launches: F32 = 1.6
const elbow_room: F32 = 0.75

// `age` is the seconds since it was launched.
pub data Duck { at: Vec2, heading: Vec2, age: F32 = 0 }

pub type Flock { pub readonly ducks: List<Duck> = [], launched: Int = 0, since_launch: F32 = 0 }

pub fn Flock.new() -> Flock { Flock {} }

pub fn Flock.move(edit self, street: Street, velocities: [Vec2], today: Weather, seconds: F32) {
  @since_launch += seconds
  if today.festivity() > 0.9 and @since_launch > seconds_between_launches { @launch() }

  places = @ducks.map(duck => duck.at)
  for edit duck in @ducks {
    velocity = current_at(duck.at, street, velocities) + jostling(duck.at, places)
    duck.slide(velocity * seconds * vec2(1, 0), street)
    duck.slide(velocity * seconds * vec2(0, 1), street)
    duck.heading = (duck.heading + velocity * (seconds * 2)).normalize_or_zero()
    duck.age += seconds
  }
}

// Once they're all out, the oldest is fetched back for each launch.
fn Flock.launch(edit self) {
  splash = if @launched % 2 == 0 { town.hydrant_splash } else { town.sprinkler_splash }
  heading = direction(random(@launched) * 2 - 1.2)
  if @ducks.size == flock_size { _ = @ducks.remove(0) }
  @ducks.push(Duck { at: block.center(splash) + heading * 0.9, heading })
  (@launched, @since_launch) = (@launched + 1, 0)
}

// In meters a second. A duck runs aground as the water thins.
fn current_at(point: Vec2, street: Street, velocities: [Vec2]) -> Vec2 {
  at = block.under(point) else return Vec2.zero()
  afloat = smoothstep(0.5, 4, F32(street.cells[at].puddle.total) / F32(millimeter))
  velocities[at] * (F32(weather.steps_per_second) * afloat)
}

fn jostling(point: Vec2, others: [Vec2]) -> Vec2 {
  var push = Vec2.zero()
  for other in others {
    push += (point - other).normalize_or_zero()
      * (max(elbow_room - (point - other).length(), 0) * 6)
  }

  push
}

// Each direction is tried by itself, so that a duck slides along a wall or around a grate.
fn Duck.slide(edit self, step: Vec2, street: Street) {
  ahead = block.under(@at + step + step.normalize_or_zero() * 0.3) else return
  if street.cells[ahead].cover is not :building | :curb | :drain { @at += step }
}
