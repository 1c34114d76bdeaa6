// How asteroids move, and how well their motion can be predicted.
import ./calendar { Time }
import ./geometry { Point }
import ./sky { Light }

// `spread` is how far one can stray from a prediction in a night.
pub table Family | title: Str   | points: Int | spread: Point {
  trojan         | "Trojan"     | 15          | Point { x: 6, y: 2 }
  main_belt      | "main belt"  | 10          | Point { x: 9, y: 2 }
  near_earth     | "near-Earth" | 25          | Point { x: 14, y: 4 }
}

// The furthest that anything moves in an hour.
pub const top_speed = Point { x: 4, y: 2 }

// The nearer an asteroid is, the faster it crosses the sky.
pub fn family_for(motion: Point) -> Family {
  match motion.x {
    -1..=1 => :trojan
    -2 | 2 => :main_belt
    else => :near_earth
  }
}

// `motion` is its step in an hour, which a pair of plates shows. `veer` is what it adds to that
// from one night to the next, which is too slight for one pair to show.
pub data Asteroid { start: Point, motion: Point, veer: Point, light: Light }
  where motion.x != 0 and motion.is_within(top_speed) and veer.is_within(family_for(motion).spread)

pub fn Asteroid.place_at(self, time: Time) -> Point {
  @start.plus(@motion.times(time.hours())).plus(@veer.times(time.night))
}

test "an asteroid takes a step each hour, and veers each night" {
  rock = Asteroid {
    start: Point { x: 100, y: 50 },
    motion: Point { x: 2, y: -1 },
    veer: Point { x: -3, y: 2 },
    light: 2,
  }

  expect rock.place_at(Time { night: 0, hour: 1 }) == Point { x: 102, y: 49 }
  expect rock.place_at(Time { night: 2, hour: 0 }) == Point { x: 190, y: 6 }
}
