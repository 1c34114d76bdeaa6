// The one sky that every field is drawn from. It has no edges: whether a place has a star follows
// from the seed and the place alone.
import random
import ./asteroid { Asteroid }
import ./calendar { Time }
import ./geometry { Point }

// How bright a thing looks, from the faintest that the camera can see.
pub type Light = Int where 1 <= it <= 5

// A variable star steps through these, one an hour.
const variable_cycle: [Light; 4] = [1, 3, 5, 2]

pub type Shine = steady(Light) | variable(phase: u8)

pub data Star { place: Point, shine: Shine }

pub fn Star.light(self, time: Time) -> Light {
  match @shine {
    :steady(light) => light
    :variable(phase) => variable_cycle[(time.hours() + phase).floor_mod(variable_cycle.size)]
  }
}

pub data Sky { seed: u64, asteroids: List<Asteroid> = [] }

// What a place holds, for a roll from 0 to 999.
table shine_for(roll: Int) -> Shine? {
  0..=3   => :variable(u8(roll))
  4..=47  => :steady(1)
  48..=67 => :steady(2)
  68..=77 => :steady(3)
  78..=81 => :steady(4)
  82..=83 => :steady(5)
  else    => none
}

pub fn Sky.star_at(self, place: Point) -> Star? {
  claim if result is some(star) { star.place == place }

  var rng = random.stream(@seed, (place.y <<% 32) +% place.x)
  Star { place, shine: try shine_for(rng.below(1000)) }
}

fn Sky.has_variable_at(self, place: Point) -> Bool {
  @star_at(place) is some(star) and star.shine is :variable(_)
}

// Widens a strip of this row, which starts at column 0, until it has a variable star.
pub fn Sky.widen_to_variable(self, row: Int, width: Int) -> Int {
  claim any x in 0..result { @has_variable_at(Point { x, y: row }) }
  claim every x in 0..width {
    if @has_variable_at(Point { x, y: row }) { result == width }
  }

  var column = 0
  while not @has_variable_at(Point { x: column, y: row }) {
    invariant every x in 0..column { not @has_variable_at(Point { x, y: row }) }

    column += 1
  }

  max(width, column + 1)
}
