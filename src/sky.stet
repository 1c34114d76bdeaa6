// The one sky that every field is drawn from. It has no edges: whether a place has a star follows
// from the seed and the place alone.
import random
import ./asteroid { Asteroid }
import ./calendar { Time }
import ./geometry { Point }

// How bright a thing looks, from the faintest that the camera can see.
pub type Light = Int where 1 <= it <= 5

// A variable star steps through these, one an hour.
const variable_cycle: [Light; 4] = [1, 3, 5, 2]

pub type Shine = steady(Light) | variable(phase: u8)

pub data Star { place: Point, shine: Shine }

pub fn Star.light(self, time: Time) -> Light {
  match @shine {
    :steady(light) => light
    :variable(phase) => variable_cycle[(time.hours() + phase).floor_mod(variable_cycle.size)]
  }
}

pub data Sky { seed: u64, asteroids: List<Asteroid> = [] }

// What a place holds, for a roll from 0 to 999.
table shine_for(roll: Int) -> Shine? {
  0..=3   => :variable(u8(roll))
  4..=47  => :steady(1)
  48..=67 => :steady(2)
  68..=77 => :steady(3)
  78..=81 => :steady(4)
  82..=83 => :steady(5)
  else    => none
}

pub fn Sky.star_at(self, place: Point) -> Star? {
  claim if result is some(star) { star.place == place }

  var rng = random.stream(@seed, (place.y <<% 32) +% place.x)
  Star { place, shine: try shine_for(rng.below(1000)) }
}
