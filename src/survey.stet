// Makes up a week from a seed: the sky, the camera, the weather, and the specks that the automatic
// survey flags at the start of each night.
//
// Careful: players pass seeds to each other, and all of a week's draws come from one generator.
// Adding, removing or reordering a draw, or changing its range, gives every seed a different week.
// That includes the draws of a try that's thrown away. The test "seeds keep their weeks" notices,
// so if it fails, mend the code and not its fingerprint.
import random { Rng }
import ./asteroid { Asteroid, Family }
import ./calendar {
  Night, Time, first_follow_up_hour, last_follow_up_hour, night_count, survey_hour,
}
import ./camera { Camera, Defect, Pair, Plate, Side, Source, field, hides_jump }
import ./geometry { Point, origin }
import ./sky { Sky }
import ./weather { Forecast, draw_forecast }

// Enough for every faulty pixel in the queue to be a different one.
const defect_count = 12

// Specks keep this close to the middle of the field, so that they're on the screen in both plates.
const speck_reach = field.reach.minus(Point { x: 7, y: 3 })

// Specks are further apart on the sky than any asteroid travels in a week.
const speck_spacing = 5000

// Each speck is drawn from a strip of sky that's one row high, and has this many places.
const usual_strip_width = 5000

// A speck's asteroids all start within this many rows of it.
const band_reach = 2000

// How near to an asteroid another one passes, and when: in the middle of the follow-ups.
const passing_reach = Point { x: 10, y: 3 }
const passing_hour = (first_follow_up_hour + last_follow_up_hour) / 2

// Something that was seen on a pair of plates.
pub data Speck { source: Source, pair: Pair }

// Where on the sky it is in the first plate.
pub fn Speck.place(self) -> Point { @source.place_on(@pair.plate(:first)) }

pub data Survey { sky: Sky, camera: Camera, forecast: Forecast, specks: List<Speck> }

// A kind is drawn by its position here, so the order matters.
type Kind = asteroid | variable | defect

// A speck that's been chosen for the queue, and has no place on the sky yet.
type Unplaced = asteroid(Family) | variable | defect(Defect)

// The places in one row of the sky, from column 0, where a speck may be put.
type Strip { row: Int, width: Int }

// Whether the asteroids in the queue are all in the sky, where a follow-up can find them again.
pub spec fn Survey.flags_real_asteroids(self) -> Bool {
  every speck in @specks {
    if speck.source is :asteroid(rock) { @sky.asteroids.has(rock) }
  }
}

// Whether `other` never hides this asteroid's jump, whenever a follow-up is taken.
spec fn stays_clear(other: Asteroid, rock: Asteroid) -> Bool {
  every night in 0..night_count {
    every hour in first_follow_up_hour..=last_follow_up_hour {
      not hides_jump(other, rock, night, hour)
    }
  }
}

pub spec fn has_clear_path(rock: Asteroid, others: [Asteroid]) -> Bool {
  every other in others { stays_clear(other, rock) }
}

pub spec fn Survey.has_clear_paths(self) -> Bool {
  every speck in @specks {
    if speck.source is :asteroid(rock) { has_clear_path(rock, @sky.asteroids) }
  }
}

// Whether the nudge tells a faulty pixel from a star, and an asteroid from both. That includes
// sliding no star or faulty pixel into the cell that the asteroid leaves.
spec fn Speck.can_be_told_apart(self, sky_seed: u64, camera: Camera) -> Bool {
  @pair.nudge != origin
    and if @source is :asteroid(rock) {
      @pair.nudge != rock.motion and camera.shows_jump(Sky { seed: sky_seed }, @pair, rock)
    }
}

// Tests pass a narrow strip, which makes an unlucky sky common.
pub fn Survey.new(seed: u64, strip_width: Int = usual_strip_width) -> Survey {
  claim result.flags_real_asteroids()
  claim result.has_clear_paths()
  claim every speck in result.specks { speck.can_be_told_apart(result.sky.seed, result.camera) }

  var rng = random.new(seed)
  forecast = draw_forecast(edit rng)
  camera = draw_camera(edit rng)
  var survey = Survey { sky: Sky { seed }, camera, forecast, specks: [] }
  var unused_defects = copy camera.defects

  // The overcast night has no new specks. Nor has Sunday, with only one night left to confirm them.
  for night in 0..night_count - 1 {
    if forecast[night] == :overcast { continue }
    can_return = forecast[night + 1] != :overcast
    for unplaced in draw_queue(edit rng, edit unused_defects, can_return) {
      survey.add_speck(edit rng, unplaced, night, strip_width)
    }
  }

  survey
}

fn draw_point(edit rng: Rng, reach: Point) -> Point {
  Point { x: rng.between(-reach.x, reach.x), y: rng.between(-reach.y, reach.y) }
}

fn Strip.draw_place(self, edit rng: Rng) -> Point { Point { x: rng.below(@width), y: @row } }

// The middle pixel is sound, since that's where an asteroid falls in every follow-up that's taken
// on the night of its first sighting.
fn draw_camera(edit rng: Rng) -> Camera {
  var defects = List<Defect>()
  while defects.size < defect_count {
    pixel = draw_point(edit rng, speck_reach)
    is_crowded = defects.any(other => other.pixel.minus(pixel).is_within(Point { x: 3, y: 1 }))
    if pixel != origin and not is_crowded {
      defects.push(Defect { pixel, light: rng.between(1, 3) })
    }
  }

  Camera { defects }
}

// A night has two asteroids, a variable star, a faulty pixel, and one more of any kind.
fn draw_queue(
  edit rng: Rng,
  edit unused_defects: List<Defect>,
  can_return: Bool,
) -> List<Unplaced> {
  extra = Kind.all[rng.below(Kind.all.size)]
  var queue = List<Unplaced>()
  for kind in [Kind.asteroid, :asteroid, :variable, :defect, extra] {
    queue.push(match kind {
      :asteroid => :asteroid(draw_family(edit rng, can_return))
      :variable => :variable
      :defect => :defect(unused_defects.pop() else panic("five nights use ten defects at most"))
    })
  }

  rng.shuffle(edit queue)
  queue
}

// A near-Earth asteroid is lost after one night, so there's none unless the telescope can return to
// it tomorrow.
fn draw_family(edit rng: Rng, can_return: Bool) -> Family {
  match rng.below(4) {
    0 if can_return => :near_earth
    1 => :trojan
    else => :main_belt
  }
}

spec fn starts_near(rock: Asteroid, row: Int, reach: Int) -> Bool {
  row - reach <= rock.start.y <= row + reach
}

// An asteroid of this family that's at `place` at this time.
fn draw_asteroid(edit rng: Rng, family: Family, place: Point, time: Time) -> Asteroid {
  claim starts_near(result, place.y, band_reach / 4)

  speed = match family {
    :trojan => Point { x: 1, y: 1 }
    :main_belt => Point { x: 2, y: 1 }
    :near_earth => Point { x: rng.between(3, 4), y: 2 }
  }

  x = if rng.chance(0.5) { speed.x } else { -speed.x }
  motion = Point { x, y: rng.between(-speed.y, speed.y) }
  veer = draw_point(edit rng, family.spread)
  rock = Asteroid { start: origin, motion, veer, light: rng.between(1, 3) }
  Asteroid { ..rock, start: place.minus(rock.place_at(time)) }
}

// Other asteroids that cross this one's path on later nights, in the hours kept for follow-ups.
// Each moves differently from it, so a careful player can tell them apart.
fn draw_passers_by(edit rng: Rng, rock: Asteroid, first_night: Night) -> List<Asteroid> {
  claim every other in result { other.motion != rock.motion }
  claim every other in result { starts_near(other, rock.start.y, band_reach / 2) }

  var passers_by = List<Asteroid>()
  for night in first_night + 1..night_count {
    time = Time { night, hour: passing_hour }
    place = rock.place_at(time).plus(draw_point(edit rng, passing_reach))
    family: Family = if rng.chance(0.5) { :trojan } else { :main_belt }
    other = draw_asteroid(edit rng, family, place, time)
    if other.motion != rock.motion and rng.chance(0.7) { passers_by.push(other) }
  }

  passers_by
}

// Whether `other` could be a step ahead of this asteroid in a follow-up, or a step behind it.
fn gets_in_the_way(other: Asteroid, rock: Asteroid) -> Bool {
  claim result == not stays_clear(other, rock)

  for night in 0..night_count {
    for hour in first_follow_up_hour..=last_follow_up_hour {
      time = Time { night, hour }
      gap = other.place_at(time).minus(rock.place_at(time))
      if gap == rock.motion or gap.plus(other.motion) == origin { return true }
    }
  }

  false
}

// Each speck has its own band of the sky. This says that the next one's is still empty.
spec fn Survey.has_room(self) -> Bool {
  every rock in @sky.asteroids {
    rock.start.y <= speck_spacing * (@specks.size - 1) + band_reach
  }
}

// Asteroids that start in different bands never meet.
proof fn bands_are_apart() {
  claim every rock: Asteroid {
    every other: Asteroid {
      if not starts_near(other, rock.start.y, speck_spacing - 2 * band_reach - 1) {
        stays_clear(other, rock)
      }
    }
  }
}

// Puts a speck in the next strip of sky. Each kind tries one place after another, until the speck
// stands clear of everything else.
fn Survey.add_speck(edit self, edit rng: Rng, unplaced: Unplaced, night: Night, strip_width: Int) {
  claim if (old self).flags_real_asteroids() { @flags_real_asteroids() }
  claim if (old self).has_room() { @has_room() }
  claim if (old self).flags_real_asteroids() and (old self).has_room() {
    if (old self).has_clear_paths() { @has_clear_paths() }
  }

  claim @specks.size == old @specks.size + 1 and (old @specks).is_prefix_of(@specks)
  claim @specks[@specks.size - 1].can_be_told_apart(@sky.seed, @camera)

  strip = Strip { row: speck_spacing * @specks.size, width: strip_width }
  time = Time { night, hour: survey_hour }
  match unplaced {
    :variable => @specks.push(@place_variable(edit rng, strip, time))
    :defect(defect) => @specks.push(@place_defect(edit rng, defect, strip, time))
    :asteroid(family) => {
      (speck, asteroids) = @place_asteroid(edit rng, family, strip, time)
      proof bands_are_apart()
      @sky.asteroids.extend(asteroids)
      @specks.push(speck)
    }
  }
}

fn Survey.place_variable(self, edit rng: Rng, strip: Strip, time: Time) -> Speck {
  claim result.source is :star(_) and result.can_be_told_apart(@sky.seed, @camera)

  // Very rarely, a strip has no variable star to find.
  widened = Strip { ..strip, width: @sky.widen_to_variable(strip.row, strip.width) }
  stars = Sky { seed: @sky.seed }
  loop {
    star = stars.star_at(widened.draw_place(edit rng)) else continue
    if star.shine is :steady(_) { continue }
    plate = Plate { time, center: star.place.minus(draw_point(edit rng, speck_reach)) }
    if photograph(edit rng, :star(star), stars, @camera, plate) is some(speck) { return speck }
  }
}

fn Survey.place_defect(self, edit rng: Rng, defect: Defect, strip: Strip, time: Time) -> Speck {
  claim result.source is :defect(_) and result.can_be_told_apart(@sky.seed, @camera)

  stars = Sky { seed: @sky.seed }
  loop {
    plate = Plate { time, center: strip.draw_place(edit rng).minus(defect.pixel) }
    if photograph(edit rng, :defect(defect), stars, @camera, plate) is some(speck) { return speck }
  }
}

// Also returns the asteroids to add to the sky: the speck's own, and those that pass by it.
fn Survey.place_asteroid(
  self,
  edit rng: Rng,
  family: Family,
  strip: Strip,
  time: Time,
) -> (Speck, List<Asteroid>) {
  claim result.0.can_be_told_apart(@sky.seed, @camera)
  claim result.0.source is :asteroid(rock) and result.1.has(rock) and has_clear_path(rock, result.1)
  claim every rock in result.1 { starts_near(rock, strip.row, band_reach) }

  loop {
    place = strip.draw_place(edit rng)
    rock = draw_asteroid(edit rng, family, place, time)
    passers_by = draw_passers_by(edit rng, rock, time.night)
    nearby = Sky { seed: @sky.seed, asteroids: [rock] + passers_by }
    plate = Plate { time, center: place.minus(draw_point(edit rng, speck_reach)) }
    speck = photograph(edit rng, :asteroid(rock), nearby, @camera, plate) else continue
    prove nearby.asteroids.has(rock) and plate.shows(rock)
    prove @camera.shows_jump(nearby, speck.pair, rock)

    // Passers-by are weeded out last, so that this has no effect on which specks a seed gives.
    return (speck, nearby.asteroids.filter(other => not gets_in_the_way(other, rock)))
  }
}

// Takes a pair that starts with this plate. Returns none unless the source stands clear on it.
fn photograph(edit rng: Rng, source: Source, sky: Sky, camera: Camera, plate: Plate) -> Speck? {
  motion = if source is :asteroid(rock) { rock.motion } else { origin }
  speck = Speck { source, pair: camera.take_pair(u8(rng.below(256)), motion, sky, plate) }
  if speck.stands_clear(sky, camera) { speck } else { none }
}

// Whether nothing else shines, on either plate, where the speck is or where it goes.
fn Speck.stands_clear(self, sky: Sky, camera: Camera) -> Bool {
  plates = Side.all.map(side => @pair.plate(side))
  places = plates.map(plate => @source.place_on(plate))
  plates.all(plate => places.all(place => {
    camera.sources_at(sky, plate, place).all(source => source == @source)
  }))
}
