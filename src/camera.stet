// The one camera, and the plates that it takes. A plate only records when and where the telescope
// pointed. What's on it is always worked out from the sky and the camera, so plates can't disagree.
import ./asteroid { Asteroid }
import ./calendar { Hour, Night, Time }
import ./geometry { Area, Point, Rect, origin }
import ./sky { Light, Sky, Star }

// What the screen shows of a plate. Pixels are counted from the middle of the camera.
pub const field = Area { center: origin, reach: Point { x: 24, y: 8 } }

// A faulty pixel, which glows whatever the camera points at.
pub data Defect { pixel: Point, light: Light }

pub data Camera { defects: List<Defect> }

// `center` is the place on the sky that falls on the camera's middle pixel.
pub data Plate { time: Time, center: Point }

pub fn Plate.shows(self, rock: Asteroid) -> Bool { field.has(rock.place_at(@time).minus(@center)) }

pub type StartHour = Hour where it < 8

// Two plates, taken an hour apart. The telescope is moved by `nudge` between them, which is what
// gives a faulty pixel away.
pub data Pair { night: Night, hour: StartHour, center: Point, nudge: Point }

pub type Side = first | second

pub fn Side.other(self) -> Side {
  if self == :first { :second } else { :first }
}

pub fn Pair.start(self) -> Time { Time { night: @night, hour: @hour } }

pub fn Pair.plate(self, side: Side) -> Plate {
  match side {
    :first => Plate { time: @start(), center: @center }
    :second => Plate { time: Time { night: @night, hour: @hour + 1 }, center: @center.plus(@nudge) }
  }
}

// What's held still on the screen while the plates of a pair blink.
pub type Alignment = stars | camera

// The place on the sky that's shown at this cell of the field.
pub fn Pair.place_shown(self, side: Side, alignment: Alignment, cell: Point) -> Point {
  // Holding the stars still shows one place on both plates, and holding the camera shows one pixel.
  claim if alignment == :stars { result.minus(@center) == cell }
  claim if alignment == :camera { result.minus(@plate(side).center) == cell }

  match alignment {
    :stars => @center.plus(cell)
    :camera => @plate(side).center.plus(cell)
  }
}

// The cells of the field that show this area of the sky, with the stars held still.
pub fn Pair.cells_showing(self, area: Area) -> Rect {
  Rect.around(area.center.minus(@center), area.reach)
}

// Anything that can put a speck on a plate.
pub type Source = asteroid(Asteroid) | star(Star) | defect(Defect)

// Where on the sky it seems to be.
pub fn Source.place_on(self, plate: Plate) -> Point {
  match self {
    :asteroid(rock) => rock.place_at(plate.time)
    :star(star) => star.place
    :defect(defect) => plate.center.plus(defect.pixel)
  }
}

// How far it seems to move across the sky between the plates.
pub fn Source.motion_in(self, pair: Pair) -> Point {
  @place_on(pair.plate(:second)).minus(@place_on(pair.plate(:first)))
}

pub fn Source.light(self, time: Time) -> Light {
  match self {
    :asteroid(rock) => rock.light
    :star(star) => star.light(time)
    :defect(defect) => defect.light
  }
}

// Everything that lights up this place on the plate: asteroids, then faulty pixels, then the star.
pub fn Camera.sources_at(self, sky: Sky, plate: Plate, place: Point) -> List<Source> {
  // A plate shows each asteroid, star and faulty pixel where it is, and shows nothing else.
  claim every source: Source {
    result.has(source) == match source {
      :asteroid(rock) => sky.asteroids.has(rock) and rock.place_at(plate.time) == place
      :star(star) => sky.star_at(place) == star
      :defect(defect) => @defects.has(defect) and defect.pixel == place.minus(plate.center)
    }
  }

  pixel = place.minus(plate.center)
  rocks = sky.asteroids.filter(rock => rock.place_at(plate.time) == place)
  defects = @defects.filter(defect => defect.pixel == pixel)
  var sources =
    rocks.map(rock => Source.asteroid(rock)) + defects.map(defect => Source.defect(defect))
  if sky.star_at(place) is some(star) { sources.push(:star(star)) }
  sources
}

// Whatever is in the sky, and wherever the telescope points, the three kinds of speck behave in
// three different ways.
pub proof fn specks_can_be_told_apart(source: Source, pair: Pair) {
  claim match source {
    :asteroid(rock) => source.motion_in(pair) == rock.motion and rock.motion != origin
    :star(_) => source.motion_in(pair) == origin
    :defect(_) => source.motion_in(pair) == pair.nudge
  }
}

// This works out an asteroid's place by itself, in arithmetic that can't overflow.
spec fn exact_place(rock: Asteroid, night: Int, hour: Int) -> (Int, Int) {
  hours = 24 * night + hour
  x = rock.start.x + rock.motion.x * hours + rock.veer.x * night
  y = rock.start.y + rock.motion.y * hours + rock.veer.y * night
  (x, y)
}

// Whether the asteroid is among these cells on both plates, with the stars held still.
pub spec fn Pair.shows_within(self, rock: Asteroid, cells: Rect) -> Bool {
  every hour in @hour..=@hour + 1 {
    (x, y) = exact_place(rock, @night, hour)
    cells.left <= x - @center.x <= cells.right and cells.top <= y - @center.y <= cells.bottom
  }
}

// Whether the asteroid can be seen to jump from its cell of the first plate. On the second, that
// cell has nothing from the sky if the camera is held still, and no faulty pixel if the stars are.
pub spec fn Camera.shows_jump(self, sky: Sky, pair: Pair, rock: Asteroid) -> Bool {
  (x, y) = exact_place(rock, pair.night, pair.hour)
  behind = (x + pair.nudge.x, y + pair.nudge.y)
  pixel = (x - pair.center.x - pair.nudge.x, y - pair.center.y - pair.nudge.y)
  has_star = any place: Point {
    (place.x, place.y) == behind and sky.star_at(place) is not none
  }

  has_asteroid = any other in sky.asteroids {
    exact_place(other, pair.night, pair.hour + 1) == behind
  }

  has_defect = any defect in @defects { (defect.pixel.x, defect.pixel.y) == pixel }
  not has_star and not has_asteroid and not has_defect
}

// Whether `other` moves into the place that `rock` leaves in this hour, or out of the one that it
// reaches. With the stars held still, that end of its jump could pass for a star.
pub spec fn hides_jump(other: Asteroid, rock: Asteroid, night: Int, hour: Int) -> Bool {
  exact_place(other, night, hour + 1) == exact_place(rock, night, hour)
    or exact_place(other, night, hour) == exact_place(rock, night, hour + 1)
}

const nudges = [
  Point { x: 2, y: 1 },
  Point { x: -3, y: 0 },
  Point { x: 1, y: -1 },
  Point { x: -2, y: -1 },
  Point { x: 3, y: 1 },
  Point { x: -1, y: 1 },
  Point { x: 2, y: 0 },
]

// Whether this nudge would slide something into the cell that shows this place on the first plate.
// An asteroid that starts there would then seem to stand still.
fn Camera.fills_cell(self, sky: Sky, plate: Plate, place: Point, nudge: Point) -> Bool {
  behind = place.plus(nudge)
  sky.star_at(behind) is not none
    or sky.asteroids.any(rock => rock.place_at(plate.time).plus(rock.motion) == behind)
    or @defects.any(defect => plate.center.plus(nudge).plus(defect.pixel) == place)
}

// The telescope takes its nudges in turn, starting from this first plate. It skips one that equals
// the motion being looked for, since that would keep to one pixel, just as a faulty pixel does. It
// also skips one that would hide the jump of any asteroid in the field.
pub fn Camera.take_pair(self, turn: u8, motion: Point, sky: Sky, plate: Plate) -> Pair {
  claim result.plate(:first) == plate and result.nudge != motion and result.nudge != origin
  claim every rock in sky.asteroids {
    if plate.shows(rock) {
      result.nudge != rock.motion and @shows_jump(sky, result, rock)
    }
  }

  in_view = sky.asteroids.filter(rock => plate.shows(rock))
  var choices = List.filled_by(nudges.size, skipped => nudges[(turn + skipped) % nudges.size])
  var reach = Point { x: 0, y: 1 }
  loop {
    for nudge in choices {
      if nudge == motion or nudge == origin { continue }
      if in_view.all(rock => not @fills_cell(sky, plate, rock.place_at(plate.time), nudge)) {
        return Pair { night: plate.time.night, hour: plate.time.hour, center: plate.center, nudge }
      }
    }

    // If none of the usual ones will do, it tries straight up and down, and then further across.
    choices = Area { center: origin, reach }.points()
    reach = reach.plus(Point { x: 1, y: 0 })
  }
}
