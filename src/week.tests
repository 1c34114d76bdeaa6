import ./asteroid { Asteroid }
import ./camera { Camera, Pair, Source }
import ./geometry { Point, origin }
import ./sky { Sky, Star }
import ./survey { Speck }

// The cases of `small_week`.
const rock_case = 0
const defect_case = 1
const variable_case = 2
const tuesday_case = 3

const rock = Asteroid {
  start: origin,
  motion: Point { x: 2, y: 1 },
  veer: Point { x: -7, y: 2 },
  light: 2,
}

const tuesday_rock = Asteroid { ..rock, start: Point { x: 0, y: 5000 } }
const defect = Defect { pixel: Point { x: 9, y: -3 }, light: 2 }
const variable = Star { place: Point { x: 0, y: -5000 }, shine: :variable(0) }

fn flagged(source: Source, night: Night) -> Speck {
  Speck { source, pair: Pair { night, hour: 0, center: origin, nudge: Point { x: -3, y: 0 } } }
}

fn small_week() -> Week {
  Week.new(Survey {
    sky: Sky { seed: 1, asteroids: [rock, tuesday_rock] },
    camera: Camera { defects: [defect] },
    forecast: [:hazy, :clear, :overcast, :patchy, :hazy, :clear, :clear],
    specks: [
      flagged(:asteroid(rock), 0),
      flagged(:defect(defect), 0),
      flagged(:star(variable), 0),
      flagged(:asteroid(tuesday_rock), 1),
    ],
  })
}

test "a logged speck is kept at dawn, behind the new queue, and the rest are overwritten" {
  var week = small_week()
  week.log(rock_case)
  expect week.open_cases() == [defect_case, variable_case, rock_case]
  expect week.log(rock_case) fails :already_logged
  week.end_night()
  expect week.open_cases() == [tuesday_case, rock_case]
}

test "discarding junk earns a point, once, and discarding an asteroid earns nothing" {
  var week = small_week()
  week.discard(rock_case)
  expect week.score() == 0
  week.discard(defect_case)
  week.discard(variable_case)
  expect week.discard(defect_case) fails :closed
  expect week.score() == 2 and week.known_defects == [defect]
}

test "tomorrow's speck can't be touched" {
  var week = small_week()
  expect week.log(tuesday_case) fails :closed
  expect week.discard(tuesday_case) fails :closed
}

test "the week ends after seven nights" {
  var week = small_week()
  for _ in 0..6 { week.end_night() }
  expect week.night == 6 and not week.is_over
  week.end_night()
  expect week.is_over and week.open_cases().is_empty()
}
