const rock = Asteroid {
  start: Point { x: 103, y: 202 },
  motion: Point { x: -2, y: 0 },
  veer: origin,
  light: 3,
}

const defect = Defect { pixel: Point { x: -5, y: 4 }, light: 2 }

const pair = Pair {
  night: 0,
  hour: 0,
  center: Point { x: 100, y: 200 },
  nudge: Point { x: 3, y: 1 },
}

// The cells of the field at which the screen shows this source.
fn cells_of(source: Source, side: Side, alignment: Alignment) -> List<(Int, Int)> {
  sky = Sky { seed: 1, asteroids: [rock] }
  camera = Camera { defects: [defect] }
  field.points()
    .filter(cell => {
      camera.sources_at(sky, pair.plate(side), pair.place_shown(side, alignment, cell)).has(source)
    })
    .map(cell => (cell.x, cell.y))
}

test "a faulty pixel jumps against the stars, and stays with the camera" {
  expect cells_of(:defect(defect), :first, each(Alignment.all)) == [(-5, 4)]
  expect cells_of(:defect(defect), :second, :stars) == [(-2, 5)]
  expect cells_of(:defect(defect), :second, :camera) == [(-5, 4)]
}

test "an asteroid jumps against both" {
  expect cells_of(:asteroid(rock), :first, each(Alignment.all)) == [(3, 2)]
  expect cells_of(:asteroid(rock), :second, :stars) == [(1, 2)]
  expect cells_of(:asteroid(rock), :second, :camera) == [(-2, 1)]
}

test "a star stays with the sky, and jumps against the camera" {
  middle = Area { center: pair.center, reach: Point { x: 10, y: 4 } }
  stars = middle.points().filter_map(place => Sky { seed: 1 }.star_at(place))
  star = stars[each(0..5)]
  cell = star.place.minus(pair.center)
  expect cells_of(:star(star), each(Side.all), :stars) == [(cell.x, cell.y)]
  expect cells_of(:star(star), :second, :camera) == [(cell.x - 3, cell.y - 1)]
}

const sound_camera = Camera { defects: [] }

test "the telescope skips the step of each asteroid in the field, and of none outside it" {
  inside = Asteroid { ..rock, start: Point { x: 124, y: 208 }, motion: nudges[1] }
  outside = Asteroid { ..rock, start: Point { x: 125, y: 208 }, motion: nudges[2] }
  sky = Sky { seed: 1, asteroids: [inside, outside] }
  expect sound_camera.take_pair(0, nudges[0], sky, pair.plate(:first)).nudge == nudges[2]
}

test "if asteroids take every one of its nudges, the telescope moves straight up or down" {
  sky = Sky { seed: 1, asteroids: nudges.map(motion => Asteroid { ..rock, motion }) }
  expect sound_camera.take_pair(0, origin, sky, pair.plate(:first)).nudge == Point { x: 0, y: -1 }
}

test "if faulty pixels rule out every nudge but one, the telescope finds that one" {
  free = Point { x: -3, y: 1 }
  cell = rock.start.minus(pair.center)
  blocked =
    Area { center: origin, reach: Point { x: 3, y: 1 } }.points().filter(step => step != free)
  camera = Camera { defects: blocked.map(step => Defect { pixel: cell.minus(step), light: 1 }) }
  sky = Sky { seed: 1, asteroids: [rock] }
  expect camera.take_pair(0, rock.motion, sky, pair.plate(:first)).nudge == free
}
