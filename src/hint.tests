import ./asteroid { Asteroid }
import ./calendar { Night, Time }
import ./camera { Defect, Pair, StartHour }
import ./fixtures { seen }
import ./geometry { Point, origin }
import ./sky { Star }
import ./survey { Speck }

fn rock_with(step: Int, veer: Int) -> Speck {
  motion = Point { x: step, y: 0 }
  rock = Asteroid { start: origin, motion, veer: Point { x: veer, y: 1 }, light: 2 }
  seen(:asteroid(rock))
}

// A variable star if it has no step, or else a faulty pixel.
fn junk_with(step: Int, column: Int = 7) -> Speck {
  place = Point { x: column, y: 0 }
  if step == 0 { return seen(:star(Star { place, shine: :variable(0) })) }
  seen(:defect(Defect { pixel: place, light: 2 }), nudge: Point { x: step, y: 1 })
}

fn hint_for(speck: Speck, night: Night, seed: u64 = 0, hour: StartHour = 2) -> Hint {
  trail = Trail.new(speck)
  area = trail.search_area(Time { night, hour })
  pair = Pair { night, hour, center: area.center, nudge: Point { x: 0, y: -1 } }
  Hint.new(trail, Search { case: 0, pair, cells: pair.cells_showing(area) }, seed)
}

fn shaded(direction: Direction, left: Int, right: Int, reach_down: Int) -> Hint {
  Hint { direction, cells: Rect { left, right, top: -reach_down, bottom: reach_down } }
}

test "a hint shades from the asteroid's edge to the middle column, at full height" {
  (step, veer) = (each(-1, 1), each(1, 6))
  expect hint_for(rock_with(step, -veer), 3) == shaded(:left, -22, 0, 8)
  expect hint_for(rock_with(step, veer), 3) == shaded(:right, 0, 22, 8)
}

test "an asteroid that's in the middle column on one plate goes by the other" {
  expect hint_for(each(rock_with(-2, 0), rock_with(2, -2)), 1) == shaded(:left, -13, 0, 4)
  expect hint_for(each(rock_with(2, 0), rock_with(-2, 2)), 1) == shaded(:right, 0, 13, 4)
}

test "a jump across the middle column stays shaded, with no column to spare" {
  expect hint_for(rock_with(2, -1), 1) == shaded(:left, -13, 1, 4)
  expect hint_for(rock_with(-4, 1), 1) == shaded(:right, -3, 18, 6)
}

test "junk gets each hint about as often as an asteroid with its step, and gets no other" {
  (columns, spread, night) = each((1, 6, 1), (1, 6, 3), (2, 9, 1), (2, 9, 2), (3, 14, 1))
  step = columns * each(-1, 1)
  real = List.filled_by(2 * spread + 1, i => hint_for(rock_with(step, i - spread), night))
  pretended = List.filled_by(5000, seed => hint_for(junk_with(step), night, u64(seed)))
  expect pretended.all(hint => real.has(hint))
  for hint in real {
    expected = pretended.size * real.count(other => other == hint) / real.size
    expect 80 <= 100 * pretended.count(other => other == hint) / expected <= 120
  }
}

test "a variable star gets either side" {
  hints = List.filled_by(1000, seed => hint_for(junk_with(0), 1, u64(seed)))
  lefts = hints.count(hint => hint == shaded(:left, -10, 0, 4))
  rights = hints.count(hint => hint == shaded(:right, 0, 10, 4))
  expect lefts + rights == 1000 and 400 <= lefts <= 600
}

test "junk keeps its side from search to search, wherever it is" (seed: u64) {
  step = each(-2..=2)
  first = hint_for(junk_with(step), 1, seed)
  expect hint_for(junk_with(step, column: -7), 1, seed, hour: 3) == first
  expect hint_for(junk_with(step), 2, seed).direction == first.direction
}
