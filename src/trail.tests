import ./asteroid { Asteroid }
import ./camera { Defect }
import ./fixtures { seen }
import ./geometry { origin }
import ./sky { Star }

fn rock_with_speed(x: Int) -> Source {
  :asteroid(Asteroid { start: origin, motion: Point { x, y: 1 }, veer: origin, light: 2 })
}

// A speck that was flagged and logged on Tuesday.
fn logged(source: Source) -> Trail {
  var trail = Trail.new(seen(source, night: 1))
  trail.log()
  trail
}

test "a speck waits in the queue for one night" {
  trail = Trail.new(seen(rock_with_speed(2), night: 1))
  expect trail.status(0) == :upcoming and trail.status(1) == :queued
  expect trail.status(2) == :overwritten
}

test "the faster it moves, the sooner its trail goes cold" {
  (speed, last_night) = each((1, 4), (-2, 3), (3, 2), (-4, 2))
  trail = logged(rock_with_speed(speed))
  expect trail.status(last_night) == :logged and trail.status(last_night + 1) == :cold
}

test "the search area follows the motion, and grows each night" {
  trail = logged(rock_with_speed(2))
  expect trail.search_area(Time { night: 1, hour: 2 })
    == Area { center: Point { x: 52, y: 26 }, reach: Point { x: 4, y: 2 } }
  expect trail.search_area(Time { night: 3, hour: 2 })
    == Area { center: Point { x: 148, y: 74 }, reach: Point { x: 22, y: 6 } }
}

test "a new sighting shrinks the search area, and the third is a discovery" {
  rock = rock_with_speed(2)
  var trail = logged(rock)
  expect trail.link(seen(rock, night: 3, hour: 2))
  expect trail.reach(3) == top_speed and trail.status(5) == :logged
  expect not trail.can_use(seen(rock, night: 3, hour: 3).pair)
  expect trail.link(seen(rock, night: 5, hour: 2))
  expect trail.status(5) == :discovered and trail.status(6) == :discovered
}

test "another asteroid isn't linked" {
  var trail = logged(rock_with_speed(2))
  expect not trail.link(seen(rock_with_speed(-2), night: 1, hour: 2))
  expect trail.sightings.size == 1
}

test "a faulty pixel or a variable star isn't linked, even to itself" {
  source = each(
    Source.defect(Defect { pixel: origin, light: 1 }),
    Source.star(Star { place: origin, shine: :variable(0) }),
  )
  var trail = logged(source)
  expect not trail.link(seen(source, night: 1, hour: 2))
}
