import ./calendar { Night }
import ./geometry { Area, origin }

fn stars_near_origin(sky: Sky) -> List<Star> {
  area = Area { center: origin, reach: Point { x: 50, y: 50 } }
  area.points().filter_map(place => sky.star_at(place))
}

test "about one place in twelve has a star, and a few of those vary" {
  stars = stars_near_origin(Sky { seed: each(0, 1, 2) })
  expect 750 <= stars.size <= 950
  expect 20 <= stars.count(star => star.shine is :variable(_)) <= 65
}

test "another seed has other stars" {
  expect stars_near_origin(Sky { seed: 1 }) != stars_near_origin(Sky { seed: 2 })
}

test "a variable star changes every hour, and a steady one never does" (star: Star, night: Night) {
  hour = each(0..8)
  has_changed = star.light(Time { night, hour }) != star.light(Time { night, hour: hour + 1 })
  expect has_changed == (star.shine is :variable(_))
}
