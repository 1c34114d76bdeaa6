import ./asteroid { Asteroid }
import ./camera { Camera, Pair }
import ./geometry { Point, origin }
import ./sky { Sky }
import ./weather { Forecast }

// Plays a week by this plan, and discards all the junk. A refusal or a miss fails the test.
fn follow(take survey: Survey, plan: Plan) -> Week {
  var week = Week.new(survey)
  while not week.is_over {
    for case in week.open_cases() {
      subject = week.trails[case].subject()
      if subject is not :asteroid(_) { week.discard(case) }
      visits = plan.visits[case] else continue
      week.log(case) catch :already_logged {}
      if week.night != visits.first and week.night != visits.second { continue }
      week.follow_up(case)
      pair = (week.search else panic("it has begun")).pair
      expect week.mark(:first, :stars, subject.place_on(pair.plate(:first)).minus(pair.center))
        == :linked
    }

    week.end_night()
  }

  week
}

test "the possible score differs from week to week" {
  (seed, score) = each((6, 83), (491, 168), (58, 159), (1, 142), (77, 145))
  expect best_plan(Survey.new(u64(seed))).score == score
}

test "following the best plan earns exactly its score" (seed: u64) {
  survey = Survey.new(seed)
  plan = best_plan(survey)
  week = follow(survey, plan)
  expect week.score() == plan.score
  expect week.discovery_count() == plan.visits.count(visits => visits is not none)
}

// The most that can be scored from here, by trying every move that the game allows. It takes each
// night's cases in order, and knows nothing of waits, weather or points.
fn most_by_playing(week: Week, case: Size = 0) -> Int {
  if week.is_over { return week.score() }
  var passed = copy week, found = copy week
  if case == week.trails.size {
    passed.end_night()
    return most_by_playing(passed)
  }

  passed.log(case) catch _ {}
  most = most_by_playing(passed, case + 1)
  found.follow_up(case) catch _ { return most }
  pair = (found.search else panic("it has begun")).pair
  _ = found.mark(
    :first,
    :stars,
    week.trails[case].subject().place_on(pair.plate(:first)).minus(pair.center),
  )
  max(most, most_by_playing(found, case + 1))
}

type Columns = Int where 1 <= it <= 4

test "in any weather, the best plan earns as much as the best way of playing" (
  forecast: Forecast,
  arrivals: [(Night, Columns); 4],
) {
  set_time_limit(120s)
  var survey = Survey { sky: Sky { seed: 1 }, camera: Camera { defects: [] }, forecast, specks: [] }
  for case, (night, columns) in arrivals {
    start = Point { x: 0, y: 5000 * case }
    rock = Asteroid { start, motion: Point { x: columns, y: 0 }, veer: origin, light: 2 }
    pair = Pair { night, hour: 0, center: start, nudge: Point { x: -3, y: 0 } }
    survey.sky.asteroids.push(rock)
    survey.specks.push(Speck { source: :asteroid(rock), pair })
  }

  plan = best_plan(survey)
  expect plan.score == most_by_playing(Week.new(survey))
  expect plan.score == follow(survey, plan).score()
}
