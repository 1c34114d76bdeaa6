import ./asteroid { Asteroid }
import ./fixtures { find_again, seen, week_of }
import ./geometry { Point, origin }
import ./weather { Forecast }

// Plays a week by this plan, and discards all the junk. A refusal or a miss fails the test.
fn follow(take week: Week, plan: Plan) -> Week {
  while not week.is_over {
    for case in week.open_cases() {
      subject = week.trails[case].subject()
      if subject is not :asteroid(_) { week.discard(case) }
      visits = plan.visits[case] else continue
      week.log(case) catch :already_logged {}
      if week.night == visits.first or week.night == visits.second { find_again(edit week, case) }
    }

    week.end_night()
  }

  week
}

test "the possible score differs from week to week" {
  (seed, score) = each((6, 83), (491, 168), (58, 159), (1, 142), (77, 145))
  expect best_plan(Survey.new(u64(seed))).score == score
}

test "following the best plan earns exactly its score" (seed: u64) {
  survey = Survey.new(seed)
  plan = best_plan(survey)
  week = follow(Week.new(survey), plan)
  expect week.score() == plan.score
  expect week.discovery_count() == plan.visits.count(visits => visits is not none)
}

// The most that can be scored from here in a week with no junk, by trying every move that the game
// allows. It takes each night's cases in order, and knows nothing of waits, weather or points.
fn most_by_playing(week: Week, case: Size = 0) -> Int {
  if week.is_over { return week.score() }
  var passed = copy week, found = copy week
  if case == week.trails.size {
    passed.end_night()
    return most_by_playing(passed)
  }

  passed.log(case) catch _ {}
  most = most_by_playing(passed, case + 1)
  find_again(edit found, case) catch _ { return most }
  max(most, most_by_playing(found, case + 1))
}

type Columns = Int where 1 <= it <= 4

test "in any weather, the best plan earns as much as the best way of playing" (
  forecast: Forecast,
  arrivals: [(Night, Columns); 4],
) {
  set_time_limit(120s)
  var specks = List<Speck>()
  for case, (night, columns) in arrivals {
    start = Point { x: 0, y: 5000 * case }
    rock = Asteroid { start, motion: Point { x: columns, y: 0 }, veer: origin, light: 2 }
    specks.push(seen(:asteroid(rock), night))
  }

  week = week_of(specks, forecast)
  plan = best_plan(week.survey)
  expect plan.score == most_by_playing(week)
  expect plan.score == follow(week, plan).score()
}
