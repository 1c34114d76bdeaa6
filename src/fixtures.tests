// Helpers that several modules' tests share, for making up a small week and playing it.
import ./asteroid { Asteroid }
import ./calendar { Night }
import ./camera { Alignment, Camera, Defect, Pair, Side, Source, StartHour }
import ./geometry { Point, origin }
import ./search { Search }
import ./sky { Sky }
import ./survey { Speck, Survey }
import ./weather { Forecast }
import ./week { Week }

// A speck on plates that are centered on the origin. By default, it's in Monday's queue.
pub fn seen(
  source: Source,
  night: Night = 0,
  hour: StartHour = 0,
  nudge: Point = Point { x: -3, y: 0 },
) -> Speck {
  Speck { source, pair: Pair { night, hour, center: origin, nudge } }
}

// A week with just these cases, under the stars of seed 1. Its only asteroids and faulty pixels are
// the cases' own, and any others that are given.
pub fn week_of(
  take specks: List<Speck>,
  forecast: Forecast = [:clear; 7],
  passers_by: [Asteroid] = [],
  other_defects: [Defect] = [],
) -> Week {
  var sky = Sky { seed: 1 }, camera = Camera { defects: [] }
  for speck in specks {
    match speck.source {
      :asteroid(rock) => sky.asteroids.push_unique(rock)
      :defect(defect) => camera.defects.push_unique(defect)
      :star(_) => {}
    }
  }

  sky.asteroids.extend(passers_by)
  camera.defects.extend(other_defects)
  Week.new(Survey { sky, camera, forecast, specks })
}

pub fn current_search(week: Week) -> Search { week.search() else panic("there's no search") }

// The cell at which the search under way shows this source.
pub fn cell_in_search(
  week: Week,
  source: Source,
  side: Side = :first,
  alignment: Alignment = :stars,
) -> Point {
  pair = current_search(week).pair
  source.place_on(pair.plate(side)).minus(pair.place_shown(side, alignment, origin))
}

// Follows up an asteroid and marks it, which has to link it. It fails if the follow-up is refused.
pub fn find_again(edit week: Week, case: Size) {
  week.follow_up(case)
  expect week.mark(:first, :stars, cell_in_search(week, week.trails[case].subject())) == :linked
}
