import ./asteroid { Asteroid }
import ./fixtures { cell_in_search, current_search, find_again, seen, week_of }
import ./geometry { Point, origin }
import ./sky { Star }
import ./survey { Speck }
import ./weather { Forecast }

// The cases of `small_week`.
const rock_case = 0
const defect_case = 1
const variable_case = 2
const tuesday_case = 3

const rock = Asteroid {
  start: origin,
  motion: Point { x: 2, y: 1 },
  veer: Point { x: -7, y: 2 },
  light: 2,
}

const tuesday_rock = Asteroid { ..rock, start: Point { x: 0, y: 5000 } }
const defect = Defect { pixel: Point { x: 9, y: -3 }, light: 2 }
const variable = Star { place: Point { x: 0, y: -5000 }, shine: :variable(0) }

fn small_week() -> Week {
  specks: List<Speck> = [
    seen(:asteroid(rock)),
    seen(:defect(defect)),
    seen(:star(variable)),
    seen(:asteroid(tuesday_rock), night: 1),
  ]

  week_of(specks, forecast: [:hazy, :clear, :overcast, :patchy, :hazy, :clear, :clear])
}

test "a logged speck is kept at dawn, behind the new queue, and the rest are overwritten" {
  var week = small_week()
  week.log(rock_case)
  expect week.open_cases() == [defect_case, variable_case, rock_case]
  expect week.log(rock_case) fails :already_logged
  week.end_night()
  expect week.open_cases() == [tuesday_case, rock_case]
}

test "discarding junk earns a point, once, and discarding an asteroid earns nothing" {
  var week = small_week()
  week.discard(rock_case)
  expect week.score() == 0
  week.discard(defect_case)
  week.discard(variable_case)
  expect week.discard(defect_case) fails :closed
  expect week.score() == 2 and week.known_defects == [defect]
}

test "tomorrow's speck can't be touched" {
  var week = small_week()
  expect week.log(tuesday_case) fails :closed
  expect week.discard(tuesday_case) fails :closed
}

test "the week ends after seven nights" {
  var week = small_week()
  for _ in 0..6 { week.end_night() }
  expect week.night == 6 and not week.is_over
  week.end_night()
  expect week.is_over and week.open_cases().is_empty()
}

test "two follow-ups on different nights earn a discovery" {
  var week = small_week()
  find_again(edit week, rock_case)
  expect week.follow_up(rock_case) fails :linked_tonight
  expect week.score() == 0
  week.end_night()
  find_again(edit week, rock_case)
  expect week.trails[rock_case].status(week.night) == :discovered and week.score() == 10
  expect week.follow_up(rock_case) fails :closed
  expect week.discard(rock_case) fails :closed
}

test "a discovery is worth what README.md says, and waits as long" {
  (columns, title, points, nights) = each(
    (1, "Trojan", 15, 3),
    (2, "main belt", 10, 2),
    (3, "near-Earth", 25, 1),
    (4, "near-Earth", 25, 1),
  )
  wanted = Asteroid { ..rock, motion: Point { x: columns * each(1, -1), y: 1 }, veer: origin }
  var week = week_of([seen(:asteroid(wanted))])
  find_again(edit week, 0)
  expect week.trails[0].family().title == title and week.last_chance(0) == nights
  for _ in 0..nights { week.end_night() }
  find_again(edit week, 0)
  expect week.score() == points and week.discovery_count() == 1
}

test "the asteroid can be marked on either plate, in either alignment" {
  var week = small_week()
  week.log(rock_case)
  week.end_night()
  week.follow_up(rock_case)
  expect cell_in_search(week, :asteroid(rock)) == rock.veer
  alignment = each(Alignment.all)
  cell = cell_in_search(week, :asteroid(rock), each(Side.all), alignment)
  expect week.mark(each(Side.all), alignment, cell) == :linked
}

test "empty sky can be marked for free, but a wrong speck ends the search" {
  var week = small_week()
  week.follow_up(rock_case)
  expect week.mark(:first, :stars, Point { x: 1, y: 0 }) == :empty_sky and week.search() is not none
  expect week.mark(:first, :stars, defect.pixel) == :wrong(:defect(defect))
    and week.search() is none
  expect week.exposures_left() == 1 and week.known_defects == [defect]
  find_again(edit week, rock_case)
}

test "finding the same faulty pixel again isn't a sighting" {
  var week = small_week()
  week.follow_up(defect_case)
  expect week.mark(:first, :camera, defect.pixel) == :wrong(:defect(defect))
  expect week.trails[defect_case].sightings.size == 1
}

test "exposures run out, and those that are left over aren't carried to the next night" {
  var week = small_week()
  for _ in 0..2 {
    week.follow_up(rock_case)
    week.give_up_search()
  }

  expect week.follow_up(variable_case) fails :no_exposures
  week.end_night()
  expect week.exposures_left() == 3
  week.end_night()
  expect week.follow_up(rock_case) fails :no_exposures
}

test "the week remembers each exposure's case, and the area that it had that night" {
  var week = small_week()
  week.follow_up(rock_case)
  week.end_night()
  week.follow_up(tuesday_case)
  week.give_up_search()
  find_again(edit week, rock_case)
  expect week.exposures.map(
    taken => (taken.case, taken.pair.start().label(), taken.cells.right - taken.cells.left + 1)
  ) == [(rock_case, "Mon 23:00", 9), (tuesday_case, "Tue 23:00", 9), (rock_case, "Tue 00:00", 27)]
}

test "nothing else can be done to a case during a search" {
  var week = small_week()
  week.follow_up(rock_case)
  expect week.discard(rock_case) fails :searching
  expect week.log(defect_case) fails :searching
  expect week.follow_up(defect_case) fails :searching
}

test "a hint is refused on a first night, twice in a search and three times in a week" {
  var week = small_week()
  week.follow_up(rock_case)
  expect week.take_hint() fails :first_night
  week.end_night()
  for hints_left in [1, 0] {
    week.follow_up(rock_case)
    expect week.search()?.hint is none
    given = week.take_hint()
    expect week.take_hint() fails :already_hinted
    expect given.direction == :left
      and week.search()?.hint == given
      and week.hints_left() == hints_left
    week.give_up_search()
    expect week.search()?.hint is none
  }

  week.follow_up(tuesday_case)
  expect week.take_hint() fails :first_night
  for _ in 0..2 { week.end_night() }
  week.follow_up(tuesday_case)
  expect week.take_hint() fails :no_hints
}

test "a cold trail can't be followed up" {
  var week = small_week()
  week.log(rock_case)
  for _ in 0..3 { week.end_night() }
  expect week.follow_up(rock_case) fails :closed
}

test "Sunday's exposures aren't wasted on a trail that can't be finished" {
  var week = week_of([seen(:asteroid(rock), night: 5)])
  for _ in 0..5 { week.end_night() }
  week.log(0)
  week.end_night()
  expect week.follow_up(0) fails :one_night_left
}

test "the clouds are only blamed if there's no other reason to refuse" {
  // This faulty pixel steps as a near-Earth asteroid does, and Wednesday is overcast.
  var week = small_week()
  week.log(defect_case)
  week.end_night()
  for _ in 0..3 {
    expect week.follow_up(defect_case) fails :clouded_out
    week.follow_up(tuesday_case)
    expect week.follow_up(defect_case) fails :searching
    week.give_up_search()
  }

  expect week.follow_up(defect_case) fails :no_exposures
  week.discard(defect_case)
  expect week.follow_up(defect_case) fails :closed
}

test "any asteroid in the queue can be discovered, by a player who follows it alone" (seed: u64) {
  start = Week.new(Survey.new(seed))
  for case, trail in start.trails {
    if trail.subject() is not :asteroid(_) { continue }
    var week = copy start
    while not week.is_over {
      if week.refusal_to_follow_up(case) is none { find_again(edit week, case) }
      week.end_night()
    }

    expect week.score() == trail.family().points
  }
}

test "the last chance for a trail allows for the weather, and for the exposures that are spent" {
  var week = small_week()
  week.log(rock_case)
  expect week.last_chance(rock_case) == 1  // It's still warm on Wednesday, but that's overcast.
  week.end_night()
  for _ in 0..3 {
    week.follow_up(tuesday_case)
    week.give_up_search()
  }

  expect week.last_chance(rock_case) is none and week.last_chance(tuesday_case) == 3
}

// However long the player waits, a follow-up that's allowed can be played on to a discovery, and
// the deadline is the night of the last one.
fn Week.check_deadline(self, case: Size) {
  var week = copy self, last: Night? = none
  week.log(case) catch :already_logged {}
  while week.is_open(case) {
    if week.refusal_to_follow_up(case) is none {
      expect week.discovers_by_hurrying(case)
      last = week.night
    }

    week.end_night()
  }

  expect @last_chance(case) == last
}

fn Week.discovers_by_hurrying(self, case: Size) -> Bool {
  var week = copy self
  while week.is_open(case) {
    if week.refusal_to_follow_up(case) is none { find_again(edit week, case) }
    week.end_night()
  }

  week.trails[case].status(week.night) == :discovered
}

test "in any weather, each follow-up that's allowed can end in a discovery" (
  forecast: Forecast,
  first_night: Night,
) {
  wanted = Asteroid { ..rock, motion: Point { x: each(1, -2, 3), y: 1 }, veer: origin }
  var week = week_of([seen(:asteroid(wanted), first_night)], forecast)
  while week.night < first_night { week.end_night() }
  week.check_deadline(0)
  while week.refusal_to_follow_up(0) is none {
    week.follow_up(0)
    week.give_up_search()
    week.check_deadline(0)
  }
}

type Move = log(u8) | discard(u8) | find(u8) | guess(u8, i8, i8) | give_up(u8) | end_night

// The player's own tally, kept from the brief's words.
type Tally { exposures: [Int; 7] = [0; 7], links: Map<Size, Int> = Map() }

fn Week.pick(self, choice: u8) -> Size {
  cases = @open_cases()
  if cases.is_empty() { choice % @trails.size } else { cases[choice % cases.size] }
}

fn Week.try_search(edit self, edit tally: Tally, case: Size, cell: Point?) {
  @follow_up(case) catch _ { return }
  tally.exposures[@night] += 1
  if cell is some(marked) and @mark(:first, :stars, marked) == :linked {
    tally.links.increment(case)
  }

  @give_up_search()
}

// Where a follow-up of this case would show its subject.
fn Week.peek(self, case: Size) -> Point? {
  var trial = copy self
  trial.follow_up(case) catch _ { return none }
  cell_in_search(trial, trial.trails[case].subject())
}

test "no way of playing overspends a night, or discovers junk" (seed: u64, moves: List<Move>) {
  var week = Week.new(Survey.new(seed)), tally = Tally {}
  for move in moves {
    match move {
      :log(choice) => week.log(week.pick(choice)) catch _ {}
      :discard(choice) => week.discard(week.pick(choice)) catch _ {}
      :find(choice) => week.try_search(edit tally, week.pick(choice), week.peek(week.pick(choice)))
      :guess(choice, x, y) => week.try_search(edit tally, week.pick(choice), Point { x, y })
      :give_up(choice) => week.try_search(edit tally, week.pick(choice), none)
      :end_night => week.end_night()
    }

    for night, spent in tally.exposures { expect spent <= week.survey.forecast[night].allowance }
    for case, trail in week.trails {
      links = tally.links.get(case) else 0
      expect (trail.status(week.night) == :discovered) == (links == 2)
      expect links == 0 or trail.subject() is :asteroid(_)
    }
  }
}

// Never misses, and spends each exposure on the asteroid that's nearest to a discovery.
fn play_well(seed: u64) -> Week {
  var week = Week.new(Survey.new(seed))
  while not week.is_over {
    for case in week.open_cases() {
      if week.trails[case].subject() is not :asteroid(_) { week.discard(case) }
    }

    for case in week.open_cases().sorted_by(each_case => -week.trails[each_case].sightings.size) {
      if week.refusal_to_follow_up(case) is none { find_again(edit week, case) }
      if week.trails[case].status(week.night) == :queued { week.log(case) }
    }

    week.end_night()
  }

  week
}

test "a good player makes several discoveries, but never has time for every asteroid" {
  week = play_well(u64(each(0..100)))
  expect 4 <= week.discovery_count() <= 7
  expect week.trails.count(trail => trail.subject() is :asteroid(_)) >= 10
}

// The first follow-up that each case could have on each night, if it were logged and left alone.
fn every_search(seed: u64) -> List<Week> {
  var week = Week.new(Survey.new(seed)), searches = List<Week>()
  while not week.is_over {
    for case in week.open_cases() {
      if week.trails[case].status(week.night) == :queued { week.log(case) }
      var trial = copy week
      trial.follow_up(case) catch _ { continue }
      searches.push(trial)
    }

    week.end_night()
  }

  searches
}

// The asteroids that the screen shows on a pair's first plate.
fn Week.asteroids_on(self, pair: Pair) -> List<Asteroid> {
  @survey.sky.asteroids.filter(other => field.has(other.place_at(pair.start()).minus(pair.center)))
}

// Each of these weeks used to have a passer-by that did: 0 and 6 in a follow-up, and 26 and 41 in
// the queue.
test "no asteroid in view stays with the camera, as a faulty pixel does" {
  for week in every_search(each(0, 6, 26, 41)) {
    search = current_search(week)
    for pair in [search.pair, week.trails[search.case].latest().pair] {
      expect week.asteroids_on(pair).all(other => other.motion != pair.nudge)
    }
  }
}

test "an asteroid's cell loses it and gains nothing, whichever is held still" (seed: u64) {
  for week in every_search(seed) {
    search = current_search(week)
    for pair in [week.trails[search.case].latest().pair, search.pair] {
      for mover in week.asteroids_on(pair) { week.check_jump(pair, mover) }
    }
  }
}

fn Week.check_jump(self, pair: Pair, mover: Asteroid) {
  cell = mover.place_at(pair.start()).minus(pair.center)
  for alignment in Alignment.all {
    before = @sources_shown(pair, :first, alignment, cell)
    for source in @sources_shown(pair, :second, alignment, cell) {
      expect source != :asteroid(mover)

      // No nudge could keep another asteroid from moving to the same place on the sky.
      expect before.has(source) or (alignment == :stars and source is :asteroid(_))
    }
  }
}

test "no other asteroid hides an end of the wanted one's jump, at any hour" (seed: u64) {
  for first_search in every_search(seed) {
    var week = copy first_search
    while week.search() is some(search) {
      week.check_ends(search)
      week.give_up_search()
      week.follow_up(search.case) catch :no_exposures {}
    }
  }
}

// Each end of the wanted asteroid's jump has no asteroid on the other plate.
fn Week.check_ends(self, search: Search) {
  wanted = @trails[search.case].subject()
  if wanted is not :asteroid(_) { return }
  left_behind = @sources_shown(search.pair, :second, :stars, cell_in_search(self, wanted, :first))
  ahead = @sources_shown(search.pair, :first, :stars, cell_in_search(self, wanted, :second))
  expect (left_behind + ahead).all(source => source is not :asteroid(_))
}

test "only the wanted asteroid takes the wanted step, anywhere in a follow-up" (seed: u64) {
  for week in every_search(seed) {
    search = current_search(week)
    trail = week.trails[search.case]
    look_alikes = week.asteroids_on(search.pair).filter(other => other.motion == trail.motion())
    expect look_alikes == if trail.subject() is :asteroid(wanted) { [wanted] } else { [] }
  }
}

test "another asteroid crosses about two in three of the follow-ups that are put off" {
  var put_off = 0, crossed = 0
  for seed in 0..20 {
    for week in every_search(u64(seed)) {
      search = current_search(week)
      trail = week.trails[search.case]
      if trail.subject() is not :asteroid(_) or trail.latest().pair.night == week.night { continue }
      put_off += 1
      if week.asteroids_on(search.pair).size > 1 { crossed += 1 }
    }
  }

  // One is drawn for 70% of nights, and 1 in 12 of those is dropped for taking the wanted step.
  // A few more are dropped for getting in the way.
  expect 58 <= 100 * crossed / put_off <= 72
}

test "marking a passer-by ends the search, and links nothing" {
  passer_by = Asteroid {
    start: Point { x: 1, y: 5 },
    motion: Point { x: 1, y: 0 },
    veer: origin,
    light: 2,
  }

  var week = week_of([seen(:asteroid(rock))], passers_by: [passer_by])
  week.follow_up(rock_case)
  expect week.mark(:first, :stars, cell_in_search(week, :asteroid(passer_by)))
    == :wrong(:asteroid(passer_by))
  expect week.search() is none and week.trails[rock_case].sightings.size == 1
  find_again(edit week, rock_case)
}

test "the wanted speck is on the screen in every view, and marking an asteroid there links it" (
  seed: u64,
) {
  for week in every_search(seed) {
    subject = week.trails[current_search(week).case].subject()
    for side in Side.all {
      for alignment in Alignment.all {
        var trial = copy week
        cell = cell_in_search(week, subject, side, alignment)
        expect field.has(cell)
        expect trial.mark(side, alignment, cell)
          == if subject is :asteroid(_) { :linked } else { :wrong(subject) }
      }
    }
  }
}
