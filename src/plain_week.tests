// Plays whole weeks beside a plain model of the rules in README.md and NOTES.md. The model keeps
// each case's status and the score as it goes, where the game works them out when asked.
import random { Rng }
import ./survey { Speck, Survey }
import ./trail { Status }
import ./week { Refusal, Week }

type Case { speck: Speck, status: Status = :upcoming, seen_on: List<Int> = [] }

type Model {
  cases: List<Case>,
  overcast_night: Int,
  night: Int = 0,
  exposures_left: Int = 0,
  hints_left: Int = 2,
  is_search_hinted: Bool = false,
  score: Int = 0,
  crossed: Set<(Int, Int)> = Set(),
}

// The points for a discovery, and the nights that its trail can wait.
table terms(columns_moved: Int) -> (Int, Int) {
  0..=1 => (15, 3)
  2     => (10, 2)
  else  => (25, 1)
}

fn Case.terms(self) -> (Int, Int) {
  terms(match @speck.source {
    :asteroid(rock) => rock.motion.x.abs()
    :defect(_) => @speck.pair.nudge.x.abs()
    :star(_) => 0
  })
}

fn Case.last_seen(self) -> Int { @seen_on[@seen_on.size - 1] }

fn Case.is_open(self) -> Bool { @status is :queued | :logged }

fn Model.begin_night(edit self, night: Int, allowance: Int) {
  @night = night
  @exposures_left = allowance
  for edit case in @cases {
    if case.status == :queued { case.status = :overwritten }
    if case.status == :logged and night - case.last_seen() > case.terms().1 { case.status = :cold }
    if case.speck.pair.night == night {
      case.status = :queued
      case.seen_on = [night]
    }
  }
}

fn Model.log(edit self, index: Size) -> Refusal? {
  edit case = @cases[index]
  if not case.is_open() { return :closed }
  if case.status == :logged { return :already_logged }
  case.status = :logged
  none
}

fn Model.discard(edit self, index: Size) -> Refusal? {
  if not @cases[index].is_open() { return :closed }
  @cases[index].status = :discarded
  source = @cases[index].speck.source
  if source is not :asteroid(_) { @score += 1 }
  if source is :defect(defect) { @crossed.add((defect.pixel.x, defect.pixel.y)) }
  none
}

fn Model.follow_up(edit self, index: Size) -> Refusal? {
  case = @cases[index]
  if not case.is_open() { return :closed }
  if case.seen_on.size == 2 and case.last_seen() == @night { return :linked_tonight }
  if case.seen_on.size == 1 and @night == 6 { return :one_night_left }
  if @exposures_left == 0 { return :no_exposures }
  nights_to_third = if @night + 1 == @overcast_night { 2 } else { 1 }
  if case.seen_on.size == 1 and nights_to_third > case.terms().1 { return :clouded_out }
  @exposures_left -= 1
  @cases[index].status = :logged
  @is_search_hinted = false
  none
}

fn Model.take_hint(edit self, index: Size) -> Refusal? {
  if @cases[index].seen_on[0] == @night { return :first_night }
  if @is_search_hinted { return :already_hinted }
  if @hints_left == 0 { return :no_hints }
  @hints_left -= 1
  @is_search_hinted = true
  none
}

// The player has marked the case's own speck.
fn Model.find(edit self, index: Size) {
  match @cases[index].speck.source {
    :asteroid(_) => @cases[index].seen_on.push(@night)
    :defect(defect) => _ = @crossed.add((defect.pixel.x, defect.pixel.y))
    :star(_) => {}
  }

  if @cases[index].seen_on.size == 3 {
    @cases[index].status = :discovered
    @score += @cases[index].terms().0
  }
}

// The last night on which a player who logs this case, and does nothing else, can follow it up.
fn last_chance_by_waiting(week: Week, index: Size) -> Int? {
  var trial = copy week, last: Int? = none
  trial.log(index) catch _ {}
  while not trial.is_over {
    if trial.refusal_to_follow_up(index) is none { last = Int(trial.night) }
    trial.end_night()
  }

  last
}

fn Model.check(self, week: Week) {
  expect week.night == @night and week.exposures_left() == @exposures_left
  expect week.score() == @score and week.hints_left() == @hints_left
  expect week.discovery_count() == @cases.count(case => case.status == :discovered)
  expect Set.of(week.known_defects.map(defect => (defect.pixel.x, defect.pixel.y))) == @crossed
  for index, case in @cases {
    expect week.trails[index].status(week.night) == case.status
    expect week.open_cases().has(index) == case.is_open()
  }
}

fn refusal_of(action: fn() fails Refusal) -> Refusal? {
  action() catch refusal { return refusal }
  none
}

// Makes one move in both, most often on an open case.
fn play_move(edit week: Week, edit model: Model, edit rng: Rng) {
  any_case = rng.below(week.trails.size)
  index = if rng.chance(0.9) { rng.choice(week.open_cases()) else any_case } else { any_case }
  if week.is_open(index) {
    expect week.last_chance(index).map(night => Int(night)) == last_chance_by_waiting(week, index)
  }

  match rng.below(6) {
    0 => expect refusal_of(() => week.discard(index)) == model.discard(index)
    1 | 2 => expect refusal_of(() => week.log(index)) == model.log(index)
    else => expect refusal_of(() => week.follow_up(index)) == model.follow_up(index)
  }

  search = week.search() else return
  for _ in 0..rng.below(3) {
    expect refusal_of(() => { _ = week.take_hint() }) == model.take_hint(index)
    expect (week.search()?.hint is not none) == model.is_search_hinted
  }

  if rng.chance(0.2) { return week.give_up_search() }
  place = model.cases[index].speck.source.place_on(search.pair.plate(:first))
  _ = week.mark(:first, :stars, place.minus(search.pair.center))
  model.find(index)
}

// Returns the statuses that the cases ended with.
fn play_beside_model(seed: u64) -> List<Status> {
  var week = Week.new(Survey.new(seed)), rng = random.stream(seed, 1)
  overcast_night = week.survey.forecast.find(:overcast) else panic("every week has one")
  var model = Model { cases: week.survey.specks.map(speck => Case { speck }), overcast_night }
  for night, weather in copy week.survey.forecast {
    model.begin_night(night, weather.allowance)
    model.check(week)
    for _ in 0..rng.below(12) {
      play_move(edit week, edit model, edit rng)
      model.check(week)
    }

    expect not week.is_over
    week.end_night()
  }

  expect week.is_over and week.score() == model.score
  model.cases.map(case => case.status)
}

test "a week agrees with a plain model after every move" (seed: u64) { _ = play_beside_model(seed) }

test "those weeks end their cases in every way" {
  endings = List.filled_by(20, i => u64(i)).flat_map(seed => play_beside_model(seed))
  expect [Status.logged, :discovered, :discarded, :overwritten, :cold].all(
    status => endings.has(status)
  )
}
