// The best plan for a week: what a player would do who knew it all in advance.
import ./asteroid { family_for }
import ./calendar { Night, night_count }
import ./survey { Speck, Survey }
import ./trail { Trail, can_wait, longest_wait }
import ./week { Week, discard_points, earnings }

// The nights of an asteroid's two follow-ups.
pub data Visits { first: Night, second: Night } where first < second

// `visits` has an item for each case. `score` is what they earn, with all the junk discarded.
pub data Plan { visits: List<Visits?>, score: Int }

// The exposures that each night has to spare.
type Spare = [Size; night_count]

// The best plans so far, for a number of cases and the exposures that they may use.
type KnownPlans = Map<(Size, Spare), Plan>

// Whether follow-ups on these nights would discover this speck, going by the table in README.md.
spec fn is_in_time(speck: Speck, visits: Visits) -> Bool {
  speck.source is :asteroid(rock)
    and 0 <= visits.first - speck.pair.night <= longest_wait(rock.motion)
    and 0 < visits.second - visits.first <= longest_wait(rock.motion)
}

spec fn takes_exposure(visits: Visits?, night: Int) -> Bool {
  visits is some(nights) and (nights.first == night or nights.second == night)
}

// Whether these follow-ups of the first few cases are all in time, and have exposures.
spec fn is_playable(plan: [Visits?], specks: [Speck], spare: Spare) -> Bool {
  plan.size <= specks.size
    and (every case, visits in plan {
      if visits is some(nights) { is_in_time(specks[case], nights) }
    })
    and every night in 0..night_count {
      plan.count(visits => takes_exposure(visits, night)) <= spare[night]
    }
}

// What one case earns in a plan, going by the table in README.md.
spec fn reward(speck: Speck, visits: Visits?) -> Int {
  :asteroid(rock) = speck.source else return 1
  if visits is none { return 0 }
  match rock.motion.x.abs() {
    1 => 15
    2 => 10
    else => 25
  }
}

spec fn worth(plan: [Visits?], specks: [Speck]) -> Int {
  if plan.size == 0 or plan.size > specks.size { return 0 }
  last = plan.size - 1
  worth(plan[..last], specks) + reward(specks[last], plan[last])
}

// Whether no plan for the first `count` cases earns more than this.
spec fn is_unbeaten(score: Int, specks: [Speck], count: Int, spare: Spare) -> Bool {
  every rival: List<Visits?> {
    if rival.size == count and is_playable(rival, specks, spare) { worth(rival, specks) <= score }
  }
}

// The same, among the plans that make this choice for the last of those cases.
spec fn beats_choice(
  score: Int,
  specks: [Speck],
  count: Int,
  spare: Spare,
  choice: Visits?,
) -> Bool {
  every rival: List<Visits?> {
    if rival.size == count
        and count > 0
        and rival[count - 1] == choice
        and is_playable(rival, specks, spare) {
      worth(rival, specks) <= score
    }
  }
}

// Whether it can be played, and earns what it says.
spec fn Plan.is_sound(self, specks: [Speck], count: Int, spare: Spare) -> Bool {
  @visits.size == count and is_playable(@visits, specks, spare) and @score == worth(@visits, specks)
}

spec fn Plan.is_best(self, specks: [Speck], count: Int, spare: Spare) -> Bool {
  @is_sound(specks, count, spare) and is_unbeaten(@score, specks, count, spare)
}

spec fn are_all_best(known: KnownPlans, specks: [Speck]) -> Bool {
  every key, plan in known { plan.is_best(specks, key.0, key.1) }
}

// Every pair of nights on which follow-ups would discover this speck, if they had exposures.
fn ways_to_discover(speck: Speck) -> List<Visits> {
  claim every visits: Visits { result.has(visits) == is_in_time(speck, visits) }

  :asteroid(rock) = speck.source else return []
  family = family_for(rock.motion)
  var ways = List<Visits>()
  for first in speck.pair.night..night_count {
    for second in first + 1..night_count {
      if can_wait(family, first - speck.pair.night) and can_wait(family, second - first) {
        ways.push(Visits { first, second })
      }
    }
  }

  ways
}

fn points_for(speck: Speck, visits: Visits?) -> Int {
  claim result == reward(speck, visits)

  :asteroid(rock) = speck.source else return discard_points
  if visits is none { 0 } else { family_for(rock.motion).points }
}

// What's left after these follow-ups, if there's an exposure for each.
fn spend(spare: Spare, visits: Visits) -> Spare? {
  if spare[visits.first] == 0 or spare[visits.second] == 0 { return none }
  var left = spare
  left[visits.first] = spare[visits.first] - 1
  left[visits.second] = spare[visits.second] - 1
  left
}

fn Plan.extended(take self, speck: Speck, visits: Visits?) -> Plan {
  Plan { visits: @visits + [visits], score: @score + points_for(speck, visits) }
}

// The best plan for the first `count` cases. It tries each choice for the last of them. There are
// far too many plans to try them all, but a week can leave only 1,152 different sets of exposures.
fn best_for(specks: [Speck], count: Size, spare: Spare, edit known: KnownPlans) -> Plan {
  proved require count <= specks.size and are_all_best(known, specks)
  claim are_all_best(known, specks)
  claim result.is_best(specks, count, spare)

  if count == 0 { return Plan { visits: [], score: 0 } }
  if known.get((count, spare)) is some(plan) { return plan }

  speck = specks[count - 1]
  var best = best_for(specks, count - 1, spare, edit known).extended(speck, none)
  ways = ways_to_discover(speck)
  for tried, visits in ways {
    // No plan beats `best` by leaving this case alone, or by a way that has been tried.
    invariant are_all_best(known, specks) and best.is_sound(specks, count, spare)
    invariant beats_choice(best.score, specks, count, spare, none)
    invariant every i in 0..tried { beats_choice(best.score, specks, count, spare, ways[i]) }

    left = spend(spare, visits) else continue
    plan = best_for(specks, count - 1, left, edit known).extended(speck, visits)
    if plan.score > best.score { best = plan }
  }

  known[(count, spare)] = best
  best
}

fn allowances(survey: Survey) -> Spare {
  claim every night in 0..night_count { result[night] == survey.forecast[night].allowance }

  var spare: Spare = [0; night_count]
  for night, weather in survey.forecast { spare[night] = weather.allowance }
  spare
}

pub fn best_plan(survey: Survey) -> Plan {
  claim result.is_best(survey.specks, survey.specks.size, allowances(survey))

  var known = KnownPlans()
  best_for(survey.specks, survey.specks.size, allowances(survey), edit known)
}

// The nights on which the player found it again, if it's a discovery.
fn visits_made(trail: Trail) -> Visits? {
  [_, first, second] = trail.sightings else return none
  Visits { first: first.pair.night, second: second.pair.night }
}

// The player's discoveries, as a plan.
fn own_plan(week: Week) -> Plan {
  claim result.is_sound(week.survey.specks, week.trails.size, allowances(week.survey))
  claim week.score() <= result.score
  claim result.visits == week.trails.map(trail => visits_made(trail))

  var plan = Plan { visits: [], score: 0 }
  for case, trail in week.trails {
    // The plan so far earns at least what those cases did, and takes only their linked exposures.
    invariant plan.visits.size == case and plan.score == worth(plan.visits, week.survey.specks)
    invariant every i in 0..case { plan.visits[i] == visits_made(week.trails[i]) }
    invariant week.trails[..case].sum(done => earnings(done, week.night)) <= plan.score
    invariant every night in 0..night_count {
      plan.visits.count(visits => takes_exposure(visits, night))
        <= week.trails[..case].count(done => done.has_link_from(night))
    }

    plan = plan.extended(trail.sightings[0], visits_made(trail))
  }

  plan
}

// A best plan, which is the player's own if that earns as much.
pub fn plan_to_show(week: Week) -> Plan {
  claim result.is_best(week.survey.specks, week.trails.size, allowances(week.survey))

  // However the week was played, the possible score is the same, and the player's isn't higher.
  claim week.score() <= result.score == best_plan(week.survey).score

  (own, best) = (own_plan(week), best_plan(week.survey))
  if own.score == best.score { own } else { best }
}
