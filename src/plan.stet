// The best plan for a week: what a player would do who knew it all in advance.
import ./asteroid { family_for }
import ./calendar { Night, night_count }
import ./survey { Speck, Survey }
import ./trail { Trail, can_wait }
import ./week { Week, discard_points }

// The nights of an asteroid's two follow-ups.
pub data Visits { first: Night, second: Night }

// `visits` has an item for each case. `score` is what they earn, with all the junk discarded.
pub data Plan { visits: List<Visits?>, score: Int }

// The exposures that each night has to spare.
type Spare = [Size; night_count]

// The best plans so far, for a number of cases and the exposures that they may use.
type KnownPlans = Map<(Size, Spare), Plan>

// Every pair of nights on which follow-ups would discover this speck, given the exposures.
fn ways_to_discover(speck: Speck) -> List<Visits> {
  :asteroid(rock) = speck.source else return []
  family = family_for(rock.motion)
  var ways = List<Visits>()
  for first in speck.pair.night..night_count {
    for second in first + 1..night_count {
      if can_wait(family, first - speck.pair.night) and can_wait(family, second - first) {
        ways.push(Visits { first, second })
      }
    }
  }

  ways
}

fn points_for(speck: Speck, visits: Visits?) -> Int {
  :asteroid(rock) = speck.source else return discard_points
  if visits is none { 0 } else { family_for(rock.motion).points }
}

// What's left after these follow-ups, if there's an exposure for each.
fn spend(take spare: Spare, visits: Visits) -> Spare? {
  var left = spare
  for night in [visits.first, visits.second] {
    if left[night] == 0 { return none }
    left[night] -= 1
  }

  left
}

fn Plan.extended(take self, speck: Speck, visits: Visits?) -> Plan {
  Plan { visits: @visits + [visits], score: @score + points_for(speck, visits) }
}

// The best plan for the first `count` cases. It tries each choice for the last of them. There are
// far too many plans to try them all, but a week can leave only 1,152 different sets of exposures.
fn best_for(specks: [Speck], count: Size, spare: Spare, edit known: KnownPlans) -> Plan {
  if count == 0 { return Plan { visits: [], score: 0 } }
  if known.get((count, spare)) is some(plan) { return plan }

  speck = specks[count - 1]
  var best = best_for(specks, count - 1, spare, edit known).extended(speck, none)
  for visits in ways_to_discover(speck) {
    left = spend(spare, visits) else continue
    plan = best_for(specks, count - 1, left, edit known).extended(speck, visits)
    if plan.score > best.score { best = plan }
  }

  known[(count, spare)] = best
  best
}

pub fn best_plan(survey: Survey) -> Plan {
  var known = KnownPlans(), spare: Spare = [0; night_count]
  for night, weather in survey.forecast { spare[night] = weather.allowance }
  best_for(survey.specks, survey.specks.size, spare, edit known)
}

// The nights on which the player found it again, if it's a discovery.
fn visits_made(trail: Trail) -> Visits? {
  [_, first, second] = trail.sightings else return none
  Visits { first: first.pair.night, second: second.pair.night }
}

// The player's discoveries, as a plan.
fn own_plan(week: Week) -> Plan {
  var plan = Plan { visits: [], score: 0 }
  for trail in week.trails { plan = plan.extended(trail.sightings[0], visits_made(trail)) }
  plan
}

// A best plan, which is the player's own if that earns as much.
pub fn plan_to_show(week: Week) -> Plan {
  (own, best) = (own_plan(week), best_plan(week.survey))
  if own.score == best.score { own } else { best }
}
