// The game's longer texts.
import extra/term_ui as ui
import extra/tui { Run, Style }
import ./app { App, case_name }
import ./calendar { night_name }
import ./panels { heading, muted, sightings_gauge }
import ./plan { Visits, best_plan, plan_to_show }
import ./trail { Status }

// There's one for each speck of a week.
const asteroid_names = [
  "Coldcoffee", "Deadline", "Nightowl", "Thermos", "Footnote",
  "Allnighter", "Mittens", "Vendingmachine", "Latebus", "Erratum",
  "Woollyhat", "Officehours", "Domecat", "Stipend", "Lastbiscuit",
  "Redtorch", "Squeakychair", "Firstdraft", "Noodles", "Dewpoint",
  "Sparekey", "Overdue", "Stepladder", "Daybreak", "Etal",
]

fn asteroid_name(app: App, case: Size) -> Str {
  asteroid_names[(case + app.seed) % asteroid_names.size]
}

fn entry(name: Str, meaning: Str) {
  ui.styled_text([Run { text: "  {name.pad_end(15)}", style: heading }, Run { text: meaning }])
}

const premise = """
  You have one week at the campus telescope. Each night brings a queue of
  suspicious specks, each on two plates taken an hour apart. Blink them:
  """

const goal = """
  Three linked sightings of an asteroid earn a discovery. The queue gives you
  the first. The others cost an exposure each, on two different nights. The
  search area grows every night that you wait, until the trail goes cold.
  """

pub fn help() {
  ui.text(premise)
  ui.label("")
  entry("Variable star", "changes in place.")
  entry("Faulty pixel", "jumps, but stays put when you hold the camera still.")
  entry("Asteroid", "jumps whichever you hold still. These are the prize.")
  ui.label("")
  ui.text(goal)
  ui.label("")
  entry("space  b", "Flip by hand. Start or stop the blinking.")
  entry("a", "Align the plates on the stars or on the camera.")
  entry("up  down", "Choose a case.")
  entry("d", "Discard it. Junk earns a point.")
  entry("l", "Log it for later. The rest of the queue is lost at dawn.")
  entry("f", "Follow it up: spend an exposure, and find it again.")
  entry("h", "In a search: ask for a hint. You get two a week.")
  entry("n", "End the night. Unused exposures are lost.")
  entry("p", "Open the archive of every pair of plates taken so far.")
  entry("s  r", "On the report: play the same week again, or the next.")
}

pub fn discovery(app: App, case: Size) {
  trail = app.week.trails[case]
  times = trail.sightings.map(sighting => sighting.pair.start().label())
  ui.column(padding: (1, 1), () => {
    ui.label(
      "* · · · · · · * · · · · · · @",
      style: Style { color: :yellow, bold: true },
      align: :center,
    )
    ui.label(times.join("     "), style: muted, align: :center)
    ui.label("")
    ui.label("The orbit fits! {case_name(case)} is now known as", align: :center)
    ui.label(asteroid_name(app, case), style: heading, align: :center)
    ui.label("({trail.family().title}, {trail.family().points} points)", align: :center)
  })
}

table supervisor_says(is_best_score: Bool, discoveries: Int) -> Str {
  true  | _     => "Nobody could have done better. Keep the key to the dome."
  false | 0     => "The sky will still be there next term. Some of it, anyway."
  false | 1..=2 => "That's more than I found in my first week. Don't repeat that."
  false | 3..=4 => "Good, steady work. You may have the chair that doesn't squeak."
  false | 5..=6 => "I've started on the paper. Your name goes first."
  false | _     => "Not one exposure wasted, but there were richer trails."
}

table fate(status: Status) -> Str {
  :discovered                          => "discovered"
  :discarded                           => "thrown away"
  :cold                                => "its trail went cold"
  :logged                              => "the week ran out"
  :overwritten or :queued or :upcoming => "left in the queue"
}

// Ends an asteroid's row with its nights in the plan, if it has any.
fn with_plan(row: Str, visits: Visits?) -> Text {
  nights = visits else return row
  "{row.pad_end(50)}best: {night_name(nights.first)}, {night_name(nights.second)}"
}

// Tells what became of every real asteroid in the queue, and which would have been best to follow.
pub fn report(app: App) {
  week = app.week
  plan = plan_to_show(week)
  remark = supervisor_says(week.score() == plan.score, week.discovery_count())
  ui.label("")
  ui.label(result_line(app, plan.score), style: heading)
  ui.label("“{remark}”", style: Style { italic: true })
  ui.label("")
  for case, trail in week.trails {
    if trail.subject() is not :asteroid(_) { continue }
    status = trail.status(week.night)
    start = "{case_name(case)}  {sightings_gauge(trail)}  {trail.family().title.pad_end(12)}"
    if status == :discovered {
      name = asteroid_name(app, case).pad_end(22)
      row = "{start}{name}+{week.points_for(trail)}"
      ui.label(with_plan(row, plan.visits[case]), style: Style { color: :green })
    } else {
      ui.label(with_plan(start + fate(status), plan.visits[case]), style: muted)
    }
  }

  junk = week.trails.filter(trail => trail.subject() is not :asteroid(_))
  discarded = junk.count(trail => trail.status(week.night) == :discarded)
  points = junk.sum(trail => week.points_for(trail))
  ui.label("")
  ui.label("{"Junk discarded: {discarded} of {junk.size}".pad_end(44)}+{points}")
}

fn result_line(app: App, possible: Int?) -> Text {
  discoveries = app.week.discovery_count().with_noun("discovery", "discoveries")
  points = app.week.score().with_noun("point", "points")
  out_of = if possible is some(score) { " of a possible {score}" } else { "" }
  "{discoveries} and {points}{out_of}, with --seed {app.seed}"
}

// What's printed on quitting. The possible score is only told once the week is over.
pub fn summary(app: App) -> Text {
  result_line(app, if app.week.is_over { best_plan(app.week.survey).score } else { none })
}
