// The game's longer texts.
import extra/term_ui as ui
import extra/tui { Style }
import ./app { App, case_name }
import ./panels { heading, muted }

// There's one for each speck of a week.
const asteroid_names = [
  "Coldcoffee", "Deadline", "Nightowl", "Thermos", "Footnote",
  "Allnighter", "Mittens", "Vendingmachine", "Latebus", "Erratum",
  "Woollyhat", "Officehours", "Domecat", "Stipend", "Lastbiscuit",
  "Redtorch", "Squeakychair", "Firstdraft", "Noodles", "Dewpoint",
  "Sparekey", "Overdue", "Stepladder", "Daybreak", "Etal",
]

fn asteroid_name(app: App, case: Size) -> Str {
  asteroid_names[(case + app.seed) % asteroid_names.size]
}

pub fn discovery(app: App, case: Size) {
  trail = app.week.trails[case]
  times = trail.sightings.map(sighting => sighting.pair.start().label())
  ui.column(padding: (1, 1), () => {
    ui.label(
      "* · · · · · · * · · · · · · @",
      style: Style { color: :yellow, bold: true },
      align: :center,
    )
    ui.label(times.join("     "), style: muted, align: :center)
    ui.label("")
    ui.label("The orbit fits! {case_name(case)} is now known as", align: :center)
    ui.label(asteroid_name(app, case), style: heading, align: :center)
    ui.label("({trail.family().title}, {trail.family().points} points)", align: :center)
  })
}
