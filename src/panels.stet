// The text around the comparator: the header, and the panels beside the desk, a search and the
// archive.
import extra/term_ui as ui
import extra/tui { Run, Style }
import ./app { case_name, describe }
import ./archive { Entry }
import ./asteroid { top_speed }
import ./calendar { Night, night_count, night_name }
import ./comparator { likeness }
import ./geometry { Area, Point, origin }
import ./trail { Trail, sightings_needed }
import ./week { Week }

pub const muted = Style { dim: true }
pub const heading = Style { color: :cyan, bold: true }
const urgent = Style { color: :yellow, bold: true }

// Rows of the upper panel, inside its border.
const list_rows = 9

fn gauge(filled: Int, total: Int, full: Str, empty: Str) -> Text {
  full.repeat(filled) + empty.repeat(total - filled)
}

pub fn header(week: Week) {
  allowance = week.survey.forecast[week.night].allowance
  exposures = if allowance == 0 {
    "none"
  } else {
    gauge(week.exposures_left(), allowance, "■", "□")
  }

  ui.row(() => {
    ui.label("BLINK AND FIND IT", style: heading)
    ui.spacer()
    ui.label("Exposures ")
    ui.label(exposures.pad_end(4), style: urgent)
    ui.label("  Discoveries {week.discovery_count()}   Score {week.score()}")
  })

  var runs: List<Run> = [Run { text: "Forecast ", style: muted }]
  for night in 0..night_count {
    count = week.survey.forecast[night].allowance
    mark = if count == 0 { "---" } else { "■".repeat(count).pad_end(3) }
    style = Style { dim: night < week.night, reverse: night == week.night }
    runs.extend([Run { text: " " }, Run { text: " {night_name(night)} {mark} ", style }])
  }

  ui.styled_text(runs, wraps: false)
}

pub fn sightings_gauge(trail: Trail) -> Text {
  gauge(trail.sightings.size, sightings_needed, "●", "○")
}

fn case_row(week: Week, case: Size) -> Run {
  trail = week.trails[case]
  name = "{case_name(case)} {sightings_gauge(trail)}"
  if trail.status(week.night) == :queued { return Run { text: "{name} new speck" } }

  (deadline, style) = match week.last_chance(case) {
    none => ("too late", muted)
    some(night) if night == week.night => ("tonight!", urgent)
    some(night) => ("by {night_name(night)}", Style { color: :cyan })
  }

  family = if trail.motion() == origin { "no motion" } else { trail.family().title }
  Run { text: "{name} {family.pad_end(10)} {deadline}", style }
}

// Scrolls as far as it takes to show the selected row.
fn list_panel(title: Str, rows: [Run], selected: Size) {
  first = max(selected - list_rows + 1, 0)
  ui.panel("{title} ↑↓", height: :fixed(list_rows + 2), () => {
    for position in first..min(first + list_rows, rows.size) {
      row = rows[position]
      ui.label(row.text, style: Style { ..row.style, reverse: position == selected })
    }
  })
}

pub fn case_list(week: Week, selected: Size) {
  cases = week.open_cases()
  title = if cases.size > list_rows { "Cases {selected + 1}/{cases.size}" } else { "Cases" }
  list_panel(title, cases.map(case => case_row(week, case)), selected)
}

fn archive_row(entry: Entry) -> Run {
  Run { text: "{case_name(entry.case)} {entry.slide.pair.start().label()} {entry.outcome.name}" }
}

pub fn archive_list(entries: [Entry], selected: Size) {
  rows = entries.map(entry => archive_row(entry))
  list_panel("Archive {selected + 1}/{entries.size}", rows, selected)
}

pub fn archive_details(entry: Entry) {
  ui.panel(case_name(entry.case), height: :fill, () => match entry.answer() {
    some(source) => {
      ui.label("It was {describe(source)}.", style: urgent)
      ui.text("The highlight follows it.", style: muted)
    }
    none => ui.text("No answer until this case is closed.", style: muted)
  })
}

fn motion_text(motion: Point) -> Text {
  var parts = List<Text>()
  if motion.x != 0 {
    parts.push("{motion.x.abs()} {if motion.x < 0 { "left" } else { "right" }}")
  }

  if motion.y != 0 {
    parts.push("{motion.y.abs()} {if motion.y < 0 { "up" } else { "down" }}")
  }

  if parts.is_empty() { "no motion" } else { parts.join(", ") }
}

fn area_text(trail: Trail, night: Night) -> Text {
  if not trail.is_warm(night) { return "cold" }
  area = Area { center: origin, reach: trail.reach(night) }
  "{area.width()} × {area.height()}"
}

fn fact(name: Str, value: Str) {
  ui.styled_text([Run { text: name.pad_end(10), style: muted }, Run { text: value }], wraps: false)
}

pub fn case_details(week: Week, case: Size) {
  trail = week.trails[case]
  ui.panel(case_name(case), height: :fill, () => {
    if trail.status(week.night) == :queued {
      ui.label("Changes in place?")
      ui.label("  A variable star.", style: muted)
      ui.label("Stays with the camera?")
      ui.label("  A faulty pixel.", style: muted)
      ui.label("Moves against both?")
      ui.label("  An asteroid!", style: muted)
      return
    }

    fact("Seen", trail.sightings.map(sighting => night_name(sighting.pair.night)).join(", "))
    fact("A to B", motion_text(trail.motion()))
    if week.last_chance(case) is none { return ui.label("It can't be discovered.") }

    fact("If real", "{trail.family().points} points")
    ui.label("Search area", style: muted)
    fact(
      " tonight",
      if trail.was_linked_on(week.night) { "linked" } else { area_text(trail, week.night) },
    )
    if week.night < night_count - 1 { fact(" tomorrow", area_text(trail, week.night + 1)) }
  })
}

// Reminds the player what they're searching for.
pub fn wanted_poster(trail: Trail) {
  ui.panel("Wanted", height: :fixed(list_rows + 2), () => {
    ui.styled_text([
      Run { text: "It looks like " },
      Run { text: likeness(trail.latest()), style: urgent },
    ])
    ui.text("With the stars held still, it takes this step:")
    ui.canvas(height: :fixed(2 * top_speed.y + 1), (edit frame) => {
      middle = Point { x: frame.columns / 2, y: top_speed.y }
      for dot in Area { center: middle, reach: top_speed }.points() {
        frame.put(dot.x, dot.y, "·", muted)
      }

      end = middle.plus(trail.motion())
      frame.put(end.x, end.y, "B", urgent)
      frame.put(middle.x, middle.y, "A", urgent)
    })

    ui.label(motion_text(trail.motion()), style: urgent, align: :center)
  })
}

pub fn search_help(hints_left: Int) {
  ui.panel("Searching", height: :fill, () => {
    fact("Arrows", "move the cursor")
    fact("Shift", "moves it faster")
    ui.label("Hints left: {hints_left}")
    ui.spacer()
    ui.text("Faulty pixels jump too, and other asteroids pass by. Check the step.", style: muted)
  })
}
