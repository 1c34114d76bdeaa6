// The player that the tests in this folder use. It types into the real view, with no terminal.
import extra/term_ui as ui
import extra/tui { Frame }
import ../app { App, case_name }
import ../asteroid { Asteroid }
import ../calendar { night_count, night_name }
import ../camera { Defect, Source }
import ../fixtures { cell_in_search, current_search, seen, week_of }
import ../geometry { Point }
import ../view
import ../week { Week }
import ./reading { shown_at }

pub const up = "\x1b[A"
pub const down = "\x1b[B"
pub const right = "\x1b[C"
pub const left = "\x1b[D"
pub const escape = "\x1b"
pub const shift_down = "\x1b[1;2B"
pub const shift_right = "\x1b[1;2C"
pub const shift_left = "\x1b[1;2D"

// The keys that take the cursor from the middle of the field to this cell.
pub fn keys_to(cell: Point) -> Text {
  across = if cell.x < 0 { left } else { right }
  along = if cell.y < 0 { up } else { down }
  across.repeat(cell.x.abs()) + along.repeat(cell.y.abs())
}

pub data Player { app: App, session: ui.Session = ui.Session.new((80, 24)) }

// A player who has closed the opening help.
pub fn Player.new(seed: u32) -> Player { Player { app: App { ..App.new(seed), dialog: none } } }

pub fn Player.in_week(take week: Week) -> Player {
  Player { app: App { ..Player.new(1).app, week } }
}

// A player in a clear week, whose only case is this asteroid.
pub fn Player.with_asteroid(
  rock: Asteroid,
  passers_by: [Asteroid] = [],
  defects: [Defect] = [],
) -> Player {
  Player.in_week(week_of([seen(:asteroid(rock))], passers_by: passers_by, other_defects: defects))
}

// A player who logged one of Monday's cases, and has just followed it up on a later night.
pub fn Player.in_search(seed: u32, case: Str, night: Str) -> Player {
  var player = Player.new(seed)
  player.log(case)
  player.sleep_until(night)
  _ = player.search_for(case)
  player
}

// Another player, who looks at this case without changing the first one's week.
pub fn Player.looking_at(self, case: Size) -> Player {
  selected = @app.week.open_cases().find(case) else panic("it isn't open")
  Player { app: App { ..@app, selected } }
}

pub fn Player.frame(edit self) -> Frame {
  @session.render((edit provider) => with ui.View = edit provider { view.show(edit @app) })
}

pub fn Player.screen(edit self) -> Text { @frame().text() }

// Returns the screen after these keys are typed.
pub fn Player.press(edit self, keys: Str) -> Text {
  @session.send_keys(keys)
  @screen()
}

// Returns the screen after the window is resized and these keys are typed.
pub fn Player.press_at(edit self, size: (Int, Int), keys: Str) -> Text {
  @session.resize(size)
  @press(keys)
}

pub fn Player.wait(edit self, time: Duration) -> Text {
  @session.advance(time)
  @screen()
}

// Selects an open case, such as "S01", with Up or Down.
pub fn Player.select(edit self, name: Str) {
  position = @app.week.open_cases().find_where(case => case_name(case) == name)
    else panic("{name} isn't open")
  _ = @press(keys_to(Point { x: 0, y: position - @app.selected }))
  expect @selected_name() == name
}

pub fn Player.log(edit self, name: Str) {
  @select(name)
  expect @press("l").contains("{name} is in the logbook.")
}

// Returns the screen after discarding this case.
pub fn Player.discard(edit self, name: Str) -> Text {
  @select(name)
  @press("d")
}

// Returns the screen after following up this case, which mustn't be refused.
pub fn Player.search_for(edit self, name: Str) -> Text {
  @select(name)
  screen = @press("f")
  expect screen.contains("{name} follow-up")
  screen
}

// Returns the screen after marking the case's own speck, in a search that has just begun.
pub fn Player.mark_subject(edit self) -> Text {
  subject = @app.week.trails[current_search(@app.week).case].subject()
  cell = cell_in_search(@app.week, subject)
  expect shown_at(@screen(), cell) != ' '
  @press(keys_to(cell) + "\r")
}

pub fn Player.find_again(edit self, name: Str) -> Text {
  _ = @search_for(name)
  @mark_subject()
}

// Returns the screen after pressing n, and saying yes if the game asks.
pub fn Player.end_night(edit self) -> Text { @press("ny") }

// Ends each night before this one, such as "Wed".
pub fn Player.sleep_until(edit self, night: Str) {
  for _ in 0..night_count {
    if night_name(@app.week.night) == night { return }
    _ = @end_night()
  }

  panic("{night} never came")
}

// Ends each night that's left, and returns the report.
pub fn Player.end_week(edit self) -> Text {
  @sleep_until("Sun")
  @end_night()
}

// The name of the first open case whose subject passes the test.
pub fn Player.first_case(self, is_wanted: fn(Source) -> Bool) -> Text {
  found = @app.week.open_cases().first_where(case => is_wanted(@app.week.trails[case].subject()))
  case_name(found else panic("no case is like that"))
}

pub fn Player.selected_name(self) -> Text {
  case_name(@app.selected_case() else panic("no case is selected"))
}

pub fn Player.focus(self) -> Point {
  slide = @app.slide() else panic("there's no slide")
  @app.comparator.focus(slide) else panic("nothing is picked out")
}

pub fn Player.crossed_pixels(self) -> List<Point> {
  @app.week.known_defects.map(defect => defect.pixel)
}

// The row that's selected, in the list beside the comparator.
pub fn Player.selected_row(edit self) -> Text {
  rows = @frame().runs()[3..12].filter_map(runs => runs.last_where(run => run.style.reverse)?.text)
  rows.join("\n").trim()
}
