// What the screen shows, and what each key does.
import extra/term_ui as ui
import extra/tui { Frame, Key, Run, Style }
import ./app { App, Dialog, Notice, Tone, notice_columns, notice_rows }
import ./archive { Archive }
import ./comparator { Comparator }
import ./geometry { Point }
import ./pages
import ./panels
import ./week { Week }

pub const blink_period = 500ms
const unsaved_warning = "The week isn't saved."

// The game's own size. It's drawn in the middle of a larger terminal.
const columns = 80
const rows = 24

// The width of every dialog but the help, which covers the game.
const dialog_columns = 50

table tone_style(tone: Tone) -> Style {
  :plain => Style {}
  :good  => Style { color: :green, bold: true }
  :bad   => Style { color: :red, bold: true }
}

// This runs again after every key or timer, so the state changes only inside a handler.
pub fn show(edit app: App) {
  // An unfinished week is never quit until the player says yes.
  claim before ui.quit() {
    old app.week.is_over or ui.is_pressed(key: :char('y')) returned true
  }

  ui.with_size((width, height) => {
    if width < columns or height < rows { return small_window(edit app) }

    padding = ((width - columns) / 2, (height - rows) / 2)
    ui.column(height: :fill, padding: padding, () => {
      ui.column(width: :fixed(columns), height: :fixed(rows), () => game(edit app))
    })
  })
}

// The screen that the player is on, and then its key line or the dialog that's over it.
fn game(edit app: App) {
  // No key in the archive changes the week, or the place that the player goes back to. "End the
  // night?" is left out, since only the desk asks it, and p doesn't work until it's answered.
  claim if old app.archive is not none and old app.dialog != :end_night {
    identical(app, App {
      ..old app,
      archive: app.archive,
      dialog: app.dialog,
      is_quitting: app.is_quitting,
    })
  }

  // Which screen this is, and what q does, go by the week as it was before the key.
  is_over = app.week.is_over
  if app.archive is not none {
    archive_room(edit app)
  } else if is_over {
    report(edit app)
  } else {
    observatory(edit app)
  }

  if app.is_quitting {
    ui.dialog("quit", "Quit?", width: :fixed(dialog_columns), () => {
      warn(unsaved_warning)
      quit_keys(edit app, is_over)
      ui.key_help()
    })
  } else if app.dialog is some(dialog) {
    show_dialog(edit app, dialog, is_over)
  } else {
    quit_keys(edit app, is_over, help: "quit")
    ui.key_help()
  }
}

// Handles q, and then the answer to "Quit?". Only a dialog's own keys work while it's open, so each
// `ui.dialog` has to call this too.
fn quit_keys(edit app: App, is_over: Bool, help: Str = "") {
  if app.is_quitting {
    is_yes = yes_or_no() else return
    app.is_quitting = false
    if is_yes { ui.quit() }
  } else if ui.is_pressed(:char('q'), help: help) {
    if is_over { ui.quit() } else { app.is_quitting = true }
  }
}

fn small_window(edit app: App) {
  // No key changes the week, or the screen that comes back with the window.
  claim identical(app, App { ..old app, is_quitting: app.is_quitting })

  if app.is_quitting {
    squeezed_text("{unsaved_warning} Quit? y or n")
  } else {
    ui.text("Please make the terminal at least {columns} by {rows}, or press q to quit.")
  }

  quit_keys(edit app, app.week.is_over)
}

// Shows as much as fits. Unlike `ui.text`, it fills its last row, and spends no cell on an
// ellipsis.
fn squeezed_text(text: Str) {
  ui.canvas((edit frame) => {
    lines = tui.wrap([Run { text }], frame.columns).map(runs => runs.map(run => run.text).join(""))
    for row, line in lines {
      frame.put(0, row, if row == frame.rows - 1 { lines[row..].join("") } else { line }, Style {})
    }
  })
}

fn report(edit app: App) {
  ui.panel("The week's report", height: :fixed(rows - 1), padding: (2, 0), () => pages.report(app))
  if ui.is_pressed(:char('p'), help: "archive") { app.open_archive() }
  if ui.is_pressed(:char('s'), help: "same week again") { app.restart_week() }
  if ui.is_pressed(:char('r'), help: "play another week") { app.start_next_week() }
}

// The layout that the desk, a search and the archive share.
fn around_field(week: Week, notice: Notice, draw_field: fn(edit Frame), side_panels: fn()) {
  panels.header(week)
  ui.row(height: :fixed(comparator.height), () => {
    ui.canvas(width: :fixed(comparator.width), (edit frame) => draw_field(edit frame))
    ui.column(width: :fill, () => side_panels())
  })

  ui.column(width: :fixed(notice_columns), height: :fixed(notice_rows), () => {
    ui.text(notice.text, style: tone_style(notice.tone))
  })
}

// The desk, or the search that's under way.
fn observatory(edit app: App) {
  around_field(
    app.week,
    app.notice,
    draw_field: (edit frame) => match app.slide() {
      some(slide) => app.comparator.draw(edit frame, app.week, slide)
      none => comparator.draw_empty(edit frame, "No open cases. Press n to end the night.")
    },
    side_panels: () => if app.week.search() is some(search) {
      panels.wanted_poster(app.week.trails[search.case])
      panels.search_help(app.week.hints_left())
    } else {
      panels.case_list(app.week, app.selected)
      if app.selected_case() is some(case) { panels.case_details(app.week, case) }
    },
  )

  if app.week.search() is none { desk_keys(edit app) } else { search_keys(edit app) }

  // The desk's key line has no room for the space bar.
  comparator_keys(edit app.comparator, lists_flip: app.week.search() is not none)
  help_key(edit app)
}

fn archive_room(edit app: App) {
  if ui.is_pressed(:char('p'), help: "back") or ui.is_pressed(:escape) { app.archive = none }
  if edit app.archive is some(visit) { browse(app.week, edit visit) }
  help_key(edit app)
}

fn browse(week: Week, edit visit: Archive) {
  entries = archive.entries(week)
  entry = entries[visit.selected]
  around_field(
    week,
    Notice { text: "Here is every pair taken so far. Looking costs nothing. Esc or p goes back." },
    draw_field: (edit frame) => visit.comparator.draw(edit frame, week, entry.slide),
    side_panels: () => {
      panels.archive_list(entries, visit.selected)
      panels.archive_details(entry)
    },
  )

  if ui.is_pressed(:up) { visit.move_selection(week, -1) }
  if ui.is_pressed(:down) { visit.move_selection(week, 1) }
  comparator_keys(edit visit.comparator)
}

table dialog_title(dialog: Dialog) -> Str {
  :help         => "Blink and Find It"
  :discovery(_) => "Discovery!"
  :end_night    => "End the night?"
}

fn show_dialog(edit app: App, dialog: Dialog, is_over: Bool) {
  title = dialog_title(dialog)
  (width, height): (ui.Length, ui.Length) = if dialog == :help {
    (:fixed(columns), :fixed(rows))
  } else {
    (:fixed(dialog_columns), :fit)
  }

  ui.dialog(title, title, width, height, () => {
    match dialog {
      :help => {
        pages.help()
        ui.spacer()
        wait_for_enter(edit app)
      }
      :discovery(case) => {
        pages.discovery(app, case)
        wait_for_enter(edit app)
      }
      :end_night => confirm_end_night(edit app)
    }

    quit_keys(edit app, is_over)
    ui.key_help()
  })
}

fn wait_for_enter(edit app: App) {
  if ui.is_pressed(:enter, help: "to the telescope") or ui.is_pressed(:escape) { app.dialog = none }
}

fn confirm_end_night(edit app: App) {
  warn("You'll lose {app.losses_at_dawn().join(" and ")}.")
  is_yes = yes_or_no() else return
  app.dialog = none
  if is_yes { app.end_night() }
}

fn warn(warning: Str) { ui.column(padding: (1, 1), () => ui.text(warning)) }

// Returns none until the player answers.
fn yes_or_no() -> Bool? {
  is_yes = ui.is_pressed(:char('y'), help: "yes")
  is_no = ui.is_pressed(:char('n'), help: "no") or ui.is_pressed(:escape)
  if is_yes or is_no { is_yes } else { none }
}

fn help_key(edit app: App) {
  if ui.is_pressed(:char('?'), help: "help") { app.dialog = :help }
}

fn desk_keys(edit app: App) {
  if ui.is_pressed(:up) { app.move_selection(-1) }
  if ui.is_pressed(:down) { app.move_selection(1) }
  if ui.is_pressed(:char('d'), help: "discard") { app.discard() }
  if ui.is_pressed(:char('l'), help: "log") { app.log() }
  if ui.is_pressed(:char('f'), help: "follow up") { app.follow_up() }
  if ui.is_pressed(:char('n'), help: "end night") { app.ask_to_end_night() }
  if ui.is_pressed(:char('p'), help: "archive") { app.open_archive() }
}

const cursor_steps: [(Key, Point); 4] = [
  (:left, Point { x: -1, y: 0 }),
  (:right, Point { x: 1, y: 0 }),
  (:up, Point { x: 0, y: -1 }),
  (:down, Point { x: 0, y: 1 }),
]

const shift_factor = 4

fn search_keys(edit app: App) {
  for (key, step) in cursor_steps {
    if ui.is_pressed(key) { app.move_cursor(step) }
    if ui.is_pressed(key, mods: :shift) { app.move_cursor(step.times(shift_factor)) }
  }

  if ui.is_pressed(:enter, help: "that's it") { app.mark() }
  if ui.is_pressed(:char('x'), help: "give up") { app.give_up_search() }
  if ui.is_pressed(:char('h'), help: "hint") { app.ask_for_hint() }
}

fn comparator_keys(edit blinker: Comparator, lists_flip: Bool = true) {
  if blinker.is_blinking and ui.every("blink", blink_period) { blinker.flip() }
  if ui.is_pressed(:char('a'), help: "align") { blinker.switch_alignment() }
  if ui.is_pressed(:char(' '), help: if lists_flip { "flip" } else { "" }) {
    blinker.flip_by_hand()
  }

  if ui.is_pressed(:char('b')) { blinker.is_blinking = not blinker.is_blinking }
}
