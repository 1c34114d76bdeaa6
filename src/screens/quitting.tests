// q, and the question that it asks, on every screen and at every size.
import ../pages
import ./player { Player, down, escape, right }
import ./routes { Screen, go_to }

const quit_warning = "The week isn't saved."

test "quitting asks first" {
  var player = Player.new(1)
  _ = player.press("qn")
  expect not player.session.has_quit()
  _ = player.press("qy")
  expect player.session.has_quit()
}

test "quitting from the archive asks first, unless the week is over" {
  var player = Player.new(1)
  expect player.press("pq").contains("The week isn't saved.")
  _ = player.press("np")
  _ = player.end_week()
  _ = player.press("p")
  expect not player.session.has_quit()
  _ = player.press("q")
  expect player.session.has_quit()
}

test "q asks first in a window that's too small, where no key changes the week" {
  var player = Player.new(1)
  desk = player.press("l")
  week = copy player.app.week
  expect player.press_at((79, 24), "q").contains(quit_warning) and not player.session.has_quit()
  expect player.press("dnd").contains("at least 80 by 24")
  expect player.press_at((80, 24), "") == desk
  question = player.press("n")
  expect question.contains("End the night?")
  _ = player.press_at((79, 24), "y")
  expect player.press_at((80, 24), "") == question and not player.session.has_quit()
  _ = player.press_at((79, 24), "qy")
  expect player.session.has_quit() and player.app.week == week
  expect pages.summary(player.app) == "0 discoveries and 0 points, with --seed 1"
}

test "a small window shows as much of the question as fits" {
  (size, shown) = each(
    ((79, 24), "The week isn't saved. Quit? y or n"),
    ((12, 3), "The week\nisn't saved.\nQuit? y or n"),
    ((7, 2), "The\nweek is"),
    ((20, 1), "The week isn't saved"),
    ((1, 1), "T"),
  )
  expect Player.new(1).press_at(size, "q").trim_end() == shown
}

test "once the week is over, q quits at once from the report, the archive's help or a small window" {
  (screen, width) = each((Screen.report, 80), (Screen.report_archive_help, 80), (Screen.report, 79))
  var player = Player.new(1)
  go_to(edit player, screen)
  _ = player.press_at((width, 24), "q")
  expect player.session.has_quit()
}

// Tries q and each answer to it, in a window of this size.
fn Player.check_quitting(self, size: (Int, Int)) {
  var trial = Player { app: @app }
  _ = trial.screen()
  other_keys = "dlfxhpsrab? \r{down}{right}"
  is_small = size.0 < 80 or size.1 < 24
  before = trial.press_at(size, if is_small { "yn{other_keys}{escape}" } else { "" })
  asked = trial.press("q")
  expect trial.session.has_quit() == @app.week.is_over
  if @app.week.is_over { return }

  if size.0 >= quit_warning.size and size.1 >= 1 { expect asked.contains(quit_warning) }
  for no in ["n", escape] {
    expect trial.press("q{other_keys}") == asked
    expect trial.press(no) == before and trial.app == @app and not trial.session.has_quit()
  }

  _ = trial.press("qy")
  expect trial.session.has_quit() and trial.app.week == @app.week
}

test "on every screen, at any size, q asks first unless the week is over" {
  var player = Player.new(0)
  not_yet_asking = Screen.all.filter(screen => screen is not :desk_quit | :search_quit)
  go_to(edit player, each(not_yet_asking))
  player.check_quitting(
    each((80, 24), (200, 60), (79, 24), (80, 23), (21, 1), (7, 4), (1, 1), (0, 0))
  )
}

test "wherever keys lead, q asks first unless the week is over" (
  choices: List<u8>,
  width: u8,
  height: u8,
) {
  var player = Player.new(0)
  _ = player.screen()
  for choice in choices.first_items(30) {
    events = player.session.active_events().filter(event => event is not :key(:char('q'), _))
    player.session.send_event(events[choice % events.size])
    _ = player.screen()
  }

  for size in [(80, 24), (Int(width), Int(height))] { player.check_quitting(size) }
}
