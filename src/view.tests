// The view as a whole: its opening, its size, and random keys. Each screen's tests are in screens/.
import ./app { App }
import ./screens/player { Player, down, right }
import ./screens/reading { field_text }
import ./screens/routes { Screen, go_to }

test "a terminal that's too small says so" {
  var player = Player.new(1)
  player.session.resize((79, 24))
  expect player.press("d").contains("at least 80 by 24") and player.app.week.score() == 0
}

test "the game opens with all of its help, which ? brings back" {
  var player = Player { app: App.new(1) }
  screen = player.press("d")
  expect screen.contains("You have one week") and screen.contains("enter to the telescope")
  expect not player.press("\r").contains("You have one week") and player.app.week.score() == 0
  expect player.press("?").contains("You have one week")
}

test "the keys in README.md lead from the opening help to a first discovery" {
  var player = Player { app: App.new(1) }
  expect player.press("\ra").contains("camera held still")
  expect player.press("f\r").contains("Linked! S01 is real.")
  expect player.press("ny").contains("Tue night is overcast")
  expect player.press("n" + down.repeat(5) + "f").contains("S01 follow-up")
  discovery = player.press(right.repeat(16) + down.repeat(4) + "\r")
  expect discovery.contains("Deadline") and discovery.contains("10 points")
  expect player.press("\r").contains("Discoveries 1   Score 10")
}

test "no keys break the screen, or lose the selection" (seed: u32, choices: List<u8>) {
  var player = Player.new(seed)
  _ = player.screen()
  for choice in choices.first_items(100) {
    events = player.session.active_events()
    player.session.send_event(events[choice % events.size])
    screen = player.screen()
    expect not screen.contains("…")
    expect player.app.selected_case() is not none or player.app.week.open_cases().is_empty()
  }
}

test "a screen of any size can be drawn" (width: u8, height: u8) {
  var player = Player { app: App.new(1) }
  player.session.resize((Int(width), Int(height)))
  _ = player.screen()
  _ = player.press("\rf")
}

test "a larger terminal shows the same field, in its middle" {
  (width, height) = each((81, 25), (82, 26), (200, 60))
  var player = Player.new(1)
  _ = player.press("f")
  small = field_text(player.frame())
  player.session.resize((width, height))
  expect field_text(player.frame(), (width - 80) / 2, (height - 24) / 2) == small
}

test "the help hides all of the game, on a terminal with an odd number of columns" {
  var player = Player { app: App.new(1) }
  player.session.resize((81, 24))
  expect player.screen().lines()[0].trim().ends_with("╮")
}

test "a larger terminal only adds blank margins" (more_columns: u8, more_rows: u8) {
  set_time_limit(120s)
  for screen in Screen.all {
    // A small dialog is centered on the terminal and not on the game, so it can be a row lower.
    if screen is :desk_quit | :search_quit | :end_night | :discovery { continue }

    var player = Player.new(1)
    go_to(edit player, screen)
    small = player.screen().trim_end().lines()
    player.session.resize((80 + Int(more_columns), 24 + Int(more_rows)))
    margin = " ".repeat(more_columns / 2)
    moved = small.map(line => if line.is_empty() { "\n" } else { "{margin}{line}\n" }).join("")
    expect player.screen().trim_end() == ("\n".repeat(more_rows / 2) + moved).trim_end()
  }
}
