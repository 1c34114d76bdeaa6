// What the player is told when trails go cold.
import extra/term_ui as ui
import ../app { case_name }
import ../asteroid { Asteroid }
import ../fixtures { seen, week_of }
import ../geometry { Point, origin }
import ../weather { Weather }
import ./player { Player, keys_to }
import ./reading { message_on }

// Logs every speck, and follows none up.
fn Player.log_whole_week(edit self) {
  while not @app.week.is_over {
    were_open = @app.week.open_cases()
    for case in were_open {
      @app.week.log(case) catch :already_logged {}
    }

    @app.end_night()
    screen = @screen()
    for case in were_open {
      if not @app.week.is_over and not @app.week.is_open(case) {
        expect screen.contains(case_name(case))
      }
    }
  }
}

test "there's room to name every trail that goes cold" (seed: u32) {
  var player = Player.new(seed)
  player.log_whole_week()
}

test "the report tells a cold trail from one that ran out of time" {
  var player = Player.new(1)
  player.log_whole_week()
  screen = player.screen()
  expect screen.contains("S01  ●○○  main belt   its trail went cold")
  expect screen.contains("the week ran out") and not screen.contains("left in the queue")
}

test "thirteen trails that go cold on the overcast night are all named" {
  links: List<(Int, Str, Point)> = [
    (1, "S02", Point { x: -1, y: -2 }),
    (2, "S04", Point { x: 18, y: 4 }),
    (2, "S07", Point { x: -8, y: -2 }),
  ]

  var player = Player.new(1127)
  for night in 0..5 {
    _ = player.press("lllll")
    for (link_night, name, cell) in links {
      if link_night != night { continue }
      _ = player.search_for(name)
      expect player.press(keys_to(cell) + "\r").contains("Linked!")
    }

    player.app.end_night()
  }

  expect message_on(player.screen())
    == "Sat night is overcast: 0 exposures, and 0 new specks. "
      + "Gone cold: S02, S04, S06, S07, S08, S09, S10, S12, S14, S15, S16, S17, S19."
}

fn fits_two_rows(text: Str) -> Bool {
  var session = ui.Session.new((80, 2))
  frame = session.render((edit provider) => with ui.View = edit provider { ui.text(text) })
  not frame.text().contains("…")
}

// A week has 25 cases, so this covers any way of playing.
test "any number of cold trails are named, and the rest is shortened only if it wouldn't fit" {
  (count, weather) = (each(1..=25), each(Weather.all))

  // Every case is the same main belt asteroid, which is seen on Monday and goes cold on Thursday.
  rock = Asteroid { start: origin, motion: Point { x: 2, y: 0 }, veer: origin, light: 2 }
  var player = Player.in_week(week_of(List.filled(count, seen(:asteroid(rock))), [weather; 7]))
  _ = player.press("l".repeat(count))
  for _ in 0..3 { player.app.end_night() }

  start = "Thu night is {weather.name}"
  exposures = weather.allowance.with_noun("exposure", "exposures")
  advice = if weather == :overcast { " The dome stays shut, so press n." } else { "" }
  cold = "Gone cold: {List.filled_by(count, case => case_name(case)).join(", ")}."
  whole = "{start}: {exposures}, and 0 new specks.{advice} {cold}"
  message = message_on(player.screen())
  expect message.starts_with(start) and message.ends_with(cold)
  expect (message == whole) == fits_two_rows(whole)
}
