// The desk: its header, the logbook's deadlines, and ending a night.
import ../app { App, case_name }
import ../geometry { Point }
import ../pages
import ./player { Player, down, escape, keys_to, left, up }
import ./reading { has_rows, message_on }

test "the header shows the forecast, and counts down every night's exposures" {
  var player = Player.new(1)
  forecast = player.app.week.survey.forecast.map(weather => weather.allowance)
  expect forecast == [2, 0, 3, 3, 2, 1, 3]
  expect player.screen()
    .contains("Mon ■■    Tue ---   Wed ■■■   Thu ■■■   Fri ■■    Sat ■     Sun ■■■")
  for allowance in forecast.first_items(6) {
    for spent in 1..=allowance {
      gauge = "■".repeat(allowance - spent) + "□".repeat(spent)
      expect player.press("fx").contains("Exposures {gauge} ")
    }

    expect not player.press("f").contains("follow-up")
    player.app.end_night()
  }
}

test "a long logbook scrolls to the selected case" {
  var player = Player.new(1)
  for case in 0..5 { player.log(case_name(case)) }
  player.sleep_until("Wed")
  player.select("S05")
  screen = player.screen()
  expect screen.contains("Cases 10/10")
    and screen.contains("S05 ●")
    and not screen.contains("S06 ●")
}

test "the logbook shows a trail's deadline and search area, until it goes cold" {
  var player = Player.new(1)
  player.log("S01")
  player.select("S01")
  screen = player.screen()
  expect screen.contains("S01 ●○○ main belt  by Wed") and screen.contains("tomorrow 27 × 9")
  player.sleep_until("Tue")  // It's overcast, so n doesn't ask.
  expect player.press("n").contains("S01 ●○○ main belt  tonight!")
  expect player.end_night().contains("Gone cold: S01.")
}

test "a linked case's details give its nights, and its search area until it would go cold" {
  var player = Player.new(1)
  _ = player.search_for("S01")
  monday = player.press("\r")
  expect monday.contains("Seen      Mon, Mon")
  expect has_rows(monday, "tonight  linked", "tomorrow 27 × 9")
  player.sleep_until("Wed")
  player.select("S01")
  expect has_rows(player.screen(), "tonight  45 × 13", "tomorrow cold")

  _ = player.search_for("S01")
  _ = player.press(keys_to(Point { x: 16, y: 4 }) + "\r\r")
  report = player.end_week()
  expect report.contains("1 discovery and 10 points of a possible 142")
  expect report.contains("That's more than I found in my first week. Don't repeat that.")
}

test "a logged variable star has no motion, and can still be discarded for its point" {
  var player = Player.new(1)
  player.log("S04")
  player.select("S04")
  expect player.selected_row() == "S04 ●○○ no motion  by Thu"
  expect has_rows(player.screen(), "A to B    no motion", "If real   15 points")
  _ = player.press("dqy")
  expect player.session.has_quit()
  expect pages.summary(player.app) == "0 discoveries and 1 point, with --seed 1"
}

const clouds_refusal = "Clouds would prevent the third sighting"

test "a link that can't be finished before the clouds is refused, and changes nothing" {
  // This week has a near-Earth asteroid on Monday, and is overcast on Wednesday.
  seed = List.filled_by(200, i => u32(i)).first_where(number => {
    week = App.new(number).week
    first = week.trails[0]
    first.subject() is :asteroid(_)
      and first.family() == :near_earth
      and week.survey.forecast[2] == :overcast
  })

  var player = Player.new(seed else panic("no week is like that"))
  player.log("S01")
  player.sleep_until("Tue")
  player.select("S01")
  before = copy player.app.week
  screen = player.press("f")
  expect screen.contains(clouds_refusal) and screen.contains("near-Earth too late")
  expect player.app.week == before
}

test "the logbook's deadline leaves a night for the third sighting" {
  // Wednesday is overcast, and S04 can only wait one night.
  var player = Player.new(0)
  player.log("S04")
  expect player.screen().contains("S04 ●○○ near-Earth tonight!")
  player.sleep_until("Tue")
  player.select("S04")
  expect player.screen().contains("S04 ●○○ near-Earth too late")
  screen = player.press("f")
  expect screen.contains(clouds_refusal) and screen.contains("Exposures ■■■")
  after = player.press("d")
  expect after.contains("S04 was an asteroid") and not after.contains("S04 ●")
}

test "a case that's too late says so in its details, in place of its points and search areas" {
  var player = Player.new(0)
  player.log("S04")
  player.select("S04")
  in_time = player.screen()
  player.sleep_until("Tue")
  player.select("S04")
  too_late = player.screen()
  expect too_late.contains("It can't be discovered.") and not in_time.contains("can't be")
  expect too_late.contains("Seen      Mon") and too_late.contains("A to B")
  for words in ["If real", "25 points", "Search area", " tonight ", " tomorrow "] {
    expect in_time.contains(words) and not too_late.contains(words)
  }
}

test "a near-Earth asteroid that's linked at once is discovered before the clouds" {
  var player = Player.new(0)
  _ = player.search_for("S04")
  expect player.press("\r").contains("S04 ●●○ near-Earth by Tue")
  player.sleep_until("Tue")
  _ = player.search_for("S04")
  expect player.press(left.repeat(2) + "\r").contains("(near-Earth, 25 points)")
  expect player.press("\r").contains("Discoveries 1   Score 25")
}

test "the clouds rule out junk just as they would an asteroid with its step" {
  // Tuesday is overcast.
  var player = Player.new(15)
  expect player.app.week.trails[3].motion() == Point { x: 3, y: 1 }
  player.select("S04")
  screen = player.press("f")
  expect screen.contains(clouds_refusal) and screen.contains("Exposures ■■ ")
  expect screen.contains("S04 ●○○ new speck")
  expect player.press("l").contains("S04 ●○○ near-Earth too late")
  after = player.discard("S04")
  expect after.contains("S04 was a faulty pixel") and after.contains("Score 1")
}

test "on Sunday, a case with one sighting is too late, and costs no exposure" {
  var player = Player.new(1)
  player.sleep_until("Sat")
  player.log("S25")
  player.sleep_until("Sun")
  screen = player.press("f")
  expect message_on(screen) == "That one needs two more sightings, and there's only one night left."
  expect player.selected_name() == "S25" and player.selected_row().ends_with("too late")
  expect screen.contains("Exposures ■■■")
}

test "ending the night asks first only if something would be lost" {
  var player = Player.new(1)
  expect player.press("ln").contains("4 specks still in the queue")
  expect player.app.losses_at_dawn() == ["4 specks still in the queue", "2 unused exposures"]
  _ = player.press("n")
  expect player.app.week.night == 0
  expect player.press("dddddn").contains("Tue night is overcast")
}

test "the warning counts one speck and one exposure, and Esc goes back to the same night" {
  var player = Player.new(1)
  _ = player.search_for("S01")
  expect message_on(player.press("x"))
    == "Nothing linked. Either you missed it, or it never was an asteroid."
  expect message_on(player.press("l")) == "That's in the logbook already."
  for name in ["S02", "S03", "S04"] { player.log(name) }
  before = player.screen()
  expect has_rows(
    player.press("n"),
    "You'll lose 1 speck still in the queue and 1 ",
    "│  unused exposure. ",
  )
  expect player.press(escape) == before and player.app.week.night == 0
}

test "with no open cases, the desk's keys do nothing, and n doesn't ask" {
  var player = Player.new(1)
  empty = player.press("d".repeat(5))
  expect empty.contains("No open cases. Press n to end the night.") and empty.contains("Score 3\n")
  before = copy player.app
  for key in ["d", "l", "f", up, down] {
    expect player.press(key) == empty and player.app == before
  }

  expect player.press("n").contains("Exposures none") and player.app.week.night == 1
}
