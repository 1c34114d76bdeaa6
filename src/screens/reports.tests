// The week's report, the plan that it shows, and playing again.
import ../app { App, case_name }
import ../asteroid { Asteroid }
import ../calendar { night_name }
import ../geometry { Point, origin }
import ../survey { Survey }
import ./hints { points_left, points_right }
import ./player { Player, down }
import ./reading { highlights }

test "the report says what became of each asteroid, and r starts another week" {
  var player = Player.new(1)
  _ = player.find_again("S01")
  _ = player.discard("S03")
  player.sleep_until("Wed")
  _ = player.find_again("S01")
  _ = player.press("\r")
  screen = player.end_week()
  expect screen.contains("1 discovery and 10 points of a possible 142, with --seed 1")
  expect screen.contains("S01  ●●●  main belt   Deadline              +10")
  expect screen.contains("S03  ●○○  Trojan      thrown away")
  expect screen.contains("left in the queue") and screen.contains("Junk discarded: 0 of")
  expect player.press("r").contains("Score 0") and player.app.seed == 2
}

test "the logbook, the discovery and the report agree on a near-Earth asteroid's points" {
  rock = Asteroid { start: origin, motion: Point { x: 3, y: 0 }, veer: origin, light: 2 }
  var player = Player.with_asteroid(rock)
  expect player.find_again("S01").contains("If real   25 points")
  _ = player.press("n")
  expect player.find_again("S01").contains("(near-Earth, 25 points)")
  report = player.press("\r" + "n".repeat(6))
  expect report.contains("1 discovery and 25 points") and report.contains("+25")
  expect report.contains("{"Junk discarded: 0 of 0".pad_end(44)}+0")
}

test "the report has room for a week with every asteroid that the survey can flag" {
  seed = List.filled_by(2000, i => i).first_where(number => {
    Survey.new(u32(number)).specks.count(speck => speck.source is :asteroid(_)) == 15
  })

  var player = Player.new(u32(seed else panic("no week has 15 asteroids")))
  screen = player.end_week()
  expect screen.count("left in the queue") == 15 and screen.contains("Junk discarded: 0 of 10")
}

test "s starts the same week afresh, but only from the report" {
  var player = Player.new(1)
  _ = player.find_again("S01")
  for name in ["S02", "S03"] { _ = player.discard(name) }
  player.log("S04")
  expect player.press("sb").contains("Exposures ■□")
  expect player.end_week().contains("s same week again")
  expect not player.app.week.known_defects.is_empty()
  expect player.press("s") == Player.new(1).press("") and player.app == Player.new(1).app
  expect player.press("?").contains("play the same week again")
}

// The report's rows that end with a plan, as in "S03 Mon, Wed".
fn planned_rows(report: Str) -> List<Text> {
  report.lines().filter_map(line => {
    (row, some(nights)) =
      line.trim_prefix("│").trim_suffix("│").trim().cut_text(" best: ") else return none
    "{row[..3]} {nights}"
  })
}

// Plays a week with the follow-ups in these rows, and returns the report. It discards all the junk,
// apart from the first few pieces. `hints` has the message to get in each search such as "S04 Tue".
fn Player.follow_rows(
  edit self,
  rows: [Text],
  junk_to_leave: Size = 0,
  hints: Map<Text, Text> = Map(),
) -> Text {
  var junk_seen = 0, hints_left = 2
  while not @app.week.is_over {
    for case in @app.week.open_cases() {
      if @app.week.trails[case].subject() is not :asteroid(_) {
        junk_seen += 1
        if junk_seen > junk_to_leave { @app.week.discard(case) }
      }

      row = rows.first_where(text => text.starts_with(case_name(case))) else continue
      @app.week.log(case) catch :already_logged {}
      if not row.contains(night_name(@app.week.night)) { continue }
      self = @looking_at(case)
      expect @press("f").contains("Hints left: {hints_left}")
      if hints.get("{case_name(case)} {night_name(@app.week.night)}") is some(message) {
        expect @press("h").contains(message)
        hints_left -= 1
      }

      _ = @mark_subject()
      _ = @press("\r")
    }

    @app.end_night()
  }

  @screen()
}

const plan_for_58: List<Text> = [
  "S03 Mon, Wed", "S04 Mon, Tue", "S08 Wed, Thu", "S11 Wed, Thu",
  "S17 Thu, Sun", "S21 Sat, Sun", "S24 Sat, Sun",
]

const best_remark = "“Nobody could have done better. Keep the key to the dome.”"

test "the report gives the possible score, and a plan that earns it" {
  var player = Player.new(58)
  report = player.end_week()
  expect report.contains("0 discoveries and 0 points of a possible 159, with --seed 58")
  expect report.contains("The sky will still be there") and planned_rows(report) == plan_for_58
}

test "only the possible score earns the supervisor's best remark" {
  var perfect = Player.new(58), untidy = Player.new(58)
  best = perfect.follow_rows(plan_for_58)
  expect best.contains("7 discoveries and 159 points of a possible 159")
    and best.contains(best_remark)

  lower = untidy.follow_rows(plan_for_58, junk_to_leave: 1)
  expect lower.contains("7 discoveries and 158 points of a possible 159")
  expect lower.contains("“Not one exposure wasted, but there were richer trails.”")

  again = untidy.press("s")
  expect again.contains("Exposures ■■    Discoveries 0   Score 0") and not again.contains("×")
  expect untidy.app == Player.new(58).app and untidy.press("p").contains("Archive 1/5")
}

test "where plans tie, the report shows mine, even if I left some junk" {
  common: List<Text> = [
    "S03 Mon, Wed", "S07 Wed, Thu", "S09 Wed, Thu", "S11 Thu, Fri", "S17 Fri, Sun",
  ]
  mine = (common + [each("S16 Sat, Sun", "S25 Sat, Sun")]).sorted()
  junk_to_leave = each(0, 1)
  var player = Player.new(1)
  report = player.follow_rows(mine, junk_to_leave)
  expect report.contains("6 discoveries and {142 - junk_to_leave} points of a possible 142")
  expect report.contains(
    if junk_to_leave == 0 { best_remark } else { "I've started on the paper." }
  )
  expect planned_rows(report) == mine
}

fn check_plan(seed: u32) {
  var player = Player.new(seed)
  report = player.end_week()
  _ = player.press("s")
  replayed = player.follow_rows(planned_rows(report))
  possible = "of a possible {player.app.week.score()},"
  expect report.contains(possible)
    and replayed.contains(possible)
    and replayed.contains(best_remark)
  expect not report.contains("…") and not replayed.contains("…")
}

test "the plan on the screen can be followed for the possible score" (seed: u32) {
  set_time_limit(120s)
  check_plan(seed)
}

test "a seed whose first variable star is far off gives a week, which r opens too" {
  var fresh = Player { app: App.new(975162009) }, before = Player.new(975162008)
  expect fresh.screen().contains("You have one week") and fresh.press("\r").count("new speck") == 5
  expect before.end_week().contains("of a possible 129")
  expect before.press("r") == fresh.screen() and before.app == fresh.app
  check_plan(975162009)
}

test "the archive has room for a week in which every exposure was spent" {
  var player = Player.new(58)
  _ = player.follow_rows(plan_for_58)
  _ = player.press("p")
  for row in 1..=39 {
    screen = player.screen()
    expect screen.contains("Archive {row}/39") and not screen.contains("…")
    expect not player.selected_row().is_empty() and highlights(player.frame()).size == 1
    _ = player.press(down)
  }
}

test "a week with two hints can earn the possible score, and the next go has two again" {
  var player = Player.new(58), hints = Map<Text, Text>()
  hints["S04 Tue"] = points_right
  hints["S08 Thu"] = points_left
  report = player.follow_rows(plan_for_58, hints: hints)
  expect report.contains("7 discoveries and 159 points of a possible 159")
  expect report.contains(best_remark) and player.app.week.hints_left() == 0
  expect player.press(each("sf", "rf")).contains("Hints left: 2")
}
