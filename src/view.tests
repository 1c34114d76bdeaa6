// A Session runs the view with no terminal.
import random { Rng }
import ./app { App, case_name }
import ./asteroid { Asteroid }
import ./calendar { night_name }
import ./camera { Defect, Side, Source }
import ./fixtures { current_search }
import ./geometry { Point, Rect, origin }
import ./pages
import ./plain_field
import ./screens/expected_field { ExpectedField, Highlight, check_field }
import ./screens/player { Player, down, escape, keys_to, left, right, up }
import ./screens/reading {
  answers, cells_between, check_highlight, field_text, highlights, shaded_cells, shown_at,
}
import ./screens/routes { Screen, go_to }
import ./survey { Survey }

test "a terminal that's too small says so" {
  var player = Player.new(1)
  player.session.resize((79, 24))
  expect player.press("d").contains("at least 80 by 24") and player.app.week.score() == 0
}

test "the logbook, the discovery and the report agree on a near-Earth asteroid's points" {
  rock = Asteroid { start: origin, motion: Point { x: 3, y: 0 }, veer: origin, light: 2 }
  var player = Player.with_asteroid(rock)
  expect player.find_again("S01").contains("If real   25 points")
  _ = player.press("n")
  expect player.find_again("S01").contains("(near-Earth, 25 points)")
  report = player.press("\r" + "n".repeat(6))
  expect report.contains("1 discovery and 25 points") and report.contains("+25")
  expect report.contains("{"Junk discarded: 0 of 0".pad_end(44)}+0")
}

test "the game opens with all of its help, which ? brings back" {
  var player = Player { app: App.new(1) }
  screen = player.press("d")
  expect screen.contains("You have one week") and screen.contains("enter to the telescope")
  expect not player.press("\r").contains("You have one week") and player.app.week.score() == 0
  expect player.press("?").contains("You have one week")
}

test "quitting asks first" {
  var player = Player.new(1)
  _ = player.press("qn")
  expect not player.session.has_quit()
  _ = player.press("qy")
  expect player.session.has_quit()
}

test "the report says what became of each asteroid, and r starts another week" {
  var player = Player.new(1)
  _ = player.find_again("S01")
  _ = player.discard("S03")
  player.sleep_until("Wed")
  _ = player.find_again("S01")
  _ = player.press("\r")
  screen = player.end_week()
  expect screen.contains("1 discovery and 10 points of a possible 142, with --seed 1")
  expect screen.contains("S01  ●●●  main belt   Deadline              +10")
  expect screen.contains("S03  ●○○  Trojan      thrown away")
  expect screen.contains("left in the queue") and screen.contains("Junk discarded: 0 of")
  expect player.press("r").contains("Score 0") and player.app.seed == 2
}

test "s starts the same week afresh, but only from the report" {
  var player = Player.new(1)
  _ = player.find_again("S01")
  for name in ["S02", "S03"] { _ = player.discard(name) }
  player.log("S04")
  expect player.press("sb").contains("Exposures ■□")
  expect player.end_week().contains("s same week again")
  expect not player.app.week.known_defects.is_empty()
  expect player.press("s") == Player.new(1).press("") and player.app == Player.new(1).app
  expect player.press("?").contains("play the same week again")
}

test "the report has room for a week with every asteroid that the survey can flag" {
  seed = List.filled_by(2000, i => i).first_where(number => {
    Survey.new(u32(number)).specks.count(speck => speck.source is :asteroid(_)) == 15
  })

  var player = Player.new(u32(seed else panic("no week has 15 asteroids")))
  screen = player.end_week()
  expect screen.count("left in the queue") == 15 and screen.contains("Junk discarded: 0 of 10")
}

test "no keys break the screen, or lose the selection" (seed: u32, choices: List<u8>) {
  var player = Player.new(seed)
  _ = player.screen()
  for choice in choices.first_items(100) {
    events = player.session.active_events()
    player.session.send_event(events[choice % events.size])
    screen = player.screen()
    expect not screen.contains("…")
    expect player.app.selected_case() is not none or player.app.week.open_cases().is_empty()
  }
}

test "a screen of any size can be drawn" (width: u8, height: u8) {
  var player = Player { app: App.new(1) }
  player.session.resize((Int(width), Int(height)))
  _ = player.screen()
  _ = player.press("\rf")
}

test "a larger terminal shows the same field, in its middle" {
  (width, height) = each((81, 25), (82, 26), (200, 60))
  var player = Player.new(1)
  _ = player.press("f")
  small = field_text(player.frame())
  player.session.resize((width, height))
  expect field_text(player.frame(), (width - 80) / 2, (height - 24) / 2) == small
}

test "the help hides all of the game, on a terminal with an odd number of columns" {
  var player = Player { app: App.new(1) }
  player.session.resize((81, 24))
  expect player.screen().lines()[0].trim().ends_with("╮")
}

test "a larger terminal only adds blank margins" (more_columns: u8, more_rows: u8) {
  for screen in Screen.all {
    // A small dialog is centered on the terminal and not on the game, so it can be a row lower.
    if screen is :desk_quit | :search_quit | :end_night | :discovery { continue }

    var player = Player.new(1)
    go_to(edit player, screen)
    small = player.screen().trim_end().lines()
    player.session.resize((80 + Int(more_columns), 24 + Int(more_rows)))
    margin = " ".repeat(more_columns / 2)
    moved = small.map(line => if line.is_empty() { "\n" } else { "{margin}{line}\n" }).join("")
    expect player.screen().trim_end() == ("\n".repeat(more_rows / 2) + moved).trim_end()
  }
}

fn Player.open_archive_at(edit self, row: Str) {
  _ = @press("p")
  while not @screen().contains("Archive 1/") { _ = @press(up) }
  while @selected_row() != row {
    if @screen() == @press(down) { panic("the archive has no {row}") }
  }
}

test "the archive opens on the selected case's latest pair, with the shading that it had" {
  var player = Player.in_search(57, "S02", "Tue")
  search = player.screen()
  taken = field_text(player.frame())
  expect player.press("p") == search and player.app.archive is none
  _ = player.press("x")
  for night in ["Tue", "Wed"] {
    player.sleep_until(night)
    player.select("S02")
    screen = player.press("p")
    expect player.selected_row() == "S02 Tue 23:00 missed" and screen.contains("Archive 3/")
    expect field_text(player.frame()) == taken
    expect shaded_cells(player.frame()) == cells_between((-13, -4), (13, 4))
    check_highlight(player.frame(), none)
    if night == "Tue" { expect screen.contains("Archive 3/11") }
    _ = player.press(escape)
  }

  expect player.screen().contains("It can't be discovered.")
}

test "the archive lists pairs by case and then by time, and a wrong mark is a miss" {
  var player = Player.new(1)
  expect player.find_again("S04").contains("it's only a variable star")
  _ = player.discard("S04")
  _ = player.find_again("S01")
  _ = player.press("p" + up.repeat(9))
  var rows = List<Text>()
  for _ in 0..8 {
    rows.push(player.selected_row())
    _ = player.press(down)
  }

  var expected = List.filled_by(5, case => "{case_name(case)} Mon 21:00 queue")
  expected.insert(4, "S04 Mon 23:00 missed")
  expected.insert(1, "S01 Mon 00:00 linked")
  expect rows == expected + [expected[6]]
}

test "the archive opens on its first row when no case is selected" {
  var player = Player.new(1)
  expect player.press("dddddp").contains("Archive 1/5")
  expect player.selected_row() == "S01 Mon 21:00 queue"
}

test "an open case's pair from the queue looks as it does at the desk, in every view" (seed: u32) {
  var desk = Player.new(seed), visitor = Player.new(seed)
  _ = visitor.press("p")
  for keys in ["", " ", "a", " ", " " + down, "a "] {
    (at_desk, in_archive) = (desk.press(keys), visitor.press(keys))
    expect field_text(visitor.frame()) == field_text(desk.frame())
    expect shaded_cells(visitor.frame()) == shaded_cells(desk.frame())
    expect highlights(visitor.frame()) == highlights(desk.frame())
    for side in [-25, 25] {
      pointer = Point { ..desk.focus(), x: side }
      expect shown_at(in_archive, pointer) == shown_at(at_desk, pointer)
    }
  }
}

test "the archive's plates blink, and each pair starts on plate A with the stars held still" {
  var player = Player.new(1)
  _ = player.press("a")
  expect player.wait(blink_period).contains("A [B]")
  opened = player.press("p")
  expect opened.contains("[A] B") and opened.contains("stars held still")
  expect player.wait(blink_period).contains("A [B]")
  expect player.press("ba").contains("camera held still")
  expect player.wait(blink_period).contains("A [B]")
  next = player.press(down)
  expect next.contains("[A] B") and next.contains("stars held still") and next.contains("paused")
}

test "the desk's keys do nothing in the archive, and Esc or p goes back to where I was" {
  var player = Player.new(1)
  is_on_report = each(false, true)
  place = if is_on_report { player.end_week() } else { player.press("fx" + up + "a ") }
  before = copy player.app
  opened = player.press("p")
  for key in ["d", "l", "f", "n", "r", "s", "x", "\r"] { expect player.press(key) == opened }
  _ = player.press(down + "a b" + down)
  expect player.press(each(escape, "p")) == place and player.app == before
}

test "the help and the key lines mention the archive" {
  var player = Player.new(1)
  expect player.screen()
    .contains("d discard  l log  f follow up  n end night  p archive  a align  ? help  q quit")
  expect player.press("p").contains("p back  a align  space flip  ? help  q quit")
  help = player.press("?")
  expect help.contains("Open the archive") and help.contains("enter to the telescope")
  expect player.press(escape).contains("Archive 1/5")
  _ = player.press("p")
  expect player.end_week().contains("p archive  s same week again  r play another week  q quit")
}

test "quitting from the archive asks first, unless the week is over" {
  var player = Player.new(1)
  expect player.press("pq").contains("The week isn't saved.")
  _ = player.press("np")
  _ = player.end_week()
  _ = player.press("p")
  expect not player.session.has_quit()
  _ = player.press("q")
  expect player.session.has_quit()
}

fn Player.check_unanswered_miss(edit self) {
  screen = @screen()
  expect @selected_row().ends_with("missed") and answers(screen).is_empty()
  check_highlight(@frame(), none)
}

test "a missed pair shows where the asteroid was, once its trail is cold" {
  var player = Player.in_search(57, "S02", "Tue")
  _ = player.press("xp")
  player.check_unanswered_miss()
  _ = player.press("p")
  player.sleep_until("Wed")
  player.select("S02")
  _ = player.press("p")
  player.check_unanswered_miss()
  _ = player.press("p")
  expect player.end_night().contains("Gone cold: S02.")

  player.open_archive_at("S02 Tue 23:00 missed")
  expect answers(player.screen()) == ["an asteroid"]
  expect shaded_cells(player.frame()) == cells_between((-13, -4), (13, 4))
  check_highlight(player.frame(), Point { x: 9, y: -2 })
  _ = player.press(" ")
  check_highlight(player.frame(), Point { x: 7, y: -1 })
  _ = player.press("a")
  check_highlight(player.frame(), Point { x: 4, y: -2 })
}

test "a linked pair is answered at once, and the case's others when it's closed" {
  var player = Player.new(2)
  player.select("S03")
  linked = player.press("fxf\rp")
  expect linked.contains("Archive 5/7") and answers(linked) == ["an asteroid"]
  expect player.selected_row() == "S03 Mon 00:00 linked"
  check_highlight(player.frame(), Point { x: 0, y: 0 })
  _ = player.press(" ")
  check_highlight(player.frame(), Point { x: 3, y: 0 })
  _ = player.press(up)
  expect player.selected_row() == "S03 Mon 23:00 missed"
  player.check_unanswered_miss()
  expect answers(player.press(up)).is_empty() and player.selected_row() == "S03 Mon 21:00 queue"

  expect player.press("pd").contains("S03 was an asteroid")
  player.open_archive_at("S03 Mon 21:00 queue")
  for key in ["", down, down] { expect answers(player.press(key)) == ["an asteroid"] }
  _ = player.press(up + "a ")
  check_highlight(player.frame(), Point { x: 5, y: 1 })
}

test "an answer earns no point, and crosses out no pixel" {
  var player = Player.new(0)
  _ = player.search_for("S02")
  _ = player.press("xp")
  player.check_unanswered_miss()
  _ = player.press("p")
  player.sleep_until("Thu")
  player.open_archive_at("S02 Mon 23:00 missed")
  screen = player.press("a")
  expect player.selected_row() == "S02 Mon 23:00 missed" and answers(screen) == ["a faulty pixel"]
  expect shown_at(screen, Point { x: -10, y: 5 }) == '*'
  check_highlight(player.frame(), Point { x: -10, y: 5 })
  _ = player.press(" ")
  check_highlight(player.frame(), Point { x: -10, y: 5 })
  _ = player.press("a")
  check_highlight(player.frame(), Point { x: -9, y: 4 })
  expect player.press("p").contains("Score 0") and player.app.week.known_defects.is_empty()
}

test "when the week is over, every pair is answered" {
  var player = Player.new(77)
  report = player.end_week()
  expect report.contains("of a possible 145,") and report.count("left in the queue") == 15
  expect report.contains("Junk discarded: 0 of 10")
  expect player.press("p").contains("Archive 1/25")
  expect player.selected_row() == "S01 Mon 21:00 queue"
  for case in 0..25 {
    expect player.selected_row().starts_with(case_name(case)) and answers(player.screen()).size == 1
    _ = player.press(down)
  }

  expect player.screen().contains("Archive 25/25") and player.press(escape) == report
}

// A pair of plates as the player noted it down, when it was taken.
data DiaryNote { case: Size, unanswered: ExpectedField, outcome: Text }

// Makes some moves at random, and notes down every pair that tonight brings.
fn Player.play_night(edit self, edit diary: List<DiaryNote>, edit rng: Rng) {
  edit week = @app.week
  for case, speck in week.survey.specks {
    if speck.pair.night != week.night { continue }
    diary.push(DiaryNote { case, unanswered: ExpectedField.of_speck(speck), outcome: "queue" })
  }

  for _ in 0..rng.below(8) {
    case = rng.choice(week.open_cases()) else return
    match rng.below(4) {
      0 => week.discard(case)
      1 => week.log(case) catch :already_logged {}
      else => week.follow_up(case) catch _ {}
    }

    search = week.search else continue
    cell = plain_field.cell_of(week.survey.specks[case].source, search.pair, :first, :stars)
    outcome = if rng.chance(0.6) and week.mark(:first, :stars, cell) == :linked {
      "linked"
    } else {
      "missed"
    }

    week.give_up_search()
    searched = ExpectedField.of_search(search.pair, Rect.around(origin, search.area.reach))
    unanswered = ExpectedField { ..searched, highlight: :nothing }
    diary.push(DiaryNote { case, unanswered, outcome })
  }
}

fn plain_answer(source: Source) -> Str {
  match source {
    :asteroid(_) => "an asteroid"
    :defect(_) => "a faulty pixel"
    :star(_) => "a variable star"
  }
}

test "the archive matches the player's own diary, at any point in a week" (seed: u32, dawns: u8) {
  set_time_limit(120s)
  var player = Player.new(seed), rng = random.stream(seed, 2), diary = List<DiaryNote>()
  player.play_night(edit diary, edit rng)
  for _ in 0..dawns % 8 {
    player.app.end_night()
    if not player.app.week.is_over { player.play_night(edit diary, edit rng) }
  }

  week = copy player.app.week
  diary.sort_by(note => note.case)
  expect player.press("p").contains("/{diary.size} ")
  while not player.screen().contains("Archive 1/") { _ = player.press(up) }
  for note in diary {
    source = week.survey.specks[note.case].source
    is_answered = note.outcome == "linked" or not week.open_cases().has(note.case)
    row = "{case_name(note.case)} {note.unanswered.pair.start().label()} {note.outcome}"
    expect player.selected_row() == row
    expect answers(player.screen()) == if is_answered { [plain_answer(source)] } else { [] }
    highlight: Highlight = if is_answered { :object(source) } else { note.unanswered.highlight }
    expected = ExpectedField { ..note.unanswered, highlight }
    check_highlight(player.frame(), expected.highlight_in(:first, :stars))

    // Comparing every cell is slow, so it's done for a sample.
    if rng.chance(0.1) { check_field(edit player, expected, player.crossed_pixels()) }

    _ = player.press(down)
  }

  expect player.app.week == week
}

// The report's rows that end with a plan, as in "S03 Mon, Wed".
fn planned_rows(report: Str) -> List<Text> {
  report.lines().filter_map(line => {
    (row, some(nights)) =
      line.trim_prefix("│").trim_suffix("│").trim().cut_text(" best: ") else return none
    "{row[..3]} {nights}"
  })
}

// Plays a week with the follow-ups in these rows, and returns the report. It discards all the junk,
// apart from the first few pieces. `hints` has the message to get in each search such as "S04 Tue".
fn Player.follow_rows(
  edit self,
  rows: [Text],
  junk_to_leave: Size = 0,
  hints: Map<Text, Text> = Map(),
) -> Text {
  var junk_seen = 0, hints_left = 2
  while not @app.week.is_over {
    for case in @app.week.open_cases() {
      if @app.week.trails[case].subject() is not :asteroid(_) {
        junk_seen += 1
        if junk_seen > junk_to_leave { @app.week.discard(case) }
      }

      row = rows.first_where(text => text.starts_with(case_name(case))) else continue
      @app.week.log(case) catch :already_logged {}
      if not row.contains(night_name(@app.week.night)) { continue }
      self = @looking_at(case)
      expect @press("f").contains("Hints left: {hints_left}")
      if hints.get("{case_name(case)} {night_name(@app.week.night)}") is some(message) {
        expect @press("h").contains(message)
        hints_left -= 1
      }

      _ = @mark_subject()
      _ = @press("\r")
    }

    @app.end_night()
  }

  @screen()
}

const plan_for_58: List<Text> = [
  "S03 Mon, Wed", "S04 Mon, Tue", "S08 Wed, Thu", "S11 Wed, Thu",
  "S17 Thu, Sun", "S21 Sat, Sun", "S24 Sat, Sun",
]

const best_remark = "“Nobody could have done better. Keep the key to the dome.”"

test "the report gives the possible score, and a plan that earns it" {
  var player = Player.new(58)
  report = player.end_week()
  expect report.contains("0 discoveries and 0 points of a possible 159, with --seed 58")
  expect report.contains("The sky will still be there") and planned_rows(report) == plan_for_58
}

test "only the possible score earns the supervisor's best remark" {
  var perfect = Player.new(58), untidy = Player.new(58)
  best = perfect.follow_rows(plan_for_58)
  expect best.contains("7 discoveries and 159 points of a possible 159")
    and best.contains(best_remark)

  lower = untidy.follow_rows(plan_for_58, junk_to_leave: 1)
  expect lower.contains("7 discoveries and 158 points of a possible 159")
  expect lower.contains("“Not one exposure wasted, but there were richer trails.”")

  again = untidy.press("s")
  expect again.contains("Exposures ■■    Discoveries 0   Score 0") and not again.contains("×")
  expect untidy.app == Player.new(58).app and untidy.press("p").contains("Archive 1/5")
}

test "where plans tie, the report shows mine, even if I left some junk" {
  common: List<Text> = [
    "S03 Mon, Wed", "S07 Wed, Thu", "S09 Wed, Thu", "S11 Thu, Fri", "S17 Fri, Sun",
  ]
  mine = (common + [each("S16 Sat, Sun", "S25 Sat, Sun")]).sorted()
  junk_to_leave = each(0, 1)
  var player = Player.new(1)
  report = player.follow_rows(mine, junk_to_leave)
  expect report.contains("6 discoveries and {142 - junk_to_leave} points of a possible 142")
  expect report.contains(
    if junk_to_leave == 0 { best_remark } else { "I've started on the paper." }
  )
  expect planned_rows(report) == mine
}

test "the plan on the screen can be followed for the possible score" (seed: u32) {
  set_time_limit(120s)
  check_plan(seed)
}

fn check_plan(seed: u32) {
  var player = Player.new(seed)
  report = player.end_week()
  _ = player.press("s")
  replayed = player.follow_rows(planned_rows(report))
  possible = "of a possible {player.app.week.score()},"
  expect report.contains(possible)
    and replayed.contains(possible)
    and replayed.contains(best_remark)
  expect not report.contains("…") and not replayed.contains("…")
}

test "a seed whose first variable star is far off gives a week, which r opens too" {
  var fresh = Player { app: App.new(975162009) }, before = Player.new(975162008)
  expect fresh.screen().contains("You have one week") and fresh.press("\r").count("new speck") == 5
  expect before.end_week().contains("of a possible 129")
  expect before.press("r") == fresh.screen() and before.app == fresh.app
  check_plan(975162009)
}

test "the archive has room for a week in which every exposure was spent" {
  var player = Player.new(58)
  _ = player.follow_rows(plan_for_58)
  _ = player.press("p")
  for row in 1..=39 {
    screen = player.screen()
    expect screen.contains("Archive {row}/39") and not screen.contains("…")
    expect not player.selected_row().is_empty() and highlights(player.frame()).size == 1
    _ = player.press(down)
  }
}

const points_left = "Your supervisor points to the left."
const points_right = "Your supervisor points to the right."

// Asks for a hint, and checks that nothing changes but the message.
fn Player.check_refused_hint(edit self, reason: Str, hints_left: Int) {
  before = copy @app
  screen = @press("h")
  expect screen.contains(reason) and screen.contains("Hints left: {hints_left}")
  expect @app == App { ..before, notice: @app.notice }
}

test "each of two hints halves one search's shading, and the archive keeps all of it" {
  var player = Player.new(57)
  whole = cells_between((-13, -4), (13, 4))
  for name in ["S01", "S02"] { player.log(name) }
  player.sleep_until("Tue")
  expect player.search_for("S02").contains("Hints left: 2")
  expect shaded_cells(player.frame()) == whole
  first = player.press("h")
  expect first.contains(points_right) and first.contains("Hints left: 1")
  expect shaded_cells(player.frame()) == cells_between((0, -4), (13, 4))
  _ = player.press("a ")
  expect shaded_cells(player.frame()) == cells_between((-3, -5), (10, 3))
  player.check_refused_hint("You've had a hint in this search already.", 1)
  linked = player.press("a" + keys_to(Point { x: 9, y: -2 }) + "\r")
  expect linked.contains("Linked! S02 is real.") and linked.contains("Exposures ■■□")

  _ = player.search_for("S01")
  second = player.press("h")
  expect second.contains(points_left) and second.contains("Hints left: 0")
  expect shaded_cells(player.frame()) == cells_between((-13, -4), (0, 4))
  expect player.press("x").contains("tonight  27 × 9")
  _ = player.press("f")
  player.check_refused_hint("You have no hints left this week.", 0)
  expect shaded_cells(player.frame()) == whole
  expect player.press(left.repeat(9) + "\r").contains("Linked! S01 is real.")

  rows = [
    ("p", "S01 Tue 01:00 linked"),
    (up, "S01 Tue 00:00 missed"),
    (down.repeat(3), "S02 Tue 23:00 linked"),
  ]
  for (keys, row) in rows {
    _ = player.press(keys)
    expect player.selected_row() == row and shaded_cells(player.frame()) == whole
  }
}

test "a hint leaves the cursor and the alignment alone, and outlasts a mark on empty sky" {
  var player = Player.in_search(4, "S03", "Wed")
  expect player.screen().contains("Wed 23:00")
  cursor = Point { x: 3, y: 0 }
  _ = player.press(keys_to(cursor) + "a")
  for (key, message) in [("h", points_left), ("\r", "That's empty sky")] {
    screen = player.press(key)
    expect screen.contains(message) and screen.contains("camera held still")
    expect highlights(player.frame()) == [cursor]
    expect shaded_cells(player.frame()).filter(cell => cell != cursor)
      == cells_between((-16, -6), (0, 6))
  }

  expect player.press("a" + left.repeat(9) + up.repeat(4) + "\r").contains("Linked! S03 is real.")
}

test "a hint leaves the plate and the blinking alone" {
  var player = Player.in_search(57, "S01", "Tue")
  _ = player.wait(blink_period)
  _ = player.wait(blink_period / 2)
  is_paused = each(false, true)
  hinted = player.press(if is_paused { "bh" } else { "h" })
  expect hinted.contains(points_left) and hinted.contains("A [B]")
  expect player.wait(blink_period / 2).contains(if is_paused { "A [B]" } else { "[A] B" })
}

test "h does nothing outside a search, or behind a dialog" {
  var player = Player.new(2)
  go_to(edit player, each(Screen.all.filter(other => other != :search)))
  screen = player.screen()
  before = copy player.app
  expect player.press("h") == screen and player.app == before
}

test "a hint is refused on a case's first night" {
  var player = Player.new(2)
  _ = player.search_for("S03")
  player.check_refused_hint("No hint on a case's first night.", 2)
  expect shaded_cells(player.frame()) == cells_between((-4, -2), (4, 2))
}

test "junk gets a hint in the same words" {
  var player = Player.in_search(0, "S02", "Tue")
  expect player.app.week.trails[1].subject() is :defect(_)
  screen = player.press("h")
  expect screen.contains(points_left) != screen.contains(points_right)
  (from, to) = if screen.contains(points_left) { (-13, 0) } else { (0, 13) }
  expect shaded_cells(player.frame()) == cells_between((from, -4), (to, 4))
  expect screen.contains("Hints left: 1") and answers(screen).is_empty()
}

test "the help and the search's key line mention h, and nothing is pushed off the screen" {
  var player = Player.new(1)
  search = player.press("f")
  expect search.contains("enter that's it  x give up  h hint  a align  space flip  ? help  q quit")
  expect search.contains("Check the step.")
  help = player.press("?")
  for words in ["You have one week", "ask for a hint", "or the next.", "enter to the telescope"] {
    expect help.contains(words)
  }
}

test "a week with two hints can earn the possible score, and the next go has two again" {
  var player = Player.new(58), hints = Map<Text, Text>()
  hints["S04 Tue"] = points_right
  hints["S08 Thu"] = points_left
  report = player.follow_rows(plan_for_58, hints: hints)
  expect report.contains("7 discoveries and 159 points of a possible 159")
  expect report.contains(best_remark) and player.app.week.hints_left() == 0
  expect player.press(each("sf", "rf")).contains("Hints left: 2")
}

test "after a hint, an asteroid that jumps across the middle column is shaded in every view" {
  rock = Asteroid {
    start: origin,
    motion: Point { x: 4, y: 0 },
    veer: Point { x: -1, y: 3 },
    light: 2,
  }

  var player = Player.with_asteroid(rock)
  player.log("S01")
  player.sleep_until("Tue")
  expect player.press("fh").contains(points_left)
  pair = current_search(player.app.week).pair
  expect plain_field.cell_of(:asteroid(rock), pair, :second, :stars) == Point { x: 3, y: 3 }
  shading = Rect { left: -18, right: 3, top: -6, bottom: 6 }
  check_field(edit player, ExpectedField.of_search(pair, shading))
}

test "after a hint, a speck on the other side can still be marked" {
  rock = Asteroid {
    start: origin,
    motion: Point { x: 2, y: 0 },
    veer: Point { x: -5, y: 0 },
    light: 2,
  }

  defect = Defect { pixel: Point { x: 9, y: -3 }, light: 2 }
  var player = Player.with_asteroid(rock, defects: [defect])
  player.log("S01")
  player.sleep_until("Tue")
  expect player.press("fh").contains(points_left)
  expect player.press(keys_to(defect.pixel) + "\r").contains("No link. That's a faulty pixel")
}

test "a hinted field matches a plain picture, for a second sighting or a third" (
  seed: u32,
  choice: u8,
  links_after: u8,
) {
  set_time_limit(120s)
  var player = Player.new(seed)
  specks = copy player.app.week.survey.specks
  rocks = specks.filter(speck => speck.source is :asteroid(_))
  speck = rocks[choice % rocks.size]
  case = specks.find(speck) else panic("it's one of them")
  while player.app.week.night < speck.pair.night { player.app.end_night() }
  player.app.week.log(case)
  while player.app.week.is_open(case) {
    waited = player.app.week.night - speck.pair.night
    var trial = player.looking_at(case)
    screen = trial.press("fh")
    if waited > 0 and trial.app.week.search is some(search) {
      [a, b] = Side.all.map(side => plain_field.cell_of(speck.source, search.pair, side, :stars).x)
        else panic("there are two plates")
      is_left = if a == 0 { b < 0 } else { a < 0 }
      whole = Rect.around(origin, search.area.reach)
      shading = if is_left {
        Rect { ..whole, right: max(b, 0) }
      } else {
        Rect { ..whole, left: min(b, 0) }
      }

      expect screen.contains(if is_left { points_left } else { points_right })
      check_field(edit trial, ExpectedField.of_search(search.pair, shading))
    }

    if waited == links_after % 4 and trial.app.week.search is not none {
      _ = trial.mark_subject()
      player = trial
    }

    player.app.end_night()
  }
}

const quit_warning = "The week isn't saved."

test "q asks first in a window that's too small, where no key changes the week" {
  var player = Player.new(1)
  desk = player.press("l")
  week = copy player.app.week
  expect player.press_at((79, 24), "q").contains(quit_warning) and not player.session.has_quit()
  expect player.press("dnd").contains("at least 80 by 24")
  expect player.press_at((80, 24), "") == desk
  question = player.press("n")
  expect question.contains("End the night?")
  _ = player.press_at((79, 24), "y")
  expect player.press_at((80, 24), "") == question and not player.session.has_quit()
  _ = player.press_at((79, 24), "qy")
  expect player.session.has_quit() and player.app.week == week
  expect pages.summary(player.app) == "0 discoveries and 0 points, with --seed 1"
}

test "once the week is over, q quits at once from the archive's help or a small window" {
  (screen, width) = each((Screen.report_archive_help, 80), (Screen.report, 79))
  var player = Player.new(1)
  go_to(edit player, screen)
  _ = player.press_at((width, 24), "q")
  expect player.session.has_quit()
}

test "on every screen, at any size, q asks first unless the week is over" {
  var player = Player.new(0)
  not_yet_asking = Screen.all.filter(screen => screen is not :desk_quit | :search_quit)
  go_to(edit player, each(not_yet_asking))
  player.check_quitting(
    each((80, 24), (200, 60), (79, 24), (80, 23), (21, 1), (7, 4), (1, 1), (0, 0))
  )
}

test "wherever keys lead, q asks first unless the week is over" (
  choices: List<u8>,
  width: u8,
  height: u8,
) {
  var player = Player.new(0)
  _ = player.screen()
  for choice in choices.first_items(30) {
    events = player.session.active_events().filter(event => event is not :key(:char('q'), _))
    player.session.send_event(events[choice % events.size])
    _ = player.screen()
  }

  for size in [(80, 24), (Int(width), Int(height))] { player.check_quitting(size) }
}

// Tries q and each answer to it, in a window of this size.
fn Player.check_quitting(self, size: (Int, Int)) {
  var trial = Player { app: @app }
  _ = trial.screen()
  other_keys = "dlfxhpsrab? \r{down}{right}"
  is_small = size.0 < 80 or size.1 < 24
  before = trial.press_at(size, if is_small { "yn{other_keys}{escape}" } else { "" })
  asked = trial.press("q")
  expect trial.session.has_quit() == @app.week.is_over
  if @app.week.is_over { return }

  if size.0 >= quit_warning.size and size.1 >= 1 { expect asked.contains(quit_warning) }
  for no in ["n", escape] {
    expect trial.press("q{other_keys}") == asked
    expect trial.press(no) == before and trial.app == @app and not trial.session.has_quit()
  }

  _ = trial.press("qy")
  expect trial.session.has_quit() and trial.app.week == @app.week
}

test "a small window shows as much of the question as fits" {
  (size, shown) = each(
    ((79, 24), "The week isn't saved. Quit? y or n"),
    ((12, 3), "The week\nisn't saved.\nQuit? y or n"),
    ((7, 2), "The\nweek is"),
    ((20, 1), "The week isn't saved"),
    ((1, 1), "T"),
  )
  expect Player.new(1).press_at(size, "q").trim_end() == shown
}
