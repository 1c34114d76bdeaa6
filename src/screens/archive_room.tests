// The archive: getting in and out, what it lists, and which pairs it answers.
import random { Rng }
import ../app { case_name }
import ../camera { Source }
import ../geometry { Point }
import ../plain_field
import ../view { blink_period }
import ./expected_field { ExpectedField, Highlight, check_field }
import ./player { Player, down, escape, up }
import ./reading {
  answers, cells_between, check_highlight, field_text, highlights, shaded_cells, shown_at,
}

test "the archive opens on the selected case's latest pair, with the shading that it had" {
  var player = Player.in_search(57, "S02", "Tue")
  search = player.screen()
  taken = field_text(player.frame())
  expect player.press("p") == search and player.app.archive is none
  _ = player.press("x")
  for night in ["Tue", "Wed"] {
    player.sleep_until(night)
    player.select("S02")
    screen = player.press("p")
    expect player.selected_row() == "S02 Tue 23:00 missed" and screen.contains("Archive 3/")
    expect field_text(player.frame()) == taken
    expect shaded_cells(player.frame()) == cells_between((-13, -4), (13, 4))
    check_highlight(player.frame(), none)
    if night == "Tue" { expect screen.contains("Archive 3/11") }
    _ = player.press(escape)
  }

  expect player.screen().contains("It can't be discovered.")
}

test "the archive opens on its first row when no case is selected" {
  var player = Player.new(1)
  expect player.press("dddddp").contains("Archive 1/5")
  expect player.selected_row() == "S01 Mon 21:00 queue"
}

test "the archive lists pairs by case and then by time, and a wrong mark is a miss" {
  var player = Player.new(1)
  expect player.find_again("S04").contains("it's only a variable star")
  _ = player.discard("S04")
  _ = player.find_again("S01")
  _ = player.press("p" + up.repeat(9))
  var rows = List<Text>()
  for _ in 0..8 {
    rows.push(player.selected_row())
    _ = player.press(down)
  }

  var expected = List.filled_by(5, case => "{case_name(case)} Mon 21:00 queue")
  expected.insert(4, "S04 Mon 23:00 missed")
  expected.insert(1, "S01 Mon 00:00 linked")
  expect rows == expected + [expected[6]]
}

test "an open case's pair from the queue looks as it does at the desk, in every view" (seed: u32) {
  var desk = Player.new(seed), visitor = Player.new(seed)
  _ = visitor.press("p")
  for keys in ["", " ", "a", " ", " " + down, "a "] {
    (at_desk, in_archive) = (desk.press(keys), visitor.press(keys))
    expect field_text(visitor.frame()) == field_text(desk.frame())
    expect shaded_cells(visitor.frame()) == shaded_cells(desk.frame())
    expect highlights(visitor.frame()) == highlights(desk.frame())
    for side in [-25, 25] {
      pointer = Point { ..desk.focus(), x: side }
      expect shown_at(in_archive, pointer) == shown_at(at_desk, pointer)
    }
  }
}

test "the archive's plates blink, and each pair starts on plate A with the stars held still" {
  var player = Player.new(1)
  _ = player.press("a")
  expect player.wait(blink_period).contains("A [B]")
  opened = player.press("p")
  expect opened.contains("[A] B") and opened.contains("stars held still")
  expect player.wait(blink_period).contains("A [B]")
  expect player.press("ba").contains("camera held still")
  expect player.wait(blink_period).contains("A [B]")
  next = player.press(down)
  expect next.contains("[A] B") and next.contains("stars held still") and next.contains("paused")
}

test "the desk's keys do nothing in the archive, and Esc or p goes back to where I was" {
  var player = Player.new(1)
  is_on_report = each(false, true)
  place = if is_on_report { player.end_week() } else { player.press("fx" + up + "a ") }
  before = copy player.app
  opened = player.press("p")
  for key in ["d", "l", "f", "n", "r", "s", "x", "\r"] { expect player.press(key) == opened }
  _ = player.press(down + "a b" + down)
  expect player.press(each(escape, "p")) == place and player.app == before
}

// The claim that the archive changes nothing relies on this.
test "the archive can't be opened while the game asks whether to end the night" {
  var player = Player.new(1)
  question = player.press("n")
  expect question.contains("End the night?")
  expect player.press("p") == question and player.app.archive is none
}

test "the help and the key lines mention the archive" {
  var player = Player.new(1)
  expect player.screen()
    .contains("d discard  l log  f follow up  n end night  p archive  a align  ? help  q quit")
  expect player.press("p").contains("p back  a align  space flip  ? help  q quit")
  help = player.press("?")
  expect help.contains("Open the archive") and help.contains("enter to the telescope")
  expect player.press(escape).contains("Archive 1/5")
  _ = player.press("p")
  expect player.end_week().contains("p archive  s same week again  r play another week  q quit")
}

fn Player.open_archive_at(edit self, row: Str) {
  _ = @press("p")
  while not @screen().contains("Archive 1/") { _ = @press(up) }
  while @selected_row() != row {
    if @screen() == @press(down) { panic("the archive has no {row}") }
  }
}

fn Player.check_unanswered_miss(edit self) {
  screen = @screen()
  expect @selected_row().ends_with("missed") and answers(screen).is_empty()
  check_highlight(@frame(), none)
}

test "a missed pair shows where the asteroid was, once its trail is cold" {
  var player = Player.in_search(57, "S02", "Tue")
  _ = player.press("xp")
  player.check_unanswered_miss()
  _ = player.press("p")
  player.sleep_until("Wed")
  player.select("S02")
  _ = player.press("p")
  player.check_unanswered_miss()
  _ = player.press("p")
  expect player.end_night().contains("Gone cold: S02.")

  player.open_archive_at("S02 Tue 23:00 missed")
  expect answers(player.screen()) == ["an asteroid"]
  expect shaded_cells(player.frame()) == cells_between((-13, -4), (13, 4))
  check_highlight(player.frame(), Point { x: 9, y: -2 })
  _ = player.press(" ")
  check_highlight(player.frame(), Point { x: 7, y: -1 })
  _ = player.press("a")
  check_highlight(player.frame(), Point { x: 4, y: -2 })
}

test "a linked pair is answered at once, and the case's others when it's closed" {
  var player = Player.new(2)
  player.select("S03")
  linked = player.press("fxf\rp")
  expect linked.contains("Archive 5/7") and answers(linked) == ["an asteroid"]
  expect player.selected_row() == "S03 Mon 00:00 linked"
  check_highlight(player.frame(), Point { x: 0, y: 0 })
  _ = player.press(" ")
  check_highlight(player.frame(), Point { x: 3, y: 0 })
  _ = player.press(up)
  expect player.selected_row() == "S03 Mon 23:00 missed"
  player.check_unanswered_miss()
  expect answers(player.press(up)).is_empty() and player.selected_row() == "S03 Mon 21:00 queue"

  expect player.press("pd").contains("S03 was an asteroid")
  player.open_archive_at("S03 Mon 21:00 queue")
  for key in ["", down, down] { expect answers(player.press(key)) == ["an asteroid"] }
  _ = player.press(up + "a ")
  check_highlight(player.frame(), Point { x: 5, y: 1 })
}

test "an answer earns no point, and crosses out no pixel" {
  var player = Player.new(0)
  _ = player.search_for("S02")
  _ = player.press("xp")
  player.check_unanswered_miss()
  _ = player.press("p")
  player.sleep_until("Thu")
  player.open_archive_at("S02 Mon 23:00 missed")
  screen = player.press("a")
  expect player.selected_row() == "S02 Mon 23:00 missed" and answers(screen) == ["a faulty pixel"]
  expect shown_at(screen, Point { x: -10, y: 5 }) == '*'
  check_highlight(player.frame(), Point { x: -10, y: 5 })
  _ = player.press(" ")
  check_highlight(player.frame(), Point { x: -10, y: 5 })
  _ = player.press("a")
  check_highlight(player.frame(), Point { x: -9, y: 4 })
  expect player.press("p").contains("Score 0") and player.app.week.known_defects.is_empty()
}

test "when the week is over, every pair is answered" {
  var player = Player.new(77)
  report = player.end_week()
  expect report.contains("of a possible 145,") and report.count("left in the queue") == 15
  expect report.contains("Junk discarded: 0 of 10")
  expect player.press("p").contains("Archive 1/25")
  expect player.selected_row() == "S01 Mon 21:00 queue"
  for case in 0..25 {
    expect player.selected_row().starts_with(case_name(case)) and answers(player.screen()).size == 1
    _ = player.press(down)
  }

  expect player.screen().contains("Archive 25/25") and player.press(escape) == report
}

// A pair of plates as the player noted it down, when it was taken.
data DiaryNote { case: Size, unanswered: ExpectedField, outcome: Text }

// Makes some moves at random, and notes down every pair that tonight brings.
fn Player.play_night(edit self, edit diary: List<DiaryNote>, edit rng: Rng) {
  edit week = @app.week
  for case, speck in week.survey.specks {
    if speck.pair.night != week.night { continue }
    diary.push(DiaryNote { case, unanswered: ExpectedField.of_speck(speck), outcome: "queue" })
  }

  for _ in 0..rng.below(8) {
    case = rng.choice(week.open_cases()) else return
    match rng.below(4) {
      0 => week.discard(case)
      1 => week.log(case) catch :already_logged {}
      else => week.follow_up(case) catch _ {}
    }

    search = week.search() else continue
    cell = plain_field.cell_of(week.survey.specks[case].source, search.pair, :first, :stars)
    outcome = if rng.chance(0.6) and week.mark(:first, :stars, cell) == :linked {
      "linked"
    } else {
      "missed"
    }

    week.give_up_search()
    searched = ExpectedField.of_search(search.pair, search.cells)
    unanswered = ExpectedField { ..searched, highlight: :nothing }
    diary.push(DiaryNote { case, unanswered, outcome })
  }
}

fn plain_answer(source: Source) -> Str {
  match source {
    :asteroid(_) => "an asteroid"
    :defect(_) => "a faulty pixel"
    :star(_) => "a variable star"
  }
}

test "the archive matches the player's own diary, at any point in a week" (seed: u32, dawns: u8) {
  set_time_limit(120s)
  var player = Player.new(seed), rng = random.stream(seed, 2), diary = List<DiaryNote>()
  player.play_night(edit diary, edit rng)
  for _ in 0..dawns % 8 {
    player.app.end_night()
    if not player.app.week.is_over { player.play_night(edit diary, edit rng) }
  }

  week = copy player.app.week
  diary.sort_by(note => note.case)
  expect player.press("p").contains("/{diary.size} ")
  while not player.screen().contains("Archive 1/") { _ = player.press(up) }
  for note in diary {
    source = week.survey.specks[note.case].source
    is_answered = note.outcome == "linked" or not week.open_cases().has(note.case)
    row = "{case_name(note.case)} {note.unanswered.pair.start().label()} {note.outcome}"
    expect player.selected_row() == row
    expect answers(player.screen()) == if is_answered { [plain_answer(source)] } else { [] }
    highlight: Highlight = if is_answered { :object(source) } else { note.unanswered.highlight }
    expected = ExpectedField { ..note.unanswered, highlight }
    check_highlight(player.frame(), expected.highlight_in(:first, :stars))

    // Comparing every cell is slow, so it's done for a sample.
    if rng.chance(0.1) { check_field(edit player, expected, player.crossed_pixels()) }

    _ = player.press(down)
  }

  expect player.app.week == week
}
