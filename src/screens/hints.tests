// Asking for a hint, and what it leaves shaded.
import ../app { App }
import ../asteroid { Asteroid }
import ../camera { Defect, Side }
import ../fixtures { current_search }
import ../geometry { Point, Rect, origin }
import ../plain_field
import ../view { blink_period }
import ./expected_field { ExpectedField, check_field }
import ./player { Player, down, keys_to, left, up }
import ./reading { answers, cells_between, highlights, shaded_cells }
import ./routes { Screen, go_to }

pub const points_left = "Your supervisor points to the left."
pub const points_right = "Your supervisor points to the right."

// Asks for a hint, and checks that nothing changes but the message.
fn Player.check_refused_hint(edit self, reason: Str, hints_left: Int) {
  before = copy @app
  screen = @press("h")
  expect screen.contains(reason) and screen.contains("Hints left: {hints_left}")
  expect @app == App { ..before, notice: @app.notice }
}

test "each of two hints halves one search's shading, and the archive keeps all of it" {
  var player = Player.new(57)
  whole = cells_between((-13, -4), (13, 4))
  for name in ["S01", "S02"] { player.log(name) }
  player.sleep_until("Tue")
  expect player.search_for("S02").contains("Hints left: 2")
  expect shaded_cells(player.frame()) == whole
  first = player.press("h")
  expect first.contains(points_right) and first.contains("Hints left: 1")
  expect shaded_cells(player.frame()) == cells_between((0, -4), (13, 4))
  _ = player.press("a ")
  expect shaded_cells(player.frame()) == cells_between((-3, -5), (10, 3))
  player.check_refused_hint("You've had a hint in this search already.", 1)
  linked = player.press("a" + keys_to(Point { x: 9, y: -2 }) + "\r")
  expect linked.contains("Linked! S02 is real.") and linked.contains("Exposures ■■□")

  _ = player.search_for("S01")
  second = player.press("h")
  expect second.contains(points_left) and second.contains("Hints left: 0")
  expect shaded_cells(player.frame()) == cells_between((-13, -4), (0, 4))
  expect player.press("x").contains("tonight  27 × 9")
  _ = player.press("f")
  player.check_refused_hint("You have no hints left this week.", 0)
  expect shaded_cells(player.frame()) == whole
  expect player.press(left.repeat(9) + "\r").contains("Linked! S01 is real.")

  rows = [
    ("p", "S01 Tue 01:00 linked"),
    (up, "S01 Tue 00:00 missed"),
    (down.repeat(3), "S02 Tue 23:00 linked"),
  ]
  for (keys, row) in rows {
    _ = player.press(keys)
    expect player.selected_row() == row and shaded_cells(player.frame()) == whole
  }
}

test "a hint leaves the cursor and the alignment alone, and outlasts a mark on empty sky" {
  var player = Player.in_search(4, "S03", "Wed")
  expect player.screen().contains("Wed 23:00")
  cursor = Point { x: 3, y: 0 }
  _ = player.press(keys_to(cursor) + "a")
  for (key, message) in [("h", points_left), ("\r", "That's empty sky")] {
    screen = player.press(key)
    expect screen.contains(message) and screen.contains("camera held still")
    expect highlights(player.frame()) == [cursor]
    expect shaded_cells(player.frame()).filter(cell => cell != cursor)
      == cells_between((-16, -6), (0, 6))
  }

  expect player.press("a" + left.repeat(9) + up.repeat(4) + "\r").contains("Linked! S03 is real.")
}

test "a hint leaves the plate and the blinking alone" {
  var player = Player.in_search(57, "S01", "Tue")
  _ = player.wait(blink_period)
  _ = player.wait(blink_period / 2)
  is_paused = each(false, true)
  hinted = player.press(if is_paused { "bh" } else { "h" })
  expect hinted.contains(points_left) and hinted.contains("A [B]")
  expect player.wait(blink_period / 2).contains(if is_paused { "A [B]" } else { "[A] B" })
}

test "h does nothing outside a search, or behind a dialog" {
  var player = Player.new(2)
  go_to(edit player, each(Screen.all.filter(other => other != :search)))
  screen = player.screen()
  before = copy player.app
  expect player.press("h") == screen and player.app == before
}

test "a hint is refused on a case's first night" {
  var player = Player.new(2)
  _ = player.search_for("S03")
  player.check_refused_hint("No hint on a case's first night.", 2)
  expect shaded_cells(player.frame()) == cells_between((-4, -2), (4, 2))
}

test "junk gets a hint in the same words" {
  var player = Player.in_search(0, "S02", "Tue")
  expect player.app.week.trails[1].subject() is :defect(_)
  screen = player.press("h")
  expect screen.contains(points_left) != screen.contains(points_right)
  (from, to) = if screen.contains(points_left) { (-13, 0) } else { (0, 13) }
  expect shaded_cells(player.frame()) == cells_between((from, -4), (to, 4))
  expect screen.contains("Hints left: 1") and answers(screen).is_empty()
}

test "the help and the search's key line mention h, and nothing is pushed off the screen" {
  var player = Player.new(1)
  search = player.press("f")
  expect search.contains("enter that's it  x give up  h hint  a align  space flip  ? help  q quit")
  expect search.contains("Check the step.")
  help = player.press("?")
  for words in ["You have one week", "ask for a hint", "or the next.", "enter to the telescope"] {
    expect help.contains(words)
  }
}

test "after a hint, an asteroid that jumps across the middle column is shaded in every view" {
  rock = Asteroid {
    start: origin,
    motion: Point { x: 4, y: 0 },
    veer: Point { x: -1, y: 3 },
    light: 2,
  }

  var player = Player.with_asteroid(rock)
  player.log("S01")
  player.sleep_until("Tue")
  expect player.press("fh").contains(points_left)
  pair = current_search(player.app.week).pair
  expect plain_field.cell_of(:asteroid(rock), pair, :second, :stars) == Point { x: 3, y: 3 }
  shading = Rect { left: -18, right: 3, top: -6, bottom: 6 }
  check_field(edit player, ExpectedField.of_search(pair, shading))
}

test "after a hint, a speck on the other side can still be marked" {
  rock = Asteroid {
    start: origin,
    motion: Point { x: 2, y: 0 },
    veer: Point { x: -5, y: 0 },
    light: 2,
  }

  defect = Defect { pixel: Point { x: 9, y: -3 }, light: 2 }
  var player = Player.with_asteroid(rock, defects: [defect])
  player.log("S01")
  player.sleep_until("Tue")
  expect player.press("fh").contains(points_left)
  expect player.press(keys_to(defect.pixel) + "\r").contains("No link. That's a faulty pixel")
}

test "a hinted field matches a plain picture, for a second sighting or a third" (
  seed: u32,
  choice: u8,
  links_after: u8,
) {
  set_time_limit(120s)
  var player = Player.new(seed)
  specks = copy player.app.week.survey.specks
  rocks = specks.filter(speck => speck.source is :asteroid(_))
  speck = rocks[choice % rocks.size]
  case = specks.find(speck) else panic("it's one of them")
  while player.app.week.night < speck.pair.night { player.app.end_night() }
  player.app.week.log(case)
  while player.app.week.is_open(case) {
    waited = player.app.week.night - speck.pair.night
    var trial = player.looking_at(case)
    screen = trial.press("fh")
    if waited > 0 and trial.app.week.search() is some(search) {
      [a, b] = Side.all.map(side => plain_field.cell_of(speck.source, search.pair, side, :stars).x)
        else panic("there are two plates")
      is_left = if a == 0 { b < 0 } else { a < 0 }
      whole = search.cells
      shading = if is_left {
        Rect { ..whole, right: max(b, 0) }
      } else {
        Rect { ..whole, left: min(b, 0) }
      }

      expect screen.contains(if is_left { points_left } else { points_right })
      check_field(edit trial, ExpectedField.of_search(search.pair, shading))
    }

    if waited == links_after % 4 and trial.app.week.search() is not none {
      _ = trial.mark_subject()
      player = trial
    }

    player.app.end_night()
  }
}
