// A follow-up: the wanted poster, the cursor, and marking a speck rightly or wrongly.
import ../app { App, case_name }
import ../asteroid { Asteroid }
import ../camera { Alignment, Side, Source, field }
import ../fixtures { current_search }
import ../geometry { Point, origin }
import ../plain_field
import ../sky { Star }
import ../view { blink_period }
import ./player { Player, keys_to, shift_down, shift_left, shift_right, up }
import ./reading { cells_between, cells_where, check_highlight, has_rows, message_on, shown_at }

test "a search shows the step to look for, and giving up leaves the exposure spent" {
  var player = Player.new(1)
  screen = player.press("f")
  expect screen.contains("····A·B··")
    and screen.contains("2 right")
    and screen.contains("It looks like *")
  expect player.press("dlfn").contains("S01 follow-up")
  after = player.press("x")
  expect after.contains("Exposures ■□") and after.contains("S01 ●○○ main belt")
}

test "the wanted poster shows how the asteroid looks, and the step that it takes" {
  (motion, words) = each(
    (Point { x: -4, y: -2 }, "4 left, 2 up"),
    (Point { x: 3, y: 2 }, "3 right, 2 down"),
    (Point { x: -1, y: 1 }, "1 left, 1 down"),
  )
  (light, likeness) = each((1, "·"), (2, "+"), (3, "*"))
  var player = Player.with_asteroid(Asteroid { start: origin, motion, veer: origin, light })
  screen = player.press("f")
  expect screen.contains(words) and screen.contains("It looks like {likeness}")
  middle = Point { x: 40, y: -3 }  // This is the poster's, counted in the same way as a cell.
  expect shown_at(screen, middle) == 'A' and shown_at(screen, middle.plus(motion)) == 'B'
}

test "the cursor stops at the edge of the field" {
  var player = Player.new(1)
  _ = player.press("f" + shift_right + up)
  expect player.focus() == Point { x: 4, y: -1 }
  _ = player.press(shift_right.repeat(9) + up.repeat(20))
  expect player.focus() == Point { x: 24, y: -8 }
}

test "Shift moves the cursor four cells, as far as the corner, and giving up earns no answer" {
  var player = Player.new(1)
  _ = player.search_for("S01")
  _ = player.press(shift_left + shift_down)
  check_highlight(player.frame(), Point { x: -4, y: 4 })
  _ = player.press(shift_left.repeat(6) + shift_down.repeat(2))
  check_highlight(player.frame(), Point { x: -24, y: 8 })
  screen = player.press("xp")
  expect has_rows(screen, "│No answer until this case ", "│is closed. ")
  expect message_on(screen)
    == "Here is every pair taken so far. Looking costs nothing. Esc or p goes back."
}

test "the cursor is drawn where it is, and each search starts afresh" {
  var player = Player.new(1)
  cell = Point { x: -3, y: 5 }
  screen = player.press("fa " + keys_to(cell))
  expect cells_where(player.frame(), style => style.reverse) == [cell]
  expect shown_at(screen, Point { x: -25, y: 5 }) == '>'
  expect shown_at(screen, Point { x: 25, y: 5 }) == '<'

  again = player.press("xf")
  expect cells_where(player.frame(), style => style.reverse) == [origin]
  expect again.contains("stars held still") and again.contains("[A] B")
}

test "an asteroid is found on two nights, and gets a name" {
  var player = Player.new(1)
  screen = player.find_again("S01")
  expect screen.contains("Find it on another night, by Wed.") and screen.contains("Exposures ■□")
  expect player.press("f").contains("You've linked that one tonight.")
  player.sleep_until("Tue")
  expect player.press("f").contains("There are no exposures left tonight.")
  player.sleep_until("Wed")
  expect player.find_again("S01").contains("Deadline")
  after = player.press("\r")
  expect after.contains("Discoveries 1   Score 10") and not after.contains("S01 ●")
}

test "a right mark links, on either plate, whatever is held still" {
  (alignment, side) = (each(Alignment.all), each(Side.all))
  var player = Player.new(1)
  _ = player.press(if alignment == :stars { "f" } else { "fa" })
  screen = player.press(if side == :first { "" } else { " " })
  pair = current_search(player.app.week).pair
  place = player.app.week.trails[0].subject().place_on(pair.plate(side))
  cell = place.minus(pair.plate(if alignment == :stars { :first } else { side }).center)
  expect shown_at(screen, cell) != ' '
  expect player.press(keys_to(cell) + "\r").contains("Linked! S01 is real.")
}

test "following up a variable star shows what it is" {
  var player = Player.new(1)
  star = player.first_case(source => source is :star(_))
  expect player.find_again(star).contains("it's only a variable star")
  expect player.press("d").contains("Score 1")
}

test "marking a passer-by says so, and leaves the case open" {
  rock = Asteroid { start: origin, motion: Point { x: 2, y: 0 }, veer: origin, light: 2 }
  passer_by = Asteroid { ..rock, start: Point { x: 0, y: 1 }, motion: Point { x: 1, y: 0 } }
  var player = Player.with_asteroid(rock, passers_by: [passer_by])
  screen = player.press("f" + keys_to(Point { x: -2, y: 1 }) + "\r")
  expect screen.contains("That's a different asteroid") and screen.contains("S01 ●○○ main belt")
}

// Pauses on this view of a search that has just begun, and marks a cell.
fn Player.mark_in_view(edit self, side: Side, alignment: Alignment, cell: Point) -> Text {
  pause = if side == :first { "b" } else { " " }
  align = if alignment == :stars { "" } else { "a" }
  @press("{pause}{align}{keys_to(cell)}\r")
}

test "a wrong mark names what's on the plate that's showing, and crosses out only that" {
  marks: List<(u32, Str, Alignment, Side, Point, Str)> = [
    (54, "S04", :camera, :second, Point { x: -7, y: -1 }, "a different asteroid"),
    (54, "S04", :camera, :first, Point { x: -7, y: -1 }, "an ordinary star"),
    (54, "S04", :stars, :first, Point { x: -4, y: 0 }, "a different asteroid"),
    (43, "S01", :stars, :second, Point { x: 13, y: 1 }, "a different asteroid"),
    (43, "S01", :stars, :first, Point { x: 13, y: 1 }, "a faulty pixel"),
    (7, "S02", :camera, :second, Point { x: 1, y: 3 }, "a faulty pixel"),
    (7, "S02", :camera, :first, Point { x: 1, y: 3 }, "a different asteroid"),
  ]

  (seed, case, alignment, side, cell, name) = marks[each(0..marks.size)]
  var player = Player.in_search(seed, case, "Tue")
  desk = player.mark_in_view(side, alignment, cell)
  expect desk.contains("No link. That's {name}")
  crossed: List<Point> = if name == "a faulty pixel" { [cell] } else { [] }
  expect player.crossed_pixels() == crossed
  expect field.points().filter(spot => shown_at(desk, spot) == '×') == crossed
}

test "a mark tells me truly what I marked, in every view, paused or blinking" (
  seed: u32,
  choice: u8,
) {
  set_time_limit(120s)
  var player = Player.new(seed)
  for case in 0..5 { player.log(case_name(case)) }
  player.sleep_until("Tue")
  if player.app.week.exposures_left() == 0 { player.sleep_until("Wed") }
  cases =
    player.app.week.open_cases().filter(case => player.app.week.refusal_to_follow_up(case) is none)
  _ = player.search_for(case_name(cases[choice % cases.size]))

  // The first three views are blinking, and the rest are paused.
  for keys in ["", "", "a", " ", "a "] {
    _ = player.press(keys)
    screen = player.wait(blink_period)
    side: Side = if screen.contains("[A] B") { :first } else { :second }
    player.check_marks(side, if screen.contains("camera held still") { :camera } else { :stars })
  }
}

// Tries a mark on each cell of the middle row, and on each that has an asteroid or a faulty pixel
// on either plate.
fn Player.check_marks(self, side: Side, alignment: Alignment) {
  survey = @app.week.survey
  search = current_search(@app.week)
  subject = survey.specks[search.case].source
  movers = survey.sky.asteroids.map(rock => Source.asteroid(rock))
    + survey.camera.defects.map(defect => Source.defect(defect))
  var cells = cells_between((-24, 0), (24, 0))
  for plate in Side.all {
    cells.extend(movers.map(source => plain_field.cell_of(source, search.pair, plate, alignment)))
  }

  plates: [Side; 2] = if side == :first { [:first, :second] } else { [:second, :first] }
  for cursor in cells.filter(cell => field.has(cell)) {
    found =
      plates.flat_map(plate => plain_field.contents(survey, search.pair, plate, alignment, cursor))
    named: Source? = if found.has(subject) { subject } else { found.first() }
    var trial = Player { app: App { ..@app, cursor } }
    trial.app.mark()
    expect trial.app.notice.text.contains(plain_verdict(named, named == subject))
    expect trial.crossed_pixels()
      == if named is some(:defect(defect)) { [defect.pixel] } else { [] }
  }
}

table plain_verdict(named: Source?, is_subject: Bool) -> Str {
  none               | _                              => "That's empty sky"
  some(:asteroid(_)) | true                           => "Linked!"
  _                  | true                           => "itself, but it's only"
  some(:asteroid(_)) | false                          => "That's a different asteroid"
  some(:defect(_))   | false                          => "That's a faulty pixel"
  some(:star(Star { shine: :steady(_), .. })) | false => "That's an ordinary star"
  _                  | false                          => "That's a variable star"
}
