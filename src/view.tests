// A Session runs the view with no terminal.
import ./camera { Source }
import ./geometry { Point }

type Player { app: App, session: ui.Session = ui.Session.new((80, 24)) }

fn Player.new(seed: u32) -> Player { Player { app: App.new(seed) } }

fn Player.screen(edit self) -> Text {
  @session.render((edit provider) => with ui.View = edit provider { show(edit @app) }).text()
}

// Returns the screen after these keys are typed.
fn Player.press(edit self, keys: Str) -> Text {
  @session.send_keys(keys)
  @screen()
}

fn Player.wait(edit self, time: Duration) -> Text {
  @session.advance(time)
  @screen()
}

test "the plates blink by themselves, until one is flipped by hand" {
  var player = Player.new(1)
  expect player.screen().contains("Mon 21:00")
  expect player.wait(blink_period).contains("Mon 22:00")
  expect player.press(" ").contains("Mon 21:00")
  expect player.wait(blink_period).contains("Mon 21:00")
  _ = player.press("b")
  expect player.wait(blink_period).contains("Mon 22:00")
}

const down = "\x1b[B"

// The character that the comparator shows at this cell of the field.
fn shown_at(screen: Str, cell: Point) -> Char {
  screen.lines()[cell.y + 11].char_list()[cell.x + 25]
}

// Selects the first open case whose subject passes the test.
fn Player.select(edit self, is_wanted: fn(Source) -> Bool) {
  while not is_wanted(@app.week.trails[@app.selected_case() else panic("no case")].subject()) {
    _ = @press(down)
  }
}

fn Player.focus(self) -> Point { (@app.slide() else panic("there's no slide")).focus }

test "on the screen, a faulty pixel jumps until the camera is held still" (seed: u32) {
  var player = Player.new(seed)
  player.select(source => source is :defect(_))
  speck = shown_at(player.screen(), player.focus())
  expect speck != ' ' and shown_at(player.press(" "), player.focus()) == ' '
  expect shown_at(player.press("a"), player.focus()) == speck
}

test "on the screen, a variable star changes in place" (seed: u32) {
  var player = Player.new(seed)
  player.select(source => source is :star(_))
  first = shown_at(player.screen(), player.focus())
  second = shown_at(player.press(" "), player.focus())
  expect first != ' ' and second != ' ' and first != second
}

test "on the screen, an asteroid takes its step" (seed: u32) {
  var player = Player.new(seed)
  player.select(source => source is :asteroid(_))
  motion = player.app.week.trails[player.app.selected].motion()
  speck = shown_at(player.screen(), player.focus())
  second = player.press(" ")
  expect speck != ' ' and shown_at(second, player.focus()) == ' '
  expect shown_at(second, player.focus().plus(motion)) == speck
}

test "a discarded faulty pixel scores, and is crossed out in other fields" {
  var player = Player.new(1)
  player.select(source => source is :defect(_))
  pixel = player.focus()
  screen = player.press("d")
  expect screen.contains("was a faulty pixel") and screen.contains("Score 1")
  expect shown_at(screen, pixel) == '×'
}

test "the logbook shows a trail's deadline and search area, until it goes cold" {
  var player = Player.new(1)
  screen = player.press("l" + down.repeat(4))
  expect screen.contains("S01 ●○○ main belt  by Wed") and screen.contains("tomorrow 27 × 9")
  expect player.press("nn").contains("S01 ●○○ main belt  tonight!")
  expect player.press("n").contains("Gone cold: S01.")
}

test "a terminal that's too small says so" {
  var player = Player.new(1)
  player.session.resize((79, 24))
  expect player.press("d").contains("at least 80 by 24") and player.app.week.score() == 0
}
