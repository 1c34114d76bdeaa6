// These tests run the real main on a fake terminal. Time is simulated, so waiting takes no time.
import sockets { FakeSignals }
import system { FakeEnv, FakeLog, FakeStdin, FakeStdout }
import unix { FakeTerminal }
import ./screens/player { Player }
import ./screens/routes { Screen, go_to }

with Env = FakeEnv.new(),
  Log = FakeLog.new(),
  Signals = FakeSignals.new(),
  Stdin = FakeStdin { input: [], stays_open: true },
  Stdout, Console = FakeStdout.new(),
  Terminal = FakeTerminal.new()

// The keys that end all seven nights.
const end_week: Text = "ny".repeat(7)

test "q quits, and the terminal is put back" {
  // If the q were lost, the program would rightly keep running.
  run_as_written()
  Stdin.after(1s, "\r")
  Stdin.after(2s, "qy")
  expect main() == 0 and Terminal.mode is :normal
  expect Stdout.out.contains("21:00")
}

test "Ctrl-C isn't a success" {
  run_as_written()
  Stdin.after(1s, "\x03")
  expect main() == 130
}

test "the terminal is put back after SIGTERM" {
  run_as_written()  // If the signal were lost, the program would rightly keep running.
  Signals.after(1s, :term)
  _ = main()
  expect Terminal.mode is :normal and Signals.exit_signal == :term
}

test "it says so if there's no terminal" {
  Terminal.attached = false
  expect main() == 1 and Log.lines.any(line => line.contains("can't use the terminal"))
}

test "--seed chooses the week, and the result is printed at the end" {
  run_as_written()
  Env.arguments = ["--seed", "4294967295"]
  Stdin.after(1s, "\rqy")
  expect main() == 0
  expect Stdout.out.ends_with("0 discoveries and 0 points, with --seed 4294967295\n")
}

test "the possible score is printed only once the week is over" {
  run_as_written()
  Env.arguments = ["--seed", "58"]
  (keys, points) = each(
    ("qy", "0 points"),
    ("pqy", "0 points"),
    (end_week + "q", "0 points of a possible 159"),
    (end_week + "pq", "0 points of a possible 159"),
  )
  Stdin.after(1s, "\r{keys}")
  expect main() == 0
  expect Stdout.out.ends_with("0 discoveries and {points}, with --seed 58\n")
}

test "the week after the largest seed's is seed 0's" {
  run_as_written()
  Env.arguments = ["--seed", "4294967295"]
  Stdin.after(1s, "\r{end_week}")
  Stdin.after(2s, "rqy")
  expect main() == 0 and Stdout.out.contains("of a possible 140")
  expect Stdout.out.ends_with("0 discoveries and 0 points, with --seed 0\n")
}

test "a seed that's out of range is refused" {
  Env.arguments = ["--seed", each("-1", "4294967296", "moon")]
  expect main() == 2
}

// Returns the game as it is after these keys are typed, and stops it with Ctrl-C.
fn after_typing(start: App, keys: Str) -> App {
  var app = copy start
  Stdin.after(100ms, "{keys}\x03")
  expect run_on_screen(edit app) is :interrupted
  app
}

test "Alt with a letter does nothing, on any screen" {
  run_as_written()
  set_time_limit(120s)

  var player = Player.new(1)
  _ = player.press("b")  // Blinking would change the game between keys.
  go_to(edit player, each(Screen.all))
  Terminal.columns = each(80, 79)
  for letter in "abcdefghijklmnopqrstuvwxyzABCDEFGHIJKLMNOPQRSTUVWXYZ".chars {
    expect after_typing(player.app, "\x1b{letter}") == player.app
  }
}
