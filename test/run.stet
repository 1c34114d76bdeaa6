// Types into the built program, PROGRAM, on a terminal of its own, and checks what it draws.
import exec
import net
import settings
import tasks
import extra/tui

// Plays the program's output on `screen`, which is a terminal emulator, until that shows `text`.
fn wait_for(terminal: net.Conn, edit screen: tui.Pane, text: Str) {
  // The plates blink, so output keeps coming even if the text never does.
  deadline = Clock.monotonic() + 10s
  while not screen.frame(0).text().contains(text) {
    output = tasks.limit_waits(deadline - Clock.monotonic(), () => terminal.next()) catch _ { none }
    _ = screen.push(output else panic("it didn't show {text}, but {screen.frame(0).text()}"))
  }
}

fn main() {
  program = settings.program("PROGRAM") else panic("PROGRAM isn't set")
  options = exec.Start {
    input: :terminal,
    output: :terminal,
    rows: 24,
    columns: 80,
    input_permit: exec.any_input(),
  }

  :started(child) = exec.start(program, options) else panic("it didn't start")
  terminal = Exec.stream(child, :input) else panic("it has no terminal")
  var screen = tui.Pane.new(80, 24, 0)
  wait_for(terminal, edit screen, "You have one week")
  terminal.add("\r".bytes)
  wait_for(terminal, edit screen, "Mon 21:00")
  wait_for(terminal, edit screen, "Mon 22:00")

  // Alt with a letter does nothing at the desk or in the archive. Each ends with a plain key, whose
  // effect shows that the others have been read.
  terminal.add("\x1bd\x1bl\x1bf\x1bn\x1bqb".bytes)
  wait_for(terminal, edit screen, "paused, b resumes")
  desk = screen.frame(0).text()
  if desk.count("new speck") != 5 or not desk.contains("Exposures ■■") {
    panic("Alt led to {desk}")
  }

  terminal.add("p\x1bda".bytes)
  wait_for(terminal, edit screen, "camera held still")
  wait_for(terminal, edit screen, "Archive 1/5")
  terminal.add("\x1b".bytes)
  wait_for(terminal, edit screen, "S01 ●○○ new speck")

  // Spend an exposure, ask for a hint, give up the search, and sleep through the rest of the week.
  terminal.add("f".bytes)
  wait_for(terminal, edit screen, "S01 follow-up")
  terminal.add("h".bytes)
  wait_for(terminal, edit screen, "No hint on a case's first night.")
  terminal.add("x{"ny".repeat(7)}".bytes)
  wait_for(terminal, edit screen, "0 discoveries and 0 points of a possible")

  // Open the archive, and leave it with Esc.
  terminal.add("p".bytes)
  wait_for(terminal, edit screen, "S01 Mon 21:00 queue")
  terminal.add("\x1b".bytes)
  wait_for(terminal, edit screen, "The week's report")
  terminal.add("q".bytes)

  // Read to the end, since it can't end while the terminal's buffer is full.
  while tasks.limit_waits(10s, () => terminal.next()) is not none {}
  if not exec.wait_for_end(child) is :exited(0) { panic("it didn't end cleanly") }
}
