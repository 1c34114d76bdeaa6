// blink [--seed N]
//
// Runs the game on the terminal until the player quits.
import cli
import io
import screen_io { ScreenIo }
import terminal
import extra/term_ui as ui
import ./app { App }
import ./pages
import ./view

// Blink and Find It: hunt for asteroids during one week at the campus telescope.
data Options {
  seed: u32?,  // play this week again, with the same sky, camera and weather
}

Options is cli.Cli { seed as "--seed N" }

// A fresh seed is kept short, so that it's easy to pass to a friend.
const fresh_seed_count = 1_000_000

// How long the program has to finish after a signal such as SIGTERM.
const time_to_stop = 5s

// Takes over the terminal, runs the view until it ends, and then puts the terminal back.
fn run_on_screen(edit app: App) -> ui.Ending {
  options = ui.Options { uses_mouse: false }
  (ending, received) = terminal.full_screen(time_to_stop, screen => with ScreenIo = screen.io() {
    ui.run(edit app, options, (edit draft, edit provider) => with ui.View = edit provider {
      view.show(edit draft)
    })
  })

  // If a signal stopped the program, it exits by that signal once main has returned.
  if received is some(signal) { Signals.exit_with_signal(signal) }
  ending
}

fn main() -> u8 {
  options = cli.read<Options>("blink") catch e { return cli.report(e) }
  var app = App.new(options.seed else u32(Random.below(fresh_seed_count)))
  ending = run_on_screen(edit app) catch e {
    return io.report(1, "blink: can't use the terminal: {e}")
  }

  if ending is :interrupted { return 130 }  // This is how a shell reports Ctrl-C.
  Console.print(pages.summary(app))
  0
}
