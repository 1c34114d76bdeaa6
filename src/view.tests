// A Session runs the view with no terminal.

type Player { app: App, session: ui.Session = ui.Session.new((80, 24)) }

fn Player.new(seed: u64) -> Player { Player { app: App.new(seed) } }

fn Player.screen(edit self) -> Text {
  @session.render((edit provider) => with ui.View = edit provider { show(edit @app) }).text()
}

// Returns the screen after these keys are typed.
fn Player.press(edit self, keys: Str) -> Text {
  @session.send_keys(keys)
  @screen()
}

fn Player.wait(edit self, time: Duration) -> Text {
  @session.advance(time)
  @screen()
}

test "the plates blink by themselves, until one is flipped by hand" {
  var player = Player.new(1)
  expect player.screen().contains("Mon 21:00")
  expect player.wait(blink_period).contains("Mon 22:00")
  expect player.press(" ").contains("Mon 21:00")
  expect player.wait(blink_period).contains("Mon 21:00")
  _ = player.press("b")
  expect player.wait(blink_period).contains("Mon 22:00")
}
