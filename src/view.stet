// What the screen shows, and what each key does.
import extra/term_ui as ui
import extra/tui { Style }
import ./app { App }
import ./calendar { Time }
import ./geometry { Area, Point, origin }

const blink_period = 500ms
const field = Area { center: origin, reach: Point { x: 24, y: 8 } }

table glyph(light: Int) -> Str {
  1    => "·"
  2    => "+"
  3    => "*"
  4    => "#"
  else => "@"
}

// This runs again after every key or timer, so the state changes only inside a handler.
pub fn show(edit app: App) {
  time = Time { night: 0, hour: if app.shows_second { 1 } else { 0 } }
  ui.label(time.label())
  ui.canvas((edit frame) => {
    for place in field.points() {
      star = app.sky.star_at(place) else continue
      cell = place.plus(field.reach)
      frame.put(cell.x, cell.y, glyph(star.light(time)), Style {})
    }
  })

  if app.is_blinking and ui.every("blink", blink_period) { app.flip() }
  if ui.is_pressed(:char(' '), help: "flip") { app.flip_by_hand() }
  if ui.is_pressed(:char('b'), help: "blink") { app.is_blinking = not app.is_blinking }
  if ui.is_pressed(:char('q'), help: "quit") { ui.quit() }
  ui.key_help()
}
