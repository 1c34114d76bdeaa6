// Helpers that read back what an 80 by 24 screen shows. Cells are counted from the field's middle.
import extra/tui { Color, Frame, Style }
import ../camera { field }
import ../geometry { Point }

// The character that the comparator shows at this cell of the field.
pub fn shown_at(screen: Str, cell: Point) -> Char {
  screen.lines()[cell.y + 11].char_list()[cell.x + 25]
}

// The field's rows, without its border.
pub fn field_text(frame: Frame, margin: Int = 0, top: Int = 0) -> List<Text> {
  lines = frame.text().lines()[top + 3..top + 20]
  lines.map(line => line.char_list()[margin + 1..margin + 50].map(char => "{char}").join(""))
}

// The cells of the field whose style passes the test, a row at a time.
pub fn cells_where(frame: Frame, is_wanted: fn(Style) -> Bool) -> List<Point> {
  var cells = List<Point>()
  for row, runs in frame.runs()[3..20] {
    styles = runs.flat_map(run => List.filled(run.text.char_count(), run.style))
    for column, style in styles[1..50] {
      if is_wanted(style) { cells.push(Point { x: column - 24, y: row - 8 }) }
    }
  }

  cells
}

// The cells that are shaded, including the one that's highlighted or has the cursor.
pub fn shaded_cells(frame: Frame) -> List<Point> {
  cells_where(frame, style => style.background != Color.numbered(16) or style.reverse)
}

// The cells that are highlighted, or have the cursor.
pub fn highlights(frame: Frame) -> List<Point> {
  cells_where(frame, style => style.underline or style.reverse)
}

// Checks that this cell alone is highlighted, and that the pointers are on its row. With no cell,
// there should be neither.
pub fn check_highlight(frame: Frame, expected: Point?) {
  screen = frame.text()
  if expected is some(cell) {
    expect highlights(frame) == [cell] and screen.count(">") == 1 and screen.count("<") == 1
    expect shown_at(screen, Point { ..cell, x: -25 }) == '>'
    expect shown_at(screen, Point { ..cell, x: 25 }) == '<'
  } else {
    expect highlights(frame).is_empty() and not screen.contains(">") and not screen.contains("<")
  }
}

// The cells between a top left corner and a bottom right one.
pub fn cells_between(from: (Int, Int), to: (Int, Int)) -> List<Point> {
  field.points().filter(cell => from.0 <= cell.x <= to.0 and from.1 <= cell.y <= to.1)
}

// The two rows below the field, as one line.
pub fn message_on(screen: Str) -> Text { screen.lines()[21..23].join(" ").trim() }

// What the screen says that a case was.
pub fn answers(screen: Str) -> List<Str> {
  ["an asteroid", "a faulty pixel", "a variable star"].filter(words => screen.contains(words))
}

// Whether the screen shows `first` on one row, and `second` on the next.
pub fn has_rows(screen: Str, first: Str, second: Str) -> Bool {
  lines = screen.lines()
  row = lines.find_where(line => line.contains(first)) else return false
  lines.get(row + 1) is some(next) and next.contains(second)
}
