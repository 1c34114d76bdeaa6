// Compares the whole field with the plain picture that's painted by plain_field.tests.
import ../camera { Alignment, Pair, Side, Source, field }
import ../geometry { Point, Rect, origin }
import ../plain_field
import ../survey { Speck }
import ./player { Player }
import ./reading { cells_between, cells_where, check_highlight, field_text, shaded_cells }

// What should be highlighted: a cell of the screen, or an object wherever it goes.
pub type Highlight = nothing | cell(Point) | object(Source)

// `shading` is what plate A should shade.
pub data ExpectedField { pair: Pair, shading: Rect, shifts_with_stars: Bool, highlight: Highlight }

// A sighting as the desk shows it, highlighted and with a box around it.
pub fn ExpectedField.of_speck(speck: Speck) -> ExpectedField {
  cell = plain_field.cell_of(speck.source, speck.pair, :first, :stars)
  shading = Rect { left: cell.x - 4, right: cell.x + 4, top: cell.y - 2, bottom: cell.y + 2 }
  ExpectedField { pair: speck.pair, shading, shifts_with_stars: false, highlight: :cell(cell) }
}

// A search, with the cursor where it starts.
pub fn ExpectedField.of_search(pair: Pair, shading: Rect) -> ExpectedField {
  ExpectedField { pair, shading, shifts_with_stars: true, highlight: :cell(origin) }
}

fn ExpectedField.shading_in(self, side: Side, alignment: Alignment) -> Rect {
  shifts = @shifts_with_stars and side == :second and alignment == :camera
  Point { x, y } = if shifts { @pair.nudge } else { origin }
  Rect { left, right, top, bottom } = @shading
  Rect { left: left - x, right: right - x, top: top - y, bottom: bottom - y }
}

pub fn ExpectedField.highlight_in(self, side: Side, alignment: Alignment) -> Point? {
  match @highlight {
    :nothing => none
    :cell(cell) => cell
    :object(source) => plain_field.cell_of(source, @pair, side, alignment)
  }
}

// Each view of a pair, and the key that leads to the next.
const views: [(Side, Alignment, Str); 4] = [
  (:first, :stars, " "),
  (:second, :stars, "a"),
  (:second, :camera, " "),
  (:first, :camera, "a"),
]

// Checks every cell of the field, and its labels, on both plates and in both alignments. `crossed`
// has the faulty pixels that are known.
pub fn check_field(edit viewer: Player, expected: ExpectedField, crossed: [Point] = []) {
  for (side, alignment, key_to_next) in views {
    frame = viewer.frame()
    shading = expected.shading_in(side, alignment)
    picture = plain_field.picture(viewer.app.week.survey, crossed, expected.pair, side, alignment)
    expect field_text(frame) == plain_field.with_corners(picture, shading)

    // A highlight reads as shaded, even outside the shading.
    highlight = expected.highlight_in(side, alignment)
    shaded = cells_between((shading.left, shading.top), (shading.right, shading.bottom))
    expect shaded_cells(frame)
      == field.points().filter(cell => shaded.has(cell) or cell == highlight)
    check_highlight(frame, highlight)

    expect cells_where(frame, style => style.color == style.background).is_empty()
    expect frame.text().contains("{alignment.name} held still")
    expect frame.text().contains(if side == :first { "[A] B" } else { "A [B]" })
    viewer.session.send_keys(key_to_next)
  }
}
