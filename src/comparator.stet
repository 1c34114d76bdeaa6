// The blink comparator: draws one plate of a pair at a time, in a frame.
import extra/tui { Color, Frame, Style }
import ./asteroid { top_speed }
import ./calendar { Time }
import ./camera { Alignment, Pair, Side, Source, field }
import ./geometry { Point, Rect, origin }
import ./search { Search }
import ./survey { Speck }
import ./week { Week }

// The field and its border.
pub const width = field.width() + 2
pub const height = field.height() + 2

const night_sky = Color.numbered(16)
const shading_tint = Color.numbered(17)
const speck_tint = Color.numbered(25)
const marker_color: u8 = 39  // For the shading's corners, and the pointers.
const border_style = Style { color: :numbered(67), background: night_sky }
const pointer_style = Style { color: :numbered(marker_color), background: night_sky }
const cursor_style = Style { color: :numbered(214), background: night_sky, reverse: true }
const label_style = Style { color: :numbered(252), background: night_sky }

pub data Comparator { side: Side = :first, alignment: Alignment = :stars, is_blinking: Bool = true }

// Each pair begins on plate A with the stars held still, so that a jump always means the same
// thing.
pub fn Comparator.restarted(self) -> Comparator { Comparator { is_blinking: @is_blinking } }

pub fn Comparator.flip(edit self) { @side = @side.other() }

pub fn Comparator.flip_by_hand(edit self) {
  @is_blinking = false
  @flip()
}

pub fn Comparator.switch_alignment(edit self) {
  @alignment = if @alignment == :stars { :camera } else { :stars }
}

// What's picked out on a slide. The cursor and a highlighted cell stay put while the plates blink,
// but an object's highlight goes wherever the object does.
pub type Focus = nothing | cursor(Point) | cell(Point) | object(Source)

// What to put in the comparator, in the field's cells. `shading` is as the first plate has it.
pub data Slide { title: Text, pair: Pair, shading: Rect, focus: Focus, is_follow_up: Bool = false }

// A speck, highlighted and with a box around it.
pub fn Slide.of_speck(name: Str, speck: Speck) -> Slide {
  cell = speck.place().minus(speck.pair.center)
  shading = Rect.around(cell, top_speed)
  Slide { title: name, pair: speck.pair, shading, focus: :cell(cell) }
}

// A follow-up exposure, with its search area shaded.
pub fn Slide.of_follow_up(name: Str, search: Search, focus: Focus) -> Slide {
  Slide {
    title: "{name} follow-up",
    pair: search.pair,
    shading: search.cells,
    focus,
    is_follow_up: true,
  }
}

// The cell that's picked out in this view of a slide.
pub fn Comparator.focus(self, slide: Slide) -> Point? {
  // An object's highlight is on the cell that shows it, on either plate, whichever is held still.
  claim if slide.focus is :object(source) {
    result is some(cell)
      and slide.pair.place_shown(@side, @alignment, cell)
        == source.place_on(slide.pair.plate(@side))
  }

  match slide.focus {
    :nothing => none
    :cursor(cell) | :cell(cell) => cell
    :object(source) => {
      middle = slide.pair.place_shown(@side, @alignment, origin)
      source.place_on(slide.pair.plate(@side)).minus(middle)
    }
  }
}

// The cells that are shaded in this view of a slide. A follow-up's shading belongs to the sky, so
// it shifts with the stars. The box around a speck stays put on the screen.
pub fn Comparator.shading(self, slide: Slide) -> Rect {
  if not slide.is_follow_up { return slide.shading }
  pan = slide.pair.place_shown(@side, @alignment, origin).minus(slide.pair.center)
  slide.shading.minus(pan)
}

fn Slide.style_at(self, cell: Point, color: Color, shading: Rect, focus: Point?) -> Style {
  if cell != focus {
    Style { color, background: if shading.has(cell) { shading_tint } else { night_sky } }
  } else if @focus is :cursor(_) {
    cursor_style
  } else {
    Style { color, background: speck_tint, underline: true }
  }
}

// Apart from a known faulty pixel, a thing is drawn by its brightness alone, so its looks don't say
// what it is.
table glyph(light: Int) -> (Str, u8) {
  0    => (" ", 252)
  1    => ("·", 250)
  2    => ("+", 252)
  3    => ("*", 255)
  4    => ("#", 230)
  5    => ("@", 228)
  else => ("●", 226)
}

// How a speck is drawn in its first plate, if nothing else is in its cell.
pub fn likeness(speck: Speck) -> Str { glyph(speck.source.light(speck.pair.start())).0 }

fn look(sources: [Source], time: Time, week: Week) -> (Str, u8) {
  if sources is [:defect(defect)] and week.known_defects.has(defect) { return ("×", 167) }
  glyph(sources.sum(source => source.light(time)))
}

fn put(edit frame: Frame, cell: Point, text: Str, style: Style) {
  frame.put(cell.x + field.reach.x + 1, cell.y + field.reach.y + 1, text, style)
}

spec fn is_speck(text: Str) -> Bool {
  text == "·" or text == "+" or text == "*" or text == "#" or text == "@" or text == "●"
}

// The character for one cell of the field, and its color.
fn Comparator.look_at(self, week: Week, slide: Slide, cell: Point) -> (Str, u8) {
  spec plate = slide.pair.plate(@side)
  spec place = slide.pair.place_shown(@side, @alignment, cell)
  spec has_asteroid = any rock in week.survey.sky.asteroids { rock.place_at(plate.time) == place }
  spec has_star = week.survey.sky.star_at(place) is not none
  spec pixel = place.minus(plate.center)
  spec has_defect = any defect in week.survey.camera.defects { defect.pixel == pixel }

  // On every slide, a cell shows something exactly when something is there.
  claim (is_speck(result.0) or result.0 == "×") == (has_asteroid or has_star or has_defect)

  // A cross is always a faulty pixel that the player knows, and never hides anything in the sky.
  claim if result.0 == "×" {
    not has_asteroid and not has_star and any defect in week.known_defects { defect.pixel == pixel }
  }

  // A star never hides an asteroid: the two together look different from the star alone.
  claim if week.survey.sky.star_at(place) is some(star) {
    looks_alone = result.0 == glyph(star.light(plate.time)).0
    looks_alone == (not has_asteroid and not has_defect)
  }

  sources = week.sources_shown(slide.pair, @side, @alignment, cell)
  if sources.is_empty() and corner(@shading(slide), cell) is some(mark) {
    return (mark, marker_color)
  }

  look(sources, slide.pair.plate(@side).time, week)
}

pub fn Comparator.draw(self, edit frame: Frame, week: Week, slide: Slide) {
  draw_border(edit frame)
  shading = @shading(slide)
  focus = @focus(slide)
  for cell in field.points() {
    (text, color) = @look_at(week, slide, cell)
    put(edit frame, cell, text, slide.style_at(cell, :numbered(color), shading, focus))
  }

  // These point at the focus on a terminal that has no colors.
  if focus is some(cell) {
    put(edit frame, Point { ..cell, x: -field.reach.x - 1 }, ">", pointer_style)
    put(edit frame, Point { ..cell, x: field.reach.x + 1 }, "<", pointer_style)
  }

  @draw_labels(edit frame, slide.title, slide.pair.plate(@side).time)
}

fn corner(shading: Rect, cell: Point) -> Str? {
  if cell.x != shading.left and cell.x != shading.right { return none }
  if cell.y != shading.top and cell.y != shading.bottom { return none }
  if cell.y == shading.top {
    return if cell.x == shading.left { "┌" } else { "┐" }
  }

  if cell.x == shading.left { "└" } else { "┘" }
}

fn draw_border(edit frame: Frame) {
  line = "─".repeat(field.width())
  frame.put(0, 0, "╭{line}╮", border_style)
  for row in 1..height - 1 {
    frame.put(0, row, "│{" ".repeat(field.width())}│", border_style)
  }

  frame.put(0, height - 1, "╰{line}╯", border_style)
}

fn Comparator.draw_labels(self, edit frame: Frame, title: Str, time: Time) {
  plate = if @side == :first { "[A] B " } else { " A [B]" }
  put_label(edit frame, 0, title, "{plate} {time.label()}")
  pace = if @is_blinking { "blinking" } else { "paused, b resumes" }
  put_label(edit frame, height - 1, "{@alignment.name} held still", pace)
}

fn put_label(edit frame: Frame, row: Int, left: Str, right: Str) {
  frame.put(2, row, " {left} ", label_style)
  frame.put(width - right.char_count() - 4, row, " {right} ", label_style)
}

// The comparator with nothing in it.
pub fn draw_empty(edit frame: Frame, message: Str) {
  draw_border(edit frame)
  put(edit frame, Point { ..origin, x: -message.char_count() / 2 }, message, label_style)
}
