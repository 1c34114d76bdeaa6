// A slow, plain picture of the comparator's field, for tests to compare with the screen. It paints
// each object where it belongs, and shares no code with the camera or the comparator.
import ./camera { Alignment, Pair, Side, Source }
import ./geometry { Point, Rect }
import ./survey { Survey }

const columns = 49
const rows = 17

// One row of text for each row of the field. `crossed` has the faulty pixels that are known.
pub fn picture(
  survey: Survey,
  crossed: [Point],
  pair: Pair,
  side: Side,
  alignment: Alignment,
) -> List<Text> {
  is_second = side == :second
  hours = 24 * pair.night + pair.hour + if is_second { 1 } else { 0 }
  nudge = if is_second { pair.nudge } else { Point { x: 0, y: 0 } }
  pan = if alignment == :camera { nudge } else { Point { x: 0, y: 0 } }

  // The place on the sky that's in the top left cell.
  (left, top) = (pair.center.x + pan.x - 24, pair.center.y + pan.y - 8)
  var light = Map<(Int, Int), Int>()
  for row in 0..rows {
    for column in 0..columns {
      star = survey.sky.star_at(Point { x: left + column, y: top + row }) else continue
      light[(column, row)] = match star.shine {
        :steady(level) => level
        :variable(phase) => [1, 3, 5, 2][(hours + phase) % 4]
      }
    }
  }

  for rock in survey.sky.asteroids {
    x = rock.start.x + rock.motion.x * hours + rock.veer.x * pair.night
    y = rock.start.y + rock.motion.y * hours + rock.veer.y * pair.night
    light.get_or_insert((x - left, y - top), 0) += rock.light
  }

  var crosses = Set<(Int, Int)>()
  for defect in survey.camera.defects {
    cell = (defect.pixel.x + nudge.x - pan.x + 24, defect.pixel.y + nudge.y - pan.y + 8)
    if crossed.has(defect.pixel) and not light.has(cell) { crosses.add(cell) }
    light.get_or_insert(cell, 0) += defect.light
  }

  List.filled_by(
    rows,
    row => List
      .filled_by(columns, column => {
        level = min(light.get((column, row)) else 0, 6)
        if crosses.has((column, row)) { "×" } else { [" ", "·", "+", "*", "#", "@", "●"][level] }
      })
      .join(""),
  )
}

// The cell that shows this object, counted from the middle of the field.
pub fn cell_of(source: Source, pair: Pair, side: Side, alignment: Alignment) -> Point {
  hours = 24 * pair.night + pair.hour + if side == :second { 1 } else { 0 }
  nudge = if side == :second { pair.nudge } else { Point { x: 0, y: 0 } }
  (x, y) = match source {
    :asteroid(rock) => (
      rock.start.x + rock.motion.x * hours + rock.veer.x * pair.night - pair.center.x,
      rock.start.y + rock.motion.y * hours + rock.veer.y * pair.night - pair.center.y,
    )
    :star(star) => (star.place.x - pair.center.x, star.place.y - pair.center.y)
    :defect(defect) => (defect.pixel.x + nudge.x, defect.pixel.y + nudge.y)
  }

  if alignment == :stars { Point { x, y } } else { Point { x: x - nudge.x, y: y - nudge.y } }
}

// What's in this cell: any asteroids, then any faulty pixel, and then any star.
pub fn contents(
  survey: Survey,
  pair: Pair,
  side: Side,
  alignment: Alignment,
  cell: Point,
) -> List<Source> {
  pan = if side == :second and alignment == :camera { pair.nudge } else { Point { x: 0, y: 0 } }
  place = Point { x: pair.center.x + pan.x + cell.x, y: pair.center.y + pan.y + cell.y }
  var sources = survey.sky.asteroids.map(rock => Source.asteroid(rock))
  for defect in survey.camera.defects { sources.push(:defect(defect)) }
  if survey.sky.star_at(place) is some(star) { sources.push(:star(star)) }
  sources.filter(source => cell_of(source, pair, side, alignment) == cell)
}

// The same picture, with the corners of the shading drawn in where the sky is empty.
pub fn with_corners(lines: [Text], shading: Rect) -> List<Text> {
  var cells = lines.map(line => line.char_list())
  Rect { left, right, top, bottom } = shading
  corners = [(left, top, '┌'), (right, top, '┐'), (left, bottom, '└'), (right, bottom, '┘')]
  for (x, y, mark) in corners {
    (column, row) = (x + 24, y + 8)
    if 0 <= column < columns and 0 <= row < rows and cells[row][column] == ' ' {
      cells[row][column] = mark
    }
  }

  cells.map(line => line.map(char => "{char}").join(""))
}
