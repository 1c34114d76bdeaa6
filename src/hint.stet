// Which way the supervisor points in a search, and what that leaves shaded.
import random
import ./geometry { Rect }
import ./search { Search }
import ./trail { Trail }

pub type Direction = left | right

// `cells` is the part of the search's cells that stays shaded.
pub data Hint { direction: Direction, cells: Rect }

pub fn Hint.new(trail: Trail, search: Search, seed: u64) -> Hint {
  spec whole = search.cells

  // It keeps the full height, and all of the side that it names, including the middle column.
  claim result.cells.top == whole.top and result.cells.bottom == whole.bottom
  claim match result.direction {
    :left => result.cells.left == whole.left and result.cells.right >= 0
    :right => result.cells.right == whole.right and result.cells.left <= 0
  }

  // A real asteroid doesn't start on the other side, and none of that is kept unless it lands
  // there.
  claim if trail.subject() is :asteroid(rock) {
    start = rock.place_at(search.pair.plate(:first).time).x - search.pair.center.x
    end = rock.place_at(search.pair.plate(:second).time).x - search.pair.center.x
    match result.direction {
      :left => start <= 0 and result.cells.right == max(end, 0)
      :right => start >= 0 and result.cells.left == min(end, 0)
    }
  }

  from = if trail.subject() is :asteroid(rock) {
    rock.place_at(search.pair.start()).x - search.pair.center.x
  } else {
    pretended_veer(trail, search.case, seed) * (search.pair.night - trail.latest().pair.night)
  }

  toward_jump(search.cells, from, from + trail.motion().x)
}

// The columns that junk would stray each night, if it were an asteroid. Pointing to the junk itself
// would give it away, and so would a side that changed from one search to the next.
fn pretended_veer(trail: Trail, case: Size, seed: u64) -> Int {
  var rng = random.stream(seed, case + 1)  // Stream 0 makes up the week.
  spread = trail.family().spread.x
  rng.between(-spread, spread)
}

// The hint for a jump between these columns. The shading stops at the middle column unless the jump
// crosses it, since an asteroid has to be shaded on both plates.
fn toward_jump(whole: Rect, from: Int, to: Int) -> Hint {
  if from < 0 or (from == 0 and to < 0) {
    Hint { direction: :left, cells: Rect { ..whole, right: max(to, 0) } }
  } else {
    Hint { direction: :right, cells: Rect { ..whole, left: min(to, 0) } }
  }
}
