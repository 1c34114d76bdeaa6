// Which way the supervisor points in a search, and what that leaves shaded.
import random
import ./geometry { Rect, origin }
import ./trail { Trail }
import ./week { Search }

pub type Direction = left | right

// `area` is in the field's cells, with the stars held still.
pub data Hint { direction: Direction, area: Rect }

pub fn Hint.new(trail: Trail, search: Search, seed: u64) -> Hint {
  spec whole = Rect.around(origin, search.area.reach)

  // It keeps the full height, and all of the side that it names, including the middle column.
  claim result.area.top == whole.top and result.area.bottom == whole.bottom
  claim match result.direction {
    :left => result.area.left == whole.left and result.area.right >= 0
    :right => result.area.right == whole.right and result.area.left <= 0
  }

  // A real asteroid doesn't start on the other side, and none of that is kept unless it lands
  // there.
  claim if trail.subject() is :asteroid(rock) {
    start = rock.place_at(search.pair.plate(:first).time).x - search.pair.center.x
    end = rock.place_at(search.pair.plate(:second).time).x - search.pair.center.x
    match result.direction {
      :left => start <= 0 and result.area.right == max(end, 0)
      :right => start >= 0 and result.area.left == min(end, 0)
    }
  }

  from = if trail.subject() is :asteroid(rock) {
    rock.place_at(search.pair.start()).x - search.pair.center.x
  } else {
    pretended_veer(trail, search.case, seed) * (search.pair.night - trail.latest().pair.night)
  }

  toward_jump(Rect.around(origin, search.area.reach), from, from + trail.motion().x)
}

// The columns that junk would stray each night, if it were an asteroid. Pointing to the junk itself
// would give it away, and so would a side that changed from one search to the next.
fn pretended_veer(trail: Trail, case: Size, seed: u64) -> Int {
  var rng = random.stream(seed, case + 1)  // Stream 0 makes up the week.
  spread = trail.family().spread.x
  rng.between(-spread, spread)
}

// The hint for a jump between these columns. The shading stops at the middle column unless the jump
// crosses it, since an asteroid has to be shaded on both plates.
fn toward_jump(whole: Rect, from: Int, to: Int) -> Hint {
  if from < 0 or (from == 0 and to < 0) {
    Hint { direction: :left, area: Rect { ..whole, right: max(to, 0) } }
  } else {
    Hint { direction: :right, area: Rect { ..whole, left: min(to, 0) } }
  }
}
