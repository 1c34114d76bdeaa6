// Which way the supervisor points in a search, and what that leaves shaded.
import random
import ./geometry { Rect, origin }
import ./trail { Trail }
import ./week { Search }

pub type Direction = left | right

// `area` is in the field's cells, with the stars held still.
pub data Hint { direction: Direction, area: Rect }

pub fn Hint.new(trail: Trail, search: Search, seed: u64) -> Hint {
  from = if trail.subject() is :asteroid(rock) {
    rock.place_at(search.pair.start()).x - search.pair.center.x
  } else {
    pretended_veer(trail, search.case, seed) * (search.pair.night - trail.latest().pair.night)
  }

  toward_jump(Rect.around(origin, search.area.reach), from, from + trail.motion().x)
}

// The columns that junk would stray each night, if it were an asteroid. Pointing to the junk itself
// would give it away, and so would a side that changed from one search to the next.
fn pretended_veer(trail: Trail, case: Size, seed: u64) -> Int {
  var rng = random.stream(seed, case + 1)  // Stream 0 makes up the week.
  spread = trail.family().spread.x
  rng.between(-spread, spread)
}

// The hint for a jump between these columns. The shading stops at the middle column unless the jump
// crosses it, since an asteroid has to be shaded on both plates.
fn toward_jump(whole: Rect, from: Int, to: Int) -> Hint {
  if from < 0 or (from == 0 and to < 0) {
    Hint { direction: :left, area: Rect { ..whole, right: max(to, 0) } }
  } else {
    Hint { direction: :right, area: Rect { ..whole, left: min(to, 0) } }
  }
}
