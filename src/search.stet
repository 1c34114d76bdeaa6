// One follow-up exposure of a case, as the player searches it.
import ./camera { Pair, field }
import ./geometry { Rect, origin }
import ./hint { Hint }
import ./trail { Trail }

// `cells` is the part of the field that shows the case's search area.
pub data Search { case: Size, pair: Pair, cells: Rect, hint: Hint? = none }

// The cells to shade while the search lasts.
pub fn Search.shading(self) -> Rect { @hint?.cells else @cells }

// Whether it covers the trail's own search area, which fits in the middle of the field, and a real
// asteroid is in there on both plates. A hint never leaves that asteroid unshaded.
pub spec fn Search.is_fair(self, trail: Trail) -> Bool {
  reach = trail.reach(@pair.night)
  @cells == Rect.around(origin, reach)
    and reach.is_within(field.reach)
    and if trail.subject() is :asteroid(rock) {
      @pair.shows_within(rock, @cells) and @pair.shows_within(rock, @shading())
    }
}
