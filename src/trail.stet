// A case: one speck from the survey, and the sightings that have been linked to it since.
import ./asteroid { Family, family_for, top_speed }
import ./calendar { Night, Time, survey_hour }
import ./camera { Pair, Source, field }
import ./geometry { Area, Point, Rect }
import ./survey { Speck }

pub const sightings_needed = 3

type Decision = undecided | logged | discarded

pub type Status =
  | upcoming  // The survey hasn't flagged it yet.
  | queued
  | logged
  | discovered
  | discarded
  | overwritten  // It was still in the queue at dawn.
  | cold         // Its search area outgrew the field.

pub type Trail { pub readonly sightings: List<Speck>, decision: Decision = :undecided }
  claim 1 <= @sightings.size <= sightings_needed and @sightings[0].pair.hour == survey_hour
  // Linked sightings are all of the same asteroid, and each is later than the one before.
  claim every i in 1..@sightings.size {
    @sightings[i].source is :asteroid(_)
      and @sightings[i].source == @sightings[0].source
      and @sightings[i - 1].pair.start().hours() < @sightings[i].pair.start().hours()
  }
  // The third is on a later night than the second.
  claim if @sightings.size == 3 { @sightings[1].pair.night < @sightings[2].pair.night }
  // None was linked after the trail had gone cold.
  claim every i in 1..@sightings.size {
    @sightings[0].source is :asteroid(rock)
      and @sightings[i].pair.night - @sightings[i - 1].pair.night <= longest_wait(rock.motion)
  }

// The nights that a trail with this step can wait, going by the table in README.md.
pub spec fn longest_wait(step: Point) -> Int {
  match step.x {
    -1..=1 => 3
    -2 | 2 => 2
    else => 1
  }
}

// Whether any of its linked sightings is from this night.
pub spec fn Trail.has_link_from(self, night: Int) -> Bool {
  (@sightings.size > 1 and @sightings[1].pair.night == night)
    or (@sightings.size > 2 and @sightings[2].pair.night == night)
}

pub fn Trail.new(speck: Speck) -> Trail {
  require speck.pair.hour == survey_hour
  claim result.sightings == [speck]

  Trail { sightings: [speck] }
}

// What the speck really is. The player is told on marking it in a search, or once the case is
// closed.
pub fn Trail.subject(self) -> Source { @sightings[0].source }

pub fn Trail.latest(self) -> Speck { @sightings[@sightings.size - 1] }

// The step in an hour that the survey's plates show. A faulty pixel seems to have one too.
pub fn Trail.motion(self) -> Point { @subject().motion_in(@sightings[0].pair) }

pub fn Trail.family(self) -> Family { family_for(@motion()) }

fn reach_after(family: Family, nights: Int) -> Point { top_speed.plus(family.spread.times(nights)) }

// How far the search area extends from its center on this night.
pub fn Trail.reach(self, night: Night) -> Point {
  reach_after(@family(), night - @latest().pair.night)
}

// Where to look for it, going by its latest sighting and its motion.
pub fn Trail.search_area(self, time: Time) -> Area {
  latest = @latest()
  hours = time.hours() - latest.pair.start().hours()
  Area { center: latest.place().plus(@motion().times(hours)), reach: @reach(time.night) }
}

// Whether a search area still fits in the field, this many nights after a sighting.
pub fn can_wait(family: Family, nights: Int) -> Bool {
  reach_after(family, nights).is_within(field.reach)
}

pub fn Trail.is_warm(self, night: Night) -> Bool {
  can_wait(@family(), night - @latest().pair.night)
}

pub fn Trail.status(self, night: Night) -> Status {
  // A discovery takes three sightings, and three sightings always earn one.
  claim (result == :discovered) == (@sightings.size == 3)

  if @sightings.size == sightings_needed { return :discovered }
  if night < @latest().pair.night { return :upcoming }
  match @decision {
    :undecided => if night == @latest().pair.night { :queued } else { :overwritten }
    :logged => if @is_warm(night) { :logged } else { :cold }
    :discarded => :discarded
  }
}

pub fn Trail.is_open(self, night: Night) -> Bool { @status(night) is :queued | :logged }

// A trail gains one follow-up sighting a night at most.
pub fn Trail.was_linked_on(self, night: Night) -> Bool {
  @sightings.size > 1 and @latest().pair.night == night
}

pub fn Trail.log(edit self) { @decision = :logged }

pub fn Trail.discard(edit self) { @decision = :discarded }

// Whether a sighting on this pair of plates would count, if it were of the right object.
pub fn Trail.can_use(self, pair: Pair) -> Bool {
  @status(pair.night) == :logged and not @was_linked_on(pair.night) and pair.hour > survey_hour
}

// Returns false, and changes nothing, unless the sighting is of this trail's own asteroid.
pub fn Trail.link(edit self, sighting: Speck) -> Bool {
  proved require @can_use(sighting.pair)
  claim result == (sighting.source is :asteroid(_) and sighting.source == (old self).subject())
  claim @sightings == if result { old @sightings + [sighting] } else { old @sightings }

  if sighting.source is not :asteroid(_) or sighting.source != @subject() { return false }
  @sightings.push(sighting)
  true
}

pub proof fn search_area_grows(trail: Trail, earlier: Time, later: Time) {
  require earlier.night < later.night
  claim trail.search_area(earlier).width() < trail.search_area(later).width()
  claim trail.search_area(earlier).height() < trail.search_area(later).height()
}

// However long it's put off, a real asteroid is inside its search area on both plates.
pub proof fn asteroid_is_in_search_area(trail: Trail, pair: Pair, cells: Rect) {
  require trail.latest().pair.night <= pair.night
  require cells == pair.cells_showing(trail.search_area(pair.start()))
  claim if trail.subject() is :asteroid(rock) { pair.shows_within(rock, cells) }

  if trail.subject() is :asteroid(rock) {
    nights = pair.night - trail.latest().pair.night
    prove rock.veer.times(nights).is_within(family_for(rock.motion).spread.times(nights))
  }
}
