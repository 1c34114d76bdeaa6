// The rules of the game: one week of nights, and what the player may do in it.
import ./calendar { Night, Time, first_follow_up_hour, night_count }
import ./camera { Alignment, Defect, Pair, Plate, Side, Source, field, hides_jump }
import ./geometry { Point, Rect, origin }
import ./hint { Hint }
import ./outlook { Outlook }
import ./search { Search }
import ./survey { Speck, Survey, has_clear_path }
import ./trail { Trail, asteroid_is_in_search_area }

// What the player gets for rightly discarding a faulty pixel or a variable star.
pub const discard_points = 1

const hints_per_week = 2

pub table Refusal | message: Str {
  closed          | "That case is closed."
  searching       | "Finish the search first."
  already_logged  | "That's in the logbook already."
  linked_tonight  | "You've linked that one tonight. Its last sighting has to be on another night."
  one_night_left  | "That one needs two more sightings, and there's only one night left."
  no_exposures    | "There are no exposures left tonight."
  clouded_out     | "Clouds would prevent the third sighting, so that one can't become a discovery."
  first_night     | "No hint on a case's first night. If it's real, it starts under the cursor."
  already_hinted  | "You've had a hint in this search already."
  no_hints        | "You have no hints left this week."
}

// What came of marking a cell.
pub type Verdict = empty_sky | linked | wrong(Source)

spec fn hint_count(exposures: [Search]) -> Int { exposures.count(taken => taken.hint is not none) }

// A case is known by its position in `trails`.
pub type Week {
  pub readonly survey: Survey,
  pub readonly trails: List<Trail>,
  pub readonly night: Night = 0,
  pub readonly is_over: Bool = false,
  // Every follow-up exposure of the week, from first to last.
  pub readonly exposures: List<Search> = [],
  // Whether the player is still looking through the last of them.
  is_searching: Bool = false,
  // The faulty pixels that the player has identified.
  pub readonly known_defects: List<Defect> = [],
}
  // Nothing that the player does changes the sky, the camera or the weather.
  claim every method { @survey == old @survey }
  // A night that has ended never comes back, and no exposure is booked to another night.
  claim every method {
    old @night <= @night
      and every i in old @exposures.size..@exposures.size { @exposures[i].pair.night == old @night }
  }
  // No exposure is refunded or changed. It may gain a hint, which is never handed back or replaced.
  claim every method {
    old @exposures.size <= @exposures.size and every i, before in old @exposures {
      before == @exposures[i] or before == Search { ..@exposures[i], hint: none }
    }
  }
  // No case changes what it is or loses a sighting, so a discovery is never taken away.
  claim every method {
    @trails.size == old @trails.size and every case in 0..@trails.size {
      (old @trails)[case].sightings.is_prefix_of(@trails[case].sightings)
    }
  }
  // No night has more follow-up exposures than it allows.
  claim every night in 0..night_count {
    @exposures.count(taken => taken.pair.night == night) <= @survey.forecast[night].allowance
  }
  // A week has two hints at most.
  claim hint_count(@exposures) <= 2
  // Every linked sighting was paid for with an exposure, and is of an asteroid that's in the sky.
  claim every trail in @trails {
    every i in 1..trail.sightings.size {
      @exposures.any(taken => taken.pair == trail.sightings[i].pair)
        and trail.sightings[i].source is :asteroid(rock)
        and @survey.sky.asteroids.has(rock)
    }
  }
  // No exposure is linked twice: a night has no more links than exposures that are finished with.
  claim every night in 0..night_count {
    in_use = if @is_searching and night == @night { 1 } else { 0 }
    @trails.count(trail => trail.has_link_from(night)) + in_use
      <= @exposures.count(taken => taken.pair.night == night)
  }
  // The search under way is tonight's, can give its case a sighting, and is fair.
  claim if @is_searching {
    @exposures.last() is some(search)
      and search.pair.night == @night
      and search.case < @trails.size
      and @trails[search.case].can_use(search.pair)
      and search.is_fair(@trails[search.case])
  }
  // The cases are the survey's specks.
  claim @trails.size == @survey.specks.size
    and every case in 0..@trails.size { @trails[case].sightings[0] == @survey.specks[case] }
  // A case that's an asteroid is in the sky, where a follow-up can show it, and no other asteroid
  // gets in its way.
  claim every trail in @trails {
    if trail.subject() is :asteroid(rock) {
      @survey.sky.asteroids.has(rock) and has_clear_path(rock, @survey.sky.asteroids)
    }
  }

pub fn Week.new(take survey: Survey) -> Week {
  proved require survey.flags_real_asteroids()
  proved require survey.has_clear_paths()

  trails = survey.specks.map(speck => Trail.new(speck))
  Week { survey, trails }
}

// The exposure that the player is looking through.
pub fn Week.search(self) -> Search? {
  if @is_searching { @exposures.last() } else { none }
}

pub fn Week.is_open(self, case: Size) -> Bool { not @is_over and @trails[case].is_open(@night) }

// Tonight's queue, and then the logbook.
pub fn Week.open_cases(self) -> List<Size> {
  var queue = List<Size>(), logbook = List<Size>()
  for case, trail in @trails {
    if not @is_open(case) { continue }
    if trail.status(@night) == :queued { queue.push(case) } else { logbook.push(case) }
  }

  queue + logbook
}

fn Week.refusal_to_handle(self, case: Size) -> Refusal? {
  if @is_searching { :searching } else if not @is_open(case) { :closed } else { none }
}

pub fn Week.log(edit self, case: Size) {
  if @refusal_to_handle(case) is some(refusal) { fail refusal }
  if @trails[case].status(@night) == :logged { fail Refusal.already_logged }
  @trails[case].log()
}

pub fn Week.discard(edit self, case: Size) {
  if @refusal_to_handle(case) is some(refusal) { fail refusal }
  @trails[case].discard()
  if @trails[case].subject() is :defect(defect) { @known_defects.push_unique(defect) }
}

fn Week.exposures_taken(self) -> Size { @exposures.count(taken => taken.pair.night == @night) }

pub fn Week.exposures_left(self) -> Int { @survey.forecast[@night].allowance - @exposures_taken() }

fn Week.outlook(self) -> Outlook {
  // The claims about deadlines call this function too, so they wouldn't notice a slip in it.
  claim result.forecast == @survey.forecast and result.tonight == @night
  claim result.spent == @exposures.count(taken => taken.pair.night == @night)

  Outlook { forecast: @survey.forecast, tonight: @night, spent: @exposures_taken() }
}

// The last night on which a follow-up of an open case could still lead to its discovery.
pub fn Week.last_chance(self, case: Size) -> Night? {
  claim if @is_open(case) {
    @outlook().is_deadline(@trails[case], @trails[case].motion(), result)
  }

  @outlook().last_chance(@trails[case])
}

pub fn Week.refusal_to_follow_up(self, case: Size) -> Refusal? {
  // An open case can be followed up exactly when that could lead to its discovery.
  claim (result is none)
    == (@search() is none
      and not @is_over
      and @trails[case].status(@night) is :queued | :logged
      and @outlook().could_discover(@trails[case], @trails[case].motion(), @night))

  if @refusal_to_handle(case) is some(refusal) { return refusal }
  trail = @trails[case]
  if trail.was_linked_on(@night) { return :linked_tonight }

  // A dead end is blamed on the end of the week, or on the clouds if there's no other reason.
  is_dead_end = @outlook().is_dead_end(trail, @night)
  if is_dead_end and @night == night_count - 1 { return :one_night_left }
  if @exposures_left() == 0 { return :no_exposures }
  if is_dead_end { :clouded_out } else { none }
}

// Spends an exposure on the middle of the case's search area, and logs the case if it's new.
pub fn Week.follow_up(edit self, case: Size) {
  claim fails == ((old self).refusal_to_follow_up(case) is not none)
  claim if fails { identical(self, old self) }
  claim if succeeds {
    @search() is some(search)
      and search.case == case
      and search.pair.night == @night
      and @exposures == old @exposures + [search]
  }

  // No earlier hint carries over to it.
  claim if succeeds and @search() is some(search) { search.hint is none }

  // It's centered on the search area, all of which is in the field.
  claim if succeeds and @search() is some(search) {
    area = (old @trails)[case].search_area(search.pair.start())
    search.pair.center == area.center
      and search.cells == Rect.around(origin, area.reach)
      and area.reach.is_within(field.reach)
  }

  // What's being looked for can't keep to one pixel, as a faulty pixel would.
  claim if succeeds and @search() is some(search) {
    search.pair.nudge != (old @trails)[case].motion()
  }

  // Nor can any asteroid in the field. And a faulty pixel can't keep still, as a star would.
  claim if succeeds and @search() is some(search) {
    search.pair.nudge != origin and every rock in @survey.sky.asteroids {
      if search.pair.plate(:first).shows(rock) { search.pair.nudge != rock.motion }
    }
  }

  // Nor does the nudge slide anything into the cell that an asteroid leaves.
  claim if succeeds and @search() is some(search) {
    every rock in @survey.sky.asteroids {
      if search.pair.plate(:first).shows(rock) {
        @survey.camera.shows_jump(@survey.sky, search.pair, rock)
      }
    }
  }

  // No other asteroid hides either end of the wanted one's jump.
  claim if succeeds and @search() is some(search) and @trails[case].subject() is :asteroid(rock) {
    every other in @survey.sky.asteroids { not hides_jump(other, rock, @night, search.pair.hour) }
  }

  if @refusal_to_follow_up(case) is some(refusal) { fail refusal }
  hour = first_follow_up_hour + @exposures_taken()
  time = Time { night: @night, hour }
  area = @trails[case].search_area(time)
  plate = Plate { time, center: area.center }
  pair = @survey.camera.take_pair(u8(@night + hour), @trails[case].motion(), @survey.sky, plate)
  search = Search { case, pair, cells: pair.cells_showing(area) }
  proof asteroid_is_in_search_area(@trails[case], pair, search.cells)
  @trails[case].log()
  @exposures.push(search)
  @is_searching = true
}

pub fn Week.hints_left(self) -> Int {
  hints_per_week - @exposures.count(taken => taken.hint is not none)
}

// Asks the supervisor which side of the search area to look in.
pub fn Week.take_hint(edit self) -> Hint {
  require @search() is not none

  // It's refused on a case's first night, if this search has had one, or if the week has had two.
  claim if (old self).search() is some(search) {
    fails
      == (@survey.specks[search.case].pair.night == @night
        or search.hint is not none
        or hint_count(old @exposures) == 2)
  }

  claim if fails { identical(self, old self) }
  claim if succeeds {
    @search() is some(search)
      and search.hint == result
      and hint_count(@exposures) == hint_count(old @exposures) + 1
  }

  // It costs no exposure and no point, and changes no deadline.
  claim identical(self, Week { ..old self, exposures: @exposures })
    and @exposures.size == old @exposures.size
  claim @exposures_left() == (old self).exposures_left() and @score() == (old self).score()
  claim every case in 0..@trails.size {
    if @is_open(case) { @last_chance(case) == (old self).last_chance(case) }
  }

  search = @search() else panic("it's required")
  trail = @trails[search.case]
  if trail.sightings[0].pair.night == @night { fail Refusal.first_night }
  if search.hint is not none { fail Refusal.already_hinted }
  if @hints_left() == 0 { fail Refusal.no_hints }
  given = Hint.new(trail, search, @survey.sky.seed)
  @exposures[@exposures.size - 1].hint = given
  given
}

// Everything that the screen shows at this cell of the field, on one plate of a pair.
pub fn Week.sources_shown(
  self,
  pair: Pair,
  side: Side,
  alignment: Alignment,
  cell: Point,
) -> List<Source> {
  @survey.camera.sources_at(@survey.sky, pair.plate(side), pair.place_shown(side, alignment, cell))
}

// Whether the asteroid that's being searched for shows at this cell, on either plate.
pub spec fn Week.is_target_at(self, search: Search, alignment: Alignment, cell: Point) -> Bool {
  pair = search.pair
  @trails[search.case].subject() is :asteroid(rock)
    and (rock.place_at(pair.plate(:first).time) == pair.place_shown(:first, alignment, cell)
      or rock.place_at(pair.plate(:second).time) == pair.place_shown(:second, alignment, cell))
}

// In a shared cell, a wrong mark names the thing with the lowest rank.
spec fn rank(source: Source) -> Int {
  match source {
    :asteroid(_) => 0
    :defect(_) => 1
    :star(_) => 2
  }
}

// The player says that the speck at this cell is the one being searched for. `side` is the plate
// that's showing, but the plates blink, so it may be on either. Marking anything but empty sky ends
// the search.
pub fn Week.mark(edit self, side: Side, alignment: Alignment, cell: Point) -> Verdict {
  require @search() is not none
  claim if (old self).search() is some(search) {
    (result == :linked) == (old self).is_target_at(search, alignment, cell)
  }

  claim if (old self).search() is some(search) {
    @trails[search.case].sightings.size
      == (old @trails)[search.case].sightings.size + if result == :linked { 1 } else { 0 }
  }

  claim (@search() is none) == (result != :empty_sky)
  claim if result == :empty_sky { identical(self, old self) }

  // A wrong mark names the case's own speck, or else what's on the plate that's showing. It goes by
  // the other plate only if this one's cell is empty.
  claim if (old self).search() is some(search) {
    on_a = (old self).sources_shown(search.pair, :first, alignment, cell)
    on_b = (old self).sources_shown(search.pair, :second, alignment, cell)
    subject = (old @trails)[search.case].subject()
    goes_by_a = if side == :first { not on_a.is_empty() } else { on_b.is_empty() }
    seen = if goes_by_a { on_a } else { on_b }
    match result {
      :empty_sky => on_a.is_empty() and on_b.is_empty()
      :linked => true
      :wrong(named) if on_a.has(subject) or on_b.has(subject) => named == subject
      :wrong(named) => seen.has(named) and every other in seen { rank(named) <= rank(other) }
    }
  }

  // A pixel is crossed out exactly when it's the thing named.
  claim every defect: Defect {
    @known_defects.has(defect)
      == ((old @known_defects).has(defect) or result == :wrong(:defect(defect)))
  }

  search = @search() else panic("it's required")
  sources = @sources_shown(search.pair, side, alignment, cell)
    + @sources_shown(search.pair, side.other(), alignment, cell)
  first = sources.first() else return :empty_sky

  // If the right speck lies on top of another, the player has the benefit of the doubt.
  subject = @trails[search.case].subject()
  source = if sources.has(subject) { subject } else { first }
  @is_searching = false
  if @trails[search.case].link(Speck { source, pair: search.pair }) { return :linked }
  if source is :defect(defect) { @known_defects.push_unique(defect) }
  :wrong(source)
}

// The exposure stays spent.
pub fn Week.give_up_search(edit self) { @is_searching = false }

pub fn Week.end_night(edit self) {
  @is_searching = false
  if @night < night_count - 1 { @night += 1 } else { @is_over = true }
}

// What a case has earned, going by the table in README.md.
pub spec fn earnings(trail: Trail, night: Night) -> Int {
  :asteroid(rock) = trail.subject()
    else return if trail.status(night) == :discarded { 1 } else { 0 }
  if trail.sightings.size < 3 { return 0 }
  match rock.motion.x.abs() {
    1 => 15
    2 => 10
    else => 25
  }
}

pub fn Week.points_for(self, trail: Trail) -> Int {
  claim result == earnings(trail, @night)

  match trail.status(@night) {
    :discovered => trail.family().points
    :discarded if trail.subject() is not :asteroid(_) => discard_points
    else => 0
  }
}

pub fn Week.discovery_count(self) -> Size {
  claim result == @trails.count(trail => trail.sightings.size == 3)

  @trails.count(trail => trail.status(@night) == :discovered)
}

pub fn Week.score(self) -> Int {
  claim result == @trails.sum(trail => earnings(trail, @night))

  @trails.sum(trail => @points_for(trail))
}
