// The state of the interface, and what the player can do to it.
import extra/tui { Run }
import ./archive { Archive }
import ./calendar { Night, night_name }
import ./camera { Source, field }
import ./comparator { Comparator, Slide }
import ./geometry { Point, Rect, origin }
import ./survey { Survey }
import ./weather { Weather }
import ./week { Week, discard_points }

pub type Tone = plain | good | bad

// The room that the screen keeps for a notice.
pub const notice_columns = 80
pub const notice_rows = 2

// What the game last had to say.
pub data Notice { text: Text, tone: Tone = :plain }

// A box over the screen. Until it's closed, q is the only one of that screen's keys that works.
pub type Dialog = help | discovery(case: Size) | end_night

pub data App {
  seed: u32,
  week: Week,
  // A position in the week's open cases.
  selected: Size = 0,
  comparator: Comparator = Comparator {},
  // The cell of the field that the player is pointing at, during a search.
  cursor: Point = origin,
  notice: Notice,
  dialog: Dialog? = :help,
  // Whether "Quit?" is being asked. Any dialog waits behind it.
  is_quitting: Bool = false,
  // While it's open, it's shown in place of the desk or the report.
  archive: Archive? = none,
}

pub fn App.new(seed: u32) -> App {
  text = "Watch the highlighted speck as the plates blink. If it jumps, press a to hold the camera "
    + "still: a faulty pixel stops jumping, and an asteroid doesn't."
  App { seed, week: Week.new(Survey.new(seed)), notice: Notice { text } }
}

pub fn App.start_next_week(edit self) { self = App { ..App.new(@seed +% 1), dialog: none } }

pub fn App.restart_week(edit self) { self = App { ..App.new(@seed), dialog: none } }

pub fn case_name(case: Size) -> Text { "S{(case + 1).zero_pad(2)}" }

pub fn describe(source: Source) -> Str {
  match source {
    :asteroid(_) => "an asteroid"
    :defect(_) => "a faulty pixel"
    :star(star) => if star.shine is :variable(_) { "a variable star" } else { "an ordinary star" }
  }
}

pub fn App.selected_case(self) -> Size? { @week.open_cases().get(@selected) }

// The exposure that's being searched, or else the selected case's latest sighting.
pub fn App.slide(self) -> Slide? {
  // A search shows its own exposure and the cursor, and shades all of tonight's search area until
  // it has had a hint.
  claim if @week.search() is some(search) {
    reach = @week.trails[search.case].reach(@week.night)
    result is some(slide)
      and slide.pair == search.pair
      and slide.is_follow_up
      and slide.focus == :cursor(@cursor)
      and slide.shading == (search.hint?.cells else Rect.around(origin, reach))
      and reach.is_within(field.reach)
  }

  // With the stars held still, a real asteroid is in the shading on both plates.
  claim if @week.search() is some(search) and result is some(slide) {
    if @week.trails[search.case].subject() is :asteroid(rock) {
      slide.pair.shows_within(rock, slide.shading)
    }
  }

  // Whichever plate is up, and whichever is held still, the cell that shows it is shaded.
  claim if @week.search() is some(search) and result is some(slide) {
    if @week.trails[search.case].subject() is :asteroid(rock) {
      place = rock.place_at(search.pair.plate(@comparator.side).time)
      middle = search.pair.place_shown(@comparator.side, @comparator.alignment, origin)
      @comparator.shading(slide).has(place.minus(middle))
    }
  }

  if @week.search() is some(search) {
    whole = Slide.of_follow_up(case_name(search.case), search, :cursor(@cursor))
    return Slide { ..whole, shading: search.shading() }
  }

  case = try @selected_case()
  Slide.of_speck(case_name(case), @week.trails[case].latest())
}

fn App.say(edit self, tone: Tone, text: Str) { @notice = Notice { text, tone } }

fn App.select(edit self, position: Int) {
  @selected = position.clamp(0, max(@week.open_cases().size - 1, 0))
  @comparator = @comparator.restarted()
}

fn App.select_case(edit self, case: Size) {
  @select(@week.open_cases().find(case) else panic("only an open case is selected"))
}

pub fn App.move_selection(edit self, step: Int) { @select(@selected + step) }

pub fn App.open_archive(edit self) {
  claim identical(self, App { ..old self, archive: @archive })

  if @week.search() is none { @archive = Archive.new(@week, @selected_case(), @comparator) }
}

pub fn App.log(edit self) {
  case = @selected_case() else return
  @week.log(case) catch refusal { return @say(:bad, refusal.message) }
  @say(
    :plain,
    "{case_name(case)} is in the logbook. Its search area grows each night that you wait.",
  )
  @select(@selected)
}

pub fn App.discard(edit self) {
  case = @selected_case() else return
  @week.discard(case) catch refusal { return @say(:bad, refusal.message) }
  subject = @week.trails[case].subject()
  truth = "{case_name(case)} was {describe(subject)}"
  match subject {
    :asteroid(_) => @say(:bad, "Oh no. {truth}, and now somebody else will get to name it.")
    :star(_) => @say(:good, "Right: {truth}. +{discard_points}")
    :defect(_) => @say(:good, "Right: {truth}. It will show as × from now on. +{discard_points}")
  }

  @select(@selected)
}

pub fn App.follow_up(edit self) {
  case = @selected_case() else return
  @week.follow_up(case) catch refusal { return @say(:bad, refusal.message) }
  @select_case(case)
  @cursor = origin
  advice = "Put the cursor on it, on either plate, and press Enter. You get one try."
  @say(:plain, "If {case_name(case)} is real, it's in the shaded area. {advice}")
}

pub fn App.move_cursor(edit self, step: Point) {
  // The cursor can go to any cell of the field, and can't leave it.
  claim field.has(@cursor)
  claim if field.has((old @cursor).plus(step)) { @cursor == (old @cursor).plus(step) }

  moved = @cursor.plus(step)
  reach = field.reach
  @cursor = Point { x: moved.x.clamp(-reach.x, reach.x), y: moved.y.clamp(-reach.y, reach.y) }
}

pub fn App.ask_for_hint(edit self) {
  // The cursor, the plate, what's held still and the blinking all stay as they were.
  claim identical(self, App { ..old self, week: @week, notice: @notice })

  if @week.search() is none { return }
  hint = @week.take_hint() catch refusal { return @say(:bad, refusal.message) }
  @say(:plain, "Your supervisor points to the {hint.direction.name}.")
}

pub fn App.mark(edit self) {
  // It links a sighting exactly when the asteroid shows under the cursor, with the plates aligned
  // as the player has them.
  claim if (old @week).search() is some(search) {
    is_right = (old @week).is_target_at(search, old @comparator.alignment, old @cursor)
    @week.trails[search.case].sightings.size
      == (old @week).trails[search.case].sightings.size + if is_right { 1 } else { 0 }
  }

  case = @week.search()?.case else return
  match @week.mark(@comparator.side, @comparator.alignment, @cursor) {
    :empty_sky => return @say(:plain, "That's empty sky, on both plates. Keep looking.")
    :linked => @announce_link(case)
    :wrong(source) => {
      what = if source == @week.trails[case].subject() {
        "That's {case_name(case)} itself, but it's only {describe(source)}. Press d to discard it."
      } else if source is :asteroid(_) {
        "That's a different asteroid, which is in the catalog already. Check its step from A to B."
      } else {
        "That's {describe(source)}, and the exposure is spent."
      }

      @say(:bad, "No link. {what}")
    }
  }

  @select(if @week.is_open(case) { @selected } else { 0 })
}

fn App.announce_link(edit self, case: Size) {
  trail = @week.trails[case]
  if trail.status(@week.night) == :discovered {
    @dialog = :discovery(case)
    @say(:good, "{case_name(case)} is a discovery! +{@week.points_for(trail)}")
  } else {
    night = @week.last_chance(case) else panic("a follow-up that's a dead end is refused")
    @say(
      :good,
      "Linked! {case_name(case)} is real. Find it on another night, by {night_name(night)}.",
    )
  }
}

pub fn App.give_up_search(edit self) {
  @week.give_up_search()
  @say(:plain, "Nothing linked. Either you missed it, or it never was an asteroid.")
  @select(@selected)
}

// What the player would lose by ending the night now.
pub fn App.losses_at_dawn(self) -> List<Text> {
  var losses = List<Text>()
  cases = @week.open_cases()
  queued = cases.count(case => @week.trails[case].status(@week.night) == :queued)
  if queued > 0 {
    losses.push("{queued.with_noun("speck", "specks")} still in the queue")
  }

  if cases.any(case => @week.refusal_to_follow_up(case) is none) {
    losses.push(@week.exposures_left().with_noun("unused exposure", "unused exposures"))
  }

  losses
}

pub fn App.ask_to_end_night(edit self) {
  if @losses_at_dawn().is_empty() { @end_night() } else { @dialog = :end_night }
}

pub fn App.end_night(edit self) {
  were_open = @week.open_cases()
  @week.end_night()
  if @week.is_over { return }

  night = @week.night
  fresh = @week.trails.count(trail => trail.status(night) == :queued)
  cold = were_open.filter(case => @week.trails[case].status(night) == :cold)
  text = night_message(night, @week.survey.forecast[night], fresh, cold)
  @say(if cold.is_empty() { :plain } else { :bad }, text)
  @select(0)
}

// Every cold trail is named, and the rest is shortened if they need the room.
fn night_message(night: Night, weather: Weather, fresh: Size, cold: [Size]) -> Text {
  outlook = "{night_name(night)} night is {weather.name}"
  counts = "{weather.allowance.with_noun("exposure", "exposures")}, and {fresh} new specks"
  advice = if weather == :overcast { " The dome stays shut, so press n." } else { "" }
  names = cold.map(case => case_name(case)).join(", ")
  losses = if cold.is_empty() { "" } else { " Gone cold: {names}." }
  for text in ["{outlook}: {counts}.{advice}{losses}", "{outlook}: {counts}.{losses}"] {
    if tui.wrap([Run { text }], notice_columns).size <= notice_rows { return text }
  }

  "{outlook}.{losses}"
}
