// The state of the interface, and what the player can do to it.
import ./asteroid { top_speed }
import ./calendar { night_name }
import ./camera { Source }
import ./comparator { Comparator, Slide }
import ./geometry { Area }
import ./survey { Survey }
import ./week { Week, discard_points }

pub type Tone = plain | good | bad

// What the game last had to say.
pub data Notice { text: Text, tone: Tone = :plain }

pub data App {
  seed: u32,
  week: Week,
  // A position in the week's open cases.
  selected: Size = 0,
  comparator: Comparator = Comparator {},
  notice: Notice,
}

pub fn App.new(seed: u32) -> App {
  text = "Watch the highlighted speck as the plates blink. If it jumps, press a to hold the camera "
    + "still: a faulty pixel stops jumping, and an asteroid doesn't."
  App { seed, week: Week.new(Survey.new(seed)), notice: Notice { text } }
}

pub fn case_name(case: Size) -> Text { "S{(case + 1).zero_pad(2)}" }

fn describe(source: Source) -> Str {
  match source {
    :asteroid(_) => "an asteroid"
    :defect(_) => "a faulty pixel"
    :star(star) => if star.shine is :variable(_) { "a variable star" } else { "an ordinary star" }
  }
}

pub fn App.selected_case(self) -> Size? { @week.open_cases().get(@selected) }

// The selected case's latest sighting.
pub fn App.slide(self) -> Slide? {
  case = try @selected_case()
  latest = @week.trails[case].latest()
  focus = latest.place().minus(latest.pair.center)
  Slide {
    title: case_name(case),
    pair: latest.pair,
    area: Area { center: focus, reach: top_speed },
    focus,
  }
}

fn App.say(edit self, tone: Tone, text: Str) { @notice = Notice { text, tone } }

// Each case begins with the stars held still, so that a jump always means the same thing.
fn App.select(edit self, position: Int) {
  @selected = position.clamp(0, max(@week.open_cases().size - 1, 0))
  @comparator = Comparator { is_blinking: @comparator.is_blinking }
}

pub fn App.move_selection(edit self, step: Int) { @select(@selected + step) }

pub fn App.log(edit self) {
  case = @selected_case() else return
  @week.log(case) catch refusal { return @say(:bad, refusal.message) }
  @say(
    :plain,
    "{case_name(case)} is in the logbook. Its search area grows each night that you wait.",
  )
  @select(@selected)
}

pub fn App.discard(edit self) {
  case = @selected_case() else return
  @week.discard(case) catch refusal { return @say(:bad, refusal.message) }
  subject = @week.trails[case].subject()
  truth = "{case_name(case)} was {describe(subject)}"
  match subject {
    :asteroid(_) => @say(:bad, "Oh no. {truth}, and now somebody else will get to name it.")
    :star(_) => @say(:good, "Right: {truth}. +{discard_points}")
    :defect(_) => @say(:good, "Right: {truth}. It will show as × from now on. +{discard_points}")
  }

  @select(@selected)
}

pub fn App.end_night(edit self) {
  were_open = @week.open_cases()
  @week.end_night()
  night = @week.night
  weather = @week.survey.forecast[night]
  fresh = @week.trails.count(trail => trail.status(night) == :queued)
  var text = "{night_name(night)} night is {weather.name}: "
    + "{weather.allowance.with_noun("exposure", "exposures")}, and {fresh} new specks."

  cold = were_open.filter(case => @week.trails[case].status(night) == :cold)
  if not cold.is_empty() {
    text.add(" Gone cold: {cold.map(case => case_name(case)).join(", ")}.")
  }

  @say(if cold.is_empty() { :plain } else { :bad }, text)
  @select(0)
}
