// The archive: every pair of plates that has been taken so far. It only ever reads the week.
import ./app { case_name }
import ./camera { Source }
import ./comparator { Comparator, Focus, Slide }
import ./search { Search }
import ./week { Week }

// A wrong mark and giving up are both misses.
pub type Outcome = queue | linked | missed

// One pair of plates, as the archive shows it.
pub data Entry { case: Size, outcome: Outcome, slide: Slide }

// What the case was, if this pair is answered. The words and the highlight both come from here.
pub fn Entry.answer(self) -> Source? {
  if @slide.focus is :object(source) { source } else { none }
}

// A pair is answered if it was linked, or once its case is closed.
fn Entry.new(week: Week, case: Size, outcome: Outcome, take slide: Slide) -> Entry {
  is_answered = outcome == :linked or not week.is_open(case)
  focus: Focus = if is_answered { :object(week.trails[case].subject()) } else { slide.focus }
  Entry { case, outcome, slide: Slide { ..slide, focus } }
}

fn queue_entry(week: Week, case: Size) -> Entry {
  Entry.new(week, case, :queue, Slide.of_speck(case_name(case), week.trails[case].sightings[0]))
}

fn follow_up_entry(week: Week, search: Search) -> Entry {
  is_linked = week.trails[search.case].sightings.any(sighting => sighting.pair == search.pair)
  slide = Slide.of_follow_up(case_name(search.case), search, :nothing)
  Entry.new(week, search.case, if is_linked { :linked } else { :missed }, slide)
}

// Whether these plates were taken for a case that has arrived, and have the outcome that's given.
spec fn Entry.is_on_record(self, week: Week) -> Bool {
  trail = week.trails.get(@case) else return false
  pair = @slide.pair
  was_taken = any search in week.exposures { search.case == @case and search.pair == pair }
  was_seen = any sighting in trail.sightings { sighting.pair == pair }
  trail.sightings[0].pair.night <= week.night and match @outcome {
    :queue => pair == trail.sightings[0].pair
    :linked => was_taken and was_seen
    :missed => was_taken and not was_seen
  }
}

// Whether it has the true answer if that's due. If it isn't, only a queue's pair picks anything
// out, and that's a cell, which doesn't follow the speck.
spec fn Entry.tells_what_is_due(self, week: Week) -> Bool {
  trail = week.trails.get(@case) else return false
  is_closed = week.is_over or trail.status(week.night) is not :queued | :logged
  if is_closed or @outcome == :linked { return @slide.focus == :object(trail.subject()) }
  if @outcome == :queue { @slide.focus is :cell(_) } else { @slide.focus == :nothing }
}

// By case, and then by time.
pub fn entries(week: Week) -> List<Entry> {
  claim every entry in result { entry.is_on_record(week) }
  claim every entry in result { entry.tells_what_is_due(week) }

  var found = List<Entry>()
  for case, trail in week.trails {
    if trail.sightings[0].pair.night > week.night { continue }
    found.push(queue_entry(week, case))
    for search in week.exposures {
      if search.case == case { found.push(follow_up_entry(week, search)) }
    }
  }

  found
}

// Where the player is in the archive. It has its own comparator, so the desk's stays as it was.
pub data Archive { selected: Size, comparator: Comparator }

// Opens it on this case's latest pair, or else on the first row.
pub fn Archive.new(week: Week, case: Size?, desk: Comparator) -> Archive {
  selected = entries(week).find_last_where(entry => entry.case == case) else 0
  Archive { selected, comparator: desk.restarted() }
}

pub fn Archive.move_selection(edit self, week: Week, step: Int) {
  @selected = (@selected + step).clamp(0, entries(week).size - 1)
  @comparator = @comparator.restarted()
}
