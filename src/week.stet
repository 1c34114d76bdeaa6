// The rules of the game: one week of nights, and what the player may do in it.
import ./calendar { Night, night_count }
import ./camera { Defect }
import ./survey { Survey }
import ./trail { Trail }

// What the player gets for rightly discarding a faulty pixel or a variable star.
pub const discard_points = 1

pub table Refusal | message: Str {
  closed          | "That case is closed."
  already_logged  | "That's in the logbook already."
}

// A case is known by its position in `trails`.
pub type Week {
  pub readonly survey: Survey,
  pub readonly trails: List<Trail>,
  pub readonly night: Night = 0,
  pub readonly is_over: Bool = false,
  // The faulty pixels that the player has identified.
  pub readonly known_defects: List<Defect> = [],
}
  // Nothing that the player does changes the sky, the camera or the weather.
  claim every method { @survey == old @survey }

pub fn Week.new(take survey: Survey) -> Week {
  trails = survey.specks.map(speck => Trail.new(speck))
  Week { survey, trails }
}

pub fn Week.is_open(self, case: Size) -> Bool { not @is_over and @trails[case].is_open(@night) }

// Tonight's queue, and then the logbook.
pub fn Week.open_cases(self) -> List<Size> {
  var queue = List<Size>(), logbook = List<Size>()
  for case, trail in @trails {
    if not @is_open(case) { continue }
    if trail.status(@night) == :queued { queue.push(case) } else { logbook.push(case) }
  }

  queue + logbook
}

pub fn Week.log(edit self, case: Size) {
  if not @is_open(case) { fail Refusal.closed }
  if @trails[case].status(@night) == :logged { fail Refusal.already_logged }
  @trails[case].log()
}

pub fn Week.discard(edit self, case: Size) {
  if not @is_open(case) { fail Refusal.closed }
  @trails[case].discard()
  if @trails[case].subject() is :defect(defect) { @known_defects.push_unique(defect) }
}

pub fn Week.end_night(edit self) {
  if @night < night_count - 1 { @night += 1 } else { @is_over = true }
}

pub fn Week.points_for(self, trail: Trail) -> Int {
  match trail.status(@night) {
    :discovered => trail.family().points
    :discarded if trail.subject() is not :asteroid(_) => discard_points
    else => 0
  }
}

pub fn Week.score(self) -> Int { @trails.sum(trail => @points_for(trail)) }
