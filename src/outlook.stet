// Which nights a trail can still be followed up on, going by the telescope time that's left.
import ./calendar { Night, night_count }
import ./geometry { Point }
import ./trail { Trail, can_wait, longest_wait }
import ./weather { Forecast }

// `spent` is the number of follow-up exposures that have been taken tonight.
pub data Outlook { forecast: Forecast, tonight: Night, spent: Size }

// Whether a follow-up on this night could lead to a discovery, for an asteroid with these sightings
// and this step. It goes only by what the player can see.
pub spec fn Outlook.could_discover(self, trail: Trail, step: Point, night: Night) -> Bool {
  waited = night - trail.latest().pair.night
  spent = if night == @tonight { @spent } else { 0 }
  has_exposure = night >= @tonight and spent < @forecast[night].allowance
  has_later_night = any later in 0..night_count {
    0 < later - night <= longest_wait(step) and @forecast[later] != :overcast
  }

  can_finish = if trail.sightings.size == 1 { has_later_night } else { waited != 0 }
  has_exposure and waited <= longest_wait(step) and can_finish
}

// Whether there's a deadline exactly when a discovery is still possible, and no later night would
// do.
pub spec fn Outlook.is_deadline(self, trail: Trail, step: Point, deadline: Night?) -> Bool {
  (if deadline is some(last) { @could_discover(trail, step, last) })
    and every night in 0..night_count {
      if @could_discover(trail, step, night) { deadline is some(last) and night <= last }
    }
}

// Whether a trail that got its second sighting on this night would have no night for its third.
pub fn Outlook.is_dead_end(self, trail: Trail, night: Night) -> Bool {
  if trail.sightings.size > 1 { return false }
  for later in night + 1..night_count {
    if @forecast[later].allowance > 0 and can_wait(trail.family(), later - night) { return false }
  }

  true
}

// The last night on which a follow-up of an open trail could still lead to its discovery.
pub fn Outlook.last_chance(self, trail: Trail) -> Night? {
  spec step = trail.motion()
  claim if trail.is_open(@tonight) { @is_deadline(trail, step, result) }

  for night in reverse @tonight..night_count {
    // Every later night has been ruled out.
    invariant every later in night..night_count {
      not (trail.is_open(@tonight) and @could_discover(trail, step, later))
    }

    left = @forecast[night].allowance - if night == @tonight { @spent } else { 0 }
    is_barred = trail.was_linked_on(night) or @is_dead_end(trail, night)
    if left > 0 and trail.is_warm(night) and not is_barred { return night }
  }

  none
}
