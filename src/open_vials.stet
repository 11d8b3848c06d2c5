// Follows a clinic's open vial of one vaccine from session to session.
import sql { Row }
import ./goods { OpenDoses, SessionCount, Vial }

// With no doses, there's no open vial. Days are numbered as by Date.day_number.
pub data OpenVial { doses: OpenDoses = 0, use_by: Int = 0 }

// What one session did. Any other doses in its vials were lost.
pub data Usage is Row {
  day: Int,
  vials_opened: SessionCount,
  doses_given: SessionCount,
  doses_kept: OpenDoses,
}

pub fn OpenVial.doses_on(self, day: Int) -> OpenDoses {
  claim result == if day > @use_by { 0 } else { @doses }

  if day <= @use_by { @doses } else { 0 }
}

// Whether a session that starts with this vial had the doses that it gave and kept.
pub fn OpenVial.allows(self, vial: Vial, usage: Usage) -> Bool {
  usage.doses_given + usage.doses_kept
    <= @doses_on(usage.day) + usage.vials_opened * vial.doses_per_vial
}

// A session finishes the open vial before it opens another, so what it keeps is in the newest.
pub fn OpenVial.after(self, vial: Vial, usage: Usage) -> OpenVial {
  use_by = if usage.vials_opened > 0 { usage.day + vial.keeps_open_days } else { @use_by }
  OpenVial { doses: usage.doses_kept, use_by }
}

// What's open once these sessions have followed `start`.
spec fn left_by(start: OpenVial, vial: Vial, sessions: [Usage]) -> (Int, Int) {
  last = sessions.last() else return (start.doses, start.use_by)
  if last.vials_opened > 0 { return (last.doses_kept, last.day + vial.keeps_open_days) }
  (last.doses_kept, left_by(start, vial, sessions[..sessions.size - 1]).1)
}

spec fn is_possible(start: OpenVial, vial: Vial, earlier: [Usage], usage: Usage) -> Bool {
  (doses, use_by) = left_by(start, vial, earlier)
  carried = usage.doses_given + usage.doses_kept - usage.vials_opened * vial.doses_per_vial
  carried <= 0 or (carried <= doses and usage.day <= use_by)
}

// Returns what's open after these sessions, which are in date order, or none if one is impossible.
pub fn OpenVial.follow(self, vial: Vial, sessions: [Usage]) -> OpenVial? {
  claim (result is not none)
    == every at, usage in sessions { is_possible(self, vial, sessions[..at], usage) }

  claim if result is some(left) { (left.doses, left.use_by) == left_by(self, vial, sessions) }

  // No dose is given twice, or both given and kept.
  claim if result is some(left) {
    sessions.sum(usage => usage.doses_given) + left.doses
      <= @doses + sessions.sum(usage => usage.vials_opened) * vial.doses_per_vial
  }

  // However often a vial is put back, nothing is given from it after its last day.
  claim if result is not none and every usage in sessions { usage.vials_opened == 0 } {
    every usage in sessions { usage.day <= @use_by or usage.doses_given == 0 }
  }

  var open = self
  for at, usage in sessions {
    invariant (open.doses, open.use_by) == left_by(self, vial, sessions[..at])

    if not open.allows(vial, usage) { return none }
    open = open.after(vial, usage)
  }

  open
}
