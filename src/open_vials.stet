// Follows a clinic's open vial of one vaccine from session to session.
import sql { Row }
import ./goods { OpenDoses, SessionCount, Vial }

// With no doses, there's no open vial. Days are numbered as by Date.day_number.
pub data OpenVial { doses: OpenDoses = 0, use_by: Int = 0 }

// What one session did. Any other doses in its vials were lost. If it opened and kept a vial,
// `use_by` is the last day on which that was or will be in date, even for part of the day.
pub data Usage is Row {
  day: Int,
  vials_opened: SessionCount,
  doses_given: SessionCount,
  doses_kept: OpenDoses,
  use_by: Int,
}

pub fn Usage.keeps_new_vial(self) -> Bool { @vials_opened > 0 and @doses_kept > 0 }

pub fn OpenVial.doses_on(self, day: Int) -> OpenDoses {
  claim result == if day > @use_by { 0 } else { @doses }

  if day <= @use_by { @doses } else { 0 }
}

// Whether a session that starts with this vial had the doses that it gave and kept.
pub fn OpenVial.allows(self, vial: Vial, usage: Usage) -> Bool {
  usage.doses_given + usage.doses_kept
    <= @doses_on(usage.day) + usage.vials_opened * vial.doses_per_vial
}

// A session finishes the open vial before it opens another, so what it keeps is in the newest.
pub fn OpenVial.after(self, usage: Usage) -> OpenVial {
  use_by = if usage.vials_opened > 0 { usage.use_by } else { @use_by }
  OpenVial { doses: usage.doses_kept, use_by }
}

// ## Reported sessions

// What's open once these sessions have followed `start`.
spec fn left_by(start: OpenVial, sessions: [Usage]) -> (Int, Int) {
  last = sessions.last() else return (start.doses, start.use_by)
  if last.vials_opened > 0 { return (last.doses_kept, last.use_by) }
  (last.doses_kept, left_by(start, sessions[..sessions.size - 1]).1)
}

spec fn is_possible(start: OpenVial, vial: Vial, earlier: [Usage], usage: Usage) -> Bool {
  (doses, use_by) = left_by(start, earlier)
  carried = usage.doses_given + usage.doses_kept - usage.vials_opened * vial.doses_per_vial
  carried <= 0 or (carried <= doses and usage.day <= use_by)
}

// The last day of whichever vial was opened most recently.
spec fn last_day(start: OpenVial, sessions: [Usage]) -> Int {
  newest = sessions.filter(usage => usage.vials_opened > 0).last() else return start.use_by
  newest.use_by
}

spec fn gives_nothing_late(start: OpenVial, vial: Vial, earlier: [Usage], usage: Usage) -> Bool {
  usage.day <= last_day(start, earlier)
    or usage.doses_given <= usage.vials_opened * vial.doses_per_vial
}

// Returns what's open after these sessions, which are in date order, or none if one is impossible.
pub fn OpenVial.follow(self, vial: Vial, sessions: [Usage]) -> OpenVial? {
  claim (result is not none)
    == every at, usage in sessions { is_possible(self, vial, sessions[..at], usage) }

  claim if result is some(left) { (left.doses, left.use_by) == left_by(self, sessions) }

  // No dose is given twice, or both given and kept.
  claim if result is some(left) {
    sessions.sum(usage => usage.doses_given) + left.doses
      <= @doses + sessions.sum(usage => usage.vials_opened) * vial.doses_per_vial
  }

  // However often a vial is put back, a session that finds none in date gives only what it opens.
  claim if result is not none {
    every at, usage in sessions { gives_nothing_late(self, vial, sessions[..at], usage) }
  }

  var open = self
  for at, usage in sessions {
    invariant (open.doses, open.use_by) == left_by(self, sessions[..at])
    invariant open.use_by == last_day(self, sessions[..at])

    if not open.allows(vial, usage) { return none }
    open = open.after(usage)
  }

  open
}

// One of these sessions opened a vial that's in date on this day, both by its own last day and by
// the number that the vaccine has now.
pub spec fn has_vial_in_date(vial: Vial, sessions: [Usage], day: Int) -> Bool {
  vial.keeps_open_days > 0 and any usage in sessions {
    usage.vials_opened > 0 and day <= usage.use_by and day - usage.day <= vial.keeps_open_days
  }
}

// Returns what can be counted on after these sessions, which are in date order. If keeps_open_days
// has been lowered since they were reported, that may be less than they kept.
pub fn left_open(vial: Vial, sessions: [Usage]) -> OpenVial {
  spec openings = sessions.filter(usage => usage.vials_opened > 0)
  claim if vial.keeps_open_days > 0 and openings.last() is some(newest) {
    result.doses == sessions[sessions.size - 1].doses_kept
      and result.use_by == min(newest.use_by, newest.day + vial.keeps_open_days)
  } else {
    result.doses == 0
  }

  // Whichever way the number has changed, no dose counts once its vial is out of date.
  claim every day: Int {
    if result.doses_on(day) > 0 { has_vial_in_date(vial, sessions, day) }
  }

  if vial.keeps_open_days == 0 { return OpenVial {} }
  opening = sessions.last_where(usage => usage.vials_opened > 0) else return OpenVial {}
  OpenVial {
    doses: sessions[sessions.size - 1].doses_kept,
    use_by: min(opening.use_by, opening.day + vial.keeps_open_days),
  }
}

// ## Sessions that waste nothing
// Each opens the fewest vials that it can, and keeps all that it may.

pub data Demand { day: Int, doses: SessionCount }

// `open_doses_used` are from the vial that was open at the start.
pub data Forecast { vials_opened: Size, open_doses_used: OpenDoses }

pub spec data Tally { vials_opened: Int, open_doses_used: Int, kept: Int, use_by: Int }

pub spec fn tally(start: OpenVial, vial: Vial, sessions: [Demand]) -> Tally {
  last = sessions.last() else return Tally {
    vials_opened: 0,
    open_doses_used: 0,
    kept: start.doses,
    use_by: start.use_by,
  }

  before = tally(start, vial, sessions[..sessions.size - 1])
  at_hand = if last.day <= before.use_by { before.kept } else { 0 }
  used = before.open_doses_used
    + if before.vials_opened == 0 { min(at_hand, last.doses) } else { 0 }
  if last.doses <= at_hand {
    return Tally { ..before, open_doses_used: used, kept: at_hand - last.doses }
  }

  opened = (last.doses - at_hand).ceil_div(vial.doses_per_vial)
  Tally {
    vials_opened: before.vials_opened + opened,
    open_doses_used: used,
    kept: if vial.keeps_open_days > 0 {
      at_hand + opened * vial.doses_per_vial - last.doses
    } else {
      0
    },
    use_by: last.day + vial.keeps_open_days,
  }
}

spec fn doses_until(last_day: Int, sessions: [Demand]) -> Int {
  sessions.sum(session => if session.day <= last_day { session.doses } else { 0 })
}

// The vials that they open, if each session loses what it doesn't give.
spec fn opened_if_lost(vial: Vial, sessions: [Demand]) -> Int {
  sessions.sum(session => session.doses.ceil_div(vial.doses_per_vial))
}

fn OpenVial.least_usage(self, vial: Vial, session: Demand) -> Usage {
  // It could be reported as it is, and no fewer vials would do.
  claim result.day == session.day and result.doses_given == session.doses
  claim @allows(vial, result) and result.doses_kept < max(vial.doses_per_vial, @doses + 1)
  claim result.vials_opened == 0
    or @doses_on(session.day) + (result.vials_opened - 1) * vial.doses_per_vial < session.doses

  at_hand = @doses_on(session.day)
  opened = max(session.doses - at_hand, 0).ceil_div(vial.doses_per_vial)
  rest = at_hand + opened * vial.doses_per_vial - session.doses
  is_lost = opened > 0 and vial.keeps_open_days == 0
  Usage {
    day: session.day,
    vials_opened: opened,
    doses_given: session.doses,
    doses_kept: if is_lost { 0 } else { rest },
    use_by: session.day + vial.keeps_open_days,
  }
}

// Returns what these sessions take, which are in date order, if they start with this vial.
pub fn OpenVial.forecast(self, vial: Vial, sessions: [Demand]) -> Forecast {
  claim result.vials_opened == tally(self, vial, sessions).vials_opened
  claim result.open_doses_used == tally(self, vial, sessions).open_doses_used

  // Every dose comes from somewhere, and none comes from the open vial twice or too late.
  claim result.vials_opened * vial.doses_per_vial + result.open_doses_used
    >= sessions.sum(session => session.doses)
  claim result.open_doses_used <= min(@doses, doses_until(@use_by, sessions))

  // Keeping vials never takes more of them, and where nothing is kept it changes nothing.
  claim result.vials_opened <= opened_if_lost(vial, sessions)
  claim if vial.keeps_open_days == 0 and @doses == 0 {
    result.vials_opened == opened_if_lost(vial, sessions)
  }

  var open = self, opened = 0, used = 0
  for at, session in sessions {
    invariant tally(self, vial, sessions[..at]) == Tally {
      vials_opened: opened,
      open_doses_used: used,
      kept: open.doses,
      use_by: open.use_by,
    }

    // Until a vial is opened, what's kept is in the first one. After that, it's in a new one.
    invariant if opened == 0 { open.use_by == @use_by and used + open.doses <= @doses }
    invariant sessions[..at].sum(done => done.doses) + (if opened > 0 { open.doses } else { 0 })
      <= opened * vial.doses_per_vial + used
    invariant 0 <= used <= min(@doses, doses_until(@use_by, sessions[..at]))
    invariant 0 <= opened <= opened_if_lost(vial, sessions[..at])
    invariant if vial.keeps_open_days == 0 and @doses == 0 {
      open.doses == 0 and opened == opened_if_lost(vial, sessions[..at])
    }

    usage = open.least_usage(vial, session)
    if opened == 0 { used += min(open.doses_on(session.day), session.doses) }
    opened += usage.vials_opened
    open = open.after(usage)
  }

  Forecast { vials_opened: opened, open_doses_used: used }
}
