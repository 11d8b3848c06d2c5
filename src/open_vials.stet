// Follows a clinic's open vial of one vaccine from session to session. Days are numbered as by
// Date.day_number.
//
// A kept vial has two dates. They're the same unless its vaccine's keeps_open_days has changed.
// - Its `stored_last_day` is the last on which it was or will be in date, even for part of the day.
//   It's saved with the report that opened it, and stored reports may use its doses until then.
// - Its `use_by` is that day, or sooner if the vaccine now keeps for less time. It's the one that
//   users see, and that new reports and estimates go by.
import sql { Row }
import ./goods { OpenDoses, SessionCount, Vial }

// With no doses, there's no open vial.
pub data OpenVial { doses: OpenDoses = 0, use_by: Int = 0 }

// What one session did. Any other doses in its vials were lost.
pub data Usage is Row {
  day: Int,
  vials_opened: SessionCount,
  doses_given: SessionCount,
  doses_kept: OpenDoses,
  stored_last_day: Int,  // of the vial that it opened and kept, if any
}

pub fn Usage.keeps_new_vial(self) -> Bool { @vials_opened > 0 and @doses_kept > 0 }

// Whether the session had the doses that it gave and kept, if it started with this many.
pub fn Usage.is_covered_by(self, vial: Vial, open_doses: OpenDoses) -> Bool {
  @doses_given + @doses_kept <= open_doses + @vials_opened * vial.doses_per_vial
}

pub fn OpenVial.doses_on(self, day: Int) -> OpenDoses {
  claim result == if day > @use_by { 0 } else { @doses }

  if day <= @use_by { @doses } else { 0 }
}

pub fn OpenVial.allows(self, vial: Vial, usage: Usage) -> Bool {
  usage.is_covered_by(vial, @doses_on(usage.day))
}

// ## Reported sessions

// One of these sessions opened a vial that's in date on this day, both by its stored last day and
// by the number that the vaccine has now.
pub spec fn has_vial_in_date(vial: Vial, sessions: [Usage], day: Int) -> Bool {
  vial.keeps_open_days > 0 and any usage in sessions {
    usage.vials_opened > 0
      and day <= usage.stored_last_day
      and day - usage.day <= vial.keeps_open_days
  }
}

// Returns what can be counted on after these sessions, which are in date order. If keeps_open_days
// has been lowered since they were reported, that may be less than they kept.
pub fn left_open(vial: Vial, sessions: [Usage]) -> OpenVial {
  spec openings = sessions.filter(usage => usage.vials_opened > 0)
  claim if vial.keeps_open_days > 0 and openings.last() is some(newest) {
    result.doses == sessions[sessions.size - 1].doses_kept
      and result.use_by == min(newest.stored_last_day, newest.day + vial.keeps_open_days)
  } else {
    result.doses == 0
  }

  // Whichever way the number has changed, no dose counts once its vial is out of date.
  claim every day: Int {
    if result.doses_on(day) > 0 { has_vial_in_date(vial, sessions, day) }
  }

  if vial.keeps_open_days == 0 { return OpenVial {} }
  opening = sessions.last_where(usage => usage.vials_opened > 0) else return OpenVial {}
  OpenVial {
    doses: sessions[sessions.size - 1].doses_kept,
    use_by: min(opening.stored_last_day, opening.day + vial.keeps_open_days),
  }
}

// ## Sessions that waste nothing
// Each opens the fewest vials that it can, and keeps all that it may.

pub data Demand { day: Int, doses: SessionCount }

// `open_doses_used` are from the vial that was open at the start.
pub data Forecast { vials_opened: Size, open_doses_used: OpenDoses }

pub spec data Tally { vials_opened: Int, open_doses_used: Int, kept: Int, use_by: Int }

pub spec fn tally(start: OpenVial, vial: Vial, sessions: [Demand]) -> Tally {
  last = sessions.last() else return Tally {
    vials_opened: 0,
    open_doses_used: 0,
    kept: start.doses,
    use_by: start.use_by,
  }

  before = tally(start, vial, sessions[..sessions.size - 1])
  at_hand = if last.day <= before.use_by { before.kept } else { 0 }
  used = before.open_doses_used
    + if before.vials_opened == 0 { min(at_hand, last.doses) } else { 0 }
  if last.doses <= at_hand {
    return Tally { ..before, open_doses_used: used, kept: at_hand - last.doses }
  }

  opened = (last.doses - at_hand).ceil_div(vial.doses_per_vial)
  Tally {
    vials_opened: before.vials_opened + opened,
    open_doses_used: used,
    kept: if vial.keeps_open_days > 0 {
      at_hand + opened * vial.doses_per_vial - last.doses
    } else {
      0
    },
    use_by: last.day + vial.keeps_open_days,
  }
}

spec fn doses_until(last_day: Int, sessions: [Demand]) -> Int {
  sessions.sum(session => if session.day <= last_day { session.doses } else { 0 })
}

// The vials that they open, if each session loses what it doesn't give.
spec fn opened_if_lost(vial: Vial, sessions: [Demand]) -> Int {
  sessions.sum(session => session.doses.ceil_div(vial.doses_per_vial))
}

fn OpenVial.least_usage(self, vial: Vial, session: Demand) -> Usage {
  // It could be reported as it is, and no fewer vials would do.
  claim result.day == session.day and result.doses_given == session.doses
  claim @allows(vial, result) and result.doses_kept < max(vial.doses_per_vial, @doses + 1)
  claim result.vials_opened == 0
    or @doses_on(session.day) + (result.vials_opened - 1) * vial.doses_per_vial < session.doses

  at_hand = @doses_on(session.day)
  opened = max(session.doses - at_hand, 0).ceil_div(vial.doses_per_vial)
  rest = at_hand + opened * vial.doses_per_vial - session.doses
  is_lost = opened > 0 and vial.keeps_open_days == 0
  Usage {
    day: session.day,
    vials_opened: opened,
    doses_given: session.doses,
    doses_kept: if is_lost { 0 } else { rest },
    stored_last_day: session.day + vial.keeps_open_days,
  }
}

// Returns what these sessions take, which are in date order, if they start with this vial.
pub fn OpenVial.forecast(self, vial: Vial, sessions: [Demand]) -> Forecast {
  claim result.vials_opened == tally(self, vial, sessions).vials_opened
  claim result.open_doses_used == tally(self, vial, sessions).open_doses_used

  // Every dose comes from somewhere, and none comes from the open vial twice or too late.
  claim result.vials_opened * vial.doses_per_vial + result.open_doses_used
    >= sessions.sum(session => session.doses)
  claim result.open_doses_used <= min(@doses, doses_until(@use_by, sessions))

  // Keeping vials never takes more of them, and where nothing is kept it changes nothing.
  claim result.vials_opened <= opened_if_lost(vial, sessions)
  claim if vial.keeps_open_days == 0 and @doses == 0 {
    result.vials_opened == opened_if_lost(vial, sessions)
  }

  var open = self, opened = 0, used = 0
  for at, session in sessions {
    invariant tally(self, vial, sessions[..at]) == Tally {
      vials_opened: opened,
      open_doses_used: used,
      kept: open.doses,
      use_by: open.use_by,
    }

    // Until a vial is opened, what's kept is in the first one. After that, it's in a new one.
    invariant if opened == 0 { open.use_by == @use_by and used + open.doses <= @doses }
    invariant sessions[..at].sum(done => done.doses) + (if opened > 0 { open.doses } else { 0 })
      <= opened * vial.doses_per_vial + used
    invariant 0 <= used <= min(@doses, doses_until(@use_by, sessions[..at]))
    invariant 0 <= opened <= opened_if_lost(vial, sessions[..at])
    invariant if vial.keeps_open_days == 0 and @doses == 0 {
      open.doses == 0 and opened == opened_if_lost(vial, sessions[..at])
    }

    usage = open.least_usage(vial, session)
    if opened == 0 { used += min(open.doses_on(session.day), session.doses) }
    opened += usage.vials_opened
    open.doses = usage.doses_kept
    if usage.vials_opened > 0 { open.use_by = session.day + vial.keeps_open_days }
  }

  Forecast { vials_opened: opened, open_doses_used: used }
}
