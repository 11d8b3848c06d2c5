// Checks that a change to one day's report leaves that report, and every later one, with the doses
// that it gave and kept. open_vials.stet explains a vial's `use_by` and its `stored_last_day`.
import error
import ./goods { OpenDoses, Vial }
import ./open_vials { OpenVial, Usage }

// One day's stored report, and those of the days before and after it, in date order.
pub data Around { earlier: List<Usage>, stored: Usage?, later: List<Usage> }

// A vial that's already on the books keeps its date, so that a correction can't revive it.
pub fn Around.last_day_to_store(self, vial: Vial, day: Int) -> Int {
  if @stored is some(stored) and stored.keeps_new_vial() { return stored.stored_last_day }
  day + vial.keeps_open_days
}

// Returns what the latest report would leave open, if this day's were `new`, or were withdrawn.
// It fails if that one or any later report would then be impossible.
pub fn Around.open_vial_with(self, vial: Vial, new: Usage?) -> OpenVial {
  // Whatever stored reports were allowed, a new one goes by the number that the vaccine has now.
  claim if succeeds and new is some(usage) {
    usage.doses_given + usage.doses_kept <= usage.vials_opened * vial.doses_per_vial
      or open_vials.has_vial_in_date(vial, @earlier, usage.day)
  }

  if new is some(usage) and not open_vials.left_open(vial, @earlier).allows(vial, usage) {
    fail too_many_doses(vial)
  }

  rest: List<Usage> = if new is some(usage) { [usage] + @later } else { @later }
  if @carryover(vial).follow(vial, rest) is none {
    fail error.conflict(
      "A later report counts on doses that would then be gone or out of date. Correct that first.",
      code: "later_report",
    )
  }

  open_vials.left_open(vial, @earlier + rest)
}

fn too_many_doses(vial: Vial) -> error.Error {
  if vial.keeps_open_days == 0 {
    error.bad_request("The vials that were opened don't hold that many doses.")
  } else {
    error.bad_request("That's more doses than were in the vials opened, and any kept and in date.")
  }
}

// Returns what the earlier reports leave for the later ones, if this day opens no vial.
fn Around.carryover(self, vial: Vial) -> Carryover {
  // If the stored report opened one, then the earlier vial is new to the later reports. So they
  // only have it until its `use_by`, as a new report would.
  if @stored is some(stored) and stored.vials_opened > 0 {
    open = open_vials.left_open(vial, @earlier)
    return Carryover { doses: open.doses, good_until: open.use_by }
  }

  // Otherwise they already count on it, and have it for as long as it was in date.
  opening = @earlier.last_where(usage => usage.vials_opened > 0) else return Carryover {}
  Carryover { doses: @earlier[@earlier.size - 1].doses_kept, good_until: opening.stored_last_day }
}

// ## A series of reports

// The doses that one report leaves for the next, and the last day on which that one may use them.
data Carryover { doses: OpenDoses = 0, good_until: Int = 0 }

fn Carryover.allows(self, vial: Vial, usage: Usage) -> Bool {
  usage.is_covered_by(vial, if usage.day <= @good_until { @doses } else { 0 })
}

// A session finishes the open vial before it opens another, so what it keeps is in the newest.
fn Carryover.after(self, usage: Usage) -> Carryover {
  good_until = if usage.vials_opened > 0 { usage.stored_last_day } else { @good_until }
  Carryover { doses: usage.doses_kept, good_until }
}

// What's open once these sessions have followed `start`.
spec fn left_by(start: Carryover, sessions: [Usage]) -> (Int, Int) {
  last = sessions.last() else return (start.doses, start.good_until)
  if last.vials_opened > 0 { return (last.doses_kept, last.stored_last_day) }
  (last.doses_kept, left_by(start, sessions[..sessions.size - 1]).1)
}

spec fn is_possible(start: Carryover, vial: Vial, earlier: [Usage], usage: Usage) -> Bool {
  (doses, good_until) = left_by(start, earlier)
  carried = usage.doses_given + usage.doses_kept - usage.vials_opened * vial.doses_per_vial
  carried <= 0 or (carried <= doses and usage.day <= good_until)
}

// The last day of whichever vial was opened most recently.
spec fn last_day(start: Carryover, sessions: [Usage]) -> Int {
  newest = sessions.filter(usage => usage.vials_opened > 0).last() else return start.good_until
  newest.stored_last_day
}

spec fn gives_nothing_late(start: Carryover, vial: Vial, earlier: [Usage], usage: Usage) -> Bool {
  usage.day <= last_day(start, earlier)
    or usage.doses_given <= usage.vials_opened * vial.doses_per_vial
}

// Returns what's open after these sessions, which are in date order, or none if one is impossible.
fn Carryover.follow(self, vial: Vial, sessions: [Usage]) -> Carryover? {
  claim (result is not none)
    == every at, usage in sessions { is_possible(self, vial, sessions[..at], usage) }

  claim if result is some(left) { (left.doses, left.good_until) == left_by(self, sessions) }

  // No dose is given twice, or both given and kept.
  claim if result is some(left) {
    sessions.sum(usage => usage.doses_given) + left.doses
      <= @doses + sessions.sum(usage => usage.vials_opened) * vial.doses_per_vial
  }

  // However often a vial is put back, a session that finds none in date gives only what it opens.
  claim if result is not none {
    every at, usage in sessions { gives_nothing_late(self, vial, sessions[..at], usage) }
  }

  var open = self
  for at, usage in sessions {
    invariant (open.doses, open.good_until) == left_by(self, sessions[..at])
    invariant open.good_until == last_day(self, sessions[..at])

    if not open.allows(vial, usage) { return none }
    open = open.after(usage)
  }

  open
}
