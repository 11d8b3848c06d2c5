// Estimates how many vials a clinic really needs, from its plans and from how past sessions went.
import json { Json }
import sql { Row }
import ./goods { DosesPerVial, OpenDoses, SessionCount, Vial, Vials }
import ./open_vials { Demand, Forecast, OpenVial, tally }

// A clinic has at most one session a day for each vaccine.
pub type SessionSize = Int where 1 <= it <= 5000

// The longest time that an allocation can cover, and how far back an estimate looks.
pub const max_cover_days = 90
pub const history_days = 90

// With fewer past sessions than this, one odd day would set a clinic's share.
const min_sessions = 3

// So that wasting vials can't earn a clinic much of the others' stock.
const max_extra_loss_percent = 25

// Days are numbered as in open_vials.stet.
pub data PlannedSession is Row { day: Int, doses: SessionSize }

pub data PastSession is Row {
  day: Int,
  planned_doses: SessionSize?,
  vials_opened: SessionCount,
  doses_given: SessionCount,
  ran_out: Bool,
}

pub data Need is Json, Row {
  planned_sessions: Int,
  planned_doses: Int,
  turnout_percent: Int,
  expected_doses: Int,
  open_doses_used: OpenDoses,  // from the vial that's open today
  doses_left_in_vials: Int,    // not given from the vials that the sessions open
  extra_loss_percent: Int,
  vials_needed: Vials,
}

type Percent = Int where 0 <= it <= 100

// ## The rules, as the claims state them
// These have the numbers from NOTES.md written out, so that a slip in a constant isn't shared.

// The plan that a session is measured against. It's 0 if there was none, or if it wasn't held.
spec fn plan_of(session: PastSession) -> Int {
  if session.doses_given == 0 and not session.ran_out { 0 } else { session.planned_doses else 0 }
}

// The doses that a session counts for. One with no plan adds nothing to the total.
spec fn attendance(session: PastSession) -> Int {
  planned = plan_of(session)
  least = if session.ran_out { planned } else { 0 }
  max(least, min(session.doses_given, 2 * planned))
}

spec fn total_planned(past: [PastSession]) -> Int { past.sum(session => plan_of(session)) }

// Enough planned sessions were held, and had vaccine for everyone who came.
spec fn shows_turnout(past: [PastSession]) -> Bool {
  past.count(session => plan_of(session) > 0 and not session.ran_out) >= 3
}

spec fn turnout_of(past: [PastSession]) -> Int {
  planned = total_planned(past)
  if planned == 0 or not shows_turnout(past) { return 100 }
  min((100 * past.sum(session => attendance(session))).ceil_div(planned), 100)
}

spec fn fewest_for(past: [PastSession], vial: Vial) -> Int {
  given = past.map(session => Demand { day: session.day, doses: session.doses_given })
  tally(OpenVial {}, vial, given).vials_opened
}

// Adding `extra` to these vials adds no more than the share that the clinic spills, or a quarter.
spec fn is_within_spills(past: [PastSession], vial: Vial, vials: Int, extra: Int) -> Bool {
  fewest = fewest_for(past, vial)
  if past.size < 3 or fewest <= 0 { return extra <= 0 }
  spilled = max(past.sum(session => session.vials_opened) - fewest, 0)
  extra * fewest <= vials * spilled and 4 * extra <= vials
}

// The most that may be added. Nothing here divides, so no rounding can hide in it.
spec fn is_allowance(past: [PastSession], vial: Vial, vials: Int, extra: Int) -> Bool {
  is_within_spills(past, vial, vials, extra) and not is_within_spills(past, vial, vials, extra + 1)
}

// The doses that a session gives, if this much of its plan comes.
spec fn given_at(size: Int, turnout: Int) -> Int { max((size * turnout).ceil_div(100), 1) }

spec fn expected_at(planned: [PlannedSession], turnout: Int) -> [Demand] {
  planned.map(plan => Demand {
    day: plan.day,
    doses: min(given_at(plan.doses, turnout), plan.doses),
  })
}

// The vials that a session opens, if nothing is spilled or kept.
spec fn opened_at(size: Int, turnout: Int, per_vial: DosesPerVial) -> Int {
  given_at(size, turnout).ceil_div(per_vial)
}

// ## Estimating

// A session that wasn't held says nothing about turnout, so it counts as one with no plan.
fn PastSession.counted_plan(self) -> SessionSize? {
  was_held = @doses_given > 0 or @ran_out
  if was_held { @planned_doses } else { none }
}

// A busy day can make up for one quiet day of its size. If the clinic ran out, more people may have
// come than got a dose, so that session counts as no less than planned.
fn PastSession.counted_doses(self) -> Int {
  claim 0 <= result <= 2 * (@planned_doses else 0) and result == attendance(self)

  planned = @counted_plan() else return 0
  doses = min(@doses_given, 2 * planned)
  if @ran_out { max(doses, planned) } else { doses }
}

// Returns how much of its planned doses a clinic gives. Its plans are what it asks for, so this is
// never over 100.
fn turnout_percent(past: [PastSession]) -> Percent {
  claim result == turnout_of(past)

  complete = past.count(session => session.counted_plan() is not none and not session.ran_out)
  if complete < min_sessions { return 100 }

  planned = past.sum(session => Int(session.counted_plan() else 0))
  counted = past.sum(session => session.counted_doses())
  min((100 * counted).ceil_div(planned), 100)
}

// A clinic is allowed `extra` more vials for every `per` that its doses take.
data SpillRate { extra: Size = 0, per: Size = 1 } where per > 0

fn SpillRate.extra_vials(self, vials: Vials) -> Size { vials * @extra / @per }

// This is only shown to the manager. Working from it would round the allowance down twice.
fn SpillRate.percent(self) -> Size { 100 * @extra / @per }

// Returns how many more vials a clinic opens than its doses take, as when it spills some.
fn spill_rate(past: [PastSession], vial: Vial) -> SpillRate {
  claim every vials: Vials {
    extra = vials * result.extra / result.per
    4 * extra <= vials and is_allowance(past, vial, vials, extra)
  }

  claim if vial.keeps_open_days == 0 {
    fewest_for(past, vial) == past.sum(session => session.doses_given.ceil_div(vial.doses_per_vial))
  }

  given = past.map(session => Demand { day: session.day, doses: session.doses_given })
  fewest = OpenVial {}.forecast(vial, given).vials_opened
  spilled = past.sum(session => Int(session.vials_opened)) - fewest
  if past.size < min_sessions or fewest == 0 or spilled <= 0 { return SpillRate {} }
  if 100 * spilled > max_extra_loss_percent * fewest {
    return SpillRate { extra: max_extra_loss_percent, per: 100 }
  }

  SpillRate { extra: spilled, per: fewest }
}

// Every planned session expects someone, so that a clinic with a poor turnout can recover.
fn expected_doses(planned: SessionSize, turnout: Percent) -> SessionSize {
  max((planned * turnout).ceil_div(100), 1)
}

// `planned` has each session that the allocation covers. It and `past` are in date order.
pub fn estimate(
  planned: [PlannedSession],
  past: [PastSession],
  vial: Vial,
  open: OpenVial,
) -> Need {
  require planned.size <= max_cover_days
  spec per_vial = vial.doses_per_vial

  // Its need is just the vials that its turnout will open, and its allowance for spills.
  spec rule = tally(open, vial, expected_at(planned, turnout_of(past)))
  claim is_allowance(past, vial, rule.vials_opened, result.vials_needed - rule.vials_opened)
  claim result.open_doses_used == rule.open_doses_used

  // There's a dose for everyone who's expected, and the open vial only counts while it's in date.
  claim result.vials_needed * per_vial + result.open_doses_used
    >= result.expected_doses
    >= planned.size
  claim result.open_doses_used <= open.doses
  claim if every plan in planned { plan.day > open.use_by } { result.open_doses_used == 0 }

  // If nothing is kept, then however small its sessions are, the clinic can open a vial at each,
  // and give every dose that's expected there without using what an earlier session left.
  spec opened = planned.sum(plan => opened_at(plan.doses, turnout_of(past), per_vial))
  claim if vial.keeps_open_days == 0 and open.doses == 0 {
    rule.vials_opened == opened and result.vials_needed >= opened >= planned.size
  }

  // The manager is shown the figures that decided it.
  claim result.planned_sessions == planned.size
    and result.planned_doses == planned.sum(plan => plan.doses)
  claim result.turnout_percent == turnout_of(past)
  claim is_allowance(past, vial, 100, result.extra_loss_percent)
  claim result.expected_doses == planned.sum(plan => given_at(plan.doses, turnout_of(past)))
  claim result.expected_doses + result.doses_left_in_vials
    == rule.vials_opened * per_vial + result.open_doses_used

  // It's never given over a quarter more than its own plans would open if nothing were kept.
  claim 4 * result.vials_needed <= 5 * planned.sum(plan => plan.doses.ceil_div(per_vial))

  turnout = turnout_percent(past)
  expected =
    planned.map(plan => Demand { day: plan.day, doses: expected_doses(plan.doses, turnout) })
  doses = expected.sum(session => Int(session.doses))
  prove expected == expected_at(planned, turnout_of(past))
  Forecast { vials_opened: vials, open_doses_used } = open.forecast(vial, expected)
  prove expected.sum(session => session.doses.ceil_div(per_vial)) == opened
  prove every plan in planned {
    opened_at(plan.doses, turnout, per_vial) <= plan.doses.ceil_div(per_vial)
  }

  prove vials <= planned.sum(plan => plan.doses.ceil_div(per_vial))

  spills = spill_rate(past, vial)
  Need {
    planned_sessions: planned.size,
    planned_doses: planned.sum(plan => Int(plan.doses)),
    turnout_percent: turnout,
    expected_doses: doses,
    open_doses_used,
    doses_left_in_vials: vials * vial.doses_per_vial + open_doses_used - doses,
    extra_loss_percent: spills.percent(),
    vials_needed: vials + spills.extra_vials(vials),
  }
}

// ## Harm that the estimate must never do

// Otherwise a clinic that was sent too little would be sent less the next time.
pub proof fn running_out_never_lowers_turnout(
  before: [PastSession],
  last: PastSession,
  after: [PastSession],
) {
  require last.ran_out and after == before + [last]
  claim turnout_percent(after) >= turnout_percent(before)

  counted = before.sum(session => attendance(session))
  a_full_plan_lowers_no_percent(
    counted,
    total_planned(before),
    attendance(last),
    last.planned_doses else 0,
  )
}

proof fn a_full_plan_lowers_no_percent(counted: Int, planned: Int, doses: Int, plan: Int) {
  require 0 <= plan <= doses and counted >= 0
  claim if planned > 0 {
    (100 * (counted + doses)).ceil_div(planned + plan)
      >= min((100 * counted).ceil_div(planned), 100)
  }
}

// However many people a session had to turn away, the clinic is no worse off than if it had given
// all that it planned.
pub proof fn turning_people_away_costs_nothing(
  others: [PastSession],
  full: PastSession,
  cut_short: PastSession,
) {
  require full.planned_doses is some(planned) and full.doses_given == planned
  require cut_short.planned_doses == full.planned_doses and cut_short.ran_out
  claim turnout_of(others + [cut_short]) >= turnout_of(others + [full])
}

// A clinic never loses by saying that a session ran out, even in a correction.
pub proof fn admitting_a_stock_out_costs_nothing(others: [PastSession], session: PastSession) {
  claim turnout_of(others + [PastSession { ..session, ran_out: true }])
    >= turnout_of(others + [session])
}

// A clinic neither loses nor gains by saying that a session wasn't held, wherever that falls among
// its reports.
pub proof fn calling_a_session_off_leaves_turnout_alone(
  earlier: [PastSession],
  called_off: PastSession,
  later: [PastSession],
) {
  require called_off.doses_given == 0 and not called_off.ran_out
  claim turnout_of(earlier + [called_off] + later) == turnout_of(earlier + later)
}

// Whatever the sizes of its sessions, a clinic that repeats its plans is expected to give as many
// of their doses as it did before.
pub proof fn turnout_covers_the_doses_given(past: [PastSession]) {
  given = past.sum(session => min(session.doses_given, session.planned_doses else 0))
  claim turnout_percent(past) * total_planned(past) >= 100 * given
}

// A clinic is marked down if it gave fewer doses than it planned, and no mix of small sessions can
// hide that.
pub proof fn padded_plans_are_marked_down(past: [PastSession], percent: Size) {
  require past.size >= 3
  require every session in past {
    session.planned_doses is not none and session.doses_given > 0 and not session.ran_out
  }

  require 100 * past.sum(session => session.doses_given) <= percent * total_planned(past)
  claim turnout_percent(past) <= percent
}
