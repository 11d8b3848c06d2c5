// Reads what an allocation rests on. Nothing here is proved, so model.tests checks it.
//
// No statement joins plans to reports. For a vaccine that Postgres has no statistics on yet, it
// would search all of one for each of the other.
import sql { Row }
import time { Date }
import server/db { Tx }
import ./access { Manager }
import ./calendar
import ./clinics
import ./goods { Count, Goods, SessionCount, Vial }
import ./holdings { Holding }
import ./need { PastSession, PlannedSession, SessionSize }
import ./stock
import ./vaccines
import ./warnings

// The books for one vaccine, as they are on one day. The Maps are by clinic id, and leave out the
// clinics that have nothing to show.
pub data Books {
  day: Date,
  vial: Vial,
  clinics: List<clinics.Clinic>,
  plans: Map<Int, List<PlannedSession>>,
  history: Map<Int, List<PastSession>>,
  holdings: Map<Int, Holding>,
  used_cm3: Map<Int, Size>,  // by all vaccines
  unreported_sessions: Map<Int, Count>,
  overdue_deliveries: Map<Int, Count>,
  in_depot: Goods,
}

pub fn Books.read(edit tx: Tx, manager: Manager, vaccine_id: Int, cover_days: Int) -> Books {
  day = calendar.today()
  vial = vaccines.find(edit tx, vaccine_id).vial
  lots = holdings.lots(access.all_stock(manager), access.all_deliveries(manager), day)
  totals = holdings.add_up(edit tx, lots.where("vaccine_id = {vaccine_id}"))
  past = read_past(edit tx, manager, vaccine_id, day)
  Books {
    day,
    vial,
    clinics: tx.all<clinics.Clinic>("select * from {access.all_clinics(manager)} order by id"),
    plans: open_plans(edit tx, manager, vaccine_id, cover_days, day),
    history: past.sessions(),
    holdings: Map.of(totals, total => (total.clinic_id, total.holding)),
    used_cm3: holdings.used_cm3(edit tx, lots),
    unreported_sessions: past.count_unreported(day),
    overdue_deliveries: count_overdue(edit tx, manager, vaccine_id, day),
    in_depot: stock.find(edit tx, access.depot(manager), vaccine_id) else Goods {},
  }
}

data Planned is Row { clinic_id: Int, session: PlannedSession }

// A session that's been reported has already taken its vials from the stock.
fn open_plans(
  edit tx: Tx,
  manager: Manager,
  vaccine_id: Int,
  cover_days: Int,
  today: Date,
) -> Map<Int, List<PlannedSession>> {
  rows = tx.all<Planned>("""
    select clinic_id, day - {calendar.epoch} as day, planned_doses as doses
    from {access.all_plans(manager)}
    where vaccine_id = {vaccine_id}
      and day >= {today} and day < {today}::date + {cover_days}::int
      and (clinic_id, day) not in (
        select report.clinic_id, report.day from {access.all_reports(manager)}
        where report.vaccine_id = {vaccine_id} and report.day >= {today})
    order by plan.day
    """)

  var sessions = Map<Int, List<PlannedSession>>()
  for row in rows { sessions.get_or_insert(row.clinic_id, []).push(row.session) }
  sessions
}

data Counted is Row { clinic_id: Int, count: Count }

fn count_overdue(edit tx: Tx, manager: Manager, vaccine_id: Int, today: Date) -> Map<Int, Count> {
  rows = tx.all<Counted>("""
    select clinic_id, count(*) from {access.all_deliveries(manager)}
    join {access.allocation_days()} using (allocation_id)
    where vaccine_id = {vaccine_id} and status = 'on_the_way'
      and allocated_on < {calendar.epoch} + {warnings.overdue_cutoff(today)}::int
    group by clinic_id
    """)
  Map.of(rows, row => (row.clinic_id, row.count))
}

// ## Past sessions

data ClinicDay is Row { clinic_id: Int, day: Int }
data PastPlan is Row { key: ClinicDay, planned_doses: SessionSize }

data PastReport is Row {
  key: ClinicDay,
  vials_opened: SessionCount,
  doses_given: SessionCount,
  ran_out: Bool,
}

// The plans and reports that an estimate looks back on, including today's. The reports are in date
// order.
data Past { plans: List<PastPlan>, reports: List<PastReport> }

fn read_past(edit tx: Tx, manager: Manager, vaccine_id: Int, today: Date) -> Past {
  plans = tx.all<PastPlan>("""
    select clinic_id, day - {calendar.epoch} as day, planned_doses from {access.all_plans(manager)}
    where vaccine_id = {vaccine_id}
      and day between {today}::date - {need.history_days}::int and {today}
    """)
  reports = tx.all<PastReport>("""
    select clinic_id, day - {calendar.epoch} as day, vials_opened, doses_given, ran_out
    from {access.all_reports(manager)}
    where vaccine_id = {vaccine_id} and day >= {today}::date - {need.history_days}::int
    order by report.day
    """)
  Past { plans, reports }
}

// Pairs each report with its plan, if it had one.
fn Past.sessions(self) -> Map<Int, List<PastSession>> {
  planned = Map.of(@plans, plan => (plan.key, plan.planned_doses))
  var sessions = Map<Int, List<PastSession>>()
  for report in @reports {
    sessions.get_or_insert(report.key.clinic_id, []).push(PastSession {
      day: report.key.day,
      planned_doses: planned.get(report.key),
      vials_opened: report.vials_opened,
      doses_given: report.doses_given,
      ran_out: report.ran_out,
    })
  }

  sessions
}

// Today's session may still be to come, so it doesn't count.
fn Past.count_unreported(self, today: Date) -> Map<Int, Count> {
  reported = Set.of(@reports.map(report => report.key))
  var counts = Map<Int, Count>()
  for plan in @plans {
    if plan.key.day < today.day_number() and not reported.has(plan.key) {
      counts.get_or_insert(plan.key.clinic_id, 0) += 1
    }
  }

  counts
}
