// Reads what an allocation rests on. Nothing here is proved, so model.tests checks it.
import sql { Row }
import time { Date }
import server/db { Tx }
import ./access { Manager }
import ./calendar
import ./clinics
import ./goods { Count, Goods, Vial }
import ./holdings { Holding }
import ./need { PastSession, PlannedSession }
import ./stock
import ./vaccines
import ./warnings

// The books for one vaccine, as they are on one day. The Maps are by clinic id.
pub data Books {
  day: Date,
  vial: Vial,
  clinics: List<clinics.Clinic>,
  plans: Map<Int, List<PlannedSession>>,
  history: Map<Int, List<PastSession>>,
  holdings: Map<Int, Holding>,
  used_cm3: Map<Int, Size>,  // by all vaccines
  unreported_sessions: Map<Int, Count>,
  overdue_deliveries: Map<Int, Count>,
  in_depot: Goods,
}

pub fn Books.read(edit tx: Tx, manager: Manager, vaccine_id: Int, cover_days: Int) -> Books {
  day = calendar.today()
  vial = vaccines.find(edit tx, vaccine_id).vial
  lots = holdings.lots(access.all_stock(manager), access.all_deliveries(manager), day)
  totals = holdings.add_up(edit tx, lots.where("vaccine_id = {vaccine_id}"))
  Books {
    day,
    vial,
    clinics: tx.all<clinics.Clinic>("select * from {access.all_clinics(manager)} order by id"),
    plans: open_plans(edit tx, manager, vaccine_id, cover_days, day),
    history: past_sessions(edit tx, manager, vaccine_id, day),
    holdings: Map.of(totals, total => (total.clinic_id, total.holding)),
    used_cm3: holdings.used_cm3(edit tx, lots),
    unreported_sessions: count_unreported(edit tx, manager, vaccine_id, day),
    overdue_deliveries: count_overdue(edit tx, manager, vaccine_id, day),
    in_depot: stock.find(edit tx, access.depot(manager), vaccine_id) else Goods {},
  }
}

// ## The statements
// Each of these returns a Map by clinic id, without the clinics that have nothing to show.
// None joins plans to reports. For a vaccine that Postgres has no statistics on yet, it would
// search all of one for each of the other.

data Planned is Row { clinic_id: Int, session: PlannedSession }

// A session that's been reported has already taken its vials from the stock.
fn open_plans(
  edit tx: Tx,
  manager: Manager,
  vaccine_id: Int,
  cover_days: Int,
  today: Date,
) -> Map<Int, List<PlannedSession>> {
  rows = tx.all<Planned>("""
    select clinic_id, day - {calendar.epoch} as day, planned_doses as doses
    from {access.all_plans(manager)}
    where vaccine_id = {vaccine_id}
      and day >= {today} and day < {today}::date + {cover_days}::int
      and (clinic_id, day) not in (
        select report.clinic_id, report.day from {access.all_reports(manager)}
        where report.vaccine_id = {vaccine_id} and report.day >= {today})
    order by plan.day
    """)

  var sessions = Map<Int, List<PlannedSession>>()
  for row in rows { sessions.get_or_insert(row.clinic_id, []).push(row.session) }
  sessions
}

fn recent_plans(manager: Manager, vaccine_id: Int, today: Date) -> sql.Rows<access.Plans> {
  access.all_plans(manager)
    .where("vaccine_id = {vaccine_id} and day >= {today}::date - {need.history_days}::int")
}

fn recent_reports(manager: Manager, vaccine_id: Int, today: Date) -> sql.Rows<access.Reports> {
  access.all_reports(manager)
    .where("vaccine_id = {vaccine_id} and day >= {today}::date - {need.history_days}::int")
}

data Reported is Row { clinic_id: Int, session: PastSession }

fn past_sessions(
  edit tx: Tx,
  manager: Manager,
  vaccine_id: Int,
  today: Date,
) -> Map<Int, List<PastSession>> {
  reports = recent_reports(manager, vaccine_id, today)

  // Later plans have no reports yet, and would only slow the statement down.
  plans = recent_plans(manager, vaccine_id, today).where("day <= {today}")

  // In place of a join, each group has a day's report and its plan, if it had one.
  rows = tx.all<Reported>("""
    select clinic_id, day - {calendar.epoch} as day, max(planned_doses) as planned_doses,
      max(vials_opened) as vials_opened, max(doses_given) as doses_given, bool_or(ran_out) as ran_out
    from (
      select clinic_id, day, null as planned_doses, vials_opened, doses_given, ran_out,
        true as is_report
      from {reports}
      union all
      select clinic_id, day, planned_doses, 0, 0, false, false from {plans}) as records
    group by records.day, clinic_id having bool_or(is_report)
    order by records.day
    """)

  var sessions = Map<Int, List<PastSession>>()
  for row in rows { sessions.get_or_insert(row.clinic_id, []).push(row.session) }
  sessions
}

data Counted is Row { clinic_id: Int, count: Count }

fn count_unreported(
  edit tx: Tx,
  manager: Manager,
  vaccine_id: Int,
  today: Date,
) -> Map<Int, Count> {
  rows = tx.all<Counted>("""
    select clinic_id, count(*) from (
      select clinic_id, day from {recent_plans(manager, vaccine_id, today)} where day < {today}
      except
      select clinic_id, day from {recent_reports(manager, vaccine_id, today)}
    ) as unreported
    group by clinic_id
    """)
  Map.of(rows, row => (row.clinic_id, row.count))
}

fn count_overdue(edit tx: Tx, manager: Manager, vaccine_id: Int, today: Date) -> Map<Int, Count> {
  rows = tx.all<Counted>("""
    select clinic_id, count(*) from {access.all_deliveries(manager)}
    join {access.allocation_days()} using (allocation_id)
    where vaccine_id = {vaccine_id} and status = 'on_the_way'
      and allocated_on < {calendar.epoch} + {warnings.overdue_cutoff(today)}::int
    group by clinic_id
    """)
  Map.of(rows, row => (row.clinic_id, row.count))
}
