// Works out an allocation from the books as they are now. It saves nothing.
import json { Json }
import sql { Row }
import time { Date }
import server/db { Tx }
import server/row_ids { Id }
import ./access { Clinics, Manager }
import ./calendar
import ./clinics
import ./goods { Count, Goods, Vial }
import ./need { Need, PastSession, SessionSize }
import ./sharing { Limit }
import ./stock
import ./vaccines

// The allocation is for the sessions in this many days, beginning with today.
pub type CoverDays = Int where 1 <= it <= need.max_cover_days

pub const usual_cover_days = 28

pub data Request is Json { vaccine_id: Int, cover_days: CoverDays = usual_cover_days }

// What one clinic is sent, with the facts that decided it.
pub data Share is Row {
  clinic_id: Id<Clinics>,
  clinic_name: Text,
  need: Need,
  free_cm3: Size,
  usable_before: Count,
  usable_after: Count,
  sent: Goods,
  limited_by: List<Limit>,
}

pub data Proposal { day: Date, shares: List<Share>, left: Goods }

pub fn make(edit tx: Tx, manager: Manager, request: Request) -> Proposal {
  vial = vaccines.find(edit tx, request.vaccine_id).vial
  day = calendar.today()
  listed = tx.all<clinics.Clinic>("select * from {access.all_clinics(manager)} order by id")
  plans = open_plans(edit tx, manager, request, day)
  history = past_sessions(edit tx, manager, request.vaccine_id, day)
  holdings = holdings_by_clinic(edit tx, manager, request.vaccine_id)

  var needs = List<Need>(), candidates = List<sharing.Clinic>()
  for clinic in listed {
    id = clinic.id.value
    estimate = need.estimate(plans.get(id) else [], history.get(id) else [], vial.doses_per_vial)
    holding = holdings.get(id) else Holding { clinic_id: id, held: Goods {}, used_cm3: 0 }

    // A refrigerator can be overfull, as when one of two has broken down.
    free_cm3 = max(clinic.cold_space_cm3 - holding.used_cm3, 0)
    candidates.push(sharing.Clinic { need: estimate.vials_needed, held: holding.held, free_cm3 })
    needs.push(estimate)
  }

  in_depot = stock.find(edit tx, access.depot(manager), request.vaccine_id) else Goods {}
  division = sharing.divide(vial, in_depot, candidates)
  shares = List.filled_by(listed.size, at => {
    describe(listed[at], needs[at], division.shares[at], vial, division.left)
  })

  Proposal { day, shares, left: division.left }
}

fn describe(
  clinic: clinics.Clinic,
  estimate: Need,
  share: sharing.Share,
  vial: Vial,
  left: Goods,
) -> Share {
  Share {
    clinic_id: clinic.id,
    clinic_name: clinic.name,
    need: estimate,
    free_cm3: share.clinic.free_cm3,
    usable_before: vial.usable(share.clinic.held),
    usable_after: share.usable,
    sent: share.sent,
    limited_by: share.limits(vial, left),
  }
}

// ## Reading the books
// Each of these returns a Map by clinic id, without the clinics that have nothing to show.

data Planned is Row { clinic_id: Int, sizes: List<SessionSize> }

// A session that's been reported has already taken its vials from the stock.
fn open_plans(
  edit tx: Tx,
  manager: Manager,
  request: Request,
  today: Date,
) -> Map<Int, List<SessionSize>> {
  rows = tx.all<Planned>("""
    select clinic_id, array_agg(planned_doses) as sizes from {access.all_plans(manager)}
    where vaccine_id = {request.vaccine_id}
      and day >= {today} and day < {today}::date + {request.cover_days}::int
      and not exists (
        select 1 from {access.all_reports(manager)}
        where (report.clinic_id, report.vaccine_id, report.day)
          = (plan.clinic_id, plan.vaccine_id, plan.day))
    group by clinic_id
    """)
  Map.of(rows, row => (row.clinic_id, row.sizes))
}

data Reported is Row { clinic_id: Int, session: PastSession }

fn past_sessions(
  edit tx: Tx,
  manager: Manager,
  vaccine_id: Int,
  today: Date,
) -> Map<Int, List<PastSession>> {
  rows = tx.all<Reported>("""
    select clinic_id, planned_doses, vials_opened, doses_given, ran_out
    from {access.all_reports(manager)}
    left join {access.all_plans(manager)} using (clinic_id, vaccine_id, day)
    where vaccine_id = {vaccine_id} and day >= {today}::date - {need.history_days}::int
    """)

  var sessions = Map<Int, List<PastSession>>()
  for row in rows { sessions.get_or_insert(row.clinic_id, []).push(row.session) }
  sessions
}

// `held` is of the one vaccine, and `used_cm3` is the space that all vaccines take. Both include
// what's on its way.
data Holding is Row { clinic_id: Int, held: Goods, used_cm3: Size }

fn holdings_by_clinic(edit tx: Tx, manager: Manager, vaccine_id: Int) -> Map<Int, Holding> {
  rows = tx.all<Holding>("""
    select clinic_id,
      sum(vials * vial_cm3)::bigint as used_cm3,
      sum(case when vaccine_id = {vaccine_id} then vials else 0 end)::bigint as vials,
      sum(case when vaccine_id = {vaccine_id} then syringes else 0 end)::bigint as syringes,
      sum(case when vaccine_id = {vaccine_id} then diluents else 0 end)::bigint as diluents,
      sum(case when vaccine_id = {vaccine_id} then mixing_syringes else 0 end)::bigint
        as mixing_syringes
    from (
      select clinic_id, vaccine_id, vials, syringes, diluents, mixing_syringes
      from {access.all_stock(manager)} where clinic_id is not null
      union all
      select clinic_id, vaccine_id, vials, syringes, diluents, mixing_syringes
      from {access.all_deliveries(manager)} where status = 'on_the_way') as held
    join {access.vaccines()} on vaccine.id = vaccine_id
    group by clinic_id
    """)
  Map.of(rows, row => (row.clinic_id, row))
}
