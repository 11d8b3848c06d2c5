// Works out an allocation from the books as they are now. It saves nothing.
import json { Json }
import sql { Row }
import time { Date }
import server/db { Tx }
import server/row_ids { Id }
import ./access { Clinics, Manager }
import ./calendar
import ./clinics
import ./goods { Count, Goods, Item, OpenDoses, Vial }
import ./need { Need, PastSession, PlannedSession }
import ./open_vials { OpenVial }
import ./sharing { Limit }
import ./stock
import ./vaccines
import ./warnings

// The allocation is for the sessions in this many days, beginning with today.
pub type CoverDays = Int where 1 <= it <= need.max_cover_days

pub const usual_cover_days = 28

pub data Request is Json { vaccine_id: Int, cover_days: CoverDays = usual_cover_days }

// What one clinic is sent, with the facts that decided it.
pub data Share is Row {
  clinic_id: Id<Clinics>,
  clinic_name: Text,
  need: Need,
  free_cm3: Size,
  open_syringes_missing: OpenDoses,  // before the delivery
  usable_before: Count,
  usable_after: Count,
  sent: Goods,
  limited_by: List<Limit>,

  // Why it may have less than the books show. Shares that older builds saved have no counts.
  unreported_sessions: Count?,
  overdue_deliveries: Count?,
}

pub data Proposal { day: Date, shares: List<Share>, left: Goods }

// All that an allocation of one vaccine rests on. The Maps are by clinic id.
data Books {
  day: Date,
  vial: Vial,
  clinics: List<clinics.Clinic>,
  plans: Map<Int, List<PlannedSession>>,
  history: Map<Int, List<PastSession>>,
  holdings: Map<Int, Holding>,
  unreported_sessions: Map<Int, Count>,
  overdue_deliveries: Map<Int, Count>,
  in_depot: Goods,
}

pub fn make(edit tx: Tx, manager: Manager, request: Request) -> Proposal {
  day = calendar.today()
  decide(Books {
    day,
    vial: vaccines.find(edit tx, request.vaccine_id).vial,
    clinics: tx.all<clinics.Clinic>("select * from {access.all_clinics(manager)} order by id"),
    plans: open_plans(edit tx, manager, request, day),
    history: past_sessions(edit tx, manager, request.vaccine_id, day),
    holdings: holdings_by_clinic(edit tx, manager, request.vaccine_id, day),
    unreported_sessions: count_unreported(edit tx, manager, request.vaccine_id, day),
    overdue_deliveries: count_overdue(edit tx, manager, request.vaccine_id, day),
    in_depot: stock.find(edit tx, access.depot(manager), request.vaccine_id) else Goods {},
  })
}

// ## Deciding

spec fn held_by(books: Books, id: Int) -> Goods { books.holdings.get(id)?.held else Goods {} }

spec fn open_at(books: Books, id: Int) -> OpenVial { books.holdings.get(id)?.open else OpenVial {} }

// The share's figures are this clinic's own.
spec fn is_share_of(books: Books, share: Share, clinic: clinics.Clinic) -> Bool {
  id = clinic.id.value
  share.clinic_id.value == id
    and share.free_cm3 == max(clinic.cold_space_cm3 - (books.holdings.get(id)?.used_cm3 else 0), 0)
    and share.usable_before == books.vial.usable(held_by(books, id), open_at(books, id).doses)
    and share.unreported_sessions == (books.unreported_sessions.get(id) else 0)
    and share.overdue_deliveries == (books.overdue_deliveries.get(id) else 0)
}

// The share in the terms that sharing.stet states its rules in.
spec fn as_divided(books: Books, share: Share) -> sharing.Share {
  held = held_by(books, share.clinic_id.value)
  sharing.Share {
    clinic: sharing.Clinic {
      need: share.need.vials_needed,
      held,
      open_doses: open_at(books, share.clinic_id.value).doses,
      open_doses_used: share.need.open_doses_used,
      free_cm3: share.free_cm3,
    },
    sent: share.sent,
    usable: share.usable_after,
  }
}

// The claims carry the division's rules over to the shares that are shown and saved.
fn decide(books: Books) -> Proposal {
  claim result.shares.size == books.clinics.size
  claim every at, share in result.shares { is_share_of(books, share, books.clinics[at]) }
  claim every share in result.shares {
    id = share.clinic_id.value
    share.need == need.estimate(
      books.plans.get(id) else [],
      books.history.get(id) else [],
      books.vial,
      open_at(books, id),
    )
  }

  spec divided = result.shares.map(share => as_divided(books, share))
  claim every at, share in result.shares {
    share.open_syringes_missing == divided[at].clinic.open_syringes_missing(books.vial)
  }

  // Nothing else decides what's sent, so a share's two counts can't change it.
  claim divided
    == sharing.divide(books.vial, books.in_depot, divided.map(share => share.clinic)).shares

  claim sharing.is_fair(books.vial, divided, result.left)
  claim every share in divided {
    sharing.is_safe(books.vial, share) and not sharing.is_eligible(books.vial, share, result.left)
  }

  claim every item: Item {
    divided.sum(share => share.sent.count(item)) + result.left.count(item)
      == books.in_depot.count(item)
  }

  claim every at, share in result.shares {
    every limit: Limit {
      share.limited_by.has(limit)
        == sharing.is_stopped_by(books.vial, divided[at], result.left, limit)
    }
  }

  needs = books.clinics.map(clinic => books.need_of(clinic.id.value))
  candidates = List.filled_by(needs.size, at => books.candidate(books.clinics[at], needs[at]))
  division = sharing.divide(books.vial, books.in_depot, candidates)
  shares = List.filled_by(needs.size, at => {
    books.describe(books.clinics[at], needs[at], division.shares[at], division.left)
  })

  prove shares.map(share => as_divided(books, share)) == division.shares
  Proposal { day: books.day, shares, left: division.left }
}

fn Books.holding_of(self, id: Int) -> Holding {
  @holdings.get(id) else Holding { clinic_id: id, held: Goods {}, open: OpenVial {}, used_cm3: 0 }
}

fn Books.need_of(self, id: Int) -> Need {
  need.estimate(@plans.get(id) else [], @history.get(id) else [], @vial, @holding_of(id).open)
}

fn Books.candidate(self, clinic: clinics.Clinic, estimate: Need) -> sharing.Clinic {
  holding = @holding_of(clinic.id.value)

  // A refrigerator can be overfull, as when one of two has broken down.
  free_cm3 = max(clinic.cold_space_cm3 - holding.used_cm3, 0)
  sharing.Clinic {
    need: estimate.vials_needed,
    held: holding.held,
    open_doses: holding.open.doses,
    open_doses_used: estimate.open_doses_used,
    free_cm3,
  }
}

fn Books.describe(
  self,
  clinic: clinics.Clinic,
  estimate: Need,
  share: sharing.Share,
  left: Goods,
) -> Share {
  Share {
    clinic_id: clinic.id,
    clinic_name: clinic.name,
    need: estimate,
    free_cm3: share.clinic.free_cm3,
    open_syringes_missing: share.clinic.open_syringes_missing(@vial),
    usable_before: @vial.usable(share.clinic.held, share.clinic.open_doses),
    usable_after: share.usable,
    sent: share.sent,
    limited_by: share.limits(@vial, left),
    unreported_sessions: @unreported_sessions.get(clinic.id.value) else 0,
    overdue_deliveries: @overdue_deliveries.get(clinic.id.value) else 0,
  }
}

// ## Reading the books
// Each of these returns a Map by clinic id, without the clinics that have nothing to show.
// None joins plans to reports. For a vaccine that Postgres has no statistics on yet, it would
// search all of one for each of the other.

data Planned is Row { clinic_id: Int, session: PlannedSession }

// A session that's been reported has already taken its vials from the stock.
fn open_plans(
  edit tx: Tx,
  manager: Manager,
  request: Request,
  today: Date,
) -> Map<Int, List<PlannedSession>> {
  rows = tx.all<Planned>("""
    select clinic_id, day - {calendar.epoch} as day, planned_doses as doses
    from {access.all_plans(manager)}
    where vaccine_id = {request.vaccine_id}
      and day >= {today} and day < {today}::date + {request.cover_days}::int
      and (clinic_id, day) not in (
        select report.clinic_id, report.day from {access.all_reports(manager)}
        where report.vaccine_id = {request.vaccine_id} and report.day >= {today})
    order by plan.day
    """)

  var sessions = Map<Int, List<PlannedSession>>()
  for row in rows { sessions.get_or_insert(row.clinic_id, []).push(row.session) }
  sessions
}

data Reported is Row { clinic_id: Int, session: PastSession }

fn past_sessions(
  edit tx: Tx,
  manager: Manager,
  vaccine_id: Int,
  today: Date,
) -> Map<Int, List<PastSession>> {
  rows = tx.all<Reported>("""
    select clinic_id, day - {calendar.epoch} as day, planned_doses, vials_opened, doses_given, ran_out
    from (
      select clinic_id, day, vials_opened, doses_given, ran_out, is_report,
        max(planned_doses) over (partition by day, clinic_id) as planned_doses
      from (
        select clinic_id, vaccine_id, day, null as planned_doses, vials_opened, doses_given, ran_out,
          true as is_report
        from {access.all_reports(manager)}
        union all
        select clinic_id, vaccine_id, day, planned_doses, 0, 0, false, false
        from {access.all_plans(manager)}) as records
      where vaccine_id = {vaccine_id}
        and day >= {today}::date - {need.history_days}::int and (is_report or day <= {today})
    ) as paired
    where is_report
    order by paired.day
    """)

  var sessions = Map<Int, List<PastSession>>()
  for row in rows { sessions.get_or_insert(row.clinic_id, []).push(row.session) }
  sessions
}

// `held` and `open` are of the one vaccine, and `used_cm3` is the space that all vaccines take.
// What's on its way is included.
data Holding is Row { clinic_id: Int, held: Goods, open: OpenVial, used_cm3: Size }

fn holdings_by_clinic(
  edit tx: Tx,
  manager: Manager,
  vaccine_id: Int,
  today: Date,
) -> Map<Int, Holding> {
  lots = stock.held_or_on_the_way(access.all_stock(manager), access.all_deliveries(manager), today)
  rows = tx.all<Holding>("""
    select clinic_id,
      sum({stock.lot_cm3})::bigint as used_cm3,
      sum(case when vaccine_id = {vaccine_id} then vials else 0 end)::bigint as vials,
      sum(case when vaccine_id = {vaccine_id} then syringes else 0 end)::bigint as syringes,
      sum(case when vaccine_id = {vaccine_id} then diluents else 0 end)::bigint as diluents,
      sum(case when vaccine_id = {vaccine_id} then mixing_syringes else 0 end)::bigint
        as mixing_syringes,
      max(case when vaccine_id = {vaccine_id} then open_doses else 0 end) as doses,
      coalesce(max(open_use_by - {calendar.epoch}) filter (where vaccine_id = {vaccine_id}), 0)
        as use_by
    from {lots}
    join {access.vaccines()} on vaccine.id = vaccine_id
    group by clinic_id
    """)
  Map.of(rows, row => (row.clinic_id, row))
}

data Counted is Row { clinic_id: Int, count: Count }

fn count_unreported(
  edit tx: Tx,
  manager: Manager,
  vaccine_id: Int,
  today: Date,
) -> Map<Int, Count> {
  rows = tx.all<Counted>("""
    select clinic_id, count(*) from (
      select clinic_id, day from {access.all_plans(manager)}
      where vaccine_id = {vaccine_id}
        and day >= {today}::date - {need.history_days}::int and day < {today}
      except
      select clinic_id, day from {access.all_reports(manager)}
      where vaccine_id = {vaccine_id} and day >= {today}::date - {need.history_days}::int
    ) as unreported
    group by clinic_id
    """)
  Map.of(rows, row => (row.clinic_id, row.count))
}

fn count_overdue(edit tx: Tx, manager: Manager, vaccine_id: Int, today: Date) -> Map<Int, Count> {
  rows = tx.all<Counted>("""
    select clinic_id, count(*) from {access.all_deliveries(manager)}
    join {access.allocation_days()} using (allocation_id)
    where vaccine_id = {vaccine_id} and status = 'on_the_way'
      and allocated_on < {today}::date - {warnings.days_to_arrive}::int
    group by clinic_id
    """)
  Map.of(rows, row => (row.clinic_id, row.count))
}
