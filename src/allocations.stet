// The manager's allocations. Making one takes its goods out of the depot's stock, and puts a
// delivery on the way to each clinic that gets anything.
import error
import format
import json { Json }
import sql { Row }
import time { Date }
import server/db { Page, Tx }
import server/http { Created }
import server/row
import server/verbs { Verbs }
import ./access { Manager }
import ./deliveries
import ./explanation { ShareView }
import ./goods { Goods, Vial }
import ./inputs { Paging }
import ./proposal { CoverDays, Proposal, Request, ShareRecord }
import ./vaccines

// The division takes a step for each vial, so millions of them take seconds. It can't move to
// another thread, since it runs inside the transaction.
pub const max_work = 60s

pub fn add_routes(edit router: http.Router<access.Login>) {
  router.with(http.Options { cpu: max_work, time_limit: max_work * 2 }, group => {
    group.query("GET /allocations/preview", preview)
    group.change("POST /allocations", allocate)
  })

  router.read("GET /allocations", list_allocations)
  router.query("GET /allocations/:id", show_allocation)
}

// A preview has no id.
data Summary is Json, Row {
  id: Int?,
  vaccine_id: Int,
  day: Date,
  cover_days: CoverDays,
  left_at_depot: Goods,
}

data Allocation is Json { summary: format.Flat<Summary>, shares: List<ShareView> }

fn summarize(request: Request, proposed: Proposal) -> Summary {
  Summary {
    id: none,
    vaccine_id: request.vaccine_id,
    day: proposed.day,
    cover_days: request.cover_days,
    left_at_depot: proposed.left,
  }
}

fn view(summary: Summary, vial: Vial, shares: [ShareRecord]) -> Allocation {
  Allocation {
    summary: format.Flat(summary),
    shares: shares.map(share => explanation.view(share, vial, summary.cover_days)),
  }
}

data PreviewQuery is http.Query {
  vaccine_id: Int,
  cover_days: CoverDays = proposal.usual_cover_days,
}

fn preview(manager: Manager, edit tx: Tx, query: PreviewQuery) -> Allocation {
  request = Request { vaccine_id: query.vaccine_id, cover_days: query.cover_days }
  proposed = proposal.make(edit tx, manager, request)
  view(summarize(request, proposed), proposed.vial, proposed.shares)
}

data SavedShare is Row { allocation_id: Int, share: ShareRecord }

// The shares are worked out in the transaction that saves them, so nothing that they rest on can
// change in between.
fn allocate(manager: Manager, edit tx: Tx, request: Request) -> Created<Allocation> {
  proposed = proposal.make(edit tx, manager, request)
  left = proposed.left
  id = row.required(tx.execute_one<Int>("""
    insert into {access.all_allocations(manager)}
      (vaccine_id, day, cover_days, vials, syringes, diluents, mixing_syringes)
    values ({request.vaccine_id}, {proposed.day}, {request.cover_days},
      {left.vials}, {left.syringes}, {left.diluents}, {left.mixing_syringes})
    returning id
    """))

  saved = proposed.shares.map(share => SavedShare { allocation_id: id, share })
  _ = tx.insert_all(access.all_shares(manager), saved)
  deliveries.send(edit tx, manager, id, request.vaccine_id, proposed.shares)
  Created(view(Summary { ..summarize(request, proposed), id }, proposed.vial, proposed.shares))
}

fn list_allocations(manager: Manager, paging: Paging) -> Page<Summary> {
  db.page<Summary>(access.all_allocations(manager), "id desc", paging.page())
}

fn show_allocation(manager: Manager, edit tx: Tx, id: Int) -> Allocation {
  allocations = access.all_allocations(manager)
  summary = error.found(tx.one<Summary>("select * from {allocations} where id = {id}"))
  shares = tx.all<ShareRecord>(
    "select * from {access.all_shares(manager)} where allocation_id = {id} order by clinic_id"
  )
  view(summary, vaccines.find(edit tx, summary.vaccine_id).vial, shares)
}
