// Decides an allocation from the books as they are now. It saves nothing.
import json { Json }
import sql { Row }
import time { Date }
import server/db { Tx }
import server/row_ids { Id }
import ./access { Clinics, Manager }
import ./books { Books }
import ./clinics
import ./goods { Count, Goods, Item, OpenDoses, Vial }
import ./holdings { Holding }
import ./need { Need }
import ./open_vials { OpenVial }
import ./sharing { Limit }

// The allocation is for the sessions in this many days, beginning with today.
pub type CoverDays = Int where 1 <= it <= need.max_cover_days

pub const usual_cover_days = 28

pub data Request is Json { vaccine_id: Int, cover_days: CoverDays = usual_cover_days }

// What one clinic is sent, with the facts that decided it, as it's saved and shown.
pub data ShareRecord is Row {
  clinic_id: Id<Clinics>,
  clinic_name: Text,
  need: Need,
  free_cm3: Size,
  open_syringes_missing: OpenDoses,  // before the delivery
  usable_before: Count,
  usable_after: Count,
  sent: Goods,
  limited_by: List<Limit>,

  // Why it may have less than the books show. Shares that older builds saved have no counts.
  unreported_sessions: Count?,
  overdue_deliveries: Count?,
}

pub data Proposal { day: Date, vial: Vial, shares: List<ShareRecord>, left: Goods }

pub fn make(edit tx: Tx, manager: Manager, request: Request) -> Proposal {
  decide(Books.read(edit tx, manager, request.vaccine_id, request.cover_days))
}

// ## Deciding

spec fn held_by(books: Books, id: Int) -> Goods { books.holdings.get(id)?.goods else Goods {} }

spec fn open_at(books: Books, id: Int) -> OpenVial { books.holdings.get(id)?.open else OpenVial {} }

// The share's figures are this clinic's own.
spec fn is_share_of(books: Books, share: ShareRecord, clinic: clinics.Clinic) -> Bool {
  id = clinic.id.value
  share.clinic_id.value == id
    and share.free_cm3 == max(clinic.cold_space_cm3 - (books.used_cm3.get(id) else 0), 0)
    and share.usable_before == books.vial.usable(held_by(books, id), open_at(books, id).doses)
    and share.unreported_sessions == (books.unreported_sessions.get(id) else 0)
    and share.overdue_deliveries == (books.overdue_deliveries.get(id) else 0)
}

// The share in the terms that sharing.stet states its rules in.
spec fn as_divided(books: Books, share: ShareRecord) -> sharing.Share {
  held = held_by(books, share.clinic_id.value)
  sharing.Share {
    candidate: sharing.Candidate {
      need: share.need.vials_needed,
      held,
      open_doses: open_at(books, share.clinic_id.value).doses,
      open_doses_used: share.need.open_doses_used,
      free_cm3: share.free_cm3,
    },
    sent: share.sent,
    usable: share.usable_after,
  }
}

// The claims carry the division's rules over to the shares that are shown and saved.
fn decide(books: Books) -> Proposal {
  claim result.shares.size == books.clinics.size
  claim every at, share in result.shares { is_share_of(books, share, books.clinics[at]) }
  claim every share in result.shares {
    id = share.clinic_id.value
    share.need == need.estimate(
      books.plans.get(id) else [],
      books.history.get(id) else [],
      books.vial,
      open_at(books, id),
    )
  }

  spec divided = result.shares.map(share => as_divided(books, share))
  claim every at, share in result.shares {
    share.open_syringes_missing == divided[at].candidate.open_syringes_missing(books.vial)
  }

  // Nothing else decides what's sent, so a share's two counts can't change it.
  claim divided
    == sharing.divide(books.vial, books.in_depot, divided.map(share => share.candidate)).shares

  claim sharing.is_fair(books.vial, divided, result.left)
  claim every share in divided {
    sharing.is_safe(books.vial, share) and not sharing.is_eligible(books.vial, share, result.left)
  }

  claim every item: Item {
    divided.sum(share => share.sent.count(item)) + result.left.count(item)
      == books.in_depot.count(item)
  }

  claim every at, share in result.shares {
    every limit: Limit {
      share.limited_by.has(limit)
        == sharing.is_stopped_by(books.vial, divided[at], result.left, limit)
    }
  }

  needs = books.clinics.map(clinic => need_of(books, clinic.id.value))
  candidates = List.filled_by(needs.size, at => candidate_for(books, books.clinics[at], needs[at]))
  division = sharing.divide(books.vial, books.in_depot, candidates)
  shares = List.filled_by(needs.size, at => {
    record_of(books, books.clinics[at], needs[at], division.shares[at], division.left)
  })

  prove shares.map(share => as_divided(books, share)) == division.shares
  Proposal { day: books.day, vial: books.vial, shares, left: division.left }
}

fn holding_of(books: Books, id: Int) -> Holding { books.holdings.get(id) else Holding {} }

fn need_of(books: Books, id: Int) -> Need {
  need.estimate(
    books.plans.get(id) else [],
    books.history.get(id) else [],
    books.vial,
    holding_of(books, id).open,
  )
}

fn candidate_for(books: Books, clinic: clinics.Clinic, estimate: Need) -> sharing.Candidate {
  holding = holding_of(books, clinic.id.value)
  used_cm3 = books.used_cm3.get(clinic.id.value) else 0

  // A refrigerator can be overfull, as when one of two has broken down.
  free_cm3 = max(clinic.cold_space_cm3 - used_cm3, 0)
  sharing.Candidate {
    need: estimate.vials_needed,
    held: holding.goods,
    open_doses: holding.open.doses,
    open_doses_used: estimate.open_doses_used,
    free_cm3,
  }
}

fn record_of(
  books: Books,
  clinic: clinics.Clinic,
  estimate: Need,
  share: sharing.Share,
  left: Goods,
) -> ShareRecord {
  ShareRecord {
    clinic_id: clinic.id,
    clinic_name: clinic.name,
    need: estimate,
    free_cm3: share.candidate.free_cm3,
    open_syringes_missing: share.candidate.open_syringes_missing(books.vial),
    usable_before: books.vial.usable(share.candidate.held, share.candidate.open_doses),
    usable_after: share.usable,
    sent: share.sent,
    limited_by: share.limits(books.vial, left),
    unreported_sessions: books.unreported_sessions.get(clinic.id.value) else 0,
    overdue_deliveries: books.overdue_deliveries.get(clinic.id.value) else 0,
  }
}
