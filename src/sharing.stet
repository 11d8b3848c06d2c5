// Divides the depot's stock of one vaccine among the clinics.
//
// A clinic is raised one usable vial at a time. Each step sends whatever that takes: usually a vial
// with its supplies, but only the supplies if the clinic holds a vial that lacks them.
import json { Json }
import sql { Row }
import ./goods { Count, Goods, Vial, Vials }

pub data Clinic {
  need: Vials,  // for the days that the allocation covers, which are the same for every clinic
  held: Goods,  // including what's on its way
  free_cm3: Size,
}

pub data Share {
  clinic: Clinic,
  sent: Goods,
  usable: Count,  // The vials that the clinic can use, once `sent` has arrived.
}

pub data Division { shares: List<Share>, left: Goods }

// Returns what the clinic's next usable vial would take from the depot, or none if it isn't
// eligible.
fn Share.next_step(self, vial: Vial, left: Goods) -> Goods? {
  if @usable >= @clinic.need { return none }
  step = @missing_for_next(vial)
  if @has_room_for(vial, step) and left.covers(step) { step } else { none }
}

fn Share.missing_for_next(self, vial: Vial) -> Goods {
  vial.shortfall(@clinic.held.plus(@sent), @usable + 1)
}

fn Share.has_room_for(self, vial: Vial, step: Goods) -> Bool {
  (@sent.vials + step.vials) * vial.vial_cm3 <= @clinic.free_cm3
}

// A clinic's place in the queue. `at` is its position among the clinics.
data Turn { usable: Vials, need: Vials, at: Size }

// Days of supply are usable / need, times the days covered. They're compared without dividing, so
// nothing is rounded. A tie goes to the greater need, and then to the earlier clinic.
fn is_ahead(a: Turn, b: Turn) -> Bool {
  (a_days, b_days) = (a.usable * b.need, b.usable * a.need)
  if a_days != b_days { return a_days < b_days }
  if a.need != b.need { a.need > b.need } else { a.at < b.at }
}

// Returns a share for each clinic, in the same order.
pub fn divide(vial: Vial, stock: Goods, clinics: [Clinic]) -> Division {
  var shares = clinics.map(clinic => {
    Share { clinic, sent: Goods {}, usable: vial.usable(clinic.held) }
  })

  var queue = Heap<Turn>()
  for at, share in shares {
    if share.usable < share.clinic.need {
      queue.push(Turn { usable: share.usable, need: share.clinic.need, at }, is_ahead)
    }
  }

  var left = stock
  while queue.pop(is_ahead) is some(turn) {
    // The stock only falls, so a clinic that isn't eligible now won't be later.
    step = shares[turn.at].next_step(vial, left) else continue
    left = left.minus(step)
    edit share = shares[turn.at]
    share.sent = share.sent.plus(step)
    share.usable += 1
    queue.push(Turn { ..turn, usable: share.usable }, is_ahead)
  }

  Division { shares, left }
}

pub type Limit = cold_space | depot_vials | depot_syringes | depot_diluents | depot_mixing_syringes
pub Limit is Json, Row

// Returns everything that stands between the clinic and one more usable vial, if it needs one.
pub fn Share.limits(self, vial: Vial, left: Goods) -> List<Limit> {
  if @usable >= @clinic.need { return [] }
  step = @missing_for_next(vial)

  var limits = List<Limit>()
  if not @has_room_for(vial, step) { limits.push(:cold_space) }
  if step.vials > left.vials { limits.push(:depot_vials) }
  if step.syringes > left.syringes { limits.push(:depot_syringes) }
  if step.diluents > left.diluents { limits.push(:depot_diluents) }
  if step.mixing_syringes > left.mixing_syringes { limits.push(:depot_mixing_syringes) }
  limits
}
