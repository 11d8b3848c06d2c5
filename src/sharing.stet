// Divides the depot's stock of one vaccine among the clinics.
//
// A clinic is raised one usable vial at a time. Each step sends whatever that takes: usually a vial
// with its supplies, but only the supplies if the clinic holds a vial that lacks them. If it lacks
// syringes for its open vial, its first step is just those.
import json { Json }
import sql { Row }
import ./goods { Count, Goods, Item, OpenDoses, Vial, Vials, taken_by }
import ./turns { Queue, Turn }

// The figures that one clinic's share is decided from.
pub data Candidate {
  need: Vials,  // for the days that the allocation covers, which are the same for every clinic
  held: Goods,  // including what's on its way
  open_doses: OpenDoses,
  open_doses_used: OpenDoses,  // by the sessions in those days
  free_cm3: Size,
}

pub data Share {
  candidate: Candidate,
  sent: Goods,
  usable: Count,  // The vials that the clinic can use, once `sent` has arrived.
}

pub data Division { shares: List<Share>, left: Goods }

// ## The rules, as the claims state them

// How many more of this item the clinic would have to be sent, to use its open vial and this many
// others.
spec fn lacks(vial: Vial, share: Share, vials: Int, item: Item) -> Int {
  taken = taken_by(vial, share.candidate.open_doses, vials, item)
  max(taken - share.candidate.held.count(item) - share.sent.count(item), 0)
}

spec fn can_use(vial: Vial, share: Share, vials: Int) -> Bool {
  every item: Item { lacks(vial, share, vials, item) == 0 }
}

// Every covered session expects a dose, so a clinic has one just if it has any demand.
pub spec fn awaits_open_syringes(vial: Vial, share: Share) -> Bool {
  demand_of(vial, share) > 0 and lacks(vial, share, 0, :syringes) > 0
}

spec fn wants_more(vial: Vial, share: Share) -> Bool {
  share.usable < share.candidate.need or awaits_open_syringes(vial, share)
}

// How many of this item the clinic's next step takes.
spec fn next_takes(vial: Vial, share: Share, item: Item) -> Int {
  lacks(vial, share, if awaits_open_syringes(vial, share) { 0 } else { share.usable + 1 }, item)
}

pub spec fn is_safe(vial: Vial, share: Share) -> Bool {
  // Its days of supply are counted from exactly the vials that it can use.
  (can_use(vial, share, share.usable) or (share.usable == 0 and share.sent == Goods {}))
    and not can_use(vial, share, share.usable + 1)
    // What it's sent fits in its refrigerator.
    and share.sent.vials * vial.vial_cm3 <= share.candidate.free_cm3
    // If it's sent a vial, it will have the supplies for that and for every other that it holds.
    and (share.sent.vials == 0 or share.usable == share.candidate.held.vials + share.sent.vials)
    // It's sent nothing beyond its need, and no spares.
    and (share.sent == Goods {}
      or (share.usable <= share.candidate.need and demand_of(vial, share) > 0))
    and every item: Item {
      taken = taken_by(vial, share.candidate.open_doses, share.usable, item)
      share.sent == Goods {}
        or share.sent.count(item) == max(taken - share.candidate.held.count(item), 0)
    }
}

// The clinic needs another step, has the room, and the depot has what that would take.
pub spec fn is_eligible(vial: Vial, share: Share, left: Goods) -> Bool {
  wants_more(vial, share)
    and (share.sent.vials + next_takes(vial, share, :vials)) * vial.vial_cm3
      <= share.candidate.free_cm3
    and every item: Item { next_takes(vial, share, item) <= left.count(item) }
}

// A clinic's days of supply are the days covered, times the first of these over the second.
spec fn supply_of(vial: Vial, share: Share) -> Int {
  if awaits_open_syringes(vial, share) { return 0 }
  share.usable * vial.doses_per_vial + share.candidate.open_doses_used
}

spec fn demand_of(vial: Vial, share: Share) -> Int {
  share.candidate.need * vial.doses_per_vial + share.candidate.open_doses_used
}

// With this many doses, the first clinic would have no more days of supply than the other.
spec fn has_no_more_days(vial: Vial, doses: Int, share: Share, other: Share) -> Bool {
  doses * demand_of(vial, other) <= supply_of(vial, other) * demand_of(vial, share)
}

// Nobody is passed over. If a clinic could have used one more of the depot's vials, then no vial
// went to a clinic that had more days of supply without it.
pub spec fn is_fair(vial: Vial, shares: [Share], left: Goods) -> Bool {
  every served in shares {
    every waiting in shares {
      if served.sent.vials > 0 and is_eligible(vial, waiting, Goods { ..left, vials: 1 }) {
        has_no_more_days(vial, supply_of(vial, served) - vial.doses_per_vial, served, waiting)
      }
    }
  }
}

// ## Dividing

// Returns how many syringes the clinic lacks for its open vial, or 0 if it has no covered session.
pub fn Candidate.open_syringes_missing(self, vial: Vial) -> OpenDoses {
  has_session = @need > 0 or @open_doses_used > 0
  if vial.is_injected and has_session { max(@open_doses - @held.syringes, 0) } else { 0 }
}

fn Share.lacks_open_syringes(self, vial: Vial) -> Bool {
  claim result == awaits_open_syringes(vial, self)

  @sent.syringes < @candidate.open_syringes_missing(vial)
}

fn Share.is_short(self, vial: Vial) -> Bool {
  @usable < @candidate.need or @lacks_open_syringes(vial)
}

// Returns what the clinic's next step would take from the depot, or none if it isn't eligible.
fn Share.next_step(self, vial: Vial, left: Goods) -> Goods? {
  claim (result is not none) == is_eligible(vial, self, left)
  claim if result is some(step) {
    every item: Item { step.count(item) == next_takes(vial, self, item) }
  }

  if not @is_short(vial) { return none }
  step = @missing_for_next(vial)
  if @has_room_for(vial, step) and left.covers(step) { step } else { none }
}

fn Share.missing_for_next(self, vial: Vial) -> Goods {
  vials = if @lacks_open_syringes(vial) { 0 } else { @usable + 1 }
  vial.shortfall(@candidate.held.plus(@sent), @candidate.open_doses, vials)
}

fn Share.has_room_for(self, vial: Vial, step: Goods) -> Bool {
  (@sent.vials + step.vials) * vial.vial_cm3 <= @candidate.free_cm3
}

// Gives a clinic its next step if it's eligible. Nothing else changes a share.
fn raise(vial: Vial, edit shares: [Share], at: Size, edit left: Goods) -> Bool {
  require at < shares.size

  // Each next vial goes to the eligible clinic with the fewest days of supply.
  proved require every other in shares {
    if is_eligible(vial, other, left) {
      has_no_more_days(vial, supply_of(vial, shares[at]), shares[at], other)
    }
  }

  proved require is_safe(vial, shares[at]) and is_fair(vial, shares, left)
  claim is_safe(vial, shares[at]) and is_fair(vial, shares, left)
  claim result == is_eligible(vial, (old shares)[at], old left)
  claim shares == (old shares).with_item_at(at, shares[at])
  claim shares[at].candidate == (old shares)[at].candidate

  // That's one more usable vial, or else exactly the syringes that its open vial lacks.
  spec before = (old shares)[at]
  spec is_for_open_vial = awaits_open_syringes(vial, before)
  claim shares[at].usable == before.usable + if result and not is_for_open_vial { 1 } else { 0 }
  claim if result and is_for_open_vial {
    shares[at].sent
      == Goods { syringes: before.candidate.open_doses - before.candidate.held.syringes }
  }

  claim every item: Item {
    left.count(item) <= (old left).count(item)
      and shares[at].sent.count(item) + left.count(item)
        == (old shares)[at].sent.count(item) + (old left).count(item)
  }

  edit share = shares[at]
  step = share.next_step(vial, left) else return false
  left = left.minus(step)
  if not share.lacks_open_syringes(vial) { share.usable += 1 }
  share.sent = share.sent.plus(step)
  true
}

spec fn is_turn_of(vial: Vial, turn: Turn, share: Share) -> Bool {
  turn.doses == supply_of(vial, share)
    and turn.doses_needed == demand_of(vial, share)
    and turn.need == share.candidate.need
}

// A clinic only waits for a turn while it's short.
fn Share.turn(self, vial: Vial, at: Size) -> Turn? {
  claim (result is not none) == wants_more(vial, self)
  claim if result is some(turn) { turn.at == at and is_turn_of(vial, turn, self) }

  if not @is_short(vial) { return none }
  doses = @usable * vial.doses_per_vial + @candidate.open_doses_used
  Turn {
    doses: if @lacks_open_syringes(vial) { 0 } else { doses },
    doses_needed: @candidate.need * vial.doses_per_vial + @candidate.open_doses_used,
    need: @candidate.need,
    at,
  }
}

// Returns a share for each clinic, in the same order.
pub fn divide(vial: Vial, stock: Goods, candidates: [Candidate]) -> Division {
  claim result.shares.size == candidates.size
  claim every at, share in result.shares {
    share.candidate == candidates[at] and is_safe(vial, share)
  }

  claim is_fair(vial, result.shares, result.left)

  // Nothing is held back.
  claim every share in result.shares { not is_eligible(vial, share, result.left) }

  // What's sent and what's left add up to the stock.
  claim every item: Item {
    result.shares.sum(share => share.sent.count(item)) + result.left.count(item)
      == stock.count(item)
  }

  var shares = candidates.map(candidate => {
    Share { candidate, sent: Goods {}, usable: vial.usable(candidate.held, candidate.open_doses) }
  })

  var queue = Queue.new()
  for at, share in shares {
    invariant every turn: Turn {
      queue.has(turn) == (turn.at < at and shares[turn.at].turn(vial, turn.at) == turn)
    }

    if share.turn(vial, at) is some(first) { queue.add(first) }
  }

  var left = stock
  loop {
    invariant every at, share in shares {
      share.candidate == candidates[at] and is_safe(vial, share)
    }

    // Each step only moves goods from the depot to a share.
    invariant every item: Item {
      shares.sum(share => share.sent.count(item)) + left.count(item) == stock.count(item)
    }

    // The queue is never out of date, and no eligible clinic is missing from it.
    invariant every turn: Turn {
      if queue.has(turn) {
        turn.at < shares.size and is_turn_of(vial, turn, shares[turn.at])
      }
    }

    invariant every at, share in shares {
      if is_eligible(vial, share, left) {
        share.turn(vial, at) is some(waiting) and queue.has(waiting)
      }
    }

    turn = queue.take_first() else break

    // The stock only falls, so a clinic that isn't eligible now won't be later.
    if raise(vial, edit shares, turn.at, edit left)
        and shares[turn.at].turn(vial, turn.at) is some(next) {
      queue.add(next)
    }
  }

  Division { shares, left }
}

pub type Limit = cold_space | depot_vials | depot_syringes | depot_diluents | depot_mixing_syringes
pub Limit is Json, Row

// The depot has less of this item than the clinic's next step would take.
spec fn is_out_of(vial: Vial, share: Share, left: Goods, item: Item) -> Bool {
  left.count(item) < next_takes(vial, share, item)
}

// The clinic needs another step, and this alone would be enough to stop it.
pub spec fn is_stopped_by(vial: Vial, share: Share, left: Goods, limit: Limit) -> Bool {
  vials = share.sent.vials + next_takes(vial, share, :vials)
  wants_more(vial, share) and match limit {
    :cold_space => vials * vial.vial_cm3 > share.candidate.free_cm3
    :depot_vials => is_out_of(vial, share, left, :vials)
    :depot_syringes => is_out_of(vial, share, left, :syringes)
    :depot_diluents => is_out_of(vial, share, left, :diluents)
    :depot_mixing_syringes => is_out_of(vial, share, left, :mixing_syringes)
  }
}

// Returns everything that stands between the clinic and its next step, if it needs one.
pub fn Share.limits(self, vial: Vial, left: Goods) -> List<Limit> {
  // A clinic that's short and isn't eligible is always given a reason.
  claim result.is_empty() == (not wants_more(vial, self) or is_eligible(vial, self, left))

  // Each reason that's true is given once, and no other is given.
  claim every limit: Limit {
    result.count_of(limit) == if is_stopped_by(vial, self, left, limit) { 1 } else { 0 }
  }

  // The manager is never told that something has run out, when there's enough for another vial.
  spec doses = if awaits_open_syringes(vial, self) {
    @candidate.open_doses
  } else {
    vial.doses_per_vial
  }

  claim if is_safe(vial, self) {
    every limit in result {
      match limit {
        :cold_space => @candidate.free_cm3 - @sent.vials * vial.vial_cm3 < vial.vial_cm3
        :depot_vials => left.vials == 0
        :depot_syringes => vial.is_injected and left.syringes < doses
        :depot_diluents => vial.needs_mixing and left.diluents == 0
        :depot_mixing_syringes => vial.needs_mixing and left.mixing_syringes == 0
      }
    }
  }

  if not @is_short(vial) { return [] }
  step = @missing_for_next(vial)

  var limits = List<Limit>()
  if not @has_room_for(vial, step) { limits.push(:cold_space) }
  if step.vials > left.vials { limits.push(:depot_vials) }
  if step.syringes > left.syringes { limits.push(:depot_syringes) }
  if step.diluents > left.diluents { limits.push(:depot_diluents) }
  if step.mixing_syringes > left.mixing_syringes { limits.push(:depot_mixing_syringes) }
  limits
}
