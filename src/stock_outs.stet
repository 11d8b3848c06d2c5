// Judges from a clinic's books whether a session ran out, when its report doesn't say.
//
// A report has a day but no time, and an entry may be made late. So the session may have ended
// between any two of the entries that were made since its day began, as long as the stock there
// covers what it used. If one such place leaves no usable vial, it's taken to have run out, since
// a clinic mustn't be marked down for the people that it turned away.
import sql { Row }
import ./goods { Goods, Item, Vial, can_use, per_vial }
import ./stock { Kind }

pub data Change is Row { kind: Kind, goods: Goods, created_at: Moment }

spec fn net_gain(changes: [Change], item: Item) -> Int {
  changes.sum(change => {
    if change.kind is :received { change.goods.count(item) } else { -change.goods.count(item) }
  })
}

// Before these changes, no count was below zero, and something was too low for another vial.
spec fn was_out_before(vial: Vial, left: Goods, changes: [Change]) -> Bool {
  every item: Item { left.count(item) - net_gain(changes, item) >= 0 } and any item: Item {
    left.count(item) - net_gain(changes, item) < per_vial(vial, item)
  }
}

// `left` is what the clinic would have now, if it had held no later session. `changes` are its
// entries since the session's day began, newest first.
pub fn may_have_run_out(vial: Vial, left: Goods, changes: [Change]) -> Bool {
  claim result == any later in 0..=changes.size { was_out_before(vial, left, changes[..later]) }

  var balance = Balance {
    vials: left.vials,
    syringes: left.syringes,
    diluents: left.diluents,
    mixing_syringes: left.mixing_syringes,
  }

  for at, change in changes {
    invariant balance.vials == left.vials - net_gain(changes[..at], :vials)
    invariant balance.syringes == left.syringes - net_gain(changes[..at], :syringes)
    invariant balance.diluents == left.diluents - net_gain(changes[..at], :diluents)
    invariant balance.mixing_syringes
      == left.mixing_syringes - net_gain(changes[..at], :mixing_syringes)
    invariant every later in 0..at { not was_out_before(vial, left, changes[..later]) }

    if balance.is_out(vial) { return true }
    balance.undo(change)
  }

  balance.is_out(vial)
}

// A count is below zero if the session used goods that hadn't been entered yet.
data Balance { vials: Int, syringes: Int, diluents: Int, mixing_syringes: Int }

fn Balance.undo(edit self, change: Change) {
  sign = match change.kind {
    :received => -1
    :lost => 1
  }

  @vials += sign * change.goods.vials
  @syringes += sign * change.goods.syringes
  @diluents += sign * change.goods.diluents
  @mixing_syringes += sign * change.goods.mixing_syringes
}

fn Balance.is_out(self, vial: Vial) -> Bool {
  mixers = min(@diluents, @mixing_syringes)
  if @vials < 0 or @syringes < 0 or mixers < 0 { return false }
  @vials == 0
    or (vial.is_injected and @syringes < vial.doses_per_vial)
    or (vial.needs_mixing and mixers == 0)
}

// If a session ended with no usable vial, nothing that the clinic has received or lost since can
// hide that. `later` is how many of the changes came after it.
pub proof fn no_stock_out_is_hidden(
  vial: Vial,
  at_close: Goods,
  left: Goods,
  changes: [Change],
  later: Size,
) {
  require not can_use(vial, at_close, 1) and later <= changes.size
  require every item: Item {
    left.count(item) == at_close.count(item) + net_gain(changes[..later], item)
  }

  claim may_have_run_out(vial, left, changes)
}
