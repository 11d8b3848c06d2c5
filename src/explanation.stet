// Shows a share to the manager, with what limited it.
import json { Json }
import server/row_ids { Id }
import ./access { Clinics }
import ./goods { Count, Goods, Vial }
import ./need { Need }
import ./proposal { CoverDays, ShareRecord }
import ./sharing { Limit }

pub data ShareView {
  clinic_id: Id<Clinics>,
  clinic_name: Text,
  send: Goods,
  limited_by: List<Limit>,
  explanation: Text,
  before: Supply,
  after: Supply,
  free_cm3: Size,  // before the delivery
  need: Need,
  unreported_sessions: Count?,
  overdue_deliveries: Count?,
}

pub ShareView is Json { writes_null = true }

// A clinic that needs nothing has no days of supply to count.
pub data Supply is Json { usable_vials: Count, days: Int? }

fn supply_before(share: ShareRecord, vial: Vial, cover_days: CoverDays) -> Supply {
  if share.open_syringes_missing > 0 {
    return Supply { usable_vials: share.usable_before, days: 0 }
  }

  supply_of(share.usable_before, share.need, vial, cover_days)
}

fn supply_after(share: ShareRecord, vial: Vial, cover_days: CoverDays) -> Supply {
  if still_lacks_open_syringes(share) {
    return Supply { usable_vials: share.usable_after, days: 0 }
  }

  supply_of(share.usable_after, share.need, vial, cover_days)
}

fn supply_of(usable_vials: Count, estimate: Need, vial: Vial, cover_days: CoverDays) -> Supply {
  usable = usable_vials * vial.doses_per_vial + estimate.open_doses_used
  needed = estimate.vials_needed * vial.doses_per_vial + estimate.open_doses_used
  Supply { usable_vials, days: if needed > 0 { usable * cover_days / needed } else { none } }
}

fn still_lacks_open_syringes(share: ShareRecord) -> Bool {
  share.sent.syringes < share.open_syringes_missing
}

pub fn view(share: ShareRecord, vial: Vial, cover_days: CoverDays) -> ShareView {
  ShareView {
    clinic_id: share.clinic_id,
    clinic_name: share.clinic_name,
    send: share.sent,
    limited_by: share.limited_by,
    explanation: explain(share),
    before: supply_before(share, vial, cover_days),
    after: supply_after(share, vial, cover_days),
    free_cm3: share.free_cm3,
    need: share.need,
    unreported_sessions: share.unreported_sessions,
    overdue_deliveries: share.overdue_deliveries,
  }
}

// Only a share's figures are saved, so new words for the same figures would rewrite old
// allocations.
fn explain(share: ShareRecord) -> Text {
  (share_sentences(share) + doubt_sentences(share)).join(" ")
}

fn share_sentences(share: ShareRecord) -> List<Text> {
  if share.need.planned_sessions == 0 { return ["It has no sessions planned for these days."] }

  outcome: List<Text> = if is_need_met(share) {
    ["Its need is met."]
  } else {
    shortage_sentences(share)
  }

  need_sentences(share.need) + delivery_sentences(share) + outcome
}

fn is_need_met(share: ShareRecord) -> Bool {
  share.usable_after >= share.need.vials_needed
    and not still_lacks_open_syringes(share)
    and doubts_about(share).is_empty()
}

// Why the clinic may have less than the books show.
fn doubts_about(share: ShareRecord) -> List<Text> {
  var doubts = List<Text>()
  if share.unreported_sessions is some(count) and count > 0 {
    doubts.push(count.with_noun("unreported session", "unreported sessions"))
  }

  if share.overdue_deliveries is some(count) and count > 0 {
    doubts.push(count.with_noun("overdue delivery", "overdue deliveries"))
  }

  doubts
}

fn vials(count: Int) -> Text { count.with_noun("vial", "vials") }
fn doses(count: Int) -> Text { count.with_noun("dose", "doses") }
fn syringes(count: Int) -> Text { count.with_noun("syringe", "syringes") }

fn need_sentences(estimate: Need) -> List<Text> {
  sessions = estimate.planned_sessions.with_noun("session", "sessions")
  var sentences: List<Text> = [
    "It needs {vials(estimate.vials_needed)} to give {doses(estimate.expected_doses)} in {sessions}.",
  ]

  if estimate.expected_doses < estimate.planned_doses {
    sentences.push(
      "It planned {doses(estimate.planned_doses)}, but its turnout is {estimate.turnout_percent}%."
    )
  }

  if estimate.open_doses_used > 0 {
    sentences.push("{doses(estimate.open_doses_used)} will come from its open vial.")
  }

  if estimate.doses_left_in_vials > 0 {
    sentences.push("{doses(estimate.doses_left_in_vials)} will be left in opened vials.")
  }

  if estimate.extra_loss_percent > 0 {
    sentences.push("It's allowed {estimate.extra_loss_percent}% more vials for other losses.")
  }

  sentences
}

fn delivery_sentences(share: ShareRecord) -> List<Text> {
  usable = share.usable_before.with_noun("usable vial", "usable vials")
  var sentences: List<Text> = [
    "It has {usable} in stock or on the way, and gets {vials(share.sent.vials)}.",
  ]

  if share.open_syringes_missing > 0 and not still_lacks_open_syringes(share) {
    sentences.push("It gets {syringes(share.open_syringes_missing)} for its open vial.")
  }

  rescued = share.usable_after - share.usable_before - share.sent.vials
  if rescued > 0 {
    sentences.push("It gets the supplies for {vials(rescued)} that it couldn't use.")
  }

  sentences
}

fn shortage_sentences(share: ShareRecord) -> List<Text> {
  var sentences = List<Text>()
  short = share.need.vials_needed - share.usable_after
  if short > 0 { sentences.push("It's still {vials(short)} short.") }
  if still_lacks_open_syringes(share) {
    missing = syringes(share.open_syringes_missing)
    sentences.push("It lacks {missing} for its open vial, and the depot has too few.")
  } else {
    for limit in share.limited_by { sentences.push(limit_sentence(limit)) }
  }

  sentences
}

table limit_sentence(limit: Limit) -> Str {
  :cold_space            => "Its refrigerator has no room for another vial."
  :depot_vials           => "The depot has no vials left."
  :depot_syringes        => "The depot has too few syringes for another vial."
  :depot_diluents        => "The depot has no mixing liquid left."
  :depot_mixing_syringes => "The depot has no mixing syringes left."
}

fn doubt_sentences(share: ShareRecord) -> List<Text> {
  doubts = doubts_about(share)
  if doubts.is_empty() { return [] }
  ["It has {doubts.join(" and ")}, so it may have less than the books show."]
}
