// Says what would be unsafe about a delivery, since its clinic may have lost cold space or supplies
// after it was allocated, or it may never have come.
import json { Json }
import sql { Row }
import time { Date }
import server/db { Tx }
import ./clinics { ColdSpace }
import ./deliveries { Delivery }
import ./goods { Item, Vial, can_use }
import ./holdings { Holding, Lot }
import ./sharing

pub type Warning = cold_space | supplies | overdue
pub Warning is Json

// A delivery, with the facts about its allocation, its vaccine and its clinic that it's judged by.
pub data Subject is Row {
  delivery: Delivery,
  allocated_on: Date,
  vial: Vial,
  cold_space_cm3: ColdSpace,
}

// Returns each delivery's warnings, in the same order. `lots` has to include those of their
// clinics.
pub fn find(
  edit tx: Tx,
  lots: sql.Rows<Lot>,
  subjects: [Subject],
  today: Date,
) -> List<List<Warning>> {
  awaited = subjects.map(subject => subject.delivery).filter(is_bringing_vials)
  outlooks = find_outlooks(edit tx, lots, awaited)
  subjects.map(subject => subject.warnings(outlooks.get(subject.delivery.id), today))
}

// ## Deciding

const days_to_arrive = 14

// A delivery that's still on its way is overdue if it was allocated before the day with this
// number.
pub fn overdue_cutoff(today: Date) -> Int { today.day_number() - days_to_arrive }

// No other delivery is warned about cold space or supplies.
fn is_bringing_vials(delivery: Delivery) -> Bool {
  delivery.status is :on_the_way and delivery.goods.vials > 0
}

// A clinic as it will be once all that's on its way has arrived. `holding` is of the delivery's
// vaccine, and `used_cm3` is the space that all vaccines take.
data Outlook { holding: Holding, used_cm3: Size }

// `outlook` is none unless the delivery is bringing vials.
fn Subject.warnings(self, outlook: Outlook?, today: Date) -> List<Warning> {
  claim result.has(:cold_space) == (outlook is some(clinic) and clinic.used_cm3 > @cold_space_cm3)
  claim result.has(:supplies)
    == (outlook?.holding is some(held)
      and not can_use(@vial, held.goods, held.open.doses, held.goods.vials))
  claim result.has(:overdue)
    == (@delivery.status is :on_the_way and time.days_between(@allocated_on, today) > 14)
  claim result == [Warning.cold_space, :supplies, :overdue].filter(warning => result.has(warning))

  var warnings = List<Warning>()
  if outlook is some(Outlook { holding, used_cm3 }) {
    if used_cm3 > @cold_space_cm3 { warnings.push(:cold_space) }
    if not @vial.is_supplied(holding.goods, holding.open.doses) { warnings.push(:supplies) }
  }

  if @delivery.status is :on_the_way and @allocated_on.day_number() < overdue_cutoff(today) {
    warnings.push(:overdue)
  }

  warnings
}

// Otherwise the manager would learn to ignore warnings.
pub proof fn a_new_delivery_has_no_warning(
  new: Subject,
  share: sharing.Share,
  before: Outlook,
  after: Outlook,
) {
  require share.candidate.held == before.holding.goods
  require share.candidate.open_doses == before.holding.open.doses
  require share.candidate.free_cm3 == max(new.cold_space_cm3 - before.used_cm3, 0)
  require sharing.is_safe(new.vial, share) and share.sent.vials > 0

  require after.holding.open.doses == before.holding.open.doses
  require after.used_cm3 == before.used_cm3 + share.sent.vials * new.vial.vial_cm3
  require every item: Item {
    after.holding.goods.count(item) == before.holding.goods.count(item) + share.sent.count(item)
  }

  claim new.warnings(after, new.allocated_on).is_empty()
}

// ## Reading

// Returns a Map by delivery id.
fn find_outlooks(edit tx: Tx, lots: sql.Rows<Lot>, awaited: [Delivery]) -> Map<Int, Outlook> {
  if awaited.is_empty() { return Map() }

  clinic_ids = awaited.map(delivery => delivery.clinic_id)
  vaccine_ids = awaited.map(delivery => delivery.vaccine_id)

  // Each list is in a subquery, or Postgres would plan these statements again at every call.
  at_clinics = lots.where("clinic_id = any((select {clinic_ids}::bigint[])::bigint[])")
  used_cm3 = holdings.used_cm3(edit tx, at_clinics)
  totals = holdings.add_up(edit tx, at_clinics.where("""
    (clinic_id, vaccine_id)
      in (select unnest((select {clinic_ids}::bigint[])), unnest((select {vaccine_ids}::bigint[])))
    """))
  held = Map.of(totals, total => ((total.clinic_id, total.vaccine_id), total.holding))

  Map.of(awaited, delivery => {
    Delivery { id, clinic_id, vaccine_id, .. } = delivery
    outlook = Outlook {
      holding: held.get((clinic_id, vaccine_id)) else panic("the delivery is one of the lots"),
      used_cm3: used_cm3.get(clinic_id) else panic("the delivery is one of the lots"),
    }

    (id, outlook)
  })
}
