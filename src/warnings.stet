// Says what would be unsafe about a delivery, since its clinic may have lost cold space or supplies
// after it was allocated, or it may never have come.
import json { Json }
import ./clinics { ColdSpace }
import ./goods { Item, Vial, can_use }
import ./holdings { Holding }
import ./sharing

pub type Warning = cold_space | supplies | overdue
pub Warning is Json

// A delivery is overdue if it's still on its way more than this long after its allocation's day.
pub const days_to_arrive = 14

// A clinic as it will be once all that's on its way has arrived. `holding` is of the one vaccine,
// and `used_cm3` is the space that all vaccines take.
pub data Outlook { vial: Vial, holding: Holding, used_cm3: Size, cold_space_cm3: ColdSpace }

// Returns the warnings that every delivery of this vaccine's vials to the clinic has, however new.
pub fn Outlook.warnings(self) -> List<Warning> {
  claim result.has(:cold_space) == (@used_cm3 > @cold_space_cm3)
  claim result.has(:supplies)
    == not can_use(@vial, @holding.goods, @holding.open.doses, @holding.goods.vials)
  claim not result.has(:overdue)
  claim result.size <= 1 or result == [:cold_space, :supplies]

  var warnings = List<Warning>()
  if @used_cm3 > @cold_space_cm3 { warnings.push(:cold_space) }
  if not @vial.is_supplied(@holding.goods, @holding.open.doses) { warnings.push(:supplies) }
  warnings
}

// Otherwise the manager would learn to ignore warnings.
pub proof fn a_new_delivery_has_no_warning(before: Outlook, share: sharing.Share, after: Outlook) {
  require share.candidate.held == before.holding.goods
    and share.candidate.open_doses == before.holding.open.doses
  require share.candidate.free_cm3 == max(before.cold_space_cm3 - before.used_cm3, 0)
  require sharing.is_safe(before.vial, share) and share.sent.vials > 0

  require after.vial == before.vial and after.cold_space_cm3 == before.cold_space_cm3
  require after.holding.open.doses == before.holding.open.doses
  require after.used_cm3 == before.used_cm3 + share.sent.vials * before.vial.vial_cm3
  require every item: Item {
    after.holding.goods.count(item) == before.holding.goods.count(item) + share.sent.count(item)
  }

  claim after.warnings().is_empty()
}
