// A manager cancels a delivery, which puts its goods back in the depot's stock.
import error
import server/db { Tx }
import server/http
import server/verbs { Verbs }
import ./access { Manager }
import ./calendar
import ./deliveries { Delivery, Status }
import ./holdings { Holding }
import ./stock
import ./vaccines

pub fn add_routes(edit router: http.Router<access.Login>) {
  router.change("POST /deliveries/:id/cancel", cancel)
}

fn cancel(manager: Manager, edit tx: Tx, id: Int) -> Delivery {
  rows = access.all_deliveries(manager)
  delivery = deliveries.find_on_the_way(edit tx, rows, id)
  stock.change(edit tx, access.depot(manager), delivery.vaccine_id, added: delivery.goods)

  canceled = Delivery { ..delivery, status: :canceled }
  tx.save(rows, delivery, canceled)
  check_later_vials(edit tx, manager, canceled)
  canceled
}

// A later allocation counted this one's supplies, so its vials may be of no use without them.
fn check_later_vials(edit tx: Tx, manager: Manager, canceled: Delivery) {
  later = tx.all<Status>("""
    select distinct status from {access.all_deliveries(manager)}
    where clinic_id = {canceled.clinic_id} and vaccine_id = {canceled.vaccine_id}
      and id > {canceled.id} and vials > 0
    """)
  if later.has(:on_the_way) {
    fail error.conflict(
      "A later delivery to that clinic may need this one's supplies. Cancel that first.",
      code: "later_delivery",
    )
  }

  if not later.has(:received) { return }
  vial = vaccines.find(edit tx, canceled.vaccine_id).vial
  kept = holding_without(edit tx, manager, canceled)
  if vial.relies_on(kept.goods, kept.open.doses, canceled.goods) {
    fail error.conflict(
      "That clinic has since received vials that need this delivery's supplies.",
      code: "supplies_needed",
    )
  }
}

fn holding_without(edit tx: Tx, manager: Manager, canceled: Delivery) -> Holding {
  lots = holdings.lots(access.all_stock(manager), access.all_deliveries(manager), calendar.today())
  own = lots.where("clinic_id = {canceled.clinic_id} and vaccine_id = {canceled.vaccine_id}")
  holdings.add_up(edit tx, own).first()?.holding else Holding {}
}
