// A manager cancels a delivery, which puts its goods back in the depot's stock.
import error
import server/db { Tx }
import server/http
import server/verbs { Verbs }
import ./access { Manager }
import ./calendar
import ./deliveries { Delivery, Status }
import ./goods { Goods, OpenDoses }
import ./stock
import ./vaccines

pub fn add_routes(edit router: http.Router<access.Login>) {
  router.change("POST /deliveries/:id/cancel", cancel)
}

fn cancel(manager: Manager, edit tx: Tx, id: Int) -> Delivery {
  rows = access.all_deliveries(manager)
  delivery = deliveries.find_on_the_way(edit tx, rows, id)
  stock.change(edit tx, access.depot(manager), delivery.vaccine_id, added: delivery.goods)

  canceled = Delivery { ..delivery, status: :canceled }
  tx.save(rows, delivery, canceled)
  check_later_vials(edit tx, manager, canceled)
  canceled
}

// A later allocation counted this one's supplies, so its vials may be of no use without them.
fn check_later_vials(edit tx: Tx, manager: Manager, canceled: Delivery) {
  later = tx.all<Status>("""
    select distinct status from {access.all_deliveries(manager)}
    where clinic_id = {canceled.clinic_id} and vaccine_id = {canceled.vaccine_id}
      and id > {canceled.id} and vials > 0
    """)
  if later.has(:on_the_way) {
    fail error.conflict(
      "A later delivery to that clinic may need this one's supplies. Cancel that first.",
      code: "later_delivery",
    )
  }

  if not later.has(:received) { return }
  vial = vaccines.find(edit tx, canceled.vaccine_id).vial
  (kept, open_doses) = held_or_on_the_way(edit tx, manager, canceled.clinic_id, canceled.vaccine_id)
  if vial.relies_on(kept, open_doses, canceled.goods) {
    fail error.conflict(
      "That clinic has since received vials that need this delivery's supplies.",
      code: "supplies_needed",
    )
  }
}

fn held_or_on_the_way(
  edit tx: Tx,
  manager: Manager,
  clinic_id: Int,
  vaccine_id: Int,
) -> (Goods, OpenDoses) {
  today = calendar.today()
  lots = stock.held_or_on_the_way(access.all_stock(manager), access.all_deliveries(manager), today)
  parts = tx.all<stock.Lot>(
    "select * from {lots} where clinic_id = {clinic_id} and vaccine_id = {vaccine_id}"
  )

  var total = Goods {}
  for part in parts { total = total.plus(part.goods) }
  (total, parts.sum(part => Int(part.open_doses)))
}
