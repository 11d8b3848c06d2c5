// Goods that have left the depot's stock for a clinic. Each delivery is on its way until the clinic
// confirms it or a manager cancels it.
import error
import format
import json { Json }
import sql { Row }
import server/db { Page, Tx }
import server/http { Created }
import server/verbs { Verbs }
import ./access { AtClinic, Deliveries, Manager }
import ./goods { Goods }
import ./inputs { Paging }
import ./proposal { Share }
import ./stock { Entry, NewEntry }

pub fn add_routes(edit router: http.Router<Text>) {
  router.query("GET /deliveries", list_all)
  router.query("GET /clinics/:clinic_id/deliveries", list_for_clinic)
  router.change("POST /clinics/:clinic_id/deliveries/:id/receipt", receive)
  router.change("POST /deliveries/:id/cancel", cancel)
}

type Status = on_the_way | received | canceled
Status is Json, Row

data Delivery is Json, Row {
  id: Int,
  allocation_id: Int,
  clinic_id: Int,
  vaccine_id: Int,
  goods: Goods,
  status: Status,
}

data NewDelivery is Row { allocation_id: Int, clinic_id: Int, vaccine_id: Int, goods: Goods }

pub fn send(edit tx: Tx, manager: Manager, allocation_id: Int, vaccine_id: Int, shares: [Share]) {
  var new = List<NewDelivery>(), total = Goods {}
  for share in shares {
    if share.sent.is_empty() { continue }
    new.push(NewDelivery {
      allocation_id,
      clinic_id: share.clinic_id.value,
      vaccine_id,
      goods: share.sent,
    })

    total = total.plus(share.sent)
  }

  _ = stock.change(edit tx, access.depot(manager), vaccine_id, removed: total)
  _ = tx.insert_all(access.all_deliveries(manager), new)
}

// A delivery ends only once, so its goods can't be added to two stores, or twice to one.
fn end(edit tx: Tx, deliveries: access.Table<Deliveries>, id: Int, status: Status) -> Delivery {
  delivery = error.found(tx.find<Delivery>(deliveries, id))
  if delivery.status is not :on_the_way {
    fail error.conflict("That delivery has been received or canceled.", code: "delivery_ended")
  }

  ended = Delivery { ..delivery, status }
  tx.save(deliveries, delivery, ended)
  ended
}

// `goods` is what arrived fit to use, if that isn't everything. The rest is lost.
data Receipt is Json { goods: Goods? }

fn receive(at: AtClinic, edit tx: Tx, id: Int, receipt: Receipt) -> Created<Entry> {
  delivery = end(edit tx, access.deliveries_to(at), id, :received)
  arrived = receipt.goods else delivery.goods
  if not delivery.goods.covers(arrived) { fail error.bad_request("That's more than was sent.") }

  new = NewEntry { vaccine_id: delivery.vaccine_id, kind: :received, goods: arrived }
  Created(stock.record(edit tx, access.store_of(at), new, delivery_id: id))
}

fn cancel(manager: Manager, edit tx: Tx, id: Int) -> Delivery {
  deliveries = access.all_deliveries(manager)
  delivery = end(edit tx, deliveries, id, :canceled)

  // A later allocation counted this one's supplies, so its vials may be of no use without them.
  later = tx.one<Int>("""
    select id from {deliveries}
    where clinic_id = {delivery.clinic_id} and vaccine_id = {delivery.vaccine_id} and id > {id}
      and status = 'on_the_way' and vials > 0
    limit 1
    """)
  if later is not none {
    fail error.conflict(
      "A later delivery to that clinic may need this one's supplies. Cancel that first.",
      code: "later_delivery",
    )
  }

  _ = stock.change(edit tx, access.depot(manager), delivery.vaccine_id, added: delivery.goods)
  delivery
}

// ## Delivery lists

data Listed is Json, Row { delivery: format.Flat<Delivery>, clinic_name: Text, vaccine_name: Text }
data Filter is http.Query { allocation_id: Int?, status: Status? }

fn list_all(manager: Manager, edit tx: Tx, filter: Filter, paging: Paging) -> Page<Listed> {
  clinics = access.all_clinics(manager).read_only()
  list(edit tx, access.all_deliveries(manager), clinics, filter, paging)
}

fn list_for_clinic(at: AtClinic, edit tx: Tx, filter: Filter, paging: Paging) -> Page<Listed> {
  list(edit tx, access.deliveries_to(at), access.own_clinic(at), filter, paging)
}

fn list(
  edit tx: Tx,
  deliveries: access.Table<Deliveries>,
  clinics: sql.Rows<access.Clinics>,
  filter: Filter,
  paging: Paging,
) -> Page<Listed> {
  var rows: sql.Rows<Listed> = """
    select delivery.*, clinic.name as clinic_name, vaccine.name as vaccine_name
    from {deliveries}
    join {clinics} on clinic.id = delivery.clinic_id
    join {access.vaccines()} on vaccine.id = delivery.vaccine_id
    """
  if filter.allocation_id is some(id) { rows = rows.where("allocation_id = {id}") }
  if filter.status is some(status) { rows = rows.where("status = {status}") }
  tx.page<Listed>(rows, "id desc", paging.page())
}
