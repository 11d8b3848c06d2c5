// Goods that have left the depot's stock for a clinic.
import format
import json { Json }
import sql { Row }
import server/db { Page, Tx }
import server/http
import server/verbs { Verbs }
import ./access { AtClinic, Deliveries, Manager }
import ./goods { Goods }
import ./inputs { Paging }
import ./proposal { Share }
import ./stock

pub fn add_routes(edit router: http.Router<Text>) {
  router.query("GET /deliveries", list_all)
  router.query("GET /clinics/:clinic_id/deliveries", list_for_clinic)
}

type Status = on_the_way | received | canceled
Status is Json, Row

data NewDelivery is Row { allocation_id: Int, clinic_id: Int, vaccine_id: Int, goods: Goods }

pub fn send(edit tx: Tx, manager: Manager, allocation_id: Int, vaccine_id: Int, shares: [Share]) {
  var new = List<NewDelivery>(), total = Goods {}
  for share in shares {
    if share.sent.is_empty() { continue }
    new.push(NewDelivery {
      allocation_id,
      clinic_id: share.clinic_id.value,
      vaccine_id,
      goods: share.sent,
    })

    total = total.plus(share.sent)
  }

  _ = stock.change(edit tx, access.depot(manager), vaccine_id, removed: total)
  _ = tx.insert_all(access.all_deliveries(manager), new)
}

// ## Delivery lists

data Delivery is Json, Row {
  id: Int,
  allocation_id: Int,
  clinic_id: Int,
  vaccine_id: Int,
  goods: Goods,
  status: Status,
}

data Listed is Json, Row { delivery: format.Flat<Delivery>, clinic_name: Text, vaccine_name: Text }
data Filter is http.Query { allocation_id: Int?, status: Status? }

fn list_all(manager: Manager, edit tx: Tx, filter: Filter, paging: Paging) -> Page<Listed> {
  clinics = access.all_clinics(manager).read_only()
  list(edit tx, access.all_deliveries(manager), clinics, filter, paging)
}

fn list_for_clinic(at: AtClinic, edit tx: Tx, filter: Filter, paging: Paging) -> Page<Listed> {
  list(edit tx, access.deliveries_to(at), access.own_clinic(at), filter, paging)
}

fn list(
  edit tx: Tx,
  deliveries: access.Table<Deliveries>,
  clinics: sql.Rows<access.Clinics>,
  filter: Filter,
  paging: Paging,
) -> Page<Listed> {
  var rows: sql.Rows<Listed> = """
    select delivery.*, clinic.name as clinic_name, vaccine.name as vaccine_name
    from {deliveries}
    join {clinics} on clinic.id = delivery.clinic_id
    join {access.vaccines()} on vaccine.id = delivery.vaccine_id
    """
  if filter.allocation_id is some(id) { rows = rows.where("allocation_id = {id}") }
  if filter.status is some(status) { rows = rows.where("status = {status}") }
  tx.page<Listed>(rows, "id desc", paging.page())
}
