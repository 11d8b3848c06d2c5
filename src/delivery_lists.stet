// The manager's list of deliveries, and each clinic's list of its own.
import format
import json { Json }
import sql { Row }
import time { Date }
import server/db { Page, Tx }
import server/http
import server/verbs { Verbs }
import ./access { AtClinic, Deliveries, Manager }
import ./calendar
import ./clinics { ColdSpace }
import ./deliveries { Delivery, Status }
import ./goods { Vial }
import ./holdings
import ./inputs { Paging }
import ./warnings { Outlook, Warning }

pub fn add_routes(edit router: http.Router<access.Login>) {
  router.query("GET /deliveries", list_all)
  router.query("GET /clinics/:clinic_id/deliveries", list_for_clinic)
}

// A delivery, with what a list needs of its allocation, its clinic and its vaccine.
data Joined is Row {
  delivery: Delivery,
  allocated_on: Date,
  clinic_name: Text,
  cold_space_cm3: ColdSpace,
  vaccine_name: Text,
  vial: Vial,
}

data Listed is Json {
  delivery: format.Flat<Delivery>,
  allocated_on: Date,
  clinic_name: Text,
  vaccine_name: Text,
  warnings: List<Warning>,
}

data Filter is http.Query { allocation_id: Int?, status: Status? }

// The rows that a list's caller may see.
data Scope {
  deliveries: access.Table<Deliveries>,
  clinics: sql.Rows<access.Clinics>,
  stock: sql.Rows<access.Stock>,
}

fn list_all(manager: Manager, edit tx: Tx, filter: Filter, paging: Paging) -> Page<Listed> {
  scope = Scope {
    deliveries: access.all_deliveries(manager),
    clinics: access.all_clinics(manager).read_only(),
    stock: access.all_stock(manager),
  }

  list(edit tx, scope, filter, paging)
}

fn list_for_clinic(at: AtClinic, edit tx: Tx, filter: Filter, paging: Paging) -> Page<Listed> {
  scope = Scope {
    deliveries: access.deliveries_to(at),
    clinics: access.own_clinic(at),
    stock: access.stock_in(access.store_of(at)).read_only(),
  }

  list(edit tx, scope, filter, paging)
}

fn list(edit tx: Tx, scope: Scope, filter: Filter, paging: Paging) -> Page<Listed> {
  var rows: sql.Rows<Joined> = """
    select delivery.*, allocated_on, clinic.name as clinic_name, cold_space_cm3,
      vaccine.name as vaccine_name, doses_per_vial, vial_cm3, is_injected, needs_mixing,
      keeps_open_days
    from {scope.deliveries}
    join {access.allocation_days()} using (allocation_id)
    join {scope.clinics} on clinic.id = delivery.clinic_id
    join {access.vaccines()} on vaccine.id = delivery.vaccine_id
    """
  if filter.allocation_id is some(id) { rows = rows.where("allocation_id = {id}") }
  if filter.status is some(status) { rows = rows.where("status = {status}") }
  page = tx.page<Joined>(rows, "id desc", paging.page())

  today = calendar.today()
  outlooks = find_outlooks(edit tx, scope, page.items, today)
  items = page.items.map(row => {
    var found = outlooks.get(row.delivery.id)?.warnings() else []
    if row.is_overdue(today) { found.push(:overdue) }
    Listed {
      delivery: format.Flat(row.delivery),
      allocated_on: row.allocated_on,
      clinic_name: row.clinic_name,
      vaccine_name: row.vaccine_name,
      warnings: found,
    }
  })

  Page { items, next: page.next }
}

fn Joined.is_overdue(self, today: Date) -> Bool {
  @delivery.status is :on_the_way
    and time.days_between(@allocated_on, today) > warnings.days_to_arrive
}

// Returns a Map by id, of just those deliveries that are on their way and have vials.
fn find_outlooks(edit tx: Tx, scope: Scope, rows: [Joined], today: Date) -> Map<Int, Outlook> {
  awaited = rows.filter(row => row.delivery.status is :on_the_way and row.delivery.goods.vials > 0)
  if awaited.is_empty() { return Map() }

  clinic_ids = awaited.map(row => row.delivery.clinic_id)
  vaccine_ids = awaited.map(row => row.delivery.vaccine_id)
  lots = holdings.lots(scope.stock, scope.deliveries, today).where("clinic_id = any({clinic_ids})")
  used_cm3 = holdings.used_cm3(edit tx, lots)
  totals = holdings.add_up(edit tx, lots.where("""
    (clinic_id, vaccine_id) in (select unnest({clinic_ids}::bigint[]), unnest({vaccine_ids}::bigint[]))
    """))
  held = Map.of(totals, total => ((total.clinic_id, total.vaccine_id), total.holding))

  Map.of(awaited, row => {
    Delivery { id, clinic_id, vaccine_id, .. } = row.delivery
    outlook = Outlook {
      vial: row.vial,
      holding: held.get((clinic_id, vaccine_id)) else panic("the delivery itself is a lot"),
      used_cm3: used_cm3.get(clinic_id) else panic("the delivery itself is a lot"),
      cold_space_cm3: row.cold_space_cm3,
    }

    (id, outlook)
  })
}
