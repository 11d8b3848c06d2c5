// The manager's list of deliveries, and each clinic's list of its own.
import format
import json { Json }
import sql { Row }
import time { Date }
import server/db { Page, Tx }
import server/http
import server/verbs { Verbs }
import ./access { AtClinic, Deliveries, Manager }
import ./calendar
import ./deliveries { Delivery, Status }
import ./inputs { Paging }
import ./stock
import ./warnings { Outlook, Warning }

pub fn add_routes(edit router: http.Router<access.Login>) {
  router.query("GET /deliveries", list_all)
  router.query("GET /clinics/:clinic_id/deliveries", list_for_clinic)
}

data Named is Json, Row {
  delivery: format.Flat<Delivery>,
  allocated_on: Date,
  clinic_name: Text,
  vaccine_name: Text,
}

data Listed is Json { named: format.Flat<Named>, warnings: List<Warning> }
data Filter is http.Query { allocation_id: Int?, status: Status? }

// The rows that a list's caller may see.
data Scope {
  deliveries: access.Table<Deliveries>,
  clinics: sql.Rows<access.Clinics>,
  stock: sql.Rows<access.Stock>,
}

fn list_all(manager: Manager, edit tx: Tx, filter: Filter, paging: Paging) -> Page<Listed> {
  scope = Scope {
    deliveries: access.all_deliveries(manager),
    clinics: access.all_clinics(manager).read_only(),
    stock: access.all_stock(manager),
  }

  list(edit tx, scope, filter, paging)
}

fn list_for_clinic(at: AtClinic, edit tx: Tx, filter: Filter, paging: Paging) -> Page<Listed> {
  scope = Scope {
    deliveries: access.deliveries_to(at),
    clinics: access.own_clinic(at),
    stock: access.stock_in(access.store_of(at)).read_only(),
  }

  list(edit tx, scope, filter, paging)
}

fn list(edit tx: Tx, scope: Scope, filter: Filter, paging: Paging) -> Page<Listed> {
  var rows: sql.Rows<Named> = """
    select delivery.*, allocated_on, clinic.name as clinic_name, vaccine.name as vaccine_name
    from {scope.deliveries}
    join {access.allocation_days()} using (allocation_id)
    join {scope.clinics} on clinic.id = delivery.clinic_id
    join {access.vaccines()} on vaccine.id = delivery.vaccine_id
    """
  if filter.allocation_id is some(id) { rows = rows.where("allocation_id = {id}") }
  if filter.status is some(status) { rows = rows.where("status = {status}") }
  page = tx.page<Named>(rows, "id desc", paging.page())

  today = calendar.today()
  found = find_warnings(edit tx, scope, page.items.map(named => named.delivery.value), today)
  items = page.items.map(named => {
    var listed = Listed {
      named: format.Flat(named),
      warnings: found.get(named.delivery.value.id) else [],
    }

    if named.is_overdue(today) { listed.warnings.push(:overdue) }
    listed
  })

  Page { items, next: page.next }
}

fn Named.is_overdue(self, today: Date) -> Bool {
  @delivery.value.status is :on_the_way
    and time.days_between(@allocated_on, today) > warnings.days_to_arrive
}

data Awaited is Row { id: Int, outlook: Outlook }

// Returns a Map by id, of just those deliveries that are on their way and have vials.
fn find_warnings(
  edit tx: Tx,
  scope: Scope,
  deliveries: [Delivery],
  today: Date,
) -> Map<Int, List<Warning>> {
  awaited =
    deliveries.filter(delivery => delivery.status is :on_the_way and delivery.goods.vials > 0)
  if awaited.is_empty() { return Map() }

  ids = awaited.map(delivery => delivery.id)
  clinic_ids = awaited.map(delivery => delivery.clinic_id)
  lots = stock.held_or_on_the_way(scope.stock, scope.deliveries, today)
  rows = tx.all<Awaited>("""
    select delivery.id, held.*, cold_space_cm3, doses_per_vial, vial_cm3, is_injected, needs_mixing,
      keeps_open_days
    from {scope.deliveries}
    join (
      select clinic_id, vaccine_id, sum(vials)::bigint as vials, sum(syringes)::bigint as syringes,
        sum(diluents)::bigint as diluents, sum(mixing_syringes)::bigint as mixing_syringes,
        max(open_doses) as open_doses,
        (sum(sum({stock.lot_cm3})) over (partition by clinic_id))::bigint as used_cm3
      from {lots} join {access.vaccines()} on vaccine.id = vaccine_id
      where clinic_id = any({clinic_ids})
      group by clinic_id, vaccine_id) as held using (clinic_id, vaccine_id)
    join {scope.clinics} on clinic.id = clinic_id
    join {access.vaccines()} on vaccine.id = vaccine_id
    where delivery.id = any({ids})
    """)
  Map.of(rows, row => (row.id, row.outlook.warnings()))
}
