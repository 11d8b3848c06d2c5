// The manager's list of deliveries, and each clinic's list of its own.
import format
import json { Json }
import sql { Row }
import time { Date }
import server/db { Page, Tx }
import server/http
import server/verbs { Verbs }
import ./access { AtClinic, Deliveries, Manager }
import ./calendar
import ./deliveries { Delivery, Status }
import ./holdings
import ./inputs { Paging }
import ./warnings { Subject, Warning }

pub fn add_routes(edit router: http.Router<access.Login>) {
  router.query("GET /deliveries", list_all)
  router.query("GET /clinics/:clinic_id/deliveries", list_for_clinic)
}

data Named is Row { subject: Subject, clinic_name: Text, vaccine_name: Text }

data Listed is Json {
  delivery: format.Flat<Delivery>,
  allocated_on: Date,
  clinic_name: Text,
  vaccine_name: Text,
  warnings: List<Warning>,
}

data Filter is http.Query { allocation_id: Int?, status: Status? }

// The rows that a list's caller may see.
data Scope {
  deliveries: access.Table<Deliveries>,
  clinics: sql.Rows<access.Clinics>,
  stock: sql.Rows<access.Stock>,
}

fn list_all(manager: Manager, edit tx: Tx, filter: Filter, paging: Paging) -> Page<Listed> {
  scope = Scope {
    deliveries: access.all_deliveries(manager),
    clinics: access.all_clinics(manager).read_only(),
    stock: access.all_stock(manager),
  }

  list(edit tx, scope, filter, paging)
}

fn list_for_clinic(at: AtClinic, edit tx: Tx, filter: Filter, paging: Paging) -> Page<Listed> {
  scope = Scope {
    deliveries: access.deliveries_to(at),
    clinics: access.own_clinic(at),
    stock: access.stock_in(access.store_of(at)).read_only(),
  }

  list(edit tx, scope, filter, paging)
}

fn list(edit tx: Tx, scope: Scope, filter: Filter, paging: Paging) -> Page<Listed> {
  var rows: sql.Rows<Named> = """
    select delivery.*, allocated_on, clinic.name as clinic_name, cold_space_cm3,
      vaccine.name as vaccine_name, doses_per_vial, vial_cm3, is_injected, needs_mixing,
      keeps_open_days
    from {scope.deliveries}
    join {access.allocation_days()} using (allocation_id)
    join {scope.clinics} on clinic.id = delivery.clinic_id
    join {access.vaccines()} on vaccine.id = delivery.vaccine_id
    """
  if filter.allocation_id is some(id) { rows = rows.where("allocation_id = {id}") }
  if filter.status is some(status) { rows = rows.where("status = {status}") }
  page = tx.page<Named>(rows, "id desc", paging.page())

  today = calendar.today()
  lots = holdings.lots(scope.stock, scope.deliveries, today)
  found = warnings.find(edit tx, lots, page.items.map(row => row.subject), today)
  items = List.filled_by(page.items.size, at => page.items[at].listed_with(found[at]))
  Page { items, next: page.next }
}

fn Named.listed_with(self, take found: List<Warning>) -> Listed {
  Listed {
    delivery: format.Flat(@subject.delivery),
    allocated_on: @subject.allocated_on,
    clinic_name: @clinic_name,
    vaccine_name: @vaccine_name,
    warnings: found,
  }
}
