// Goods that have left the depot's stock for a clinic. Each delivery is on its way until the clinic
// confirms it or a manager cancels it.
import error
import format
import json { Json }
import sql { Row }
import time { Date }
import server/db { Page, Tx }
import server/http { Created }
import server/verbs { Verbs }
import ./access { AtClinic, Deliveries, Manager }
import ./calendar
import ./goods { Count, Goods, Item, OpenDoses }
import ./inputs { Paging }
import ./proposal { Share }
import ./stock { Entry, NewEntry }
import ./vaccines
import ./warnings { Outlook, Warning }

pub fn add_routes(edit router: http.Router<access.Login>) {
  router.query("GET /deliveries", list_all)
  router.query("GET /clinics/:clinic_id/deliveries", list_for_clinic)
  router.change("POST /clinics/:clinic_id/deliveries/:id/receipt", receive)
  router.change("POST /deliveries/:id/cancel", cancel)
}

type Status = on_the_way | received | canceled
Status is Json, Row

data Delivery is Json, Row {
  id: Int,
  allocation_id: Int,
  clinic_id: Int,
  vaccine_id: Int,
  goods: Goods,
  status: Status,
}

data NewDelivery is Row { allocation_id: Int, clinic_id: Int, vaccine_id: Int, goods: Goods }

pub fn send(edit tx: Tx, manager: Manager, allocation_id: Int, vaccine_id: Int, shares: [Share]) {
  var new = List<NewDelivery>(), total = Goods {}
  for share in shares {
    if share.sent.is_empty() { continue }
    new.push(NewDelivery {
      allocation_id,
      clinic_id: share.clinic_id.value,
      vaccine_id,
      goods: share.sent,
    })

    total = total.plus(share.sent)
  }

  stock.change(edit tx, access.depot(manager), vaccine_id, removed: total)
  _ = tx.insert_all(access.all_deliveries(manager), new)
}

// A delivery ends only once, so its goods can't be added to two stores, or twice to one.
fn find_on_the_way(edit tx: Tx, deliveries: access.Table<Deliveries>, id: Int) -> Delivery {
  delivery = error.found(tx.find<Delivery>(deliveries, id))
  if delivery.status is not :on_the_way {
    fail error.conflict("That delivery has been received or canceled.", code: "delivery_ended")
  }

  delivery
}

// `goods` is what arrived fit to use, if that isn't everything. The rest is lost.
data Receipt is Json { goods: StatedGoods? }

// Unlike in an entry's goods, an item that's left out isn't 0, since that would write it off.
data StatedGoods { vials: Count?, syringes: Count?, diluents: Count?, mixing_syringes: Count? }
StatedGoods is Json { null_is_none = false }

fn StatedGoods.count(self, item: Item) -> Count? {
  match item {
    :vials => @vials
    :syringes => @syringes
    :diluents => @diluents
    :mixing_syringes => @mixing_syringes
  }
}

fn StatedGoods.checked_count(self, item: Item, sent: Goods) -> Count {
  if @count(item) is some(count) { return count }
  if sent.count(item) == 0 { return 0 }

  refusal = error.bad_request("Some were sent, so say how many arrived, even if that's 0.")
  fail error.with_field(refusal, "goods.{item.name}")
}

fn Receipt.arrived(self, sent: Goods) -> Goods {
  claim fails
    == (@goods is some(stated) and any item: Item {
      if stated.count(item) is some(count) {
        count > sent.count(item)
      } else {
        sent.count(item) > 0
      }
    })

  // So an item is only written off if the receipt gives a lower number for it.
  claim if succeeds {
    every item: Item {
      result.count(item) == (@goods?.count(item) else sent.count(item))
    }
  }

  stated = @goods else return sent
  arrived = Goods {
    vials: stated.checked_count(:vials, sent),
    syringes: stated.checked_count(:syringes, sent),
    diluents: stated.checked_count(:diluents, sent),
    mixing_syringes: stated.checked_count(:mixing_syringes, sent),
  }

  if not sent.covers(arrived) { fail error.bad_request("That's more than was sent.") }
  arrived
}

fn receive(at: AtClinic, edit tx: Tx, id: Int, receipt: Receipt) -> Created<Entry> {
  deliveries = access.deliveries_to(at)
  delivery = find_on_the_way(edit tx, deliveries, id)
  arrived = receipt.arrived(delivery.goods)
  tx.save(deliveries, delivery, Delivery { ..delivery, status: :received })

  new = NewEntry { vaccine_id: delivery.vaccine_id, kind: :received, goods: arrived }
  Created(stock.record(edit tx, access.store_of(at), new, delivery_id: id))
}

// ## Canceling

fn cancel(manager: Manager, edit tx: Tx, id: Int) -> Delivery {
  deliveries = access.all_deliveries(manager)
  delivery = find_on_the_way(edit tx, deliveries, id)
  stock.change(edit tx, access.depot(manager), delivery.vaccine_id, added: delivery.goods)

  canceled = Delivery { ..delivery, status: :canceled }
  tx.save(deliveries, delivery, canceled)
  check_later_vials(edit tx, manager, canceled)
  canceled
}

// A later allocation counted this one's supplies, so its vials may be of no use without them.
fn check_later_vials(edit tx: Tx, manager: Manager, canceled: Delivery) {
  later = tx.all<Status>("""
    select distinct status from {access.all_deliveries(manager)}
    where clinic_id = {canceled.clinic_id} and vaccine_id = {canceled.vaccine_id}
      and id > {canceled.id} and vials > 0
    """)
  if later.has(:on_the_way) {
    fail error.conflict(
      "A later delivery to that clinic may need this one's supplies. Cancel that first.",
      code: "later_delivery",
    )
  }

  if not later.has(:received) { return }
  vial = vaccines.find(edit tx, canceled.vaccine_id).vial
  (kept, open_doses) = held_or_on_the_way(edit tx, manager, canceled.clinic_id, canceled.vaccine_id)
  if vial.relies_on(kept, open_doses, canceled.goods) {
    fail error.conflict(
      "That clinic has since received vials that need this delivery's supplies.",
      code: "supplies_needed",
    )
  }
}

fn held_or_on_the_way(
  edit tx: Tx,
  manager: Manager,
  clinic_id: Int,
  vaccine_id: Int,
) -> (Goods, OpenDoses) {
  today = calendar.today()
  lots = stock.held_or_on_the_way(access.all_stock(manager), access.all_deliveries(manager), today)
  parts = tx.all<stock.Lot>(
    "select * from {lots} where clinic_id = {clinic_id} and vaccine_id = {vaccine_id}"
  )

  var total = Goods {}
  for part in parts { total = total.plus(part.goods) }
  (total, parts.sum(part => Int(part.open_doses)))
}

// ## Delivery lists

data Named is Json, Row {
  delivery: format.Flat<Delivery>,
  allocated_on: Date,
  clinic_name: Text,
  vaccine_name: Text,
}

data Listed is Json { named: format.Flat<Named>, warnings: List<Warning> }
data Filter is http.Query { allocation_id: Int?, status: Status? }

// The rows that a list's caller may see.
data Scope {
  deliveries: access.Table<Deliveries>,
  clinics: sql.Rows<access.Clinics>,
  stock: sql.Rows<access.Stock>,
}

fn list_all(manager: Manager, edit tx: Tx, filter: Filter, paging: Paging) -> Page<Listed> {
  scope = Scope {
    deliveries: access.all_deliveries(manager),
    clinics: access.all_clinics(manager).read_only(),
    stock: access.all_stock(manager),
  }

  list(edit tx, scope, filter, paging)
}

fn list_for_clinic(at: AtClinic, edit tx: Tx, filter: Filter, paging: Paging) -> Page<Listed> {
  scope = Scope {
    deliveries: access.deliveries_to(at),
    clinics: access.own_clinic(at),
    stock: access.stock_in(access.store_of(at)).read_only(),
  }

  list(edit tx, scope, filter, paging)
}

fn list(edit tx: Tx, scope: Scope, filter: Filter, paging: Paging) -> Page<Listed> {
  var rows: sql.Rows<Named> = """
    select delivery.*, allocated_on, clinic.name as clinic_name, vaccine.name as vaccine_name
    from {scope.deliveries}
    join {access.allocation_days()} using (allocation_id)
    join {scope.clinics} on clinic.id = delivery.clinic_id
    join {access.vaccines()} on vaccine.id = delivery.vaccine_id
    """
  if filter.allocation_id is some(id) { rows = rows.where("allocation_id = {id}") }
  if filter.status is some(status) { rows = rows.where("status = {status}") }
  page = tx.page<Named>(rows, "id desc", paging.page())

  today = calendar.today()
  found = find_warnings(edit tx, scope, page.items.map(named => named.delivery.value), today)
  items = page.items.map(named => {
    var listed = Listed {
      named: format.Flat(named),
      warnings: found.get(named.delivery.value.id) else [],
    }

    if named.is_overdue(today) { listed.warnings.push(:overdue) }
    listed
  })

  Page { items, next: page.next }
}

fn Named.is_overdue(self, today: Date) -> Bool {
  @delivery.value.status is :on_the_way
    and time.days_between(@allocated_on, today) > warnings.days_to_arrive
}

data Awaited is Row { id: Int, outlook: Outlook }

// Returns a Map by id, of just those deliveries that are on their way and have vials.
fn find_warnings(
  edit tx: Tx,
  scope: Scope,
  deliveries: [Delivery],
  today: Date,
) -> Map<Int, List<Warning>> {
  awaited =
    deliveries.filter(delivery => delivery.status is :on_the_way and delivery.goods.vials > 0)
  if awaited.is_empty() { return Map() }

  ids = awaited.map(delivery => delivery.id)
  clinic_ids = awaited.map(delivery => delivery.clinic_id)
  lots = stock.held_or_on_the_way(scope.stock, scope.deliveries, today)
  rows = tx.all<Awaited>("""
    select delivery.id, held.*, cold_space_cm3, doses_per_vial, vial_cm3, is_injected, needs_mixing,
      keeps_open_days
    from {scope.deliveries}
    join (
      select clinic_id, vaccine_id, sum(vials)::bigint as vials, sum(syringes)::bigint as syringes,
        sum(diluents)::bigint as diluents, sum(mixing_syringes)::bigint as mixing_syringes,
        max(open_doses) as open_doses,
        (sum(sum({stock.lot_cm3})) over (partition by clinic_id))::bigint as used_cm3
      from {lots} join {access.vaccines()} on vaccine.id = vaccine_id
      where clinic_id = any({clinic_ids})
      group by clinic_id, vaccine_id) as held using (clinic_id, vaccine_id)
    join {scope.clinics} on clinic.id = clinic_id
    join {access.vaccines()} on vaccine.id = vaccine_id
    where delivery.id = any({ids})
    """)
  Map.of(rows, row => (row.id, row.outlook.warnings()))
}
