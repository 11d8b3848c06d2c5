// What the depot and each clinic hold, and their receipts and losses.
import error
import json { Json }
import sql { Row }
import time { Date }
import server/db { Page, Tx }
import server/http { Created }
import server/row
import server/verbs { Verbs }
import ./access { AtClinic, Manager, Store }
import ./calendar
import ./goods { Goods, Item, OpenDoses }
import ./inputs { Paging }
import ./open_vials { OpenVial }
import ./vaccines

pub fn add_routes(edit router: http.Router<access.Login>) {
  router.read("GET /depot/stock", list_depot_stock)
  router.read("GET /depot/entries", list_depot_entries)
  router.change("POST /depot/entries", add_depot_entry)
  router.query("GET /clinics/:clinic_id/stock", list_clinic_stock)
  router.query("GET /clinics/:clinic_id/entries", list_clinic_entries)
  router.change("POST /clinics/:clinic_id/entries", add_clinic_entry)
}

// ## Stock

// The most of one item that a store may hold for one vaccine. It also bounds an allocation's work.
const max_stock = 10_000_000

fn after_change(stock: Goods, added: Goods, removed: Goods) -> Goods {
  claim succeeds == every item: Item {
    0 <= stock.count(item) + added.count(item) - removed.count(item) <= max_stock
  }

  claim if succeeds {
    every item: Item {
      result.count(item) == stock.count(item) + added.count(item) - removed.count(item)
    }
  }

  Goods {
    vials: checked_count(stock.vials + added.vials - removed.vials),
    syringes: checked_count(stock.syringes + added.syringes - removed.syringes),
    diluents: checked_count(stock.diluents + added.diluents - removed.diluents),
    mixing_syringes: checked_count(
      stock.mixing_syringes + added.mixing_syringes - removed.mixing_syringes
    ),
  }
}

fn checked_count(count: Int) -> goods.Count {
  if count < 0 {
    fail error.conflict(
      "That takes more than the books show in stock. Report any missing receipt first.",
      code: "not_in_stock",
    )
  }

  if count > max_stock {
    fail error.conflict("That's more than one store may hold.", code: "too_much_stock")
  }

  count
}

// A store has no row for a vaccine that it has never held.
pub fn find(edit tx: Tx, store: Store, vaccine_id: Int) -> Goods? {
  tx.one<Goods>("select * from {access.stock_in(store)} where vaccine_id = {vaccine_id}")
}

// Every change to a store's stock goes through this.
// Call it before writing the record of the change, or two transactions could lock the stock and its
// discrepancy in opposite orders, and deadlock.
pub fn change(
  edit tx: Tx,
  store: Store,
  vaccine_id: Int,
  added: Goods = Goods {},
  removed: Goods = Goods {},
) {
  stored = find(edit tx, store, vaccine_id)
  new = after_change(stored else Goods {}, added, removed)
  rows = access.stock_in(store)
  if stored is none {
    tx.insert(rows, NewStock { clinic_id: store.clinic_id, vaccine_id, goods: new })
  } else {
    tx.must_change("""
      update {rows} set vials = {new.vials}, syringes = {new.syringes}, diluents = {new.diluents},
        mixing_syringes = {new.mixing_syringes}
      where vaccine_id = {vaccine_id}
      """)
  }
}

data NewStock is Row { clinic_id: Int?, vaccine_id: Int, goods: Goods }

// Call this after `change`, which adds the row.
pub fn set_open_vial(edit tx: Tx, store: Store, vaccine_id: Int, open: OpenVial) {
  doses = open.doses_on(calendar.today().day_number())
  use_by: Date? = if doses > 0 { Date.from_day_number(open.use_by) } else { none }
  tx.must_change("""
    update {access.stock_in(store)} set open_doses = {doses}, open_use_by = {use_by}
    where vaccine_id = {vaccine_id}
    """)
}

data Line is Json, Row { vaccine_id: Int, goods: Goods }
data Lines is Json { items: List<Line> }

fn list_depot_stock(manager: Manager) -> Lines {
  rows = access.stock_in(access.depot(manager))
  Lines { items: db.all<Line>("select * from {rows} order by vaccine_id") }
}

data StoredLine is Row { vaccine_id: Int, goods: Goods, open_doses: OpenDoses, open_use_by: Date? }

data OpenVialView { doses: OpenDoses, use_by: Date }
data ClinicLine { vaccine_id: Int, goods: Goods, open_vial: OpenVialView? }
ClinicLine is Json { writes_null = true }

data ClinicLines is Json { items: List<ClinicLine> }

fn StoredLine.open_vial_on(self, today: Date) -> OpenVialView? {
  use_by = try @open_use_by
  if today <= use_by { OpenVialView { doses: @open_doses, use_by } } else { none }
}

fn list_clinic_stock(at: AtClinic, edit tx: Tx) -> ClinicLines {
  (rows, today) = (access.stock_in(access.store_of(at)), calendar.today())
  items = tx.all<StoredLine>("select * from {rows} order by vaccine_id").map(line => ClinicLine {
    vaccine_id: line.vaccine_id,
    goods: line.goods,
    open_vial: line.open_vial_on(today),
  })

  ClinicLines { items }
}

// ## Entries
// A receipt or a loss. A mistake in one is put right by an entry of the other kind.

const max_entries_a_day = 1000

pub type Kind = received | lost
pub Kind is Json, Row

pub data NewEntry is Json { vaccine_id: Int, kind: Kind, goods: Goods }

pub data Entry is Json, Row {
  id: Int,
  vaccine_id: Int,
  kind: Kind,
  goods: Goods,
  delivery_id: Int?,  // if it's the receipt for one
  created_at: Moment,
}

pub fn record(edit tx: Tx, store: Store, new: NewEntry, delivery_id: Int? = none) -> Entry {
  match new.kind {
    :received => change(edit tx, store, new.vaccine_id, added: new.goods)
    :lost => change(edit tx, store, new.vaccine_id, removed: new.goods)
  }

  counts = new.goods
  row.required(tx.execute_one<Entry>("""
    insert into {access.entries_of(store)}
      (clinic_id, vaccine_id, kind, delivery_id, vials, syringes, diluents, mixing_syringes)
    values ({store.clinic_id}, {new.vaccine_id}, {new.kind}, {delivery_id},
      {counts.vials}, {counts.syringes}, {counts.diluents}, {counts.mixing_syringes})
    returning *
    """))
}

fn add_entry(edit tx: Tx, store: Store, new: NewEntry) -> Created<Entry> {
  if new.goods.is_empty() { fail error.bad_request("An entry needs some goods.") }
  _ = vaccines.find(edit tx, new.vaccine_id)

  entries = access.entries_of(store)
  recent = tx.one<Int>("select count(*) from {entries} where created_at > now() - {24h}")
  if row.required(recent) >= max_entries_a_day {
    fail error.new(429, "This store has made too many entries in a day.", code: "too_many_entries")
  }

  Created(record(edit tx, store, new))
}

fn add_depot_entry(manager: Manager, edit tx: Tx, new: NewEntry) -> Created<Entry> {
  add_entry(edit tx, access.depot(manager), new)
}

fn add_clinic_entry(at: AtClinic, edit tx: Tx, new: NewEntry) -> Created<Entry> {
  add_entry(edit tx, access.store_of(at), new)
}

fn list_depot_entries(manager: Manager, paging: Paging) -> Page<Entry> {
  db.page<Entry>(access.entries_of(access.depot(manager)), "id desc", paging.page())
}

fn list_clinic_entries(at: AtClinic, edit tx: Tx, paging: Paging) -> Page<Entry> {
  tx.page<Entry>(access.entries_of(access.store_of(at)), "id desc", paging.page())
}
