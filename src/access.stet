// Who is calling, and which rows they may reach. A statement takes each table from one of these
// functions, so a handler can't forget the rule.

import error
import json { Json }
import keys
import sql { Row }
import time { Date }
import server/auth
import server/db { Tx }
import server/http { SignedIn, Staff }
import server/row_ids
import server/tables
import server/verbs

// ## Callers

// In order of rank, since the library knows a role by its number.
pub type Role = clinic | manager
pub Role is Json, Row

// An account, and the token that it signed in with. The admin's isn't stored, so it has no hash.
pub type Login { account_id: Int, token_hash: [u8; 32]? }

fn Login.owner_id(self) -> Text { "{@account_id}" }

pub type Manager = Staff<Login>

// The first migration of accounts adds this one, which is a manager's.
pub const admin_id = 1

data TokenOwner is Row { id: Int, role: Role }

// The admin's token is a setting. Every other is stored, as its hash.
pub fn sign_in(request: http.SignInRequest, admin_token: keys.Key) -> auth.SignIn<Login> {
  proof = auth.verify_key("ADMIN_TOKEN", request.bearer(), admin_token) catch e {
    return auth.key_unavailable(e)
  }

  if proof is not none {
    admin = Login { account_id: admin_id, token_hash: none }
    return auth.by_proof_lookup_with_id(
      proof,
      _ => :found(admin, Int(Role.manager)),
      Login.owner_id,
    )
  }

  auth.by_hash_with_id(request.bearer(), hash => {
    owner = Accounts.whole().find_by_token<TokenOwner>("token_hash", hash) else return :unknown
    :found(Login { account_id: owner.id, token_hash: hash }, Int(owner.role))
  }, Login.owner_id)
}

// Someone who may act for the clinic in the path: its own staff, or a manager, who may be typing in
// a report that came on paper. To anyone else, the clinic doesn't exist.
pub check AtClinic { pub readonly clinic_id: Int }

data InClinic { clinic_id: Int }

pub AtClinic is verbs.Caller<Login> {
  checks = ["clinic"]

  fn admit(take by: SignedIn<Login>, given: InClinic, edit tx: Tx) -> AtClinic {
    found = tx.one<Int>("select id from {visible_clinics(by)} where id = {given.clinic_id}")
    AtClinic { clinic_id: error.found(found) }
  }
}

// ## Tables

pub type Table<T> = sql.Writable<T, sql.Everyone>

pub type Accounts {}

Accounts is tables.OfMember {
  name = "account"
  member_column = "id"
}

pub fn all_accounts(manager: Manager) -> sql.Rows<Accounts> {
  Accounts.whole().for_staff(manager).read_only()
}

// A request may have been signed in seconds before its transaction. So its token is checked again,
// or one that has just been ended could still make another.
pub fn accounts_to_change(edit tx: Tx, manager: Manager) -> Table<Accounts> {
  accounts = Accounts.whole().for_staff(manager)
  if manager.id.token_hash is some(hash)
      and tx.one<Int>("select id from {accounts} where token_hash = {hash}") is none {
    fail error.new(401, "That token has been ended or replaced.", code: "token_ended")
  }

  accounts
}

pub type Clinics {}
Clinics is tables.Shared { name = "clinic" }

pub Clinics is row_ids.Table {
  Key = Int
  fn column() -> row_ids.Column { Clinics.whole().ids_in("id") }
}

pub fn all_clinics(_: Manager) -> Table<Clinics> { Clinics.rows() }

pub fn visible_clinics(user: SignedIn<Login>) -> sql.Rows<Clinics> {
  clinics = Clinics.rows().read_only()
  if user.role == Int(Role.manager) { return clinics }
  clinics.where("id in (select account.clinic_id from {Accounts.readable(user.owner())})")
}

pub fn own_clinic(at: AtClinic) -> sql.Rows<Clinics> {
  Clinics.rows().read_only().where("id = {at.clinic_id}")
}

pub type Vaccines {}

Vaccines is tables.Shared {
  name = "vaccine"
  fixed = ["name", "doses_per_vial", "vial_cm3", "is_injected", "needs_mixing"]
}

pub Vaccines is row_ids.Table {
  Key = Int
  fn column() -> row_ids.Column { Vaccines.whole().ids_in("id") }
}

pub fn vaccines() -> sql.Rows<Vaccines> { Vaccines.rows().read_only() }
pub fn all_vaccines(_: Manager) -> Table<Vaccines> { Vaccines.rows() }

// The depot, which has no clinic_id, or one clinic. Having this is the right to change its stock.
pub check Store { pub readonly clinic_id: Int? }

pub fn depot(_: Manager) -> Store { Store { clinic_id: none } }
pub fn store_of(at: AtClinic) -> Store { Store { clinic_id: at.clinic_id } }
pub fn clinic_store(_: Manager, clinic_id: Int) -> Store { Store { clinic_id } }

pub type Stock {}

Stock is tables.Shared {
  name = "stock"
  fixed = ["clinic_id", "vaccine_id"]
}

pub fn stock_in(store: Store) -> Table<Stock> {
  id = store.clinic_id else return Stock.rows().restrict_to("clinic_id is null")
  Stock.rows().restrict_to("clinic_id = {id}")
}

pub fn all_stock(_: Manager) -> sql.Rows<Stock> { Stock.rows().read_only() }
pub fn clinics_stock(_: Manager) -> Table<Stock> { Stock.rows().where("clinic_id is not null") }

pub type Entries {}
Entries is tables.Shared { name = "entry" }

pub fn entries_of(store: Store) -> Table<Entries> {
  id = store.clinic_id else return Entries.rows().restrict_to("clinic_id is null")
  Entries.rows().restrict_to("clinic_id = {id}")
}

pub type Plans {}
Plans is tables.Shared { name = "plan" }

pub fn plans_of(at: AtClinic) -> Table<Plans> {
  Plans.rows().restrict_to("clinic_id = {at.clinic_id}")
}

pub fn all_plans(_: Manager) -> sql.Rows<Plans> { Plans.rows().read_only() }

pub type Reports {}
Reports is tables.Shared { name = "report" }

pub fn reports_of(at: AtClinic) -> Table<Reports> {
  Reports.rows().restrict_to("clinic_id = {at.clinic_id}")
}

pub fn all_reports(_: Manager) -> sql.Rows<Reports> { Reports.rows().read_only() }
pub fn reports_to_redate(_: Manager) -> Table<Reports> { Reports.rows() }

pub type Allocations {}
Allocations is tables.Shared { name = "allocation" }

pub fn all_allocations(_: Manager) -> Table<Allocations> { Allocations.rows() }

pub data AllocationDay is Row { allocation_id: Int, allocated_on: Date }

// A clinic's deliveries show their allocation's day. The rest of an allocation is for managers.
pub fn allocation_days() -> sql.Rows<AllocationDay> {
  "select id as allocation_id, day as allocated_on from {Allocations.rows()}"
}

pub type Shares {}
Shares is tables.Shared { name = "share" }

pub fn all_shares(_: Manager) -> Table<Shares> { Shares.rows() }

pub type Deliveries {}

Deliveries is tables.Shared {
  name = "delivery"
  fixed = ["clinic_id", "vaccine_id", "vials", "syringes", "diluents", "mixing_syringes"]
}

pub fn all_deliveries(_: Manager) -> Table<Deliveries> { Deliveries.rows() }

pub fn deliveries_to(at: AtClinic) -> Table<Deliveries> {
  Deliveries.rows().restrict_to("clinic_id = {at.clinic_id}")
}
