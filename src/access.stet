// Who is calling, and which rows they may reach. A statement takes each table from one of these
// functions, so a handler can't forget the rule.

import keys
import sql
import server/auth
import server/http { Staff }
import server/row_ids
import server/tables

// ## Callers

// In order of rank, since the library knows a role by its number.
pub type Role = clinic | manager

pub type Manager = Staff<Text>

const admin_id: Str = "1"

pub fn sign_in(request: http.SignInRequest, admin_token: keys.Key) -> auth.SignIn<Text> {
  proof = auth.verify_key("ADMIN_TOKEN", request.bearer(), admin_token) catch e {
    return auth.key_unavailable(e)
  }

  auth.by_proof_lookup(proof, _ => :found(copy admin_id, Int(Role.manager)))
}

// ## Tables

pub type Table<T> = sql.Writable<T, sql.Everyone>

pub type Clinics {}
Clinics is tables.Shared { name = "clinic" }

pub Clinics is row_ids.Table {
  Key = Int
  fn column() -> row_ids.Column { Clinics.whole().ids_in("id") }
}

pub fn all_clinics(_: Manager) -> Table<Clinics> { Clinics.rows() }
