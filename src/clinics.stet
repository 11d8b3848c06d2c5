// The clinics that the depot supplies.
import error
import json { Json }
import sql { Row }
import server/db { Page, Tx }
import server/http { Created, SignedIn }
import server/row
import server/row_ids { Id }
import server/verbs { Verbs }
import ./access { AtClinic, Clinics, Manager }
import ./inputs { Name, Paging }

pub fn add_routes(edit router: http.Router<access.Login>) {
  router.read("GET /clinics", list_clinics)
  router.change("POST /clinics", add_clinic)
  router.query("GET /clinics/:clinic_id", show_clinic)
  router.change("PATCH /clinics/:id", change_clinic)
}

// An allocation reads and lists every clinic.
const max_clinics = 2000

// In cubic centimeters, of which a liter has 1,000.
pub type ColdSpace = Int where 0 <= it <= 1_000_000_000

pub data Clinic is Json, Row { id: Id<Clinics>, name: Text, cold_space_cm3: ColdSpace }
data Details is Json, Row { name: Name, cold_space_cm3: ColdSpace }

fn list_clinics(user: SignedIn<access.Login>, paging: Paging) -> Page<Clinic> {
  db.page<Clinic>(access.visible_clinics(user), "id", paging.page())
}

pub fn show_clinic(at: AtClinic, edit tx: Tx) -> Clinic {
  row.required(tx.one<Clinic>("select * from {access.own_clinic(at)}"))
}

fn name_taken() -> error.Error {
  error.conflict("Another clinic has that name.", code: "name_taken")
}

fn add_clinic(manager: Manager, edit tx: Tx, new: Details) -> Created<Clinic> {
  clinics = access.all_clinics(manager)
  if row.required(tx.one<Int>("select count(*) from {clinics}")) >= max_clinics {
    fail error.conflict("The depot has as many clinics as it may.", code: "too_many_clinics")
  }

  added = tx.execute_one<Clinic>("""
    insert into {clinics} (name, cold_space_cm3) values ({new.name}, {new.cold_space_cm3})
    on conflict (name) do nothing returning *
    """)
  Created(added else fail name_taken())
}

fn change_clinic(manager: Manager, edit tx: Tx, id: Int, patch: http.Patch<Details>) -> Clinic {
  clinics = access.all_clinics(manager)
  new = patch.applied_to(error.found(tx.one<Details>("select * from {clinics} where id = {id}")))
  namesake = tx.one<Int>("select id from {clinics} where name = {new.name} and id <> {id}")
  if namesake is not none { fail name_taken() }

  row.required(tx.execute_one<Clinic>("""
    update {clinics} set name = {new.name}, cold_space_cm3 = {new.cold_space_cm3}
    where id = {id} returning *
    """))
}
