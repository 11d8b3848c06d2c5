// The clinics that the depot supplies.
import error
import json { Json }
import sql { Row }
import server/db { Tx }
import server/http { Created }
import server/row
import server/row_ids { Id }
import server/verbs { Verbs }
import ./access { Clinics, Manager }

pub fn add_routes(edit router: http.Router<Text>) { router.change("POST /clinics", add_clinic) }

// An allocation reads and lists every clinic.
const max_clinics = 2000

pub type Name = Text
  where not it.is_blank() and it.char_count() <= 100, "must have 1 to 100 characters"

// In cubic centimeters, of which a liter has 1,000.
pub type ColdSpace = Int where 0 <= it <= 1_000_000_000

pub data Clinic is Json, Row { id: Id<Clinics>, name: Text, cold_space_cm3: ColdSpace }
data Details is Json { name: Name, cold_space_cm3: ColdSpace }

fn add_clinic(manager: Manager, edit tx: Tx, new: Details) -> Created<Clinic> {
  clinics = access.all_clinics(manager)
  if row.required(tx.one<Int>("select count(*) from {clinics}")) >= max_clinics {
    fail error.conflict("The depot has as many clinics as it may.", code: "too_many_clinics")
  }

  added = tx.execute_one<Clinic>("""
    insert into {clinics} (name, cold_space_cm3) values ({new.name}, {new.cold_space_cm3})
    on conflict (name) do nothing returning *
    """)
  Created(added else fail error.conflict("Another clinic has that name.", code: "name_taken"))
}
