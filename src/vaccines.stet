// The vaccines that the depot keeps. Only how long one keeps can be changed, since all that's been
// counted and sent depends on the rest of what its vials are like.
import error
import json { Json }
import sql { Row }
import server/db { Page, Tx }
import server/http { Created, SignedIn }
import server/row
import server/row_ids { Id }
import server/verbs { Verbs }
import ./access { Manager, Vaccines }
import ./goods { OpenDays, Vial }
import ./inputs { Name, Paging }
import ./redating

pub fn add_routes(edit router: http.Router<access.Login>) {
  router.read("GET /vaccines", list_vaccines)
  router.change("POST /vaccines", add_vaccine)
  router.change("PATCH /vaccines/:id", change_vaccine)
}

// A store's stock is listed whole, with a line for each vaccine.
const max_vaccines = 200

pub data Vaccine is Json, Row { id: Id<Vaccines>, name: Text, vial: Vial }

pub fn find(edit tx: Tx, id: Int) -> Vaccine {
  tx.find<Vaccine>(access.vaccines(), id) else fail error.not_found("There's no such vaccine.")
}

fn list_vaccines(_: SignedIn<access.Login>, paging: Paging) -> Page<Vaccine> {
  db.page<Vaccine>(access.vaccines(), "id", paging.page())
}

data NewVaccine is Json { name: Name, vial: Vial }

fn add_vaccine(manager: Manager, edit tx: Tx, new: NewVaccine) -> Created<Vaccine> {
  vaccines = access.all_vaccines(manager)
  if row.required(tx.one<Int>("select count(*) from {vaccines}")) >= max_vaccines {
    fail error.conflict("The depot has as many vaccines as it may.", code: "too_many_vaccines")
  }

  vial = new.vial
  added = tx.execute_one<Vaccine>("""
    insert into {vaccines}
      (name, doses_per_vial, vial_cm3, is_injected, needs_mixing, keeps_open_days)
    values ({new.name}, {vial.doses_per_vial}, {vial.vial_cm3}, {vial.is_injected},
      {vial.needs_mixing}, {vial.keeps_open_days})
    on conflict (name) do nothing returning *
    """)
  Created(added else fail error.conflict("Another vaccine has that name.", code: "name_taken"))
}

data Keeping is Json { keeps_open_days: OpenDays }

fn change_vaccine(manager: Manager, edit tx: Tx, id: Int, patch: http.Patch<Keeping>) -> Vaccine {
  stored = find(edit tx, id)
  days = patch.applied_to(Keeping { keeps_open_days: stored.vial.keeps_open_days }).keeps_open_days
  if days == stored.vial.keeps_open_days { return stored }
  if days > 0 and stored.vial.needs_mixing {
    refusal = error.bad_request("A vaccine that needs mixing can't be kept once it's opened.")
    fail error.with_field(refusal, "keeps_open_days")
  }

  vaccines = access.all_vaccines(manager)
  tx.must_change("update {vaccines} set keeps_open_days = {days} where id = {id}")
  changed = find(edit tx, id)
  redating.redate_open_vials(edit tx, manager, changed)
  changed
}
