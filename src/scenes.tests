// Helpers for the tests that run the real server beside an empty database, on a simulated network
// and clock. A scene begins on 2027-03-01, just after 11:00 in Rwanda. Every helper takes a day as
// a number, and that's day 0.
import json
import keys { FakeKeys }
import time { Date }
import server/db { Schema }
import server/scenarios { Reply, TestClient, as_user, move_clock }
import server/test_db
import ./database
import ./goods { Goods, Vial }
import ./main
import ./samples { bundles, measles_vial, penta_vial, polio_vial, rota_vial }

const admin_token: Str = "the admin's token for tests"

// The test database accepts any client, so its password is empty.
pub fn test_keys() -> FakeKeys {
  FakeKeys.with_keys([("DATABASE_URL", "".bytes), ("ADMIN_TOKEN", admin_token.bytes)])
}

pub fn with_server(scene: fn()) { test_db.run(main.main, database.Migrations.steps, scene) }

pub fn date_of(day: Int) -> Text {
  "{Date.of(2027, 3, 1)?.plus_days(day) else panic("no such day")}"
}

// Takes these steps on another day, and then comes back to day 0.
pub fn on_day(day: Int, steps: fn()) {
  move_clock(24h * day)
  steps()
  move_clock(24h * -day)
}

pub fn with_token(name: Str, token: Str) -> TestClient {
  as_user(name).with_header("authorization", "Bearer {token}")
}

pub fn manager() -> TestClient { with_token("manager", admin_token) }

// A clinic, with someone who is signed in there.
pub data Site { id: Int, path: Text, nurse: TestClient }

pub fn add_site(name: Str, cold_space_cm3: Int = 100_000) -> Site {
  clinic = json.object().put("name", name).put("cold_space_cm3", cold_space_cm3)
  id = manager().post("/clinics", clinic.finish()).int_at("id")
  account = json.object().put("name", name).put("role", "clinic").put("clinic_id", id)
  account_id = manager().post("/accounts", account.finish()).int_at("id")
  token = manager().post("/accounts/{account_id}/token", "").text_at("token")
  Site { id, path: "/clinics/{id}", nurse: with_token(name, token) }
}

pub fn add_vaccine(name: Str, vial: Vial) -> Int {
  manager()
    .post("/vaccines", json.object().put("name", name).put("vial", vial).finish())
    .int_at("id")
}

pub fn set_keeps(vaccine: Int, days: Int) {
  body = json.object().put("keeps_open_days", days).finish()
  expect manager().patch("/vaccines/{vaccine}", body).int_at("vial.keeps_open_days") == days
}

pub fn add_measles() -> Int { add_vaccine("Measles", measles_vial) }
pub fn add_penta() -> Int { add_vaccine("Penta", penta_vial) }
pub fn add_polio() -> Int { add_vaccine("Polio", polio_vial) }

pub fn add_kept_polio() -> Int {
  add_vaccine("Oral polio", Vial { ..polio_vial, vial_cm3: 10, keeps_open_days: 28 })
}

// The depot has plenty of this one.
pub fn add_stocked_rota() -> Int {
  rota = add_vaccine("Rota", rota_vial)
  expect enter(manager(), "/depot", rota, "received", Goods { vials: 1000 }).status() == 201
  rota
}

// `store` is "/depot" or a clinic's path.
pub fn enter(client: TestClient, store: Str, vaccine: Int, kind: Str, counts: Goods) -> Reply {
  body = json.object().put("vaccine_id", vaccine).put("kind", kind).put("goods", counts)
  client.post("{store}/entries", body.finish())
}

pub fn add_site_with(name: Str, vaccine: Int, held: Goods, cold_space_cm3: Int = 100_000) -> Site {
  site = add_site(name, cold_space_cm3)
  expect enter(site.nurse, site.path, vaccine, "received", held).status() == 201
  site
}

pub fn stock_at(store: Str, vaccine: Int) -> Goods {
  listed = json.parse(manager().get("{store}/stock").body)
  for line in listed.at("items").items() {
    if line.at("vaccine_id").int() == vaccine { return line.at("goods").decode<Goods>() }
  }

  Goods {}
}

// The doses that a clinic's stock shows in its open vial, and their last day.
pub fn Site.open_vial(self, vaccine: Int) -> (Int, Text)? {
  listed = json.parse(@nurse.get("{@path}/stock").body)
  for line in listed.at("items").items() {
    open = line.at("open_vial")
    if line.at("vaccine_id").int() == vaccine and open.json() != "null" {
      return (open.at("doses").int(), open.at("use_by").text())
    }
  }

  none
}

pub fn Site.plan(self, vaccine: Int, day: Int, doses: Int) -> Reply {
  body = json.object().put("planned_doses", doses)
  @nurse.put("{@path}/plans/{vaccine}/{date_of(day)}", body.finish())
}

pub fn Site.drop_plan(self, vaccine: Int, day: Int) -> Reply {
  @nurse.delete("{@path}/plans/{vaccine}/{date_of(day)}")
}

// Each plan is made on its own day, so it can be in the past.
pub fn Site.plan_days(self, vaccine: Int, days: [Int], doses: Int) {
  for day in days {
    on_day(day, () => { expect @plan(vaccine, day, doses).status() == 200 })
  }
}

// Without `kept`, the report leaves out doses_kept.
pub fn Site.report(
  self,
  vaccine: Int,
  day: Int,
  opened: Int,
  given: Int,
  kept: Int? = none,
  ran_out: Bool = false,
) -> Reply {
  var body = json.object().put("vials_opened", opened).put("doses_given", given)
  if kept is some(doses) { body = body.put("doses_kept", doses) }
  @nurse.put("{@path}/reports/{vaccine}/{date_of(day)}", body.put("ran_out", ran_out).finish())
}

pub fn Site.withdraw(self, vaccine: Int, day: Int) -> Reply {
  @nurse.delete("{@path}/reports/{vaccine}/{date_of(day)}")
}

pub fn preview(vaccine: Int, cover_days: Int = 28) -> Reply {
  manager().get("/allocations/preview?vaccine_id={vaccine}&cover_days={cover_days}")
}

pub fn allocate_now(vaccine: Int) -> Reply {
  manager().post("/allocations", json.object().put("vaccine_id", vaccine).finish())
}

// Delivery 1 then has 4 vials for the clinic, and the depot has 6 left.
pub fn send_four() -> (Site, Int) {
  (site, measles) = (add_site("Kinigi"), add_measles())
  _ = enter(manager(), "/depot", measles, "received", bundles(10))
  _ = site.plan(measles, 1, 40)
  _ = allocate_now(measles)
  (site, measles)
}

pub fn cancel_delivery(id: Int) -> Reply { manager().post("/deliveries/{id}/cancel", "") }

pub fn Site.receive(self, delivery: Int, body: Str = `{}`) -> Reply {
  @nurse.post("{@path}/deliveries/{delivery}/receipt", body)
}

pub fn is_last_page(page: Reply) -> Bool { json.parse(page.body).at("next").opt_text() is none }
