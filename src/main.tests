// Tests that find every route by themselves, including any that's added later.
import json
import keys
import sql
import server/access_test { Customer }
import server/db { Schema }
import server/request_search
import server/scenarios
import server/test_db
import server/two_worlds
import ./goods { Goods, Vials }
import ./samples { bundles, measles_vial }
import ./scenes {
  Site, add_measles, add_site, add_vaccine, allocate_now, enter, manager, test_keys,
}

with scenarios
with Keys, keys.KeyChecks = test_keys()

// These tests know an id by its value, so no id may equal another table's, or a count of vials.
const distinct_ids: Sql = """
  select setval('clinic_id_seq', 10000), setval('vaccine_id_seq', 20000),
    setval('account_id_seq', 30000), setval('entry_id_seq', 40000),
    setval('allocation_id_seq', 50000), setval('delivery_id_seq', 60000)
  """

fn with_depot(scene: fn()) {
  test_db.run(main, database.Migrations.steps, inserts: [distinct_ids], scene)
}

// The clinic ends up with some of every kind of record, and with a delivery on its way. It has a
// vaccine of its own, or the allocations that set up one clinic would rightly supply the other too.
fn set_up_clinic(name: Str) -> Customer {
  site = add_site(name, 300)
  measles = add_vaccine("Measles {site.id}", measles_vial)
  _ = enter(manager(), "/depot", measles, "received", bundles(10))
  _ = enter(manager(), "/depot", measles, "lost", bundles(1))
  _ = manager().post("/accounts", `{"name":"deputy","role":"manager"}`)
  _ = enter(site.nurse, site.path, measles, "received", bundles(3))
  _ = enter(site.nurse, site.path, measles, "lost", Goods { syringes: 1 })
  for day in [-2, -1] { _ = site.report(measles, day, 1, 7) }
  _ = site.plan(measles, 1, 25)
  _ = allocate_now(measles)
  delivery = site.nurse.get("{site.path}/deliveries").int_at("items.0.id")
  _ = site.receive(
    delivery,
    json.object()
      .put("goods", Goods { vials: 1, syringes: 1, diluents: 1, mixing_syringes: 1 })
      .finish(),
  )
  _ = site.plan(measles, 2, 15)
  _ = allocate_now(measles)

  Customer {
    people: [site.nurse],
    staff: [manager()],
    staff_only: [
      "/accounts/*",
      "/depot/*",
      "/allocations/*",
      "/deliveries/*",
      "POST /vaccines",
      "PATCH /vaccines/:id",
      "POST /clinics",
      "PATCH /clinics/:id",
    ],
  }
}

test "each route keeps clinics apart, and only a manager reaches the depot" {
  set_time_limit(5m)

  // Any clinic may use any vaccine.
  access_test.run(
    with_depot,
    set_up_clinic,
    [:shared("GET /vaccines"), :shared_input("/clinics/*", "vaccine_id")],
    read_rows: test_db.rows,
  )
}

// The test above doesn't finish with these two routes.
test "a clinic can't plan or report for another" {
  with_depot(() => {
    _ = set_up_clinic("Kinigi")
    (intruder, measles) = (Site { ..add_site("Muko"), path: "/clinics/10001" }, 20_001)
    expect intruder.plan(measles, 1, 1).status() == 404
    expect intruder.report(measles, -1, 0, 0).status() == 404
    expect Site { ..intruder, nurse: manager() }.plan(measles, 1, 1).status() == 200
  })
}

// Each write that's generated takes two more worlds, and these would take the test past stet's
// limits. The scene sends the first four itself, and a clinic is refused the rest by its role.
const ungenerated_writes: [Str] = [
  "PUT /clinics/:clinic_id/plans/:vaccine_id/:day",
  "DELETE /clinics/:clinic_id/plans/:vaccine_id/:day",
  "PUT /clinics/:clinic_id/reports/:vaccine_id/:day",
  "DELETE /clinics/:clinic_id/reports/:vaccine_id/:day",
  "POST /clinics",
  "PATCH /clinics/:id",
  "POST /accounts",
  "POST /accounts/:id/token",
  "DELETE /accounts/:id/token",
  "POST /vaccines",
  "PATCH /vaccines/:id",
  "POST /depot/entries",
  "POST /allocations",
  "POST /deliveries/:id/cancel",
]

// Both worlds have as many entries and deliveries, since their ids are numbered across all clinics.
test "a clinic can't tell what another holds, plans, reports or is sent" {
  set_time_limit(5m)
  two_worlds.run(scenes.with_server, worlds => {
    (kinigi, muko, measles) = (add_site("Kinigi"), add_site("Muko"), add_measles())
    _ = enter(manager(), "/depot", measles, "received", bundles(50))
    _ = keep_books(muko, measles, 2, -1)
    _ = worlds.secretly_either(
      owner: kinigi.nurse,
      outsiders: [muko.nurse, scenarios.anonymous()],
      () => keep_books(kinigi, measles, 1, -1),
      () => keep_books(kinigi, measles, 3, 0),
    )

    for site in [Site { ..kinigi, nurse: muko.nurse }, muko] {
      for day in [-1, 0, 1] {
        _ = site.plan(measles, day, 5)
        _ = site.report(measles, day, 1, 5)
        _ = site.withdraw(measles, day)
        _ = site.drop_plan(measles, day)
      }
    }
  }, except: ungenerated_writes)
}

fn keep_books(site: Site, vaccine: Int, vials: Vials, reported_day: Int) -> scenarios.Reply {
  _ = enter(site.nurse, site.path, vaccine, "received", bundles(vials))
  _ = site.report(vaccine, reported_day, 1, vials)
  _ = site.plan(vaccine, 1, 20 * vials)
  _ = allocate_now(vaccine)
  site.nurse.get("{site.path}/deliveries")
}

// Each search takes half a minute.
type Seed = u8 where it < 12

test "no request breaks a rule of the database, or gets a 500" (seed: Seed) {
  set_time_limit(5m)
  request_search.run(with_depot, seed, set_up_clinic, requests: 250)
}
