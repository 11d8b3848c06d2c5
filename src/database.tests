// No route should be able to break these rules, so the tests write to the tables directly.
import json
import keys
import sql
import server/scenarios
import server/test_db
import ./goods { Goods }
import ./main
import ./samples { bundles }
import ./scenes {
  Site, add_kept_polio, add_measles, add_penta, add_polio, add_site, add_site_with, allocate_now,
  cancel_delivery, enter, manager, stock_at, test_keys, with_server, with_token,
}

with scenarios
with Keys, keys.KeyChecks = test_keys()

// Returns whether the database accepts this delivery of vaccine 1 to clinic 1. The depot receives
// its goods at the same time, so that the books add up.
fn accepts(sent: Goods) -> Bool {
  allocation_id = allocate_now(1).int_at("id")
  with db.Pool = db.new_pool(), db.Db = test_db.of_scene() {
    _ = db.execute("""
      with received as (
        insert into entry (vaccine_id, kind, vials, syringes, diluents, mixing_syringes)
        values (1, 'received',
          {sent.vials}, {sent.syringes}, {sent.diluents}, {sent.mixing_syringes}))
      insert into delivery
        (allocation_id, clinic_id, vaccine_id, vials, syringes, diluents, mixing_syringes)
      values ({allocation_id}, 1, 1,
        {sent.vials}, {sent.syringes}, {sent.diluents}, {sent.mixing_syringes})
      """) catch _ {
      return false
    }
  }

  true
}

test "the database refuses a delivery that wouldn't fit" {
  with_server(() => {
    (site, _, polio) = (add_site("Kinigi", 95), add_measles(), add_polio())
    _ = enter(site.nurse, site.path, polio, "received", Goods { vials: 1 })
    expect not accepts(bundles(4))
    expect accepts(bundles(2))
    expect not accepts(bundles(2))
    expect accepts(bundles(1))
  })
}

test "the database counts an open vial's cold space while it's in date" {
  with_server(() => {
    (_, polio) = (add_measles(), add_kept_polio())
    _ = add_site_with("Kinigi", polio, Goods { vials: 1 }, 59).report(polio, -28, 1, 4, 16)
    expect accepts(bundles(1))
    expect not accepts(bundles(1))
    scenarios.move_clock(24h)
    expect accepts(bundles(1))
  })
}

test "the database refuses a vial that would lack a supply" {
  with_server(() => {
    (site, measles) = (add_site("Kinigi"), add_measles())
    _ = enter(site.nurse, site.path, measles, "received", Goods { syringes: 1 })
    expect not accepts(Goods { ..bundles(1), syringes: 8 })
    expect not accepts(Goods { ..bundles(1), diluents: 0 })
    expect not accepts(Goods { ..bundles(1), mixing_syringes: 0 })
    expect accepts(Goods { ..bundles(1), syringes: 9 })
  })
}

test "the database counts an open vial's syringes while it's in date" {
  with_server(() => {
    penta = add_penta()
    site = add_site_with("Kinigi", penta, Goods { vials: 1, syringes: 4 })
    _ = site.report(penta, -28, 1, 4, 6)
    expect not accepts(Goods { vials: 1, syringes: 15 })
    expect accepts(Goods { vials: 1, syringes: 16 })
    expect not accepts(Goods { vials: 1, syringes: 4 })
    scenarios.move_clock(24h)
    expect accepts(Goods { vials: 1, syringes: 4 })
  })
}

// Clinic 1 has received delivery 1, of 4 vials, and opened one. Delivery 2, of 1, is on its way.
fn fill_books() {
  (site, _, measles, _) = (add_site("Kinigi"), add_site("Muko"), add_measles(), add_polio())
  _ = enter(manager(), "/depot", measles, "received", bundles(10))
  _ = site.plan(measles, 1, 40)
  _ = allocate_now(measles)
  expect site.receive(1).status() == 201
  expect site.report(measles, 0, 1, 10).status() == 200
  expect allocate_now(measles).int_at("shares.0.send.vials") == 1
}

// Returns why the database refuses this statement.
fn refusal_of(statement: sql.Statement) -> Text {
  with db.Pool = db.new_pool(), db.Db = test_db.of_scene() {
    _ = db.execute(statement) catch e { return "{e}" }
  }

  "It was accepted."
}

test "the database refuses stock that doesn't add up from its records" {
  slips: List<sql.Statement> = [
    "update stock set vials = vials + 1 where clinic_id is null",
    "update stock set syringes = syringes - 1 where clinic_id is null",
    "update stock set diluents = diluents + 1 where clinic_id = 1",
    "update stock set mixing_syringes = 0 where clinic_id = 1",
    "update stock set clinic_id = 2 where clinic_id = 1",
    "update stock set vaccine_id = 2 where clinic_id = 1",
    "insert into stock values (default, 2, 1, 1, 0, 0, 0)",
    "delete from stock where clinic_id = 1",
    "insert into entry values (default, 2, 1, 'received', 1, 0, 0, 0)",
    "update entry set kind = 'lost' where clinic_id is null",
    "delete from entry where clinic_id is null",
    "insert into report values (1, 1, '2027-02-01', 1, 0, false)",
    "update report set doses_given = 9",
    "delete from report",
    "insert into delivery values (default, 1, 2, 1, 0, 1, 0, 0)",
    "update delivery set status = 'canceled' where id = 2",
    "delete from delivery where id = 2",
  ]
  with_server(() => {
    fill_books()
    for slip in slips { expect refusal_of(slip).contains("stock_adds_up") }
  })
}

// Each of these leaves every store's own books adding up.
test "the database refuses a delivery that doesn't match its receipt" {
  slips: List<sql.Statement> = [
    "update delivery set status = 'received' where id = 2",
    "update entry set delivery_id = null",
    "update entry set delivery_id = 2 where clinic_id is null",
    """
      with counted as (update stock set vials = vials + 1 where clinic_id = 1)
      update entry set vials = vials + 1 where delivery_id = 1
      """,
    """
      with ended as (update delivery set status = 'received' where id = 2)
      insert into entry values (default, 2, 1, 'received', 0, 0, 0, 0, default, 2)
      """,
  ]
  with_server(() => {
    fill_books()
    for slip in slips { expect refusal_of(slip).contains("delivery_matches_receipt") }

    reopen: sql.Statement = """
      with unlinked as (update entry set delivery_id = null)
      update delivery set status = 'on_the_way' where id = 1
      """
    expect refusal_of(reopen).contains("delivery_ends_once")
  })
}

fn cancel_first() -> sql.Statement {
  """
    with canceled as (update delivery set status = 'canceled' where id = 1 returning *)
    insert into entry (vaccine_id, kind, vials, syringes, diluents, mixing_syringes)
    select vaccine_id, 'lost', vials, syringes, diluents, mixing_syringes from canceled
    """
}

test "neither the route nor the database cancels a supply that later vials need" {
  with_server(() => {
    (site, measles) = (add_site("Kinigi"), add_measles())
    supply = each(Goods { syringes: 1 }, Goods { diluents: 1 }, Goods { mixing_syringes: 1 })
    _ = enter(manager(), "/depot", measles, "received", bundles(10))
    _ = enter(site.nurse, site.path, measles, "received", bundles(1).minus(supply))
    for day in [1, 2] {
      _ = site.plan(measles, day, 10)
      _ = allocate_now(measles)
    }

    expect refusal_of(cancel_first()).contains("cancel_leaves_supplies")
    expect site.receive(2).status() == 201
    expect refusal_of(cancel_first()).contains("cancel_leaves_supplies")
    expect cancel_delivery(1).text_at("code") == "supplies_needed"

    _ = enter(site.nurse, site.path, measles, "received", supply)
    expect cancel_delivery(1).status() == 200
  })
}

test "nor do they cancel the syringes that an open vial takes, while it's in date" {
  with_server(() => {
    penta = add_penta()
    site = add_site_with("Kinigi", penta, Goods { vials: 1, syringes: 4 })
    _ = enter(manager(), "/depot", penta, "received", Goods { vials: 5, syringes: 100 })
    _ = site.report(penta, -28, 1, 4, 6)
    for (day, syringes) in [(1, 16), (2, 10)] {
      _ = site.plan(penta, day, 10)
      expect allocate_now(penta).json_at("shares.0.send")
        == json.encode(Goods { vials: 1, syringes })
    }

    expect site.receive(2).status() == 201
    expect refusal_of(cancel_first()).contains("cancel_leaves_open_syringes")
    expect cancel_delivery(1).text_at("code") == "supplies_needed"

    scenarios.move_clock(13h)
    expect cancel_delivery(1).status() == 200
  })
}

// ## Upgrades

// How many of the migrations each old build had.
table OldBuild                 | step_count: Int {
  before_books_were_checked    | 11
  before_ran_out_was_required  | 18
  before_vials_were_kept       | 19
  before_last_days_were_stored | 28
  before_doubts_were_counted   | 29
}

// Runs today's server on a database that the old build left with these rows.
fn upgrade_from(build: OldBuild, rows: Sql, autostart: Bool = true, scene: fn()) {
  test_db.run(main.main, Migrations.steps[..build.step_count], autostart, inserts: [rows], scene)
}

test "books that were kept before the database checked them are taken over" {
  old_books: Sql = """
    insert into clinic values (1, 'Kinigi', 1000);
    insert into vaccine values (1, 'Measles', 10, 25, true, true);
    insert into stock values (11, null, 1, 6, 60, 6, 6), (12, 1, 1, 2, 20, 2, 2);
    insert into allocation values (1, 1, '2027-02-01', 28, 6, 60, 6, 6);
    insert into delivery values (1, 1, 1, 1, 4, 40, 4, 4);
    insert into entry values
      (11, null, 1, 'received', 10, 100, 10, 10), (12, 1, 1, 'received', 3, 30, 3, 3);
    insert into report values (1, 1, '2027-02-28', 1, 10, true)
    """
  upgrade_from(:before_books_were_checked, old_books, () => {
    site = Site { id: 1, path: "/clinics/1", nurse: manager() }
    expect site.receive(1).status() == 201 and site.report(1, -2, 1, 10).status() == 200
    expect stock_at(site.path, 1) == bundles(5)
    expect site.nurse.get("{site.path}/reports").json_at("items.0.ran_out") == "true"
    expect refusal_of("delete from report").contains("stock_adds_up")
  })
}

test "the server doesn't start on old books that don't add up" {
  old_books: Sql = """
    insert into vaccine values (1, 'Polio', 20, 20, false, false);
    insert into stock values (1, null, 1, 6, 0, 0, 0);
    insert into entry values (1, null, 1, 'received', 10, 0, 0, 0)
    """
  upgrade_from(:before_books_were_checked, old_books, autostart: false, () => {
    since = scenarios.checkpoint()
    scenarios.start([])
    scenarios.wait(1m)
    expect since.exit_codes() == [2]
    expect test_db.rows("select store_id, vials from discrepancy") == [["0", "4"]]
  })
}

test "the upgrade ends a token that was stored for the admin, and no other" {
  old_tokens: Sql = """
    update account set token_hash = sha256('an old token of the admin');
    insert into account (name, role, token_hash)
    values ('Aline', 'manager', sha256('an old token of a deputy'))
    """
  upgrade_from(:before_books_were_checked, old_tokens, () => {
    expect with_token("admin", "an old token of the admin").get("/accounts").status() == 401
    expect with_token("aline", "an old token of a deputy").get("/accounts").status() == 200
  })
}

test "a report that an older build judged from the books keeps its ran_out" {
  old_books: Sql = """
    insert into clinic values (1, 'Kinigi', 1000);
    insert into vaccine values (1, 'Measles', 10, 25, true, true);
    insert into stock values (11, 1, 1, 0, 0, 0, 0);
    with received as (insert into entry values (11, 1, 1, 'received', 3, 30, 3, 3))
    insert into report
      (clinic_id, vaccine_id, day, vials_opened, doses_given, ran_out, ran_out_is_inferred)
    values (1, 1, '2027-02-26', 1, 10, false, true), (1, 1, '2027-02-27', 1, 10, false, true),
      (1, 1, '2027-02-28', 1, 10, true, true)
    """
  upgrade_from(:before_ran_out_was_required, old_books, () => {
    reports = manager().get("/clinics/1/reports")
    expect reports.json_at("items.0.ran_out") == "true"
    expect reports.json_at("items.1.ran_out") == "false"

    expect manager().delete("/clinics/1/reports/1/2027-02-26").status() == 204
    for item in ["items.0", "items.1"] {
      expect manager().get("/clinics/1/reports").json_at(item) == reports.json_at(item)
    }

    expect stock_at("/clinics/1", 1) == bundles(1)
  })
}

test "vaccines, reports and allocations from before vials were kept show that nothing is" {
  old_books: Sql = """
    insert into clinic values (1, 'Kinigi', 1000);
    insert into vaccine values (1, 'Polio', 20, 10, false, false);
    insert into stock values (11, 1, 1, 0, 0, 0, 0);
    with received as (insert into entry values (11, 1, 1, 'received', 1, 0, 0, 0))
    insert into report values (1, 1, '2027-02-28', 1, 4, false);
    insert into allocation values (1, 1, '2027-02-01', 28, 0, 0, 0, 0);
    insert into share
    values (1, 1, 'Kinigi', 3, 12, 100, 12, 48, 0, 3, 990, 1, 1, 0, 0, 0, 0, array['depot_vials'])
    """
  upgrade_from(:before_vials_were_kept, old_books, () => {
    expect manager().get("/vaccines").int_at("items.0.vial.keeps_open_days") == 0
    expect manager().get("/clinics/1/reports").int_at("items.0.doses_kept") == 0
    expect manager().get("/clinics/1/stock").json_at("items.0.open_vial") == "null"

    saved = manager().get("/allocations/1")
    expect saved.int_at("shares.0.need.open_doses_used") == 0
    expect saved.int_at("shares.0.before.days") == 9
    expect saved.json_at("shares.0.unreported_sessions") == "null"
    expect saved.json_at("shares.0.overdue_deliveries") == "null"
  })
}

test "a vial that an older build kept has the same last day" {
  old_books: Sql = """
    insert into clinic values (1, 'Kinigi', 1000);
    insert into vaccine values (1, 'Polio', 20, 10, false, false, 7);
    insert into stock values (11, 1, 1, 0, 0, 0, 0, 12, '2027-03-05');
    with received as (insert into entry values (11, 1, 1, 'received', 2, 0, 0, 0))
    insert into report values (1, 1, '2027-02-25', 1, 4, false, 0),
      (1, 1, '2027-02-26', 1, 4, false, 16), (1, 1, '2027-02-28', 0, 4, false, 12)
    """
  upgrade_from(:before_last_days_were_stored, old_books, () => {
    site = Site { id: 1, path: "/clinics/1", nurse: manager() }
    expect site.report(1, 0, 0, 4, 8).status() == 200
    expect site.open_vial(1) == (8, "2027-03-05")
  })
}

test "a share that an older build saved reads as it did, and the next makes up its lost vial" {
  old_books: Sql = """
    insert into clinic values (1, 'Kinigi', 1000);
    insert into vaccine values (1, 'Rota', 10, 10, false, false, 0);
    insert into plan select 1, 1, date '2027-03-01' + n, 10 from generate_series(1, 7) n;
    insert into allocation values (1, 1, '2027-03-01', 28, 43, 0, 0, 0);
    insert into share
    values (1, 1, 'Kinigi', 7, 70, 100, 70, 0, 14, 7, 1000, 0, 7, 7, 0, 0, 0, array[]::text[]);
    with received as (
        insert into entry
        values (11, null, 1, 'received', 50, 0, 0, 0), (12, 1, 1, 'received', 8, 0, 0, 0)),
      sent as (insert into delivery values (1, 1, 1, 1, 7, 0, 0, 0)),
      held as (insert into stock values (11, null, 1, 43, 0, 0, 0), (12, 1, 1, 0, 0, 0, 0))
    insert into report
    select 1, 1, date '2027-03-01' - n, 1 + (n = 1)::int, 10, false from generate_series(1, 7) n
    """
  upgrade_from(:before_doubts_were_counted, old_books, () => {
    saved = manager().get("/allocations/1")
    expect saved.int_at("shares.0.need.vials_needed") == 7
    expect saved.text_at("shares.0.explanation")
      == [
        "It needs 7 vials to give 70 doses in 7 sessions.",
        "It's allowed 14% more vials for other losses.",
        "It has 0 usable vials in stock or on the way, and gets 7 vials.",
        "Its need is met.",
      ].join(" ")
    expect saved.json_at("shares.0.unreported_sessions") == "null"
    expect saved.json_at("shares.0.overdue_deliveries") == "null"

    expect manager().get("/deliveries").text_at("items.0.allocated_on") == "2027-03-01"
    expect scenes.preview(1).int_at("shares.0.send.vials") == 1
  })
}
