import keys
import server/scenarios
import ./goods { Goods }
import ./scenes {
  add_kept_polio, add_measles, add_penta, add_polio, add_site, add_site_with, allocate_now, date_of,
  enter, manager, preview, set_keeps, stock_at, test_keys, with_server,
}

with scenarios
with Keys, keys.KeyChecks = test_keys()

test "a manager adds a vaccine, and every clinic sees it" {
  with_server(() => {
    (nurse, id) = (add_site("Kinigi").nurse, add_measles())
    listed = nurse.get("/vaccines")
    expect listed.int_at("items.0.id") == id and listed.int_at("items.0.vial.doses_per_vial") == 10

    vial = listed.json_at("items.0.vial")
    expect nurse.post("/vaccines", `{"name":"BCG","vial":` + vial + "}").status() == 403
    expect manager().post("/vaccines", `{"name":"Measles","vial":` + vial + "}").status() == 409
  })
}

test "a vaccine has to say which supplies it needs, and hold a dose" {
  with_server(() => {
    for vial in [
      `{"doses_per_vial":10,"vial_cm3":25,"is_injected":true}`,
      `{"doses_per_vial":0,"vial_cm3":25,"is_injected":true,"needs_mixing":true}`,
      `{"doses_per_vial":10,"vial_cm3":0,"is_injected":true,"needs_mixing":true}`,
    ] {
      expect manager().post("/vaccines", `{"name":"BCG","vial":` + vial + "}").status() == 400
    }
  })
}

fn add_keeping(days: Str, needs_mixing: Bool = false) -> scenarios.Reply {
  vial = `"doses_per_vial":20,"vial_cm3":10,"is_injected":false,"needs_mixing":` + "{needs_mixing}"
  keeps = if days.is_empty() { "" } else { `,"keeps_open_days":` + days }
  manager().post("/vaccines", `{"name":"Polio","vial":{` + vial + keeps + "}}")
}

test "a vaccine keeps for up to 28 days once opened, unless it's mixed" {
  with_server(() => {
    for days in ["29", "-1", "1.5", "null", `"7"`] { expect add_keeping(days).status() == 400 }
    expect add_keeping("1", needs_mixing: true).status() == 400

    (days, needs_mixing, shown) = each(("", false, 0), ("0", true, 0), ("28", false, 28))
    expect add_keeping(days, needs_mixing).int_at("vial.keeps_open_days") == shown
    expect manager().get("/vaccines").int_at("items.0.vial.keeps_open_days") == shown
  })
}

// ## Changing how long it keeps

test "a manager changes how long one vaccine keeps, and nothing else about it" {
  with_server(() => {
    (polio, penta) = (add_polio(), add_penta())
    set_keeps(penta, 7)
    before = manager().get("/vaccines")
    expected = before.json_at("items.0").replace(`"keeps_open_days":0`, `"keeps_open_days":28`)
    for body in [`{"keeps_open_days":28}`, `{"keeps_open_days":28}`, `{}`] {
      reply = manager().patch("/vaccines/{polio}", body)
      expect reply.status() == 200 and reply.body == expected
      expect reply.int_at("vial.keeps_open_days") == 28

      listed = manager().get("/vaccines")
      expect listed.json_at("items.0") == expected
      expect listed.json_at("items.1") == before.json_at("items.1")
    }
  })
}

test "a change has a new vaccine's limits, and one that's refused changes nothing" {
  with_server(() => {
    (nurse, polio, measles) = (add_site("Kinigi").nurse, add_polio(), add_measles())
    before = manager().get("/vaccines").body
    for rest in [
      "29",
      "-1",
      "null",
      "1.5",
      `"7"`,
      `28,"name":"Polio"`,
      `28,"name":null`,
      `28,"doses_per_vial":20`,
      `28,"vial":{}`,
    ] {
      expect manager().patch("/vaccines/{polio}", `{"keeps_open_days":` + rest + "}").status()
        == 400
    }

    for body in ["", "null", "[]", "28"] {
      expect manager().patch("/vaccines/{polio}", body).status() == 400
    }

    expect nurse.patch("/vaccines/{polio}", `{"keeps_open_days":28}`).status() == 403
    expect manager().patch("/vaccines/{measles}", `{"keeps_open_days":1}`).status() == 400
    expect manager().patch("/vaccines/{measles}", `{"keeps_open_days":0}`).status() == 200
    expect manager().patch("/vaccines/99", `{"keeps_open_days":28}`).status() == 404
    expect manager().get("/vaccines").body == before
  })
}

// The depot has 20 vials, for a clinic with many small sessions and one with a few large ones.
fn add_scarce_polio() -> Int {
  (small, large, polio) = (add_site("Kinigi"), add_site("Muko"), add_polio())
  _ = enter(manager(), "/depot", polio, "received", Goods { vials: 20 })
  for day in 0..20 { _ = small.plan(polio, day, 4) }
  for day in [1, 8, 15, 22] { _ = large.plan(polio, day, 80) }
  polio
}

fn vials_sent(allocation: scenarios.Reply) -> (Int, Int) {
  (allocation.int_at("shares.0.send.vials"), allocation.int_at("shares.1.send.vials"))
}

test "an estimate goes by the new number" {
  with_server(() => {
    polio = add_scarce_polio()
    expect vials_sent(preview(polio)) == (11, 9)
    for (days, needed, sent) in [(28, 4, (4, 16)), (1, 10, (8, 12)), (0, 20, (11, 9))] {
      set_keeps(polio, days)
      reply = preview(polio)
      expect reply.int_at("shares.0.need.vials_needed") == needed and vials_sent(reply) == sent
    }
  })
}

test "a saved allocation and its deliveries keep their figures" {
  with_server(() => {
    polio = add_scarce_polio()
    made = allocate_now(polio)
    expect vials_sent(made) == (11, 9)
    deliveries = manager().get("/deliveries").body

    set_keeps(polio, 28)
    expect manager().get("/allocations/{made.int_at("id")}").body == made.body
    expect manager().get("/deliveries").body == deliveries

    _ = enter(manager(), "/depot", polio, "received", Goods { vials: 10 })
    expect vials_sent(allocate_now(polio)) == (0, 7)
  })
}

test "once a vaccine keeps, a report has to say what it kept, and stored ones read as before" {
  with_server(() => {
    polio = add_polio()
    site = add_site_with("Kinigi", polio, Goods { vials: 3 })
    stored = site.report(polio, -1, 1, 4, 0)

    set_keeps(polio, 28)
    expect stock_at(site.path, polio).vials == 2 and site.open_vial(polio) is none
    expect site.nurse.get("{site.path}/reports").json_at("items.0") == stored.body
    expect site.report(polio, 0, 1, 4).status() == 400
    expect site.report(polio, 0, 1, 4, 16).status() == 200
    expect stock_at(site.path, polio).vials == 1 and site.open_vial(polio) == (16, date_of(28))
  })
}

test "once a vaccine no longer keeps, a report can't keep doses" {
  with_server(() => {
    polio = add_kept_polio()
    set_keeps(polio, 0)
    site = add_site_with("Kinigi", polio, Goods { vials: 1 })
    expect site.report(polio, 0, 1, 4, 16).status() == 400
    expect site.report(polio, 0, 1, 4).status() == 200 and site.open_vial(polio) is none
  })
}

test "the allowance for spills goes by the new number, even for earlier reports" {
  with_server(() => {
    polio = add_polio()
    site = add_site_with("Kinigi", polio, Goods { vials: 5 })
    for day in -5..0 { _ = site.report(polio, day, 1, 4, 0) }
    _ = site.plan(polio, 1, 80)
    for (days, percent, vials) in [(0, 0, 4), (28, 25, 5)] {
      set_keeps(polio, days)
      reply = preview(polio)
      expect reply.int_at("shares.0.need.extra_loss_percent") == percent
      expect reply.int_at("shares.0.need.vials_needed") == vials
    }
  })
}
