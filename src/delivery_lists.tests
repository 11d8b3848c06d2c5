import keys
import server/scenarios
import ./goods { Goods, Vial }
import ./samples { bundles, measles_vial }
import ./scenes {
  Site, add_measles, add_penta, add_site, add_site_with, add_stocked_rota, add_vaccine,
  allocate_now, cancel_delivery, date_of, enter, is_last_page, manager, on_day, preview, test_keys,
  with_server,
}

with scenarios
with Keys, keys.KeyChecks = test_keys()

// The warnings on each of a lone clinic's deliveries, oldest first. Both lists have to agree.
fn warnings_at(site: Site) -> List<Text> {
  listed = manager().get("/deliveries")
  expect site.nurse.get("{site.path}/deliveries").body == listed.body
  List
    .filled_by(listed.int_at("items.size"), at => listed.json_at("items.{at}.warnings"))
    .reversed()
}

fn set_cold_space(site: Site, cm3: Int) {
  expect manager().patch(site.path, json.object().put("cold_space_cm3", cm3).finish()).status()
    == 200
}

test "a delivery that no longer fits has a warning, and can still be confirmed" {
  with_server(() => {
    (site, measles) = (add_site("Kinigi", 100), add_measles())
    _ = enter(manager(), "/depot", measles, "received", bundles(10))
    _ = site.plan(measles, 1, 40)
    expect allocate_now(measles).int_at("shares.0.send.vials") == 4
    expect warnings_at(site) == [`[]`]

    bcg = add_vaccine("BCG", measles_vial)
    _ = enter(site.nurse, site.path, bcg, "received", Goods { vials: 1 })
    expect warnings_at(site) == [`["cold_space"]`]
    set_cold_space(site, 125)
    expect warnings_at(site) == [`[]`]
    set_cold_space(site, 0)
    expect warnings_at(site) == [`["cold_space"]`]

    expect site.receive(1).status() == 201
    expect warnings_at(site) == [`[]`]
  })
}

test "a delivery has a warning for as long as its vials lack their supplies" {
  with_server(() => {
    (site, measles) = (add_site("Kinigi"), add_measles())
    syringes = Goods { syringes: 20 }
    _ = enter(manager(), "/depot", measles, "received", bundles(10))
    _ = enter(site.nurse, site.path, measles, "received", syringes)
    _ = site.plan(measles, 1, 20)
    expect allocate_now(measles).json_at("shares.0.send") == json.encode(bundles(2).minus(syringes))
    expect warnings_at(site) == [`[]`]

    _ = enter(site.nurse, site.path, measles, "lost", syringes)
    expect warnings_at(site) == [`["supplies"]`]
    expect allocate_now(measles).json_at("shares.0.send") == json.encode(syringes)
    expect warnings_at(site) == [`[]`, `[]`]

    set_cold_space(site, 0)
    expect warnings_at(site) == [`["cold_space"]`, `[]`]
    expect cancel_delivery(2).status() == 200
    expect warnings_at(site) == [`["cold_space","supplies"]`, `[]`]

    expect cancel_delivery(1).status() == 200
    expect warnings_at(site) == [`[]`, `[]`]
  })
}

test "a delivery has a warning if an open vial would take its syringes" {
  with_server(() => {
    penta = add_penta()
    site = add_site_with("Kinigi", penta, Goods { vials: 1, syringes: 10 })
    _ = enter(manager(), "/depot", penta, "received", Goods { vials: 5, syringes: 100 })
    _ = site.report(penta, -28, 1, 4, 6)
    _ = site.plan(penta, 1, 10)
    _ = allocate_now(penta)
    expect warnings_at(site) == [`[]`]

    _ = enter(site.nurse, site.path, penta, "lost", Goods { syringes: 1 })
    expect warnings_at(site) == [`["supplies"]`]
    scenarios.move_clock(24h)
    expect warnings_at(site) == [`[]`]
  })
}

test "an open vial gets its syringes first, and takes cold space until it's corrected away" {
  with_server(() => {
    penta = add_penta()
    site = add_site_with("Kinigi", penta, Goods { vials: 1, syringes: 4 }, 50)
    _ = site.report(penta, -1, 1, 4, 6)
    _ = site.plan(penta, 1, 6)
    _ = enter(manager(), "/depot", penta, "received", Goods { vials: 5, syringes: 5 })

    refused = manager().get("/allocations/preview?vaccine_id={penta}")
    expect refused.int_at("shares.0.need.vials_needed") == 0
    expect refused.int_at("shares.0.before.days") == 0
      and refused.int_at("shares.0.after.days") == 0
    expect refused.json_at("shares.0.send") == json.encode(Goods {})
    expect refused.json_at("shares.0.limited_by") == `["depot_syringes"]`
    expect refused.text_at("shares.0.explanation")
      .ends_with("gets 0 vials. It lacks 6 syringes for its open vial, and the depot has too few.")

    _ = enter(manager(), "/depot", penta, "received", Goods { syringes: 95 })
    supplied = manager().get("/allocations/preview?vaccine_id={penta}")
    expect supplied.json_at("shares.0.send") == json.encode(Goods { syringes: 6 })
    expect supplied.int_at("shares.0.after.days") == 28
    expect supplied.text_at("shares.0.explanation")
      .ends_with("It gets 6 syringes for its open vial. Its need is met.")

    _ = site.plan(penta, 1, 26)
    made = allocate_now(penta)
    expect made.json_at("shares.0.send") == json.encode(Goods { vials: 1, syringes: 16 })
    expect made.int_at("shares.0.before.days") == 0 and made.int_at("shares.0.after.days") == 17
    expect made.json_at("shares.0.limited_by") == `["cold_space"]` and warnings_at(site) == [`[]`]

    set_cold_space(site, 49)
    expect warnings_at(site) == [`["cold_space"]`]
    _ = site.report(penta, -1, 1, 4, 0)
    expect warnings_at(site) == [`[]`]
    expect manager().get("/allocations/{made.int_at("id")}").body == made.body
  })
}

test "a delivery is overdue after 14 days, and its clinic's share says so" {
  with_server(() => {
    (site, rota) = (add_site("Kinigi"), add_stocked_rota())
    _ = site.plan(rota, 2, 50)
    on_day(-14, () => { expect allocate_now(rota).int_at("shares.0.send.vials") == 5 })
    made = allocate_now(rota)
    expect warnings_at(site) == [`[]`]
    expect manager().get("/deliveries").text_at("items.0.allocated_on") == date_of(-14)
    expect preview(rota).int_at("shares.0.overdue_deliveries") == 0

    scenarios.move_clock(13h)  // It's now just past midnight in Rwanda.
    expect warnings_at(site) == [`["overdue"]`]
    waiting = preview(rota)
    expect waiting.int_at("shares.0.overdue_deliveries") == 1
    expect waiting.int_at("shares.0.send.vials") == 0
    expect waiting.text_at("shares.0.explanation").ends_with(
      "gets 0 vials. It has 1 overdue delivery, so it may have less than the books show."
    )
    expect manager().get("/allocations/2").body == made.body

    set_cold_space(site, 0)
    expect warnings_at(site) == [`["cold_space","overdue"]`]
    set_cold_space(site, 100_000)
    expect cancel_delivery(1).status() == 200 and warnings_at(site) == [`[]`]
    expect preview(rota).int_at("shares.0.overdue_deliveries") == 0
    expect preview(rota).int_at("shares.0.send.vials") == 5
  })
}

test "supplies can be overdue too, and only count for their own vaccine" {
  with_server(() => {
    vial = Vial { ..measles_vial, needs_mixing: false }
    (hpv, rota) = (add_vaccine("HPV", vial), add_stocked_rota())
    site = add_site_with("Kinigi", hpv, Goods { vials: 2 })
    _ = enter(manager(), "/depot", hpv, "received", Goods { vials: 10, syringes: 100 })
    _ = site.plan(hpv, 2, 20)
    on_day(-15, () => {
      expect allocate_now(hpv).json_at("shares.0.send") == json.encode(Goods { syringes: 20 })
    })

    expect warnings_at(site) == [`["overdue"]`]
    expect preview(hpv).int_at("shares.0.overdue_deliveries") == 1
    expect preview(rota).int_at("shares.0.overdue_deliveries") == 0
    expect site.receive(1).status() == 201 and warnings_at(site) == [`[]`]
  })
}

test "both lists filter and page, and their warnings count what's on other pages" {
  with_server(() => {
    (site, rota) = (add_site("Kinigi"), add_stocked_rota())
    for day in 1..=3 {
      _ = site.plan(rota, day, 10)
      expect allocate_now(rota).int_at("shares.0.send.vials") == 1
    }

    expect site.receive(2).status() == 201
    (cold_space, shown) = each((29, `["cold_space"]`), (30, `[]`))
    set_cold_space(site, cold_space)
    for (client, path) in [(manager(), "/deliveries"), (site.nurse, "/clinics/1/deliveries")] {
      first = client.get("{path}?status=on_the_way&limit=1")
      last = client.get("{path}?status=on_the_way&limit=1&after={first.text_at("next")}")
      expect is_last_page(last)
      for (page, id) in [(first, 3), (last, 1)] {
        expect page.int_at("items.size") == 1 and page.int_at("items.0.id") == id
        expect page.json_at("items.0.warnings") == shown
      }

      expect client.get("{path}?status=on_the_way&allocation_id=2").int_at("items.size") == 0
      expect client.get("{path}?status=lost").status() == 400
    }
  })
}
