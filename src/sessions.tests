import keys
import tasks
import server/scenarios
import ./scenes {
  Site, add_measles, add_polio, add_site, bundles, enter, stock_at, test_keys, with_server,
}

with scenarios
with Keys, keys.KeyChecks = test_keys()

const today: Str = "2027-03-01"

fn site_with(vaccine: Int, held: Goods) -> Site {
  site = add_site("Kinigi")
  _ = enter(site.nurse, site.path, vaccine, "received", held)
  site
}

test "a plan can be changed or dropped until its session is over" {
  with_server(() => {
    (site, measles) = (add_site("Kinigi"), add_measles())
    for (day, doses) in [(today, 5), ("2027-03-08", 12), ("2027-03-08", 30), ("2027-03-15", 8)] {
      expect site.plan(measles, day, doses).status() == 200
    }

    expect site.nurse.delete("{site.path}/plans/{measles}/2027-03-15").status() == 204
    plans = site.nurse.get("{site.path}/plans")
    expect plans.int_at("items.size") == 2 and plans.int_at("items.0.planned_doses") == 30

    _ = site.report(measles, today, 0, 0)
    expect site.plan(measles, today, 1).text_at("code") == "session_over"
    expect site.nurse.delete("{site.path}/plans/{measles}/{today}").status() == 409
    expect site.plan(measles, "2027-02-28", 1).text_at("code") == "session_over"
    expect site.plan(measles, "9999-12-31", 1).status() == 400
    expect site.plan(measles, "2027-03-08", 0).status() == 400
    expect site.plan(99, "2027-03-08", 1).status() == 404
  })
}

test "a report uses whole vials and diluents, and a syringe for each dose" {
  with_server(() => {
    (measles, polio) = (add_measles(), add_polio())
    site = site_with(measles, bundles(5))
    _ = enter(site.nurse, site.path, polio, "received", Goods { vials: 2 })

    expect site.report(measles, today, 2, 13).status() == 200
    expect stock_at(site.path, measles) == Goods { ..bundles(3), syringes: 37 }
    expect site.report(polio, today, 1, 13).status() == 200
    expect stock_at(site.path, polio) == Goods { vials: 1 }
    expect site.nurse.get("{site.path}/reports").int_at("items.size") == 2
  })
}

test "a report that's repeated, corrected or withdrawn is never counted twice" {
  with_server(() => {
    measles = add_measles()
    site = site_with(measles, bundles(5))
    repeats = tasks.map_index(3, _ => site.report(measles, today, 4, 40))
    expect repeats.all(reply => reply.status() == 200)
    expect stock_at(site.path, measles) == bundles(1)

    _ = site.report(measles, today, 2, 20)
    expect stock_at(site.path, measles) == bundles(3)
    expect site.nurse.delete("{site.path}/reports/{measles}/{today}").status() == 204
    expect site.nurse.delete("{site.path}/reports/{measles}/{today}").status() == 404
    expect stock_at(site.path, measles) == bundles(5)
  })
}

test "a report that can't be right, or that names a patient, is refused" {
  with_server(() => {
    measles = add_measles()
    site = site_with(measles, bundles(2))
    expect site.report(measles, today, 1, 11).status() == 400
    expect site.report(measles, today, 3, 5).text_at("code") == "not_in_stock"
    expect site.report(measles, "2027-03-02", 1, 5).status() == 400
    expect site.report(measles, "0000-01-01", 1, 5).status() == 400

    named = `{"vials_opened":1,"doses_given":1,"patient":"Keza"}`
    expect site.nurse.put("{site.path}/reports/{measles}/{today}", named).status() == 400
    expect stock_at(site.path, measles) == bundles(2)
  })
}

test "a clinic that's left with no usable vial ran out, unless it says otherwise" {
  with_server(() => {
    measles = add_measles()
    site = site_with(measles, bundles(2))
    expect site.report(measles, "2027-02-27", 1, 4).json_at("ran_out") == "false"
    expect site.report(measles, today, 1, 10).json_at("ran_out") == "true"

    _ = enter(site.nurse, site.path, measles, "received", bundles(5))
    expect site.report(measles, today, 1, 9).json_at("ran_out") == "true"

    denied = `{"vials_opened":1,"doses_given":9,"ran_out":false}`
    reply = site.nurse.put("{site.path}/reports/{measles}/{today}", denied)
    expect reply.json_at("ran_out") == "false"
  })
}
